// The machine's arrays. Watching one at a call's entry and exit usually costs time only for the
// writes in between, since it logs those in place of being copied. This file has the log and the
// versions, arrays/views.stet answers questions from them, and arrays/budget.stet hands out
// multisets.
import ./digest { Census, Digest }
import ./multiset { Multiset }
import ./program { Register }
import ./scans

part arrays/budget, arrays/views, proofs/arrays

data Write { at: Size, before: Int, after: Int }

// The array as a call that's still running was given it.
data Version {
  digest: Digest,
  first_write: Size,         // undoing the log from here on gives the items,
  items: List<Int>? = none,  // unless the log grew so long that they were copied instead
}

pub type Array {
  pub readonly items: List<Int> = [],
  last_used: Size = 0,     // where the program last read or wrote, which is a good place to search
  census: Census? = none,  // none if it's cheaper to count afresh
  digest: Digest = Digest {},
  writes_since_digest: Size = 0,
  versions: List<Version> = [],  // oldest first, and those that were copied come first
  most_versions: Size = 0,       // since that list's spare room was last freed
  log: List<Write> = [],
  numbers: Box<Multiset>? = none,  // kept only once it has been shown to be worth its cost
  effort: Effort = 0,  // since that was last made
  pub readonly entries: ProofOnly<List<List<Int>>> = proof_only([]),  // the items of each version
}
  claim are_versions_of(@versions, @entries, @log, @items)
  claim if @numbers is some(numbers) { @census is not none and numbers.is_of(@items) }
  claim if @census is some(census) {
    census.follows(@items) and (@writes_since_digest > 0 or @digest.describes(@items))
  } else {
    are_all_copied(@versions)
  }

pub fn Array.new(take items: List<Int>) -> Array {
  claim result.items == items, result.entries.is_empty()

  Array { items }
}

pub inline fn Array.load(edit self, at: Size) -> Int {
  @last_used = at
  @items[at]
}

pub inline fn Array.store(edit self, at: Size, value: Int) {
  claim @items == (old @items).with_item_at(at, value), @entries == old @entries

  @last_used = at
  if @census is not none and @items[at] != value { return @store_and_note(at, value) }
  spec before = @items
  @items[at] = value
  prove @census is none or @items == before
}

// Following one write in the census and the log costs about as much as going through this many
// items.
const items_per_write = 16

// A short array still follows a few writes, since counting or copying it afresh has a fixed cost
// too.
const least_patience = 8

// How many small steps, such as following a write, cost about as much as going through all the
// items. It limits the log, the writes between digests, and the lookups in `View.surely_has_only`.
// No other tuning number, here or in the digest or the multiset, has to change with it.
fn Array.patience(self) -> Size { @items.size / items_per_write + least_patience }

fn Array.store_and_note(edit self, at: Size, value: Int) {
  require at < @items.size
  claim @items == (old @items).with_item_at(at, value), @entries == old @entries

  is_too_busy = @writes_since_digest >= @patience()
  if is_too_busy or @log.size >= @patience() { @copy_versions() }
  write = Write { at, before: @items[at], after: value }
  proof logs_write(@versions, @entries, @log, @items, write)
  if needs_log(@versions) { @log.push(write) }

  if is_too_busy { (@census, @numbers) = (none, none) } else { @writes_since_digest += 1 }
  if edit @census is some(census) { census.replace(@items, at, value) }
  if edit @numbers is some(numbers) { numbers.replace(write.before, value) }
  @items[at] = value
}

fn needs_log(versions: [Version]) -> Bool {
  versions.last() is some(newest) and newest.items is none
}

fn Array.copy_versions(edit self) {
  claim are_all_copied(@versions),
    identical(self, Array { ..old self, versions: @versions, log: @log })

  copy_all(edit @versions, @entries, @log, @items)
  @log.clear()
}

fn copy_all(
  edit versions: [Version],
  entries: ProofOnly<List<List<Int>>>,
  log: [Write],
  items: [Int],
) {
  proved require are_versions_of(versions, entries, log, items)
  claim are_all_copied(versions), are_versions_of(versions, entries, [], items)

  for at in reverse 0..versions.size {
    edit version = versions[at]
    if version.items is not none { break }
    version.items = undone(items, log[version.first_write..])
  }
}

fn undone(items: [Int], writes: [Write]) -> List<Int> {
  claim result == undo(items, writes)

  var earlier = copy items
  for write in reverse writes { earlier[write.at] = write.before }

  earlier
}

// Whether the digest is that of the present items.
pub inline fn Array.is_settled(self) -> Bool { @census is not none and @writes_since_digest == 0 }

// Brings the digest up to date, as the views at a call's exit need.
pub fn Array.settle(edit self) {
  claim @is_settled(), @items == old @items, @entries == old @entries

  if @is_settled() { return }
  if @census is none { @census = Census.of(@items) }
  if edit @census is some(census) { @digest = census.digest(@items) }
  @writes_since_digest = 0
}

// Remembers the items as they are now, until `close_version`.
pub fn Array.open_version(edit self) {
  claim @items == old @items, @entries == old @entries + [@items]

  @settle()
  @versions.push(Version { digest: @digest, first_write: @log.size })
  @entries = proof_only(@entries + [@items])
}

// Room for this many more is kept, so that shallow calls don't allocate it again each time.
const spare_versions = 4

pub fn Array.close_version(edit self) {
  require not @versions.is_empty()
  claim @items == old @items, @entries == (old @entries)[..old @entries.size - 1]

  @most_versions = max(@most_versions, @versions.size)
  _ = @versions.pop()

  // The machine gives a version's memory back to the test, so the list mustn't hold on to it.
  if @most_versions > 2 * @versions.size + spare_versions {
    @versions.shrink_to_fit()
    @most_versions = @versions.size
  }

  @entries = proof_only(@entries[..@entries.size - 1])
  if not needs_log(@versions) { @log.clear() }
}
