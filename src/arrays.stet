// The machine's arrays. Watching one at a call's entry and exit usually costs time only for the
// writes in between, since it logs those in place of being copied.
import ./digest { Census, Digest }
import ./multiset { Multiset }
import ./program { Register }
import ./scans

part proofs/arrays

data Write { at: Size, before: Int, after: Int }

// The array as a call that's still running was given it.
data Version {
  digest: Digest,
  first_write: Size,         // undoing the log from here on gives the items,
  items: List<Int>? = none,  // unless the log grew so long that they were copied instead
}

// The work of answering questions by going through an array's items, counted in items.
pub type Effort = Int

pub type Array {
  pub readonly items: List<Int> = [],
  last_used: Size = 0,     // where the program last read or wrote, which is a good place to search
  census: Census? = none,  // none if it's cheaper to count afresh
  digest: Digest = Digest {},
  writes_since_digest: Size = 0,
  versions: List<Version> = [],  // oldest first, and those that were copied come first
  most_versions: Size = 0,       // since that list's spare room was last freed
  log: List<Write> = [],
  numbers: Box<Multiset>? = none,  // kept only once it has been shown to be worth its cost
  effort: Effort = 0,  // since that was last made
  pub readonly entries: ProofOnly<List<List<Int>>> = proof_only([]),  // the items of each version
}
  claim are_versions_of(@versions, @entries, @log, @items)
  claim if @numbers is some(numbers) { @census is not none and numbers.is_of(@items) }
  claim if @census is some(census) {
    census.follows(@items) and (@writes_since_digest > 0 or @digest.describes(@items))
  } else {
    are_all_copied(@versions)
  }

pub fn Array.new(take items: List<Int>) -> Array {
  claim result.items == items, result.entries.is_empty()

  Array { items }
}

pub inline fn Array.load(edit self, at: Size) -> Int {
  @last_used = at
  @items[at]
}

pub inline fn Array.store(edit self, at: Size, value: Int) {
  claim @items == (old @items).with_item_at(at, value), @entries == old @entries

  @last_used = at
  if @census is not none and @items[at] != value { return @store_and_note(at, value) }
  spec before = @items
  @items[at] = value
  prove @census is none or @items == before
}

// Following this many writes costs about as much as going through all the items.
fn Array.patience(self) -> Size { @items.size / 16 + 8 }

fn Array.store_and_note(edit self, at: Size, value: Int) {
  require at < @items.size
  claim @items == (old @items).with_item_at(at, value), @entries == old @entries

  is_too_busy = @writes_since_digest >= @patience()
  if is_too_busy or @log.size >= @patience() { @copy_versions() }
  write = Write { at, before: @items[at], after: value }
  proof logs_write(@versions, @entries, @log, @items, write)
  if needs_log(@versions) { @log.push(write) }

  if is_too_busy { (@census, @numbers) = (none, none) } else { @writes_since_digest += 1 }
  if edit @census is some(census) { census.replace(@items, at, value) }
  if edit @numbers is some(numbers) { numbers.replace(write.before, value) }
  @items[at] = value
}

fn needs_log(versions: [Version]) -> Bool {
  versions.last() is some(newest) and newest.items is none
}

fn Array.copy_versions(edit self) {
  claim are_all_copied(@versions),
    identical(self, Array { ..old self, versions: @versions, log: @log })

  copy_all(edit @versions, @entries, @log, @items)
  @log.clear()
}

fn copy_all(
  edit versions: [Version],
  entries: ProofOnly<List<List<Int>>>,
  log: [Write],
  items: [Int],
) {
  proved require are_versions_of(versions, entries, log, items)
  claim are_all_copied(versions), are_versions_of(versions, entries, [], items)

  for at in reverse 0..versions.size {
    invariant every i in at..versions.size {
      versions[i].items is not none and versions[i].is_of(entries[i], [], items)
    }

    edit version = versions[at]
    if version.items is not none { break }
    version.items = undone(items, log[version.first_write..])
  }
}

fn undone(items: [Int], writes: [Write]) -> List<Int> {
  claim result == undo(items, writes)

  var earlier = copy items
  for write in reverse writes { earlier[write.at] = write.before }

  earlier
}

// Whether the digest is that of the present items.
pub inline fn Array.is_settled(self) -> Bool { @census is not none and @writes_since_digest == 0 }

// Brings the digest up to date, as the views at a call's exit need.
pub fn Array.settle(edit self) {
  claim @is_settled(), @items == old @items, @entries == old @entries

  if @is_settled() { return }
  if @census is none { @census = Census.of(@items) }
  if edit @census is some(census) { @digest = census.digest(@items) }
  @writes_since_digest = 0
}

// Remembers the items as they are now, until `close_version`.
pub fn Array.open_version(edit self) {
  claim @items == old @items, @entries == old @entries + [@items]

  @settle()
  @versions.push(Version { digest: @digest, first_write: @log.size })
  @entries = proof_only(@entries + [@items])
}

pub fn Array.close_version(edit self) {
  require not @versions.is_empty()
  claim @items == old @items, @entries == (old @entries)[..old @entries.size - 1]

  @most_versions = max(@most_versions, @versions.size)
  _ = @versions.pop()

  // The machine gives a version's memory back to the test, so the list mustn't hold on to it.
  if @most_versions > 2 * @versions.size + 4 {
    @versions.shrink_to_fit()
    @most_versions = @versions.size
  }

  @entries = proof_only(@entries[..@entries.size - 1])
  if not needs_log(@versions) { @log.clear() }
}

// Any less than this in a call is about what it costs to keep a multiset up to date.
pub const small_effort: Effort = 2048

const effort_to_sort: Effort = 128    // for each item
const effort_to_look_up: Effort = 64  // for each change in a multiset

// A test isn't charged for its multisets, so this limits the items that they have between them.
// `spent` still counts those that have gone.
pub data Allowance { items: Int, spent: Int = 0 }

// Gives a call's arrays fresh multisets, once doing without has cost as much as that will. They're
// made together, so that those which are equal can share their sorted items.
pub fn note_effort(edit arrays: [Array], slots: [Int], effort: Effort, edit allowance: Allowance) {
  for slot in slots { arrays[slot].effort += effort }
  size = slots.sum(slot => arrays[slot].items.size)
  if slots.all(slot => arrays[slot].effort < effort_to_sort * size) { return }

  allowance.spent += size
  if allowance.spent > allowance.items {
    for edit array in arrays { array.numbers = none }
    allowance.spent = size
  }

  for slot in slots {
    arrays[slot].effort = 0
    if arrays[slot].numbers?.change_count() == 0 { continue }
    var numbers = Multiset.of(arrays[slot].items)
    for other in slots {
      if arrays[other].numbers is some(others) { numbers.share_with(others) }
    }

    arrays[slot].keep(numbers)
  }
}

fn Array.keep(edit self, take numbers: Multiset) {
  proved require numbers.is_of(@items)

  @settle()
  @numbers = Box.of(numbers)
}

// An array at the entry of the innermost call that has it, or at present.
pub type View { array: read Array, id: Size, is_old: Bool }

// Views of one array have the same id.
pub fn Array.view(self, id: Size, is_old: Bool) -> View { View { array: self, id, is_old } }

pub spec fn View.items(self) -> [Int] {
  if not @is_old { return @array.items }
  if @array.entries.is_empty() { [] } else { @array.entries[@array.entries.size - 1] }
}

// Whether it can answer questions about its items.
pub spec fn View.is_ready(self) -> Bool { @array.is_settled() and not @array.versions.is_empty() }

pub spec fn View.is_beside(self, other: View) -> Bool {
  @is_ready() and other.is_ready() and (@id != other.id or identical(@array, other.array))
}

// A call's arrays, first as they were on entry and then as they are now.
pub type Views { pub readonly all: List<View> }
  claim every first in @all, second in @all { first.is_beside(second) }

// `passed` has the registers in the call's frame that say which arrays it was given.
pub inline fn Views.new(arrays: [Array], frame: [Int], passed: [Register]) -> Views {
  var all = List<View>()
  all.reserve(2 * passed.size)
  for at in 0..2 * passed.size {
    invariant every view in all {
      view.is_ready() and view.id < arrays.size and identical(view.array, arrays[view.id])
    }

    is_old = at < passed.size
    slot = frame[passed[if is_old { at } else { at - passed.size }]]
    array = arrays[slot]
    if not array.is_settled() or array.versions.is_empty() {
      panic("a call that's watched has opened and settled its arrays")
    }

    all.push(array.view(slot, is_old))
  }

  Views { all }
}

pub fn Views.are_same(self, first: Size, second: Size) -> Bool {
  require first < @all.size, second < @all.size
  claim result == (@all[first].items() == @all[second].items())

  @all[first].has_same_items(@all[second])
}

pub spec fn Views.match_copies(self, copies: [List<Int>]) -> Bool {
  copies.size <= @all.size and every at, items in copies { items == @all[at].items() }
}

// Copies the first few views, into lists whose room is used again.
pub inline fn Views.copy_into(self, edit copies: [List<Int>]) {
  claim @match_copies(copies)

  for at, edit own in copies {
    own.clear()
    @all[at].with_items(items => own.extend(items))
  }
}

fn View.version(self) -> read Version { @array.versions[@array.versions.size - 1] }

pub fn View.digest(self) -> read Digest {
  proved require @is_ready()
  claim result.describes(@items())

  if @is_old { @version().digest } else { @array.digest }
}

// The writes since the call's entry, if the log still has them.
fn View.writes(self) -> [Write]? {
  proved require @is_ready()
  claim if result is some(writes) {
    lead_to(writes, @array.items)
      and undo(@array.items, writes) == @array.entries[@array.entries.size - 1]
  }

  version = @version()
  if version.items is none { @array.log[version.first_write..] } else { none }
}

// This has to copy the items of an old view, if they've changed since.
pub fn View.with_items<T: Owned>(self, use: fn([Int]) -> T) -> T {
  if not @is_old { return use(@array.items) }
  if @version().items is some(items) { return use(items) }
  writes = @array.log[@version().first_write..]
  if writes.is_empty() { use(@array.items) } else { use(undone(@array.items, writes)) }
}

// The item at this place, if there is one.
pub fn View.get(self, at: Int) -> Int? {
  proved require @is_ready()
  claim result == @items().get(at)

  if not @is_old { return @array.items.get(at) }
  writes = @writes() else return @with_items(items => items.get(at))
  proof first_writes_tell(writes, @array.items)
  writes.first_where(write => write.at == at)?.before else @array.items.get(at)
}

pub fn View.has(self, value: Int, edit effort: Effort) -> Bool {
  proved require @is_ready()
  claim result == @items().has(value)

  digest = @digest()
  if value <= digest.low or value >= digest.high {
    return digest.size > 0 and (value == digest.low or value == digest.high)
  }

  writes = @writes() else {
    return if @is_old {
      @with_items(items => search(items, digest, value, edit effort))
    } else {
      @array.has(value, edit effort)
    }
  }

  gain = gain_of(value, writes)
  proof counts_change(writes, @array.items, value)
  if not @is_old { return gain > 0 or @array.has(value, edit effort) }
  if gain > 0 { return @array.count(value, edit effort) > gain }
  gain < 0 or @array.has(value, edit effort)
}

// How many more of the value there are after the writes.
inline fn gain_of(value: Int, writes: [Write]) -> Int {
  writes.sum(write => Int(write.after == value) - Int(write.before == value))
}

fn Array.count(self, value: Int, edit effort: Effort) -> Int {
  claim result == @items.count_of(value)

  if @numbers is some(numbers) { return numbers.count(value) }
  effort += @items.size
  scans.count_between(@items, value, value)
}

fn Array.has(self, value: Int, edit effort: Effort) -> Bool {
  proved require @is_settled()
  claim result == @items.has(value)

  if @items[@last_used] == value { return true }
  if @numbers is some(numbers) { return numbers.count(value) > 0 }
  search(@items, @digest, value, edit effort)
}

fn search(items: [Int], digest: Digest, value: Int, edit effort: Effort) -> Bool {
  claim if digest.describes(items) { result == items.has(value) }

  if digest.neighbors.greater {
    length = scans.search_length(items, value)
    effort += length
    return length < items.size
  }

  proof if digest.describes(items) { never_falls(items) }
  items.get(items.partition_point(item => item < value)) == value
}

// Whether the multiset shows that each item is one of these. If it can't, the caller has to look.
pub fn View.surely_has_only(self, known: Set<Int>) -> Bool {
  proved require @is_ready()
  claim if result {
    every item in @items() { known.has(item) }
  }

  if known.size > @array.patience() { return false }
  var found = 0
  for number in known {
    invariant found == @items().count(each => known.has(each) and not _rest.has(each))

    proof counts_agree(@items(), number)
    found += (@quick_count(number) else return false)
  }

  found == @digest().size
}

// It's none if it would take a pass.
fn View.quick_count(self, value: Int) -> Int? {
  proved require @is_ready()
  claim if result is some(count) { count == @items().count_of(value) }

  count = (try @array.numbers).count(value)
  if not @is_old { return count }
  writes = try @writes()
  proof counts_change(writes, @array.items, value)
  count - gain_of(value, writes)
}

pub fn View.has_same_items(self, other: View) -> Bool {
  proved require @is_beside(other)
  claim result == (@items() == other.items())

  if @id == other.id {
    if @is_old == other.is_old { return true }
    if @writes() is some(writes) { return do_cancel(writes, @array.items) }
  }

  (own, others_digest) = (@digest(), other.digest())
  proof if @items() == other.items() { digest.digests_are_unique(own, others_digest, @items()) }
  if own != others_digest { return false }

  // A few items usually show a difference, without a copy of either old view.
  for at in 0..own.size by max(own.size / 16, 256) {
    if @get(at) != other.get(at) { return false }
  }

  @with_items(items => other.with_items(others => items == others))
}

// Whether each item that was written is back to what it was before the first write to it.
fn do_cancel(writes: [Write], items: [Int]) -> Bool {
  proved require lead_to(writes, items)
  claim result == (undo(items, writes) == items)

  spec earlier = undo(items, writes)
  proof first_writes_tell(writes, items)
  first = writes.first() else return true
  if items[first.at] != first.before { return false }

  var seen = Set<Size>()
  for at, write in writes {
    invariant every i in 0..at { seen.has(writes[i].at) }
    invariant every place in seen { place < items.size and earlier[place] == items[place] }

    if seen.add(write.at) and items[write.at] != write.before { return false }
  }

  true
}

pub fn View.is_permutation_of(self, other: View, edit effort: Effort) -> Bool {
  proved require @is_beside(other)
  claim result == is_permutation(@items(), other.items())

  if @id == other.id {
    if @is_old == other.is_old { return true }
    if @writes() is some(writes) {
      proof writes_rearrange(writes, @array.items)
      return are_rearranged(writes.map(write => write.before), writes.map(write => write.after))
    }
  }

  if @digest().size != other.digest().size { return false }
  if @numbers() is some(own) and other.numbers() is some(others) {
    effort += effort_to_look_up * (own.change_count() + others.change_count())
    if own.equals(others) is some(is_equal) { return is_equal }
  }

  // Only part of the cost is counted, since many arrays are compared just a few times.
  if @id != other.id { effort += effort_to_sort / 8 * @digest().size }
  are_rearranged(@copy_items(), other.copy_items())
}

// It's none if it would take a pass.
fn View.numbers(self) -> Multiset? {
  proved require @is_ready()
  claim if result is some(numbers) { numbers.is_of(@items()) }

  numbers = try @array.numbers
  if not @is_old { return numbers.value }
  writes = try @writes()
  proof all_counts_change(writes, @array.items)
  numbers.undone(writes.map(write => write.before), writes.map(write => write.after))
}

pub fn View.copy_items(self) -> List<Int> {
  claim result == @items()

  @with_items(items => copy items)
}

fn are_rearranged(take first: List<Int>, take second: List<Int>) -> Bool {
  claim result == is_permutation(first, second)

  first.sort_by_int(item => item)
  second.sort_by_int(item => item)
  first == second
}
