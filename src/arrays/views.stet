// The questions that can be asked about a call's arrays. Each is answered from the digest, the log
// or the multiset if those can tell, and otherwise by going through the items.
part of arrays

// An array at the entry of the innermost call that has it, or at present.
pub type View { array: read Array, id: Size, is_old: Bool }

// Views of one array have the same id.
pub fn Array.view(self, id: Size, is_old: Bool) -> View { View { array: self, id, is_old } }

pub spec fn View.items(self) -> [Int] {
  if not @is_old { return @array.items }
  if @array.entries.is_empty() { [] } else { @array.entries[@array.entries.size - 1] }
}

// Whether it can answer questions about its items.
pub spec fn View.is_ready(self) -> Bool { @array.is_settled() and not @array.versions.is_empty() }

pub spec fn View.is_beside(self, other: View) -> Bool {
  @is_ready() and other.is_ready() and (@id != other.id or identical(@array, other.array))
}

// A call's arrays, first as they were on entry and then as they are now. A question that may
// take a pass over the items is put to these, and not to one view, so that its effort is counted.
pub type Views { pub readonly all: List<View>, pub readonly effort: Effort = 0 }
  claim every first in @all, second in @all { first.is_beside(second) }

// `passed` has the registers in the call's frame that say which arrays it was given.
pub inline fn Views.new(arrays: [Array], frame: [Int], passed: [Register]) -> Views {
  var all = List<View>()
  all.reserve(2 * passed.size)
  for at in 0..2 * passed.size {
    invariant every view in all {
      view.is_ready() and view.id < arrays.size and identical(view.array, arrays[view.id])
    }

    is_old = at < passed.size
    slot = frame[passed[if is_old { at } else { at - passed.size }]]
    array = arrays[slot]
    if not array.is_settled() or array.versions.is_empty() {
      panic("a call that's watched has opened and settled its arrays")
    }

    all.push(array.view(slot, is_old))
  }

  Views { all }
}

pub fn Views.are_same(self, first: Size, second: Size) -> Bool {
  require first < @all.size, second < @all.size
  claim result == (@all[first].items() == @all[second].items())

  @all[first].has_same_items(@all[second])
}

pub inline fn Views.has(edit self, array: Size, value: Int) -> Bool {
  require array < @all.size
  claim result == @all[array].items().has(value)

  @all[array].has(value, edit @effort)
}

pub inline fn Views.are_permutations(edit self, first: Size, second: Size) -> Bool {
  require first < @all.size, second < @all.size
  claim result == is_permutation(@all[first].items(), @all[second].items())

  @all[first].is_permutation_of(@all[second], edit @effort)
}

pub inline fn Views.go_through(edit self, array: Size, use: fn([Int])) {
  @effort += @all[array].digest().size
  @all[array].with_items(use)
}

pub spec fn Views.match_copies(self, copies: [List<Int>]) -> Bool {
  copies.size <= @all.size and every at, items in copies { items == @all[at].items() }
}

// Copies the first few views, into lists whose room is used again.
pub inline fn Views.copy_into(self, edit copies: [List<Int>]) {
  claim @match_copies(copies)

  for at, edit own in copies {
    own.clear()
    @all[at].with_items(items => own.extend(items))
  }
}

fn View.version(self) -> read Version { @array.versions[@array.versions.size - 1] }

pub fn View.digest(self) -> read Digest {
  proved require @is_ready()
  claim result.describes(@items())

  if @is_old { @version().digest } else { @array.digest }
}

// The writes since the call's entry, if the log still has them.
fn View.writes(self) -> [Write]? {
  proved require @is_ready()
  claim if result is some(writes) {
    lead_to(writes, @array.items)
      and undo(@array.items, writes) == @array.entries[@array.entries.size - 1]
  }

  version = @version()
  if version.items is none { @array.log[version.first_write..] } else { none }
}

// This has to copy the items of an old view, if they've changed since.
fn View.with_items<T: Owned>(self, use: fn([Int]) -> T) -> T {
  if not @is_old { return use(@array.items) }
  if @version().items is some(items) { return use(items) }
  writes = @array.log[@version().first_write..]
  if writes.is_empty() { use(@array.items) } else { use(undone(@array.items, writes)) }
}

// The item at this place, if there is one.
pub fn View.get(self, at: Int) -> Int? {
  proved require @is_ready()
  claim result == @items().get(at)

  if not @is_old { return @array.items.get(at) }
  writes = @writes() else return @with_items(items => items.get(at))
  proof first_writes_tell(writes, @array.items)
  writes.first_where(write => write.at == at)?.before else @array.items.get(at)
}

fn View.has(self, value: Int, edit effort: Effort) -> Bool {
  proved require @is_ready()
  claim result == @items().has(value)

  digest = @digest()
  if value <= digest.low or value >= digest.high {
    return digest.size > 0 and (value == digest.low or value == digest.high)
  }

  writes = @writes() else {
    return if @is_old {
      @with_items(items => search(items, digest, value, edit effort))
    } else {
      @array.has(value, edit effort)
    }
  }

  gain = gain_of(value, writes)
  proof counts_change(writes, @array.items, value)
  if not @is_old { return gain > 0 or @array.has(value, edit effort) }
  if gain > 0 { return @array.count(value, edit effort) > gain }
  gain < 0 or @array.has(value, edit effort)
}

// How many more of the value there are after the writes.
inline fn gain_of(value: Int, writes: [Write]) -> Int {
  writes.sum(write => Int(write.after == value) - Int(write.before == value))
}

fn Array.count(self, value: Int, edit effort: Effort) -> Int {
  claim result == @items.count_of(value)

  if @numbers is some(numbers) { return numbers.count(value) }
  effort += @items.size
  scans.count_between(@items, value, value)
}

fn Array.has(self, value: Int, edit effort: Effort) -> Bool {
  proved require @is_settled()
  claim result == @items.has(value)

  if @items[@last_used] == value { return true }
  if @numbers is some(numbers) { return numbers.count(value) > 0 }
  search(@items, @digest, value, edit effort)
}

fn search(items: [Int], digest: Digest, value: Int, edit effort: Effort) -> Bool {
  claim if digest.describes(items) { result == items.has(value) }

  if digest.neighbors.greater {
    length = scans.search_length(items, value)
    effort += length
    return length < items.size
  }

  proof if digest.describes(items) { never_falls(items) }
  items.get(items.partition_point(item => item < value)) == value
}

// Whether the multiset shows that each item is one of these. If it can't, the caller has to look.
pub fn View.surely_has_only(self, known: Set<Int>) -> Bool {
  proved require @is_ready()
  claim if result {
    every item in @items() { known.has(item) }
  }

  if known.size > @array.patience() { return false }
  var found = 0
  for number in known {
    invariant found == @items().count(each => known.has(each) and not _rest.has(each))

    proof counts_agree(@items(), number)
    found += (@quick_count(number) else return false)
  }

  found == @digest().size
}

// It's none if it would take a pass.
fn View.quick_count(self, value: Int) -> Int? {
  proved require @is_ready()
  claim if result is some(count) { count == @items().count_of(value) }

  count = (try @array.numbers).count(value)
  if not @is_old { return count }
  writes = try @writes()
  proof counts_change(writes, @array.items, value)
  count - gain_of(value, writes)
}

// Two arrays are compared at about this many places first. Each may take a search of the log, so
// they have to be few.
const most_samples = 16

// Samples are at least this far apart, since a short array is quicker to compare whole.
const least_sample_gap = 256

fn View.has_same_items(self, other: View) -> Bool {
  proved require @is_beside(other)
  claim result == (@items() == other.items())

  if @id == other.id {
    if @is_old == other.is_old { return true }
    if @writes() is some(writes) { return do_cancel(writes, @array.items) }
  }

  (own, others_digest) = (@digest(), other.digest())
  proof if @items() == other.items() { digest.digests_are_unique(own, others_digest, @items()) }
  if own != others_digest { return false }

  // A few items usually show a difference, without a copy of either old view.
  for at in 0..own.size by max(own.size / most_samples, least_sample_gap) {
    if @get(at) != other.get(at) { return false }
  }

  @with_items(items => other.with_items(others => items == others))
}

// Whether each item that was written is back to what it was before the first write to it.
fn do_cancel(writes: [Write], items: [Int]) -> Bool {
  proved require lead_to(writes, items)
  claim result == (undo(items, writes) == items)

  spec earlier = undo(items, writes)
  proof first_writes_tell(writes, items)
  first = writes.first() else return true
  if items[first.at] != first.before { return false }

  var seen = Set<Size>()
  for at, write in writes {
    invariant every i in 0..at { seen.has(writes[i].at) }
    invariant every place in seen { place < items.size and earlier[place] == items[place] }

    if seen.add(write.at) and items[write.at] != write.before { return false }
  }

  true
}

fn View.is_permutation_of(self, other: View, edit effort: Effort) -> Bool {
  proved require @is_beside(other)
  claim result == is_permutation(@items(), other.items())

  if @id == other.id {
    if @is_old == other.is_old { return true }
    if @writes() is some(writes) {
      proof writes_rearrange(writes, @array.items)
      return are_rearranged(writes.map(write => write.before), writes.map(write => write.after))
    }
  }

  if @digest().size != other.digest().size { return false }
  if @numbers() is some(own) and other.numbers() is some(others) {
    effort += effort_to_look_up * (own.change_count() + others.change_count())
    if own.equals(others) is some(is_equal) { return is_equal }
  }

  if @id != other.id { effort += effort_to_compare * @digest().size }
  are_rearranged(@copy_items(), other.copy_items())
}

// It's none if it would take a pass.
fn View.numbers(self) -> Multiset? {
  proved require @is_ready()
  claim if result is some(numbers) { numbers.is_of(@items()) }

  numbers = try @array.numbers
  if not @is_old { return numbers.value }
  writes = try @writes()
  proof all_counts_change(writes, @array.items)
  numbers.undone(writes.map(write => write.before), writes.map(write => write.after))
}

pub fn View.copy_items(self) -> List<Int> {
  claim result == @items()

  @with_items(items => copy items)
}

fn are_rearranged(take first: List<Int>, take second: List<Int>) -> Bool {
  claim result == is_permutation(first, second)

  first.sort_by_int(item => item)
  second.sort_by_int(item => item)
  first == second
}
