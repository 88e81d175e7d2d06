// How many times each number is in an array. A Map of them all would take several times the array's
// memory, so this has a sorted copy of the items, and a small Map of what has changed since.
pub type Multiset {
  sorted: Frozen<List<Int>>,       // `==` takes no pass if two multisets share this
  changes: Map<Int, Int> = Map(),  // how many more there are than in `sorted`
}
  claim is_in_order(@sorted), has_no_zeros(@changes)

spec fn has_no_zeros(changes: Map<Int, Int>) -> Bool {
  every value: Int { changes.get(value) != 0 }
}

spec fn is_in_order(items: [Int]) -> Bool {
  every j in 0..items.size, i in 0..j { items[i] <= items[j] }
}

pub spec fn Multiset.count_of(self, value: Int) -> Int {
  @sorted.count_of(value) + (@changes.get(value) else 0)
}

pub spec fn Multiset.is_of(self, items: [Int]) -> Bool {
  every value: Int { @count_of(value) == items.count_of(value) }
}

// With up to this many different numbers, the Map has them all, which is quicker.
const few_numbers = 32

pub fn Multiset.of(items: [Int]) -> Multiset {
  claim result.is_of(items)

  var changes = Map<Int, Int>()
  for item in items {
    add(edit changes, item, 1)
    if changes.size > few_numbers {
      var sorted = copy items
      sorted.sort_by_int(each => each)
      return Multiset { sorted: Frozen.of(sorted) }
    }
  }

  Multiset { sorted: Frozen.of(List<Int>()), changes }
}

fn add(edit changes: Map<Int, Int>, value: Int, more: Int) {
  claim if has_no_zeros(old changes) { has_no_zeros(changes) }
  claim every each: Int {
    (changes.get(each) else 0)
      == ((old changes).get(each) else 0) + if each == value { more } else { 0 }
  }

  edit change = changes.get_or_insert(value, 0)
  change += more
  if change == 0 { changes.swap_remove(value) }
}

// The changes are merged in once there's one for this many sorted items. That keeps the Map small,
// and shares the cost of a merge among many writes.
const items_per_change = 16

// A short or empty sorted copy still allows this many, so that an array of few numbers can have
// them all replaced without a merge.
const least_changes = 2 * few_numbers

pub fn Multiset.replace(edit self, before: Int, after: Int) {
  proved require every value: Int { @count_of(value) >= Int(value == before) }
  claim every value: Int {
    @count_of(value) == (old self).count_of(value) + Int(value == after) - Int(value == before)
  }

  add(edit @changes, before, -1)
  add(edit @changes, after, 1)
  if @changes.size > @sorted.size / items_per_change + least_changes {
    self = Multiset { sorted: Frozen.of(@merged()) }
  }
}

// The numbers in order. Only those that have changed have to be sorted.
fn Multiset.merged(self) -> List<Int> {
  proved require every value: Int { @count_of(value) >= 0 }
  claim @is_of(result), is_in_order(result)

  var changed = @changes.keys(), merged = List<Int>(), done: Size = 0
  changed.sort_by_int(value => value)
  merged.reserve(@sorted.size)
  for at, value in changed {
    invariant @is_merged(merged, done, changed, at)

    while done < @sorted.size and @sorted[done] <= value {
      invariant @is_merged(merged, done, changed, at)

      merged.push(@sorted[done])
      done += 1
    }

    prove not @sorted[done..].has(value) and not changed[..at].has(value)
    prove merged.count_of(value) + @changes[value] == @count_of(value)
    change_last(edit merged, value, @changes[value])
  }

  merged.extend(@sorted[done..])
  merged
}

// Whether `merged` has the first `done` sorted items and the first `at` changes, and the rest can
// follow.
spec fn Multiset.is_merged(self, merged: [Int], done: Int, changed: [Int], at: Int) -> Bool {
  0 <= done <= @sorted.size
    and 0 <= at <= changed.size
    and is_in_order(merged)
    and (every item in merged, later in done..@sorted.size { item <= @sorted[later] })
    and (every item in merged, later in at..changed.size { item <= changed[later] })
    and every value: Int {
      merged.count_of(value) - @sorted[..done].count_of(value)
        == if changed[..at].has(value) { @changes.get(value) else 0 } else { 0 }
    }
}

// Adds or removes copies of a value that no item is above.
fn change_last(edit items: List<Int>, value: Int, change: Int) {
  proved require is_in_order(items), every item in items { item <= value }
  proved require items.count_of(value) + change >= 0
  claim is_in_order(items), every item in items { item <= value }
  claim every each: Int {
    items.count_of(each) == (old items).count_of(each) + if each == value { change } else { 0 }
  }

  if change > 0 { items.grow_by(change, value) } else { items.truncate(items.size + change) }
}

// The numbers that there were before some were replaced by others.
pub fn Multiset.undone(self, replaced: [Int], written: [Int]) -> Multiset {
  claim every value: Int {
    result.count_of(value) == @count_of(value) + replaced.count_of(value) - written.count_of(value)
  }

  var changes = copy @changes
  for value in replaced { add(edit changes, value, 1) }
  for value in written { add(edit changes, value, -1) }
  Multiset { sorted: @sorted, changes }
}

pub fn Multiset.change_count(self) -> Size { @changes.size }

// Takes the other's sorted copy in place of its own, if they're equal.
pub fn Multiset.share_with(edit self, other: Multiset) {
  claim every value: Int { @count_of(value) == (old self).count_of(value) }

  if @sorted == other.sorted { @sorted = other.sorted }
}

// It's none if both of their parts differ, since those differences might cancel.
pub fn Multiset.equals(self, other: Multiset) -> Bool? {
  claim if result is some(is_equal) {
    is_equal == every value: Int { @count_of(value) == other.count_of(value) }
  }

  proof if is_permutation(@sorted.value, other.sorted.value) {
    permutation_sorted(@sorted.value, other.sorted.value, (first, second) => first < second)
  }

  (has_same_sorted, has_same_changes) = (@sorted == other.sorted, @changes == other.changes)
  if has_same_sorted or has_same_changes { has_same_sorted and has_same_changes } else { none }
}

pub fn Multiset.count(self, value: Int) -> Int {
  claim result == @count_of(value)

  count_in_sorted(@sorted, value) + (@changes.get(value) else 0)
}

fn count_in_sorted(sorted: [Int], value: Int) -> Int {
  proved require is_in_order(sorted)
  claim result == sorted.count_of(value)

  rest = sorted[sorted.partition_point(item => item < value)..]
  if rest.first() == value { rest.partition_point(item => item <= value) } else { 0 }
}
