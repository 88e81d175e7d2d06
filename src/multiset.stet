// How many times each number is in an array. A Map of them all would take several times the array's
// memory, so this has a sorted copy of the items, and a small Map of what has changed since.
pub type Multiset {
  sorted: List<Int>,
  changes: Map<Int, Int> = Map(),  // how many more there are than in `sorted`, unless that's 0
}
  claim every j in 0..@sorted.size, i in 0..j { @sorted[i] <= @sorted[j] }

pub spec fn Multiset.count_of(self, value: Int) -> Int {
  @sorted.count_of(value) + (@changes.get(value) else 0)
}

pub spec fn Multiset.is_of(self, items: [Int]) -> Bool {
  every value: Int { @count_of(value) == items.count_of(value) }
}

// With up to this many different numbers, the Map has them all, which is quicker.
const few_numbers = 32

pub fn Multiset.of(items: [Int]) -> Multiset {
  claim result.is_of(items)

  var changes = Map<Int, Int>()
  for at, item in items {
    invariant every value: Int { (changes.get(value) else 0) == items[..at].count_of(value) }

    add(edit changes, item, 1)
    if changes.size > few_numbers {
      var sorted = copy items
      sorted.sort_by_int(each => each)
      return Multiset { sorted }
    }
  }

  Multiset { sorted: [], changes }
}

fn add(edit changes: Map<Int, Int>, value: Int, more: Int) {
  claim every each: Int {
    (changes.get(each) else 0)
      == ((old changes).get(each) else 0) + if each == value { more } else { 0 }
  }

  edit change = changes.get_or_insert(value, 0)
  change += more
  if change == 0 { changes.swap_remove(value) }
}

pub fn Multiset.replace(edit self, before: Int, after: Int) {
  claim every value: Int {
    @count_of(value) == (old self).count_of(value) + Int(value == after) - Int(value == before)
  }

  add(edit @changes, before, -1)
  add(edit @changes, after, 1)
}

// Whether the changes have come to take too much memory.
pub fn Multiset.is_overgrown(self) -> Bool { @changes.size > @sorted.size / 16 + 2 * few_numbers }

pub fn Multiset.count(self, value: Int) -> Int {
  claim result == @count_of(value)

  count_in_sorted(@sorted, value) + (@changes.get(value) else 0)
}

fn count_in_sorted(sorted: [Int], value: Int) -> Int {
  proved require every j in 0..sorted.size, i in 0..j { sorted[i] <= sorted[j] }
  claim result == sorted.count_of(value)

  rest = sorted[sorted.partition_point(item => item < value)..]
  if rest.first() == value { rest.partition_point(item => item <= value) } else { 0 }
}
