// Decides which arrays have multisets. One is made when it has been shown to be worth its time, and
// they're dropped when they'd take too much memory.
part of arrays

// The work of answering questions by going through an array's items, counted in items.
pub type Effort = Int

// Any less than this in a call is about what it costs to keep a multiset up to date.
pub const small_effort: Effort = 2048

const effort_to_sort: Effort = 128    // for each item, which is what making a multiset costs
const effort_to_look_up: Effort = 64  // for each change in a multiset

// For each item of two arrays that are sorted to compare them. Only part of the cost is counted,
// since many arrays are compared just a few times.
const effort_to_compare: Effort = effort_to_sort / 8

// A test isn't charged for its multisets, so this limits the items that they have between them.
// `spent` still counts those that have gone.
pub data Allowance { items: Int, spent: Int = 0 }

// It's enough for the most that one call can be passed. That's a third of the test's memory, since
// a call is charged for two copies of each array.
pub fn Allowance.new(memory: Int) -> Allowance { Allowance { items: memory / 3 } }

// Adds a call's effort to its arrays', and gives them fresh multisets once doing without has cost
// as much as that will. They're made together, so that those which are equal can share their sorted
// items.
pub fn Allowance.grant_if_due(edit self, edit arrays: [Array], slots: [Int], effort: Effort) {
  for slot in slots { arrays[slot].effort += effort }
  size = slots.sum(slot => arrays[slot].items.size)
  if slots.all(slot => arrays[slot].effort < effort_to_sort * size) { return }

  @spent += size
  if @spent > @items {
    for edit array in arrays { array.numbers = none }
    @spent = size
  }

  for slot in slots {
    arrays[slot].effort = 0
    if arrays[slot].numbers?.change_count() == 0 { continue }
    var numbers = Multiset.of(arrays[slot].items)
    for other in slots {
      if arrays[other].numbers is some(others) { numbers.share_with(others) }
    }

    arrays[slot].keep(numbers)
  }
}

fn Array.keep(edit self, take numbers: Multiset) {
  proved require numbers.is_of(@items)

  @settle()
  @numbers = Box.of(numbers)
}
