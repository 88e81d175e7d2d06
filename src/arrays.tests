import random
import ./digest

// Checks every question about the innermost call's two views, against plain copies.
fn check_views(array: Array, before: [Int], now: [Int]) {
  (old_view, new_view) = (array.view(0, true), array.view(0, false))
  var effort = 0
  for (view, items) in [(old_view, before), (new_view, now)] {
    expect view.copy_items() == items and view.digest() == digest.plain_digest(items)
    for value in -1..=7 { expect view.has(value, edit effort) == items.has(value) }
    for at in -1..=items.size { expect view.get(at) == items.get(at) }
    for missing in -1..=7 {
      known = Set.of(items.filter(item => item != missing))
      expect not (view.surely_has_only(known) and items.has(missing))
    }
  }

  // With another id, it's taken for a different array, which gives the same answers more slowly.
  for other in [new_view, array.view(1, false)] {
    expect old_view.has_same_items(other) == (before == now)
    expect old_view.is_permutation_of(other, edit effort) == (before.sorted() == now.sorted())
  }
}

test "an array remembers each open call's items, through short and long runs of writes" (
  seed: u32,
  size: u8,
) {
  var rng = random.new(seed), items = List.filled_by(size % 12, _ => rng.below(7))
  if rng.chance(0.3) { items.sort() }
  var arrays = [Array(items)], entries = List<List<Int>>(), allowance = Allowance { items: 1000 }
  for _ in 0..60 {
    if rng.chance(0.05) { allowance.grant_if_due(edit arrays, [0], small_effort) }
    edit array = arrays[0]
    match rng.below(4) {
      0 => {
        array.open_version()
        entries.push(items)
      }
      1 => if entries.pop() is some(before) {
        array.settle()
        check_views(array, before, items)
        array.close_version()
      }
      else => if not items.is_empty() {
        for _ in 0..(if rng.chance(0.1) { 12 } else { 1 }) {
          (i, j) = (rng.below(items.size), rng.below(items.size))
          if rng.chance(0.7) { items.swap(i, j) } else { items[i] = rng.below(7) }
          array.store(i, items[i])
          array.store(j, items[j])
        }
      }
    }
  }
}

test "two arrays are permutations just when their sorted items are equal" (seed: u32) {
  var rng = random.new(seed), effort = 0
  (size, kinds) = (each(6, 100), each(3, 200))
  items = List.filled_by(size, _ => rng.below(kinds))
  var arrays = [Array(items), Array(items.reversed())], allowance = Allowance { items: 1000 }
  for _ in 0..12 {
    if rng.chance(0.3) {
      allowance.grant_if_due(edit arrays, [0, 1][rng.below(2)..], 1_000_000)
    }

    before = arrays.map(array => array.items)
    for edit array in arrays { array.open_version() }

    // Each of these keeps the sum. Made in both arrays, it keeps them permutations too.
    (i, j, amount) = (rng.below(2), 2 + rng.below(2), rng.below(3) - 1)
    for slot, edit array in arrays {
      if rng.chance(0.1) { continue }
      (gains, loses) = if slot == 0 { (i, j) } else { (size - 1 - i, size - 1 - j) }
      array.store(gains, array.items[gains] + amount)
      array.store(loses, array.items[loses] - amount)
      array.settle()
    }

    (views, plain) = (Views(arrays, [0, 1], [0, 1]).all, before + arrays.map(array => array.items))
    for (first, second) in [(0, 1), (0, 3), (2, 1), (2, 3)] {
      expect views[first].is_permutation_of(views[second], edit effort)
        == (plain[first].sorted() == plain[second].sorted())
    }

    for edit array in arrays { array.close_version() }
  }
}

test "the multisets keep to their allowance, and the latest is kept" (slots: List<u8>) {
  var arrays = List.filled_by(10, at => Array(List.filled(10 * at + 10, 7)))
  var allowance = Allowance { items: 150 }
  for slot in slots.map(each => Int(each % 10)) {
    allowance.grant_if_due(edit arrays, [slot], 1_000_000)
    expect arrays[slot].numbers is not none
    expect arrays.sum(array => if array.numbers is none { 0 } else { array.items.size }) <= 150
  }
}
