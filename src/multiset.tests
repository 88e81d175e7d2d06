test "a multiset counts each number, after any writes" (start: List<u8>, writes: List<(u8, u8)>) {
  var items = start.map(item => Int(item) % 9) + List.filled_by(each(1, 40), at => at)
  var numbers = Multiset.of(items)
  for (place, value) in writes {
    edit item = items[Int(place) % items.size]
    numbers.replace(item, value % 50)
    item = value % 50
  }

  for value in -1..=50 {
    expect numbers.count(value) == items.count(item => item == value)
  }
}

test "only changes that last make a multiset overgrown" {
  var numbers = Multiset.of(List.filled_by(1000, at => at))
  for value in 999..2000 { numbers.replace(value, value + 1) }
  expect not numbers.is_overgrown()
  for value in 0..200 { numbers.replace(value, -1) }
  expect numbers.is_overgrown()
}
