test "a multiset counts each number, after any writes" (start: List<u8>, writes: List<(u8, u8)>) {
  var items = start.map(item => Int(item) % 9) + List.filled_by(each(1, 40), at => at)
  var numbers = Multiset.of(items)
  for (place, value) in writes {
    edit item = items[Int(place) % items.size]
    numbers.replace(item, value % 50)
    item = value % 50
  }

  for value in -1..=50 {
    expect numbers.count(value) == items.count(item => item == value)
  }
}

test "a multiset's changes stay few, however many numbers come and go" {
  kinds = each(3, 300)
  var items = List.filled_by(1000, at => at % kinds), numbers = Multiset.of(items)
  for time in 0..3000 {
    edit item = items[time * 7 % 1000]
    numbers.replace(item, time * time % 701)
    item = time * time % 701
    expect numbers.changes.size < 130
  }

  for value in -1..=701 {
    expect numbers.count(value) == items.count(item => item == value)
  }
}
