pub fn of<n>(calls: [[Int; n]]) -> Batch {
  var batch = Batch(n)
  for call in calls { batch.push(call) }
  batch
}

test "a batch keeps its calls as it grows" {
  calls = List.filled_by(each(0, 1, 24, 25, 300), call => [call, -call, 7])
  batch = of(calls)
  expect List.filled_by(batch.calls, call => batch.row(call)) == calls.map(call => copy call[..])
  expect batch.column(1) == calls.map(call => call[1])
}
