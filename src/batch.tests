pub fn of<n>(calls: [[Int; n]]) -> Batch {
  var batch = Batch(n)
  for call in calls { batch.push(call) }
  batch
}

test "a batch keeps its calls as it grows" {
  calls = List.filled_by(each(0, 1, 24, 25, 300), call => [call, -call, 7])
  batch = of(calls)
  expect List.filled_by(batch.calls, call => batch.row(call)) == calls.map(call => copy call[..])
  expect batch.column(1) == calls.map(call => call[1])
}

test "each function's calls go to its own batch, even if its guess is shared" (
  functions: List<u8>,
) {
  var batches = Batches()
  for at, function in functions + functions { batches.of(function, 1).push([at]) }

  expect batches.all.size == Set.of(functions).size
  for Called { function, batch } in batches.all {
    expect batch.calls == 2 * functions.count(each => each == function)
    expect batch.column(0).all(at => functions[at % functions.size] == function)
  }
}
