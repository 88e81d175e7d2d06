pub fn of<n>(calls: [[Int; n]]) -> Batch {
  var batch = Batch(n)
  for call in calls { batch.push(call) }
  batch
}

test "a batch keeps its calls as it grows" {
  calls = List.filled_by(each(0, 1, 24, 25, 300), call => [call, -call, 7])
  batch = of(calls)
  expect List.filled_by(batch.calls, call => batch.row(call)) == calls.map(call => copy call[..])
  expect batch.column(1) == calls.map(call => call[1])
}

test "each way out's calls go to its own batch, even if its guess is shared" (ways: List<u8>) {
  var batches = Batches()
  for at, way in ways + ways { batches.of(way, 1).push([at]) }

  expect batches.all.size == Set.of(ways).size
  for Called { way, batch } in batches.all {
    expect batch.calls == 2 * ways.count(each => each == way)
    expect batch.column(0).all(at => ways[at % ways.size] == way)
  }
}
