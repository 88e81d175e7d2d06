fn Groups.observe(edit self, values: [Int]) {
  _ = @split(proof_only([]), (a, b) => values[a] == values[b])
}

test "a group splits into as many parts as it has values" {
  var groups = Groups(5)
  groups.observe([1, 1, 1, 1, 1])
  expect groups.leaders == [0, 0, 0, 0, 0]
  groups.observe([1, 2, 3, 2, 1])
  expect groups.leaders == [0, 1, 2, 1, 0]
  groups.observe([1, 1, 1, 1, 2])
  expect groups.leaders == [0, 1, 2, 1, 4]
}

type Small = Int where 0 <= it <= 2

test "a leader is the first variable that was equal in every call" (calls: List<[Small; 6]>) {
  var groups = Groups(6)
  for call in calls { groups.observe(call) }
  for member in 0..6 {
    first = [0, 1, 2, 3, 4, 5].first_where(other => calls.all(call => call[other] == call[member]))
    expect first == groups.leader_of(member)
  }
}
