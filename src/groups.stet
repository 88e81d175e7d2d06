// Groups the variables that have been equal in every call. A group's first member is its leader,
// and stands for the rest, so that facts are proposed and checked only once for the whole group.

pub type Groups { leaders: List<Size> }

// Until a call tells them apart, all are equal.
pub fn Groups.new(count: Size) -> Groups { Groups { leaders: List.filled(count, 0) } }

pub fn Groups.leader_of(self, member: Size) -> Size { @leaders[member] }
pub fn Groups.is_leader(self, member: Size) -> Bool { @leaders[member] == member }

// A variable that has left its group, and leads a new one. It was equal to `parent` until now, so
// it starts with all that's known about that.
pub data Split { leader: Size, parent: Size }

// Splits each group whose members are no longer equal.
pub inline fn Groups.split(edit self, are_equal: fn(Size, Size) -> Bool) -> List<Split> {
  var splits = List<Split>()

  // From the back, so that the members before this one still have their old leaders.
  for member in reverse 0..@leaders.size {
    leader = @leaders[member]
    if leader == member or are_equal(leader, member) { continue }

    var mate = leader + 1
    while mate < member and (@leaders[mate] != leader or not are_equal(mate, member)) { mate += 1 }
    @leaders[member] = mate
    if mate == member { splits.push(Split { leader: member, parent: leader }) }
  }

  splits
}

// Splits each group whose members aren't together in `other`.
pub fn Groups.split_like(edit self, other: Groups) -> List<Split> {
  @split((first, second) => other.leaders[first] == other.leaders[second])
}
