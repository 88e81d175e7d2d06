// Groups the variables that have been equal in every call. A group's first member is its leader,
// and stands for the rest, so that facts are proposed and checked only once for the whole group.

pub type Groups { leaders: List<Size> }

// Until a call tells them apart, all are equal.
pub fn Groups.new(count: Size) -> Groups { Groups { leaders: List.filled(count, 0) } }

pub fn Groups.leader_of(self, member: Size) -> Size { @leaders[member] }
pub fn Groups.is_leader(self, member: Size) -> Bool { @leaders[member] == member }

// Splits each group whose members differ in this call.
pub fn Groups.observe<T: Equal>(edit self, values: [T]) {
  // From the back, so that the members before this one still have their old leaders.
  for member in reverse 0..values.size {
    leader = @leaders[member]
    if leader == member or values[leader] == values[member] { continue }

    var mate = leader + 1
    while @leaders[mate] != leader or values[mate] != values[member] { mate += 1 }
    @leaders[member] = mate
  }
}
