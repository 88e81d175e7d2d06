// Groups the variables that have been equal in every call. A group's first member is its leader,
// and stands for the rest, so that facts are proposed and checked only once for the whole group.
import ./observation { Call }
import ./program { Kind }
import ./rules { series }

part proofs/groups

pub type Groups { pub readonly leaders: List<Size> }
  claim every member, leader in @leaders { leader <= member }

// Whether each leader is the first variable that was equal to its member in every call.
pub spec fn Groups.are_of(self, kind: Kind, history: [Call]) -> Bool {
  opaque
  every member, leader in @leaders { rules.is_first_equal(kind, leader, member, history) }
}

// Until a call tells them apart, all are equal.
pub fn Groups.new(count: Size) -> Groups {
  claim result.leaders.size == count, every leader in result.leaders { leader == 0 }
  claim result.are_of(:word, []), result.are_of(:array, [])

  Groups { leaders: List.filled(count, 0) }
}

pub fn Groups.leader_of(self, member: Size) -> Size { @leaders[member] }
pub fn Groups.is_leader(self, member: Size) -> Bool { @leaders[member] == member }

// A variable that has left its group, and leads a new one. It was equal to `parent` until now, so
// it starts with all that's known about that.
pub data Split { leader: Size, parent: Size }

// Splits each group whose members are no longer equal. The keys say which are.
pub inline fn Groups.split(
  edit self,
  keys: ProofOnly<List<Key>>,
  are_equal: fn(Size, Size) -> Bool,
) -> List<Split> {
  spec is_keyed = keys.size == (old self).leaders.size
    and every first in 0..keys.size, second in 0..keys.size {
      if are_equal(first, second) returns is_equal { is_equal == (keys[first] == keys[second]) }
    }

  claim if is_keyed { @refine(old self, keys) }
  claim are_new_leaders(result, @leaders, old @leaders, 0)

  var splits = List<Split>()

  // From the back, so that the members before this one still have their old leaders.
  for member in reverse 0..@leaders.size {
    invariant @leaders.size == old @leaders.size,
      every at in 0..member { @leaders[at] == (old @leaders)[at] }

    leader = @leaders[member]
    if leader == member or are_equal(leader, member) { continue }

    var mate = leader + 1
    while mate < member and (@leaders[mate] != leader or not are_equal(mate, member)) {
      invariant if is_keyed {
        every other in leader..mate { not are_mates(other, member, old @leaders, keys) }
      }

      mate += 1
    }

    @leaders[member] = mate
    if mate == member { splits.push(Split { leader: member, parent: leader }) }
  }

  splits
}

// Splits each group whose members aren't together in `other`.
pub fn Groups.split_like(edit self, other: Groups) -> List<Split> {
  require other.leaders.size == @leaders.size
  claim @refine(old self, other.keys()), are_new_leaders(result, @leaders, old @leaders, 0)

  @split(proof_only(other.keys()), (first, second) => other.leaders[first] == other.leaders[second])
}
