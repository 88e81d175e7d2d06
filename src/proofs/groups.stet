// What a split does, and why the groups stay exact as calls are added and tallies are merged.
part of groups

// Two members stay together if their keys are equal.
pub spec data Key { values: [[Int]] }

pub spec fn Groups.keys(self) -> [Key] { @leaders.map(leader => Key { values: [[Int(leader)]] }) }

pub spec fn keys_in(kind: Kind, count: Int, history: [Call]) -> [Key] {
  range_list(0, count).map(member => Key { values: series(kind, member, history) })
}

// Whether these are the groups of `before`, each divided by its members' keys.
pub spec fn Groups.refine(self, before: Groups, keys: [Key]) -> Bool {
  @leaders.size == before.leaders.size
    and keys.size == @leaders.size
    and every member in 0..@leaders.size {
      is_first_mate(@leaders[member], member, before.leaders, keys)
    }
}

spec fn is_first_mate(mate: Int, member: Int, before: [Size], keys: [Key]) -> Bool {
  0 <= mate <= member < before.size
    and keys.size == before.size
    and are_mates(mate, member, before, keys)
    and every other in before[member]..mate { not are_mates(other, member, before, keys) }
}

spec fn are_mates(first: Int, second: Int, before: [Size], keys: [Key]) -> Bool {
  (before.get(first) == before.get(second) or before.get(second) == first)
    and keys.get(first) == keys.get(second)
}

// Whether the splits are the members from `from` on that lead now and didn't before, last first.
pub spec fn are_new_leaders(splits: [Split], now: [Size], before: [Size], from: Int) -> Bool {
  0 <= from
    and now.size == before.size
    and (every split in splits {
      from <= split.leader < now.size
        and now[split.leader] == split.leader
        and before[split.leader] == split.parent
        and split.parent < split.leader
    })
    and (every j in 0..splits.size, i in 0..j { splits[i].leader > splits[j].leader })
    and every member in from..now.size {
      if now[member] == member and before[member] != member {
        any split in splits { split.leader == member }
      }
    }
}

// Which members lead.
pub spec fn Groups.leading(self) -> [Bool] {
  opaque

  claim result.size == @leaders.size,
    every member in 0..result.size { result[member] == (@leaders[member] == member) }

  range_list(0, @leaders.size).map(member => @leaders.get(member) == member)
}

// Which leaders have all that's known about them, once `done` of the splits have inherited it.
pub spec fn Groups.ready(self, splits: [Split], done: Int) -> [Bool] {
  opaque

  claim result.size == @leaders.size
  claim every member in 0..result.size {
    result[member] == (@leaders[member] == member and not is_pending(member, splits, done))
  }

  range_list(0, @leaders.size)
    .map(member => @leaders.get(member) == member and not is_pending(member, splits, done))
}

spec fn is_pending(member: Int, splits: [Split], done: Int) -> Bool {
  any at in max(done, 0)..splits.size { splits[at].leader == member }
}

// Whether `next` is `ready` with one more leader, which has always equalled one that's ready.
pub spec fn is_next_heir(
  split: Split,
  ready: [Bool],
  next: [Bool],
  kind: Kind,
  history: [Call],
) -> Bool {
  split.parent < split.leader < ready.size
    and ready[split.parent]
    and not ready[split.leader]
    and next == ready.with_item_at(split.leader, true)
    and series(kind, split.parent, history) == series(kind, split.leader, history)
}

pub spec fn Groups.can_inherit(self, splits: [Split], kind: Kind, history: [Call]) -> Bool {
  @ready(splits, splits.size) == @leading() and every at, split in splits {
    is_next_heir(split, @ready(splits, at), @ready(splits, at + 1), kind, history)
  }
}

pub proof fn leaders_tell(sorted: Groups, kind: Kind, history: [Call]) {
  require sorted.are_of(kind, history)

  spec leaders = sorted.leaders
  claim every member, leader in leaders {
    leaders[leader] == leader and rules.is_first_equal(kind, leader, member, history)
  }

  claim every a in 0..leaders.size, b in 0..leaders.size {
    (leaders[a] == leaders[b]) == (series(kind, a, history) == series(kind, b, history))
  }

  claim every member, leader in leaders {
    (leader == member) == rules.is_first_equal(kind, member, member, history)
  }
}

pub proof fn heirs_are_equal(
  before: Groups,
  after: Groups,
  splits: [Split],
  keys: [Key],
  kind: Kind,
  history: [Call],
) {
  require before.are_of(kind, history),
    after.refine(before, keys),
    are_new_leaders(splits, after.leaders, before.leaders, 0)
  claim after.can_inherit(splits, kind, history), after.ready(splits, 0) == before.leading()
}

proof fn equal_in_both(kind: Kind, count: Int, first: [Call], second: [Call]) {
  claim every a in 0..count, b in 0..count {
    (series(kind, a, first + second) == series(kind, b, first + second))
      == (series(kind, a, first) == series(kind, b, first)
        and series(kind, a, second) == series(kind, b, second))
  } by {
    rules.series_join(kind, a, first, second)
  }
}

pub proof fn split_by_calls(
  before: Groups,
  after: Groups,
  kind: Kind,
  history: [Call],
  more: [Call],
) {
  require before.are_of(kind, history),
    after.refine(before, keys_in(kind, before.leaders.size, more))
  claim after.are_of(kind, history + more)
  claim every member, leader in after.leaders {
    series(kind, leader, more) == series(kind, member, more)
  }

  equal_in_both(kind, before.leaders.size, history, more)
}

// Each of two tallies splits like the other, which leaves them with the same groups.
pub proof fn split_alike(
  first: Groups,
  second: Groups,
  joint: Groups,
  twin: Groups,
  kind: Kind,
  history: [Call],
  more: [Call],
) {
  require first.are_of(kind, history), second.are_of(kind, more)
  require joint.refine(first, second.keys()), twin.refine(second, joint.keys())
  claim joint.are_of(kind, history + more), twin.leading() == joint.leading()

  equal_in_both(kind, first.leaders.size, history, more)
  keys_tell(joint, kind, history + more)
}

proof fn keys_tell(sorted: Groups, kind: Kind, history: [Call]) {
  require sorted.are_of(kind, history)
  claim every a in 0..sorted.leaders.size, b in 0..sorted.leaders.size {
    (sorted.keys()[a] == sorted.keys()[b]) == (series(kind, a, history) == series(kind, b, history))
  }
}
