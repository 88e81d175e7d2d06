// What an array tally's parts mean, and why splitting, observing and merging keep that true.
part of array_tally

// Which array is being observed, in which call, and after which others.
spec data Sighting { array: Int, history: [Call], call: Call }

// Whether the items and permutations of the arrays that are `ready` are right.
spec fn ArrayTally.covers(self, ready: [Bool]) -> Bool {
  @calls == @history.size
    and ready.size == @items.size
    and (every array, items in @items {
      if ready[array] { @describes(items, array, @history) }
    })
    and are_permutations_of(@permutations, ready, @history)
}

spec fn ArrayTally.describes(self, items: Items, array: Int, history: [Call]) -> Bool {
  items.are_of(array, history)
    and items.standings.size == @word_count
    and items.place_count() == (if @scope.settings.is_indexed { some(@word_count) } else { none })
    and items.spread.wanted == @min_support() + 2
    and every standing in items.standings { standing.seeks_absence() == @scope.is_way_out }
}

spec fn Items.place_count(self) -> Size? {
  if @places is some(own) { own.word_count() } else { none }
}

spec fn Items.is_like(self, other: Items) -> Bool {
  @standings.size == other.standings.size
    and @place_count() == other.place_count()
    and @spread.wanted == other.spread.wanted
    and every word, standing in @standings {
      standing.seeks_absence() == other.standings[word].seeks_absence()
    }
}

spec fn Items.are_of(self, array: Int, history: [Call]) -> Bool {
  opaque
  @spread.is_exact()
    and @spread.seen == series(:array, array, history)
    and @knows_order(@spread.seen)
    and are_places_of(@places, array, history)
    and every word, standing in @standings { standing.is_of(array, word, history) }
}

spec fn are_places_of(known: Places?, array: Int, history: [Call]) -> Bool {
  opaque
  some(own) = known else return true
  every index in 0..own.word_count(), word in 0..own.word_count() {
    own.keeps(index, word) == every call in history { is_at(call, array, index, word) }
  }
}

spec fn is_at(call: Call, array: Int, index: Int, word: Int) -> Bool {
  call.array(array).get(call.word(index)) == call.word(word)
}

spec fn Items.knows_order(self, seen: [[Int]]) -> Bool {
  @neighbors.less == (any items in seen { has_neighbors(items, :below) })
    and @neighbors.equal == (any items in seen { has_neighbors(items, :equal) })
    and @neighbors.greater == (any items in seen { has_neighbors(items, :above) })
    and @calls_with_different_ends == seen.count(items => items.first() != items.last())
}

spec fn has_neighbors(items: [Int], comparison: Comparison) -> Bool {
  any at in 1..items.size { facts.compares(items[at - 1], comparison, items[at]) }
}

spec fn Standing.seeks_absence(self) -> Bool { @is_absent is not none }

spec fn Standing.is_of(self, array: Int, word: Int, history: [Call]) -> Bool {
  opaque
  @outcomes.less == (any call in history { has_item(call, array, :below, word) })
    and @outcomes.greater == (any call in history { has_item(call, array, :above, word) })
    and ((@outcomes.less and @outcomes.greater)
      or @outcomes.equal == any call in history { has_item(call, array, :equal, word) })
    and (@is_absent is none
      or @is_absent == every call in history { not has_item(call, array, :equal, word) })
    and @is_contained == every call in history { has_item(call, array, :equal, word) }
}

spec fn has_item(call: Call, array: Int, comparison: Comparison, word: Int) -> Bool {
  any item in call.array(array) { facts.compares(item, comparison, call.word(word)) }
}

// Whether these are what two tallies know about one array, put together.
spec fn Items.joins(self, first: Items, second: Items) -> Bool {
  @is_like(first)
    and @is_like(second)
    and @spread.is_exact()
    and @spread.seen == first.spread.seen + second.spread.seen
    and is_union(@neighbors, first.neighbors, second.neighbors)
    and (if (@places, first.places, second.places) is (some(both), some(a), some(b)) {
      both.joins(a, b)
    } else {
      true
    })
    and @calls_with_different_ends
      == first.calls_with_different_ends + second.calls_with_different_ends
    and every word, standing in @standings {
      standing.joins(first.standings[word], second.standings[word])
    }
}

spec fn Standing.joins(self, first: Standing, second: Standing) -> Bool {
  is_union(@outcomes, first.outcomes, second.outcomes)
    and @is_contained == (first.is_contained and second.is_contained)
    and (@is_absent == true) == (first.is_absent == true and second.is_absent == true)
}

spec fn is_union(both: Outcomes, first: Outcomes, second: Outcomes) -> Bool {
  both.less == (first.less or second.less)
    and both.equal == (first.equal or second.equal)
    and both.greater == (first.greater or second.greater)
}

// The support for one array being a permutation of another, unless a call breaks that.
spec fn rearranged_in(history: [Call], array: Int, other: Int) -> Int? {
  opaque
  if every call in history { is_permutation(call.array(array), call.array(other)) } {
    history.count(call => call.array(array) != call.array(other))
  } else {
    none
  }
}

spec fn are_permutations_of(permutations: Permutations, ready: [Bool], history: [Call]) -> Bool {
  opaque
  every a: Size, b: Size {
    if b < a < ready.size {
      permutations.get((a, b))
        == if ready[a] and ready[b] { rearranged_in(history, a, b) } else { none }
    }
  }
}

// The support for a and b, once the new leader has inherited that with the first `done` arrays.
spec fn inherited(permutations: Permutations, split: Split, a: Size, b: Size, done: Int) -> Int? {
  other = if a == split.leader { b } else { a }
  if (a != split.leader and b != split.leader) or other >= done { return permutations.get((a, b)) }
  if other == split.parent { 0 } else { permutations.get(ordered(split.parent, other)) }
}

proof fn array_series(array: Int, history: [Call]) {
  claim every at, call in history { series(:array, array, history)[at] == call.array(array) }
}

proof fn equal_arrays(a: Int, b: Int, history: [Call]) {
  claim (series(:array, a, history) == series(:array, b, history))
    == every call in history { call.array(a) == call.array(b) }
}

proof fn arrays_are_keys(count: Int, call: Call) {
  claim every a in 0..count, b in 0..count {
    (series(:array, a, [call]) == series(:array, b, [call])) == (call.array(a) == call.array(b))
  }
}

proof fn standing_takes_call(before: Standing, after: Standing, word: Int, sighting: Sighting) {
  spec (call, array) = (sighting.call, sighting.array)

  require before.is_of(array, word, sighting.history)
  require after.outcomes.less == (before.outcomes.less or has_item(call, array, :below, word))
  require after.outcomes.greater == (before.outcomes.greater or has_item(call, array, :above, word))
  require (after.outcomes.less and after.outcomes.greater)
    or after.outcomes.equal == (before.outcomes.equal or has_item(call, array, :equal, word))
  require after.is_contained == (before.is_contained and has_item(call, array, :equal, word))
  require after.seeks_absence() == before.seeks_absence()
  require (after.is_absent == true)
    == (before.is_absent == true and not has_item(call, array, :equal, word))

  claim after.is_of(array, word, sighting.history + [call])
}

proof fn items_take_call(before: Items, after: Items, digest: Digest, sighting: Sighting) {
  spec items = sighting.call.array(sighting.array)

  require before.are_of(sighting.array, sighting.history), digest.describes(items)
  require after.spread.is_exact(), after.spread.seen == before.spread.seen + [items]
  require are_places_of(after.places, sighting.array, sighting.history + [sighting.call])
  require is_union(after.neighbors, before.neighbors, digest.neighbors)
  require after.calls_with_different_ends
    == before.calls_with_different_ends + Int(digest.do_ends_differ)
  require every word, standing in after.standings {
    standing.is_of(sighting.array, word, sighting.history + [sighting.call])
  }

  claim after.are_of(sighting.array, sighting.history + [sighting.call])

  unfold before.are_of(sighting.array, sighting.history)
  prove digest.neighbors.less == has_neighbors(items, :below)
    and digest.neighbors.equal == has_neighbors(items, :equal)
    and digest.neighbors.greater == has_neighbors(items, :above)
}

proof fn items_carry_over(items: Items, parent: Int, leader: Int, history: [Call]) {
  require items.are_of(parent, history),
    series(:array, parent, history) == series(:array, leader, history)
  claim items.are_of(leader, history)

  equal_arrays(parent, leader, history)
  prove every word, standing in items.standings { standing.is_of(leader, word, history) }
}

proof fn items_join(
  first: Items,
  second: Items,
  both: Items,
  array: Int,
  history: [Call],
  more: [Call],
) {
  require first.are_of(array, history), second.are_of(array, more), both.joins(first, second)
  claim both.are_of(array, history + more)

  rules.series_join(:array, array, history, more)
}

proof fn rearranged_once(call: Call, a: Int, b: Int) {
  claim rearranged_in([call], a, b)
    == if is_permutation(call.array(a), call.array(b)) {
      Int(call.array(a) != call.array(b))
    } else {
      none
    }
}

proof fn permutations_grow(
  before: Permutations,
  after: Permutations,
  ready: [Bool],
  history: [Call],
  more: [Call],
) {
  require are_permutations_of(before, ready, history)
  require every key: (Size, Size) {
    after.get(key) == total_support(before.get(key), rearranged_in(more, key.0, key.1))
  }

  claim are_permutations_of(after, ready, history + more)
}

proof fn permutations_merge(
  before: Permutations,
  others: Permutations,
  after: Permutations,
  ready: [Bool],
  history: [Call],
  more: [Call],
) {
  require are_permutations_of(before, ready, history), are_permutations_of(others, ready, more)
  require every key: (Size, Size) {
    after.get(key) == total_support(before.get(key), others.get(key))
  }

  claim are_permutations_of(after, ready, history + more)
}

proof fn rearrangements_carry_over(history: [Call], parent: Int, leader: Int, other: Int) {
  require every call in history { call.array(parent) == call.array(leader) }
  claim rearranged_in(history, leader, other) == rearranged_in(history, parent, other)
  claim rearranged_in(history, other, leader) == rearranged_in(history, parent, other)
  claim rearranged_in(history, leader, parent) == 0
}

proof fn permutations_inherit(
  before: Permutations,
  after: Permutations,
  split: Split,
  ready: [Bool],
  next: [Bool],
  history: [Call],
) {
  require are_permutations_of(before, ready, history),
    groups.is_next_heir(split, ready, next, :array, history)
  require every a: Size, b: Size {
    if b < a {
      after.get((a, b)) == inherited(before, split, a, b, ready.size)
    }
  }

  claim are_permutations_of(after, next, history)

  equal_arrays(split.parent, split.leader, history)
  prove every a: Size, b: Size {
    if b < a < next.size {
      after.get((a, b)) == if next[a] and next[b] { rearranged_in(history, a, b) } else { none }
    }
  } by {
    other = if a == split.leader { b } else { a }
    rearrangements_carry_over(history, split.parent, split.parent, other)
  }
}

spec fn ArrayTally.is_ready(self, array: Size) -> Bool {
  @covers(@groups.leading()) and array < @items.size and @groups.leading()[array]
}

spec fn ArrayTally.has_standing(self, findings: [Finding], array: Size, word: Size) -> Bool {
  every fact: Fact {
    if rules.relates_array(fact, array, @history)
        and rules.compared_word(fact) == word
        and fact is not :item_at(_, _, _)
        and @scope.allows(fact)
        and rules.always_held(fact, @history) {
      rules.is_among(fact, findings)
    }
  }
}

spec fn ArrayTally.has_places(
  self,
  findings: [Finding],
  array: Size,
  indexes: [Size],
  word: Size,
) -> Bool {
  not @scope.settings.is_indexed or every index in indexes {
    if index != word and rules.always_held(:item_at(array, index, word), @history) {
      rules.is_among(:item_at(array, index, word), findings)
    }
  }
}

spec fn ArrayTally.has_permutations(self, findings: [Finding], array: Size, done: Int) -> Bool {
  every other: Size {
    if other < done
        and @groups.leading().get(other) == true
        and rules.always_held(:permutation(array, other), @history) {
      rules.is_among(:permutation(array, other), findings)
    }
  }
}

spec fn Items.tells_order(self, array: Size, order: Order, history: [Call]) -> Bool {
  has_held = rules.always_held(:sorted(array, order), history)
  has_held == @neighbors.always(order.comparison)
    and (not has_held
      or rules.support_of(:sorted(array, order), history) == @calls_with_different_ends)
}

proof fn counts_filled(own: Spread, array: Size, fact: Fact, history: [Call]) {
  require own.is_exact(), own.seen == series(:array, array, history)
  require every call in history { fact.is_tested_by(call) == (call.array(array).size > 0) }
  claim rules.support_of(fact, history) == own.calls
}

proof fn standing_tells(standing: Standing, own: Spread, array: Size, word: Size, history: [Call]) {
  require standing.is_of(array, word, history),
    own.is_exact(),
    own.seen == series(:array, array, history)
  claim rules.always_held(:contains(array, word), history) == standing.is_contained
  claim rules.support_of(:contains(array, word), history) == history.size
  claim if standing.is_absent is some(is_absent) {
    rules.always_held(:lacks(array, word), history) == is_absent
  }

  claim rules.support_of(:lacks(array, word), history) == own.calls

  claim every comparison: Comparison {
    if comparison is not :not_equal {
      rules.always_held(:relate(:items(array), comparison, word), history)
          == standing.outcomes.always(comparison)
        and rules.support_of(:relate(:items(array), comparison, word), history) == own.calls
    }
  } by {
    counts_filled(own, array, :relate(:items(array), comparison, word), history)
  }
}

proof fn places_tell(items: Items, array: Size, word: Size, history: [Call]) {
  require items.are_of(array, history)
  claim every index: Size {
    if items.places is some(own) and index < own.word_count() and word < own.word_count() {
      rules.always_held(:item_at(array, index, word), history) == own.keeps(index, word)
        and rules.support_of(:item_at(array, index, word), history) == history.size
    }
  }
}

proof fn neighbors_tell(items: Items, array: Size, order: Order, history: [Call]) {
  require items.are_of(array, history)
  claim items.tells_order(array, order, history)

  fact = Fact.sorted(array, order)
  array_series(array, history)

  prove rules.always_held(fact, history) == items.neighbors.always(order.comparison)

  if rules.always_held(fact, history) {
    prove every call in history {
      fact.is_tested_by(call) == (call.array(array).first() != call.array(array).last())
    } by {
      facts.ends_tell(call.array(array), order)
    }
  }
}

proof fn rearranged_tells(history: [Call], array: Size, other: Size) {
  spec fact = Fact.permutation(array, other)
  claim rearranged_in(history, array, other)
    == if rules.always_held(fact, history) { rules.support_of(fact, history) } else { none }
}
