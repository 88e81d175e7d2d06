// What some calls have shown about their arrays. They're one way out's calls, or a whole function's
// once its ways out are merged. A tally sees each call once, in any order. It drops a candidate at
// its first counterexample, and counts the support of the rest.
import ./arrays { Views }
import ./digest { Digest }
import ./facts { Fact, Finding, Order, Scope, Subject }
import ./groups { Groups, Split }
import ./observation { Call }
import ./outcomes { Outcomes }
import ./pair { total_support }
import ./places { Places }
import ./program { Comparison }
import ./rules { series }
import ./settings { MinSupport }
import ./spread { Spread, awaits_nothing_new }

part proofs/array_tally

// How one array's items have stood to one word.
data Standing {
  outcomes: Outcomes = Outcomes {},
  is_contained: Bool = true,
  is_absent: Bool?,  // none if that can't be printed, since it may take a search in every call
}

// What's known about one array.
data Items {
  spread: Spread,
  standings: List<Standing>,
  places: Places?,  // none unless `a[i] == x` is looked for
  neighbors: Outcomes = Outcomes {},
  calls_with_different_ends: Int = 0,
}

// The support for one array being a permutation of another, by the later array and the earlier.
type Permutations = Map<(Size, Size), Int>

// Only a group's leader has its items and its permutations kept up to date.
pub type ArrayTally {
  calls: Int = 0,
  pub readonly word_count: Size,
  pub readonly scope: Scope,
  groups: Groups,
  items: List<Items>,
  permutations: Permutations = Map(),
  pub readonly history: ProofOnly<List<Call>> = proof_only([]),
}

pub fn ArrayTally.array_count(self) -> Size { @items.size }

fn ArrayTally.min_support(self) -> MinSupport { @scope.settings.min_support }

// Whether each part says the truth about the calls in `history`.
pub spec fn ArrayTally.is_exact(self) -> Bool {
  @groups.are_of(:array, @history) and @covers(@groups.leading())
}

pub spec fn ArrayTally.is_like(self, other: ArrayTally) -> Bool {
  @items.size == other.items.size and @word_count == other.word_count and @scope == other.scope
}

pub fn ArrayTally.new(array_count: Size, word_count: Size, scope: Scope) -> ArrayTally {
  claim result.is_exact(), result.history.is_empty(), result.array_count() == array_count
  claim result.word_count == word_count, result.scope == scope

  standing = Standing { is_absent: if scope.is_way_out { true } else { none } }
  items = Items {
    spread: Spread(2, scope.settings.min_support),
    standings: List.filled(word_count, standing),
    places: if scope.settings.is_indexed { Places(word_count) } else { none },
  }

  ArrayTally {
    word_count,
    scope,
    groups: Groups(array_count),
    items: List.filled(array_count, items),
  }
}

pub spec fn call_of(words: [Int], views: Views) -> Call {
  opaque

  claim result.words == words, every at, view in views.all { result.array(at) == view.items() }

  Call { words, arrays: views.all.map(view => view.items()) }
}

// Takes a call's exit.
pub fn ArrayTally.observe(edit self, words: [Int], edit views: Views) {
  require views.all.size == @items.size
  proved require @is_exact()
  claim @is_exact(), @history == old @history + [call_of(words, old views)], @is_like(old self)

  spec (before, call) = (@groups, call_of(words, views))
  spec keys = groups.keys_in(:array, @items.size, [call])
  proof arrays_are_keys(@items.size, call)
  splits = @groups.split(proof_only(keys), (first, second) => views.are_same(first, second))
  proof {
    groups.heirs_are_equal(before, @groups, splits, keys, :array, @history)
    groups.split_by_calls(before, @groups, :array, @history, [call])
  }

  @inherit(splits)
  spec (ready, unseen, permutations) = (@groups.leading(), @items, @permutations)
  for array in 0..@items.size {
    invariant @items.size == unseen.size,
      every at in array..unseen.size { identical(@items[at], unseen[at]) }
    invariant every at in 0..array {
      if ready[at] { @describes(@items[at], at, @history + [call]) }
    }

    if @groups.is_leader(array) {
      @items[array].observe(
        words,
        edit views,
        array,
        proof_only(Sighting { array, history: @history, call }),
      )
    }
  }

  observe_permutations(edit @permutations, edit views, proof_only(call))
  proof permutations_grow(permutations, @permutations, ready, @history, [call])
  @calls += 1
  @history = proof_only(@history + [call])
}

fn observe_permutations(edit permutations: Permutations, edit views: Views, call: ProofOnly<Call>) {
  proved require every at, view in views.all { call.array(at) == view.items() }
  claim every key: (Size, Size) {
    permutations.get(key)
      == total_support((old permutations).get(key), rearranged_in([call], key.0, key.1))
  }

  var broken = List<(Size, Size)>()
  for (array, other), edit support in permutations {
    invariant every key: (Size, Size) {
      if (old permutations).has(key) and not _rest.has(key) and not broken.has(key) {
        permutations.get(key)
          == total_support((old permutations).get(key), rearranged_in([call], key.0, key.1))
      }
    }

    invariant every key in broken { rearranged_in([call], key.0, key.1) is none }

    proof rearranged_once(call, array, other)
    if views.are_same(array, other) { continue }
    if views.are_permutations(array, other) { support += 1 } else { broken.push((array, other)) }
  }

  spec counted = permutations
  for at, key in broken {
    invariant every each: (Size, Size) {
      permutations.get(each) == if broken[..at].has(each) { none } else { counted.get(each) }
    }

    permutations.swap_remove(key)
  }
}

fn Items.observe(
  edit self,
  words: [Int],
  edit views: Views,
  array: Size,
  sighting: ProofOnly<Sighting>,
) {
  proved require @are_of(sighting.array, sighting.history), array < views.all.size
  proved require sighting.call.words == words,
    sighting.call.array(sighting.array) == views.all[array].items()
  claim @are_of(sighting.array, sighting.history + [sighting.call]), @is_like(old self)

  spec before = self
  digest = views.all[array].digest()
  @spread.add_array(digest, proof_only(views.all[array].items()))
  if digest.size > 0 and @spread.needs_items() { note_items(edit @spread, edit views, array) }

  @neighbors.add(digest.neighbors)
  @calls_with_different_ends += Int(digest.do_ends_differ)
  observe_standings(edit @standings, words, edit views, array, sighting)
  if edit @places is some(own) { own.observe(words, views.all[array]) }
  proof items_take_call(before, self, digest, sighting)
}

fn note_items(edit spread: Spread, edit views: Views, array: Size) {
  proved require array < views.all.size, spread.awaits(views.all[array].items())
  claim spread.is_exact(), spread.seen == (old spread).seen, spread.wanted == (old spread).wanted

  if views.all[array].surely_has_only(spread.different) {
    proof awaits_nothing_new(spread, views.all[array].items())
    return
  }

  views.go_through(array, items => {
    prove items == views.all[array].items()
    spread.note_numbers(items)
  })
}

inline fn observe_standings(
  edit standings: [Standing],
  words: [Int],
  edit views: Views,
  array: Size,
  sighting: ProofOnly<Sighting>,
) {
  proved require array < views.all.size,
    sighting.call.words == words,
    sighting.call.array(sighting.array) == views.all[array].items()
  proved require every word, standing in standings {
    standing.is_of(sighting.array, word, sighting.history)
  }

  claim standings.size == old standings.size
  claim every word, standing in standings {
    standing.is_of(sighting.array, word, sighting.history + [sighting.call])
      and standing.seeks_absence() == (old standings)[word].seeks_absence()
  }

  // An item that's equal to the word only matters if no item is on one side of it.
  digest = views.all[array].digest()
  (low, high) = (digest.low, digest.high)
  var last_sought: Int? = none, was_found = false
  for at, edit standing in standings {
    invariant standings.size == old standings.size,
      if last_sought is some(known) { was_found == views.all[array].items().has(known) }

    invariant every i in at..standings.size { standings[i] == (old standings)[i] }

    spec before = standing
    word = words[at]
    if digest.size > 0 {
      equal = (low == word) | (high == word)
      standing.outcomes.add(Outcomes { less: low < word, equal, greater: high > word })
    }

    if standing.is_contained or standing.is_absent == true {
      if last_sought != word { (last_sought, was_found) = (word, views.has(array, word)) }

      standing.is_contained &= was_found
      if was_found and standing.is_absent == true { standing.is_absent = false }
    }

    proof standing_takes_call(before, standing, at, sighting)
  }
}

fn ArrayTally.inherit(edit self, splits: [Split]) {
  proved require @groups.can_inherit(splits, :array, @history), @covers(@groups.ready(splits, 0))
  claim @covers(@groups.leading())
  claim identical(self, ArrayTally { ..old self, items: @items, permutations: @permutations })

  for at, Split { leader, parent } in splits {
    invariant @covers(@groups.ready(splits, at))

    spec (ready, next, permutations) =
      (@groups.ready(splits, at), @groups.ready(splits, at + 1), @permutations)
    prove groups.is_next_heir(splits[at], ready, next, :array, @history)
    proof {
      items_carry_over(@items[parent], parent, leader, @history)
      unfold are_permutations_of(permutations, ready, @history)
    }

    @items[leader] = @items[parent]
    inherit_permutations(edit @permutations, splits[at], @items.size)
    proof permutations_inherit(permutations, @permutations, splits[at], ready, next, @history)
  }
}

fn inherit_permutations(edit permutations: Permutations, split: Split, array_count: Size) {
  require split.parent < split.leader
  proved require every other: Size {
    if other < array_count and other != split.leader {
      not permutations.has(ordered(split.leader, other))
    }
  }

  claim every a: Size, b: Size {
    if b < a {
      permutations.get((a, b)) == inherited(old permutations, split, a, b, array_count)
    }
  }

  for other in 0..array_count {
    invariant every a: Size, b: Size {
      if b < a {
        permutations.get((a, b)) == inherited(old permutations, split, a, b, other)
      }
    }

    if other == split.leader { continue }
    support = if other == split.parent {
      0
    } else {
      permutations.get(ordered(split.parent, other)) else continue
    }

    permutations.put(ordered(split.leader, other), support)
  }
}

fn ordered(array: Size, other: Size) -> (Size, Size) { (max(array, other), min(array, other)) }

// Takes in the calls that another has seen.
pub fn ArrayTally.merge(edit self, take other: ArrayTally) {
  require other.items.size == @items.size, other.word_count == @word_count, other.scope == @scope
  proved require @is_exact(), other.is_exact()
  claim @is_exact(), @history == old @history + other.history, @is_like(old self)

  spec (own_groups, other_groups, more) = (@groups, other.groups, other.history)
  @split_like(other.groups)
  other.split_like(@groups)
  proof groups.split_alike(own_groups, other_groups, @groups, other.groups, :array, @history, more)

  spec (ready, unmerged, permutations) = (@groups.leading(), @items, @permutations)
  for array in 0..@items.size {
    invariant @items.size == unmerged.size,
      every at in array..unmerged.size { identical(@items[at], unmerged[at]) }
    invariant every at in 0..array {
      if ready[at] { @describes(@items[at], at, @history + more) }
    }

    if not @groups.is_leader(array) { continue }
    @items[array].merge(other.items[array])
    proof items_join(unmerged[array], other.items[array], @items[array], array, @history, more)
  }

  merge_permutations(edit @permutations, other.permutations)
  proof permutations_merge(permutations, other.permutations, @permutations, ready, @history, more)
  @calls += other.calls
  @history = proof_only(@history + more)
}

fn ArrayTally.split_like(edit self, other: Groups) {
  proved require @is_exact()
  claim @covers(@groups.leading()), @groups.refine(old @groups, other.keys())
  claim identical(self, ArrayTally {
    ..old self,
    groups: @groups,
    items: @items,
    permutations: @permutations,
  })

  spec before = @groups
  splits = @groups.split_like(other)
  proof groups.heirs_are_equal(before, @groups, splits, other.keys(), :array, @history)
  @inherit(splits)
}

fn merge_permutations(edit permutations: Permutations, others: Permutations) {
  claim every key: (Size, Size) {
    permutations.get(key) == total_support((old permutations).get(key), others.get(key))
  }

  permutations.retain((key, _) => others.has(key))
  for key, edit support in permutations { support += others[key] }
}

fn Items.merge(edit self, other: Items) {
  proved require @spread.is_exact(), other.spread.is_exact(), @is_like(other)
  claim @joins(old self, other)

  @spread.merge(other.spread)
  @neighbors.add(other.neighbors)
  @calls_with_different_ends += other.calls_with_different_ends
  if edit @places is some(own) and other.places is some(more) { own.merge(more) }
  for word, edit standing in @standings {
    standing.outcomes.add(other.standings[word].outcomes)
    standing.is_contained &= other.standings[word].is_contained
    if standing.is_absent == true { standing.is_absent = other.standings[word].is_absent }
  }
}

// Each array's facts about itself, about these words and about the arrays before it. Their support
// may be too low.
pub fn ArrayTally.findings(self, words: [Size]) -> List<Finding> {
  proved require @is_exact()
  claim @are_sound(result),
    every array in 0..@array_count() { @has_survivors(result, array, words) }

  var found = List<Finding>()
  for array in 0..@items.size {
    more = @array_findings(array, words)

    found.append(more)
  }

  found
}

pub spec fn ArrayTally.are_sound(self, findings: [Finding]) -> Bool {
  every finding in findings {
    not finding.fact.is_about_words() and rules.is_sound(finding, @history, @min_support())
  }
}

pub spec fn ArrayTally.has_survivors(
  self,
  findings: [Finding],
  array: Size,
  words: [Size],
) -> Bool {
  opaque
  every fact: Fact {
    if rules.is_array_candidate(fact, array, @history)
        and @scope.allows(fact)
        and (if rules.compared_word(fact) is some(word) { words.has(word) } else { true })
        and rules.is_indexed_by(fact, words)
        and rules.has_survived(fact, @history, @min_support()) {
      rules.is_among(fact, findings)
    }
  }
}

fn ArrayTally.array_findings(self, array: Size, words: [Size]) -> List<Finding> {
  require array < @items.size
  proved require @is_exact()
  claim @are_sound(result), @has_survivors(result, array, words)

  proof groups.leaders_tell(@groups, :array, @history)

  leader = @groups.leader_of(array)
  own = @items[leader].spread
  prove own.is_exact() and own.seen == series(:array, array, @history)

  if leader != array {
    proof equal_arrays(array, leader, @history)

    return [Finding { fact: :same_items(array, leader), support: own.calls }]
  }

  var found = own.findings(:items(array), @min_support())
  prove spread.are_all_about(:items(array), found, @history, @min_support())
  if not own.varies() { return found }

  (with_words, orders, permutations) =
    (@word_findings(array, words), @order_findings(array), @permutation_findings(array))
  proof {
    rules.among_either(found, with_words)
    rules.among_either(found + with_words, orders)
    rules.among_either(found + with_words + orders, permutations)
  }

  found.append(with_words)
  found.append(orders)
  found.append(permutations)
  found
}

fn ArrayTally.word_findings(self, array: Size, words: [Size]) -> List<Finding> {
  proved require @is_ready(array)
  claim @are_sound(result),
    every word in words {
      @has_standing(result, array, word) and @has_places(result, array, words, word)
    }

  var found = List<Finding>()
  for word in words {
    more = @standing_findings(array, word)
    found.append(more)
    placed = @place_findings(array, words, word)
    found.append(placed)
  }

  found
}

fn ArrayTally.place_findings(self, array: Size, indexes: [Size], word: Size) -> List<Finding> {
  require word < @word_count
  proved require @is_ready(array)
  claim @are_sound(result), @has_places(result, array, indexes, word)

  proof places_tell(@items[array], array, word, @history)
  some(own) = @items[array].places else return []
  indexes
    .filter(index => index != word and own.has_held(index, word))
    .map(index => Finding { fact: :item_at(array, index, word), support: @calls })
}

const comparisons: List<Comparison> = [:below, :at_most, :above, :at_least, :equal]

fn ArrayTally.standing_findings(self, array: Size, word: Size) -> List<Finding> {
  require word < @word_count
  proved require @is_ready(array)
  claim @are_sound(result), @has_standing(result, array, word)

  (standing, support) = (@items[array].standings[word], @items[array].spread.calls)
  proof {
    unfold @items[array].are_of(array, @history)
    standing_tells(standing, @items[array].spread, array, word, @history)
  }

  var found = comparisons
    .filter(comparison => standing.outcomes.always(comparison))
    .map(comparison => Finding { fact: :relate(:items(array), comparison, word), support })
  prove @are_sound(found)
  prove every comparison in comparisons {
    if standing.outcomes.always(comparison) {
      rules.is_among(:relate(:items(array), comparison, word), found)
    }
  }

  if standing.is_contained {
    found.push(Finding { fact: :contains(array, word), support: @calls })
  }

  if standing.is_absent == true { found.push(Finding { fact: :lacks(array, word), support }) }

  found
}

fn ArrayTally.order_findings(self, array: Size) -> List<Finding> {
  proved require @is_ready(array)
  claim @are_sound(result)
  claim every order: Order {
    if rules.always_held(:sorted(array, order), @history) {
      rules.is_among(:sorted(array, order), result)
    }
  }

  items = @items[array]
  prove every order: Order { items.tells_order(array, order, @history) } by {
    neighbors_tell(items, array, order, @history)
  }

  Order.all
    .filter(order => items.neighbors.always(order.comparison))
    .map(order => Finding { fact: :sorted(array, order), support: items.calls_with_different_ends })
}

fn ArrayTally.permutation_findings(self, array: Size) -> List<Finding> {
  proved require @is_ready(array)
  claim @are_sound(result), @has_permutations(result, array, array)

  var found = List<Finding>()
  for other in 0..array {
    invariant @are_sound(found), @has_permutations(found, array, other)

    proof rearranged_tells(@history, array, other)

    if @permutations.get((array, other)) is some(support) {
      found.push(Finding { fact: :permutation(array, other), support })
    }
  }

  found
}
