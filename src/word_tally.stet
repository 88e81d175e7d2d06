// What some calls have shown about their words. They're one way out's calls, or a whole function's
// once its ways out are merged. A tally sees each call once, in any order. It drops a candidate at
// the first batch that breaks it, and counts the support of the rest.
import ./batch { Batch }
import ./equation { Equation, lies_within }
import ./facts { Fact, Finding, Subject }
import ./groups { Groups, Split }
import ./linear_fit { LinearFit }
import ./observation { Call, Layout, column }
import ./pair { BatchColumn, Pair, Verdict, spent, verdict_on }
import ./program { Comparison }
import ./relations { Relation }
import ./rules { series }
import ./scans { Extremes }
import ./settings { MinSupport }
import ./spread { Spread, singles }

part proofs/word_tally

// By the later word and the earlier. A pair is removed when it's spent.
type Pairs = Map<(Size, Size), Pair>

// Only a group's leader has its spread and its pairs kept up to date.
pub type WordTally {
  pub readonly calls: Int = 0,
  pub readonly min_support: MinSupport,
  groups: Groups,
  spreads: List<Spread>,
  pairs: Pairs = Map(),
  linear_fit: LinearFit = LinearFit(),
  pub readonly history: ProofOnly<List<Call>> = proof_only([]),
}

pub fn WordTally.word_count(self) -> Size { @spreads.size }

// Whether each part says the truth about the calls in `history`.
pub spec fn WordTally.is_exact(self) -> Bool {
  @groups.are_of(:word, @history)
    and @covers(@groups.leading())
    and is_fit_of(@linear_fit, @history)
}

pub fn WordTally.new(word_count: Size, min_support: MinSupport) -> WordTally {
  claim result.is_exact(), result.history.is_empty()
  claim result.word_count() == word_count, result.min_support == min_support

  spreads = List.filled(word_count, Spread(word_count, min_support))
  WordTally { min_support, groups: Groups(word_count), spreads }
}

pub fn WordTally.observe(edit self, calls: Batch) {
  require calls.calls > 0, calls.width == @spreads.size
  proved require @is_exact()
  claim @is_exact(), @history == old @history + calls.history()
  claim @word_count() == (old self).word_count(), @min_support == old @min_support

  spec (before, more) = (@groups, calls.history())
  proof columns_are_keys(calls.width, more)
  splits = @groups.split(
    proof_only(groups.keys_in(:word, calls.width, more)),
    (first, second) => calls.values(first) == calls.values(second),
  )

  proof {
    groups.heirs_are_equal(
      before,
      @groups,
      splits,
      groups.keys_in(:word, calls.width, more),
      :word,
      @history,
    )
    groups.split_by_calls(before, @groups, :word, @history, more)
  }

  @inherit(splits)
  extremes = extremes_of(calls, @groups)
  spec (spreads, pairs) = (@spreads, @pairs)
  observe_spreads(edit @spreads, @groups, calls, extremes)
  observe_pairs(edit @pairs, calls, extremes)
  @linear_fit.observe_batch(calls, extremes)
  proof pairs_grow(pairs, @pairs, @groups.leading(), @history, more)

  @calls += calls.calls
  @history = proof_only(@history + more)
}

fn extremes_of(calls: Batch, equals: Groups) -> List<Extremes> {
  proved require equals.leaders.size == calls.width
  proved require every word, leader in equals.leaders {
    column(calls.history(), leader) == column(calls.history(), word)
  }

  claim are_extremes_of(result, calls), every call in calls.history() { lies_within(call, result) }

  var found = List.filled(calls.width, Extremes { low: 0, high: 0 })
  for word in 0..calls.width {
    leader = equals.leader_of(word)
    found[word] = if leader == word { scans.extremes(calls.values(word)) } else { found[leader] }
  }

  found
}

fn observe_spreads(edit spreads: [Spread], equals: Groups, calls: Batch, extremes: [Extremes]) {
  proved require are_extremes_of(extremes, calls), equals.leaders.size == spreads.size
  proved require every word, each in spreads {
    if equals.leading()[word] { each.is_exact() }
  }

  claim spreads.size == old spreads.size
  claim every word, each in spreads {
    if equals.leading()[word] {
      has_grown(each, (old spreads)[word], series(:word, word, calls.history()))
    }
  }

  for word in 0..spreads.size {
    invariant spreads.size == old spreads.size,
      every at in word..spreads.size { identical(spreads[at], (old spreads)[at]) }

    proof word_series(word, calls.history())
    if equals.is_leader(word) {
      spreads[word].add_words(calls.values(word), extremes[word].low, extremes[word].high)
    }
  }
}

fn observe_pairs(edit pairs: Pairs, calls: Batch, extremes: [Extremes]) {
  proved require are_extremes_of(extremes, calls), calls.calls > 0
  claim every key: (Size, Size) {
    verdict_at(pairs, key)
      == verdict_at(old pairs, key).joined(verdict_in(calls.history(), key.0, key.1))
  }

  var is_any_spent = false
  for (word, other), edit each in pairs {
    each.observe(
      BatchColumn { values: calls.values(word), extremes: extremes[word] },
      BatchColumn { values: calls.values(other), extremes: extremes[other] },
    )

    is_any_spent |= each.is_spent()
  }

  prove every key: (Size, Size) {
    verdict_at(pairs, key)
      == verdict_at(old pairs, key).joined(verdict_in(calls.history(), key.0, key.1))
  }

  if is_any_spent { pairs.retain((_, each) => not each.is_spent()) }
}

fn WordTally.inherit(edit self, splits: [Split]) {
  proved require @groups.can_inherit(splits, :word, @history), @covers(@groups.ready(splits, 0))
  claim @covers(@groups.leading())
  claim identical(self, WordTally { ..old self, spreads: @spreads, pairs: @pairs })

  for at, Split { leader, parent } in splits {
    invariant @covers(@groups.ready(splits, at))

    spec (ready, next, pairs) = (@groups.ready(splits, at), @groups.ready(splits, at + 1), @pairs)
    @spreads[leader] = @spreads[parent]
    twins = Pair.of_equals(@calls > 0, @spreads[parent].low)
    inherit_pairs(edit @pairs, splits[at], twins, @spreads.size)
    proof {
      twins_are_exact(@spreads[parent], parent, @history)
      pairs_inherit(pairs, @pairs, splits[at], twins, ready, next, @history)
    }
  }
}

// `twins` is the pair of the new leader and its parent.
fn inherit_pairs(edit pairs: Pairs, split: Split, twins: Pair, word_count: Size) {
  require split.parent < split.leader
  proved require every other: Size {
    if other < word_count and other != split.leader {
      verdict_between(pairs, split.leader, other) == spent()
    }
  }

  claim every a: Size, b: Size {
    if b < a {
      verdict_at(pairs, (a, b)) == inherited(old pairs, split, twins, a, b, word_count)
    }
  }

  for other in 0..word_count {
    invariant every a: Size, b: Size {
      if b < a {
        verdict_at(pairs, (a, b)) == inherited(old pairs, split, twins, a, b, other)
      }
    }

    if other == split.leader { continue }
    known = if other == split.parent {
      twins
    } else {
      pair_of(pairs, split.parent, other) else continue
    }

    put_pair(edit pairs, split.leader, other, known)
  }
}

fn pair_of(pairs: Pairs, word: Size, other: Size) -> Pair? {
  claim verdict_between(pairs, word, other)
    == if result is some(found) { found.verdict() } else { spent() }

  if word > other { pairs.get((word, other)) } else { pairs.get((other, word))?.flipped() }
}

fn put_pair(edit pairs: Pairs, word: Size, other: Size, known: Pair) {
  if word > other {
    pairs.put((word, other), known)
  } else {
    pairs.put((other, word), known.flipped())
  }
}

// Takes in the calls that another has seen.
pub fn WordTally.merge(edit self, take other: WordTally) {
  require other.spreads.size == @spreads.size, other.min_support == @min_support
  proved require @is_exact(), other.is_exact()
  claim @is_exact(), @history == old @history + other.history
  claim @word_count() == (old self).word_count(), @min_support == old @min_support

  spec (own_groups, other_groups) = (@groups, other.groups)
  @split_like(other.groups)
  other.split_like(@groups)
  proof groups.split_alike(
    own_groups, other_groups, @groups, other.groups, :word, @history, other.history,
  )

  spec (spreads, pairs, more) = (@spreads, @pairs, other.history)
  merge_spreads(edit @spreads, @groups, other.spreads)
  merge_pairs(edit @pairs, other.pairs)
  proof {
    pairs_merge(pairs, other.pairs, @pairs, @groups.leading(), @history, more)
  }

  @calls += other.calls
  @linear_fit.merge(take other.linear_fit)
  @history = proof_only(@history + more)
}

fn WordTally.split_like(edit self, other: Groups) {
  proved require @is_exact()
  claim @covers(@groups.leading()), @groups.refine(old @groups, other.keys())
  claim identical(self, WordTally { ..old self, groups: @groups, spreads: @spreads, pairs: @pairs })

  splits = @groups.split_like(other)
  @inherit(splits)
}

fn merge_spreads(edit spreads: [Spread], equals: Groups, others: [Spread]) {
  proved require equals.leaders.size == spreads.size, others.size == spreads.size
  proved require every word, each in spreads {
    if equals.leading()[word] {
      each.is_exact() and others[word].is_exact() and each.wanted == others[word].wanted
    }
  }

  claim spreads.size == old spreads.size
  claim every word, each in spreads {
    if equals.leading()[word] { has_grown(each, (old spreads)[word], others[word].seen) }
  }

  for word in 0..spreads.size {
    invariant spreads.size == old spreads.size,
      every at in word..spreads.size { identical(spreads[at], (old spreads)[at]) }

    if equals.is_leader(word) { spreads[word].merge(others[word]) }
  }
}

fn merge_pairs(edit pairs: Pairs, others: Pairs) {
  claim every key: (Size, Size) {
    verdict_at(pairs, key) == verdict_at(old pairs, key).joined(verdict_at(others, key))
  }

  for words, edit each in pairs {
    if others.get(words) is some(more) { each.merge(more) }
  }

  pairs.retain((words, each) => others.has(words) and not each.is_spent())
}

fn WordTally.spread_of(self, word: Size) -> read Spread { @spreads[@groups.leader_of(word)] }

// The words that are worth comparing with others. A constant isn't, since its value says it all.
pub fn WordTally.varying_leaders(self) -> List<Size> {
  proved require @is_exact()
  claim every word: Size {
    result.has(word) == (word < @word_count() and rules.is_varying_leader(:word, word, @history))
  }

  var leaders = List<Size>()
  for word, each in @spreads {
    if @groups.is_leader(word) and each.varies() { leaders.push(word) }
  }

  leaders
}

// The equations that would be printed if they had enough different cases. Choosing them takes a
// search, so ask once.
pub fn WordTally.equations(self) -> List<Equation> {
  proved require @is_exact()
  claim @satisfies(result)

  // The shortest has two words. Very few calls fit the most equations, and support none.
  if @calls - 2 < @min_support { return [] }

  @linear_fit.simplified(@varying_leaders()).equations().filter(equation => {
    equation.terms.last() is some(solved)
      and @groups.is_leader(solved.word)
      and @spreads[solved.word].varies()
  })
}

pub spec fn WordTally.satisfies(self, equations: [Equation]) -> Bool {
  every equation in equations, call in @history { equation.is_true_of(call.words) }
}

// Which words an equation has isn't known until the end, so its cases aren't counted. But it has at
// least as many as any one of its words has numbers, and no more than those can be combined in.
// Returns none if that doesn't decide it.
fn WordTally.has_enough_cases(self, equation: Equation) -> Bool? {
  needed = Fact.linear(equation).cases_needed(@min_support)
  if equation.terms.any(term => @spread_of(term.word).different_count() >= needed) { return true }

  // The last word follows from the others.
  var most: i128 = 1
  for term in equation.terms[..equation.terms.size - 1] {
    most = min(most * @spread_of(term.word).different_count(), @calls)
  }

  if most < needed { false } else { none }
}

// Those of its equations whose cases have to be counted in another run.
pub fn WordTally.undecided(self, equations: [Equation]) -> List<Fact> {
  equations
    .filter(equation => @has_enough_cases(equation) is none)
    .map(equation => Fact.linear(equation))
}

// Each word's facts about itself, and about the words before it. Their support may be too low.
// They include the undecided equations, which may turn out to have too few cases.
pub fn WordTally.findings(self, layout: Layout, equations: [Equation]) -> List<Finding> {
  proved require @is_exact(), @satisfies(equations)
  claim @calls == @history.size,
    @are_sound(result),
    every word in 0..@word_count() { @has_survivors(result, word, layout) }

  var found = List<Finding>()
  leaders = @varying_leaders()
  for word in 0..@spreads.size {
    more = @word_findings(word, layout, leaders, @equation_for(word, equations))

    found.append(more)
  }

  found
}

pub spec fn WordTally.are_sound(self, findings: [Finding]) -> Bool {
  every finding in findings {
    finding.fact.is_about_words() and rules.is_sound(finding, @history, @min_support)
  }
}

pub spec fn WordTally.has_survivors(self, findings: [Finding], word: Size, layout: Layout) -> Bool {
  opaque
  every fact: Fact {
    if rules.is_word_candidate(fact, word, layout, @history)
        and rules.has_survived(fact, @history, @min_support) {
      rules.is_among(fact, findings)
    }
  }
}

// The one that gives this word, unless it's known to have too few cases.
fn WordTally.equation_for(self, word: Size, equations: [Equation]) -> Finding? {
  proved require @calls == @history.size, @satisfies(equations)
  claim if result is some(finding) { @are_sound([finding]) }

  equation = try equations.first_where(each => each.terms.last()?.word == word)
  if @has_enough_cases(equation) == false { return none }
  Finding { fact: :linear(equation), support: @calls }
}

fn WordTally.word_findings(
  self,
  word: Size,
  layout: Layout,
  leaders: [Size],
  solution: Finding?,
) -> List<Finding> {
  require word < @spreads.size
  proved require @is_exact(), if solution is some(finding) { @are_sound([finding]) }
  proved require every other: Size {
    leaders.has(other)
      == (other < @word_count() and rules.is_varying_leader(:word, other, @history))
  }

  claim @are_sound(result), @has_survivors(result, word, layout)

  proof {
    groups.leaders_tell(@groups, :word, @history)
    rules.series_are_values(word, @history)
  }

  (subject, own, leader) = (Subject.word(word), @spread_of(word), @groups.leader_of(word))
  if own.varies() and leader != word {
    proof equals_are_sound(word, leader, @history)
    return [Finding { fact: :relate(subject, :equal, leader), support: @calls }]
  }

  var found = own.findings(subject, @min_support)
  prove spread.are_all_about(subject, found, @history, @min_support)
  if not own.varies() { return found }

  // No size is negative, so that isn't worth saying.
  if layout.is_size(word) {
    found.retain(finding => finding.fact != :compare(subject, :at_least, 0))
  }

  if solution is some(finding) { found.push(finding) }
  spec alone = found
  prove every fact: Fact {
    if rules.is_word_candidate(fact, word, layout, @history)
        and rules.describes_alone(fact, subject, @history)
        and rules.has_survived(fact, @history, @min_support) {
      rules.is_among(fact, alone)
    }
  }

  paired = @all_pair_findings(word, leaders)
  proof rules.among_either(alone, paired)
  found.append(paired)
  found
}

fn WordTally.all_pair_findings(self, word: Size, leaders: [Size]) -> List<Finding> {
  proved require @is_exact(), word < @word_count(), @groups.leading()[word]
  proved require every other in leaders { other < @word_count() and @groups.leading()[other] }
  claim @are_sound(result),
    every other in leaders {
      if other < word { @has_pair(result, word, other) }
    }

  var found = List<Finding>()
  for other in leaders {
    if other >= word { continue }
    more = @pair_findings(word, other)
    found.append(more)
  }

  found
}

const orders: List<Comparison> = [:below, :at_most, :above, :at_least]

fn WordTally.pair_findings(self, word: Size, other: Size) -> List<Finding> {
  proved require @is_exact(),
    other < word < @word_count(),
    @groups.leading()[word],
    @groups.leading()[other]
  claim @are_sound(result), @has_pair(result, word, other)

  prove verdict_at(@pairs, (word, other)) == verdict_in(@history, word, other) by {
    unfold are_pairs_of(@pairs, @groups.leading(), @history)
  }

  proof verdict_tells(@history, word, other)
  known = @pairs.get((word, other)) else return []
  var found = orders
    .filter(order => known.outcomes.always(order))
    .map(order => Finding { fact: :relate(:word(word), order, other), support: @calls })
  prove @are_sound(found)
  prove every order in orders {
    if known.outcomes.always(order) { rules.is_among(:relate(:word(word), order, other), found) }
  }

  if known.first_multiple is some(support) {
    found.push(Finding { fact: :multiple(word, other), support })
  }

  if known.second_multiple is some(support) {
    found.push(Finding { fact: :multiple(other, word), support })
  }

  found
}
