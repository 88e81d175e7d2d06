// What a word tally's parts mean, and why splitting, observing and merging keep that true.
part of word_tally

spec fn WordTally.wanted(self) -> Int { max(@spreads.size, 2) + @min_support }

// Whether the spreads and pairs of the words that are `ready` are right.
spec fn WordTally.covers(self, ready: [Bool]) -> Bool {
  @calls == @history.size
    and are_spreads_of(@spreads, ready, @history, @wanted())
    and are_pairs_of(@pairs, ready, @history)
}

spec fn are_spreads_of(spreads: [Spread], ready: [Bool], history: [Call], wanted: Int) -> Bool {
  spreads.size == ready.size and every word, each in spreads {
    if ready[word] {
      each.is_exact() and each.seen == series(:word, word, history) and each.wanted == wanted
    }
  }
}

spec fn are_pairs_of(pairs: Pairs, ready: [Bool], history: [Call]) -> Bool {
  opaque
  every a: Size, b: Size {
    if b < a < ready.size {
      verdict_at(pairs, (a, b))
        == if ready[a] and ready[b] { verdict_in(history, a, b) } else { spent() }
    }
  }
}

spec fn is_fit_of(fit: LinearFit, history: [Call]) -> Bool {
  every relation: Relation { fit.keeps(relation) == relation.always_held(history) }
}

spec fn verdict_in(history: [Call], word: Int, other: Int) -> Verdict {
  verdict_on(column(history, word), column(history, other))
}

spec fn verdict_at(pairs: Pairs, key: (Size, Size)) -> Verdict {
  if pairs.get(key) is some(found) { found.verdict() } else { spent() }
}

spec fn verdict_between(pairs: Pairs, word: Size, other: Size) -> Verdict {
  if word > other {
    verdict_at(pairs, (word, other))
  } else {
    verdict_at(pairs, (other, word)).flipped()
  }
}

// The verdict on a and b, once the new leader has inherited its pairs with the first `done` words.
spec fn inherited(pairs: Pairs, split: Split, twins: Pair, a: Size, b: Size, done: Int) -> Verdict {
  other = if a == split.leader { b } else { a }
  known = if other == split.parent {
    twins.verdict()
  } else {
    verdict_between(pairs, split.parent, other)
  }

  if (a != split.leader and b != split.leader) or other >= done { return verdict_at(pairs, (a, b)) }
  if a == split.leader { known } else { known.flipped() }
}

spec fn are_extremes_of(extremes: [Extremes], calls: Batch) -> Bool {
  extremes.size == calls.width
    and every word, each in extremes { each.are_of(column(calls.history(), word)) }
}

spec fn has_grown(after: Spread, before: Spread, more: [[Int]]) -> Bool {
  after.is_exact() and after.seen == before.seen + more and after.wanted == before.wanted
}

proof fn word_series(word: Int, history: [Call]) {
  claim series(:word, word, history) == singles(column(history, word))
  claim every at, call in history { series(:word, word, history)[at] == [call.word(word)] }
}

proof fn equal_columns(a: Int, b: Int, history: [Call]) {
  claim (series(:word, a, history) == series(:word, b, history))
    == (column(history, a) == column(history, b))
}

proof fn columns_are_keys(count: Int, history: [Call]) {
  claim every a in 0..count, b in 0..count {
    (series(:word, a, history) == series(:word, b, history))
      == (column(history, a) == column(history, b))
  }
}

proof fn verdicts_join(history: [Call], more: [Call], a: Int, b: Int) {
  claim verdict_in(history + more, a, b) == verdict_in(history, a, b).joined(verdict_in(more, a, b))

  pair.verdicts_join(column(history, a), column(history, b), column(more, a), column(more, b))
}

proof fn pairs_grow(before: Pairs, after: Pairs, ready: [Bool], history: [Call], more: [Call]) {
  require are_pairs_of(before, ready, history)
  require every key: (Size, Size) {
    verdict_at(after, key) == verdict_at(before, key).joined(verdict_in(more, key.0, key.1))
  }

  claim are_pairs_of(after, ready, history + more)

  prove every a: Size, b: Size {
    if b < a < ready.size {
      verdict_at(after, (a, b))
        == if ready[a] and ready[b] { verdict_in(history + more, a, b) } else { spent() }
    }
  } by {
    verdicts_join(history, more, a, b)
  }
}

proof fn pairs_merge(
  before: Pairs,
  others: Pairs,
  after: Pairs,
  ready: [Bool],
  history: [Call],
  more: [Call],
) {
  require are_pairs_of(before, ready, history), are_pairs_of(others, ready, more)
  require every key: (Size, Size) {
    verdict_at(after, key) == verdict_at(before, key).joined(verdict_at(others, key))
  }

  claim are_pairs_of(after, ready, history + more)

  prove every a: Size, b: Size {
    if b < a < ready.size {
      verdict_at(after, (a, b))
        == if ready[a] and ready[b] { verdict_in(history + more, a, b) } else { spent() }
    }
  } by {
    verdicts_join(history, more, a, b)
  }
}

proof fn twins_are_exact(own: Spread, word: Int, history: [Call]) {
  require own.is_exact(), own.seen == series(:word, word, history)
  claim Pair.of_equals(history.size > 0, own.low).verdict() == verdict_in(history, word, word)

  spread.fields_tell(own)
}

proof fn pairs_inherit(
  before: Pairs,
  after: Pairs,
  split: Split,
  twins: Pair,
  ready: [Bool],
  next: [Bool],
  history: [Call],
) {
  require are_pairs_of(before, ready, history),
    groups.is_next_heir(split, ready, next, :word, history)
  require twins.verdict() == verdict_in(history, split.parent, split.parent)
  require every a: Size, b: Size {
    if b < a {
      verdict_at(after, (a, b)) == inherited(before, split, twins, a, b, ready.size)
    }
  }

  claim are_pairs_of(after, next, history)

  unfold are_pairs_of(before, ready, history)
  equal_columns(split.parent, split.leader, history)
  prove every a: Size, b: Size {
    if b < a < next.size {
      verdict_at(after, (a, b))
        == if next[a] and next[b] { verdict_in(history, a, b) } else { spent() }
    }
  } by {
    pair.verdicts_flip(column(history, a), column(history, split.parent))
  }
}

spec fn WordTally.has_pair(self, findings: [Finding], word: Size, other: Size) -> Bool {
  every fact: Fact {
    if rules.is_pair_candidate(fact, word, other) and rules.always_held(fact, @history) {
      rules.is_among(fact, findings)
    }
  }
}

proof fn equals_are_sound(word: Size, leader: Size, history: [Call]) {
  require series(:word, word, history) == series(:word, leader, history)

  spec fact = Fact.relate(:word(word), :equal, leader)
  claim rules.always_held(fact, history), rules.support_of(fact, history) == history.size
}

proof fn evidence_is_support(history: [Call], word: Size, factor: Size, count: Int) {
  require 0 <= count <= history.size, rules.always_held(:multiple(word, factor), history)
  claim pair.evidence(column(history, word), column(history, factor), count)
    == rules.support_of(:multiple(word, factor), history[..count])

  if count > 0 { evidence_is_support(history, word, factor, count - 1) }
}

proof fn multiple_tells(history: [Call], word: Size, factor: Size) {
  spec fact = Fact.multiple(word, factor)
  spec counted = pair.multiple_support(column(history, word), column(history, factor))
  claim rules.always_held(fact, history) == (counted is not none)
  claim if counted is some(support) { support == rules.support_of(fact, history) }

  if rules.always_held(fact, history) { evidence_is_support(history, word, factor, history.size) }
}

proof fn order_tells(history: [Call], word: Size, order: Comparison, other: Size) {
  require order is :below | :at_most | :above | :at_least

  spec fact = Fact.relate(:word(word), order, other)
  claim rules.always_held(fact, history) == allows(verdict_in(history, word, other), order)
  claim rules.support_of(fact, history) == history.size
}

spec fn allows(verdict: Verdict, order: Comparison) -> Bool {
  (not verdict.less or order is :below | :at_most)
    and (not verdict.equal or order is :at_most | :at_least)
    and (not verdict.greater or order is :above | :at_least)
}

proof fn verdict_tells(history: [Call], word: Size, other: Size) {
  spec verdict = verdict_in(history, word, other)
  claim every order: Comparison {
    if order is :below | :at_most | :above | :at_least {
      rules.always_held(:relate(:word(word), order, other), history) == allows(verdict, order)
        and rules.support_of(:relate(:word(word), order, other), history) == history.size
    }
  } by {
    order_tells(history, word, order, other)
  }

  claim rules.always_held(:multiple(word, other), history) == (verdict.first_multiple is not none)
  claim rules.always_held(:multiple(other, word), history) == (verdict.second_multiple is not none)
  claim if verdict.first_multiple is some(support) {
    support == rules.support_of(:multiple(word, other), history)
  }

  claim if verdict.second_multiple is some(support) {
    support == rules.support_of(:multiple(other, word), history)
  }

  multiple_tells(history, word, other)
  multiple_tells(history, other, word)
}
