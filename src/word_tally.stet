// What one function's calls have shown about its words. It sees each call once, in any order. It
// drops a candidate at the first batch that breaks it, and counts the support of the rest.
import ./batch { Batch }
import ./equation { Equation }
import ./facts { Fact, Subject }
import ./groups { Groups, Split }
import ./linear_fit { LinearFit }
import ./observation { Layout }
import ./pair { Column, Pair }
import ./program { Comparison }
import ./scans { Extremes }
import ./sieve { Finding, MinSupport }
import ./spread { Spread }

// Only a group's leader has its spread and its pairs kept up to date.
pub type WordTally {
  pub readonly calls: Int = 0,
  min_support: MinSupport,
  groups: Groups,
  spreads: List<Spread>,
  pairs: Map<(Size, Size), Pair> = Map(),  // by the later word and the earlier, until it's spent
  linear_fit: LinearFit = LinearFit(),
}

pub fn WordTally.new(word_count: Size, min_support: MinSupport) -> WordTally {
  spreads = List.filled(word_count, Spread(word_count, min_support))
  WordTally { min_support, groups: Groups(word_count), spreads }
}

pub fn WordTally.observe(edit self, calls: Batch) {
  require calls.calls > 0

  @inherit(@groups.split((first, second) => calls.column(first) == calls.column(second)))
  @calls += calls.calls

  var extremes = List.filled(calls.width, Extremes { low: 0, high: 0 })
  for word, edit spread in @spreads {
    if @groups.is_leader(word) {
      extremes[word] = scans.extremes(calls.column(word))
      spread.add_words(calls.column(word), extremes[word].low, extremes[word].high)
    } else {
      extremes[word] = extremes[@groups.leader_of(word)]
    }
  }

  var is_any_spent = false
  for (word, other), edit pair in @pairs {
    pair.observe(
      Column { values: calls.column(word), extremes: extremes[word] },
      Column { values: calls.column(other), extremes: extremes[other] },
    )

    is_any_spent |= pair.is_spent()
  }

  if is_any_spent { @pairs.retain((_, pair) => not pair.is_spent()) }
  @linear_fit.observe_batch(calls, extremes)
}

fn WordTally.inherit(edit self, splits: [Split]) {
  for Split { leader, parent } in splits {
    @spreads[leader] = @spreads[parent]
    for other in 0..@spreads.size {
      if other != leader and @pair_of(parent, other) is some(pair) {
        @put_pair(leader, other, pair)
      }
    }
  }
}

fn WordTally.pair_of(self, word: Size, other: Size) -> Pair? {
  if word == other { return Pair.of_equals(@calls > 0, @spreads[word].low) }
  if word > other { @pairs.get((word, other)) } else { @pairs.get((other, word))?.flipped() }
}

fn WordTally.put_pair(edit self, word: Size, other: Size, pair: Pair) {
  if word > other {
    @pairs.put((word, other), pair)
  } else {
    @pairs.put((other, word), pair.flipped())
  }
}

// Takes in the calls that another has seen.
pub fn WordTally.merge(edit self, take other: WordTally) {
  @inherit(@groups.split_like(other.groups))
  other.inherit(other.groups.split_like(@groups))
  @calls += other.calls
  for word, edit spread in @spreads {
    if @groups.is_leader(word) { spread.merge(other.spreads[word]) }
  }

  for words, edit pair in @pairs {
    if other.pairs.get(words) is some(more) { pair.merge(more) }
  }

  @pairs.retain((words, pair) => other.pairs.has(words) and not pair.is_spent())
  @linear_fit.merge(take other.linear_fit)
}

fn WordTally.spread_of(self, word: Size) -> read Spread { @spreads[@groups.leader_of(word)] }

// The words that are worth comparing with others. A constant isn't, since its value says it all.
pub fn WordTally.varying_leaders(self) -> List<Size> {
  var leaders = List<Size>()
  for word, spread in @spreads {
    if @groups.is_leader(word) and spread.varies() { leaders.push(word) }
  }

  leaders
}

// The equations that would be printed if they had enough different cases.
fn WordTally.equations(self) -> List<Equation> {
  @linear_fit.equations().filter(equation => {
    equation.terms.last() is some(solved)
      and @groups.is_leader(solved.word)
      and @spreads[solved.word].varies()
  })
}

// Which words an equation has isn't known until the end, so its cases aren't counted. But it has at
// least as many as any one of its words has numbers, and no more than those can be combined in.
// Returns none if that doesn't decide it.
fn WordTally.has_enough_cases(self, equation: Equation) -> Bool? {
  needed = sieve.cases_needed(:linear(equation), @min_support)
  if equation.terms.any(term => @spread_of(term.word).different_count() >= needed) { return true }

  // The last word follows from the others.
  var most: i128 = 1
  for term in equation.terms[..equation.terms.size - 1] {
    most = min(most * @spread_of(term.word).different_count(), @calls)
  }

  if most < needed { false } else { none }
}

// The equations whose cases have to be counted in another run.
pub fn WordTally.undecided(self) -> List<Fact> {
  @equations()
    .filter(equation => @has_enough_cases(equation) is none)
    .map(equation => Fact.linear(equation))
}

const orders: List<Comparison> = [:below, :at_most, :above, :at_least]

// Each word's facts about itself, and about the words before it. Their support may be too low.
// `confirmed` has those of the undecided facts that turned out to have enough cases.
pub fn WordTally.findings(self, layout: Layout, confirmed: [Fact]) -> List<Finding> {
  var found = List<Finding>()
  (equations, leaders) = (@equations(), @varying_leaders())
  for word in 0..@spreads.size {
    (subject, spread) = (Subject.word(word), @spread_of(word))
    if not spread.varies() {
      found.append(spread.findings(subject, @min_support))
      continue
    }

    if not @groups.is_leader(word) {
      found.push(Finding {
        fact: :relate(subject, :equal, @groups.leader_of(word)),
        support: @calls,
      })

      continue
    }

    for finding in spread.findings(subject, @min_support) {
      // No size is negative, so that isn't worth saying.
      is_trivial = layout.is_size(word) and finding.fact == :compare(subject, :at_least, 0)
      if not is_trivial { found.push(finding) }
    }

    if equations.first_where(equation => equation.terms.last()?.word == word) is some(equation) {
      fact = Fact.linear(equation)
      if @has_enough_cases(equation) else confirmed.has(fact) {
        found.push(Finding { fact, support: @calls })
      }
    }

    for other in leaders {
      if other < word { found.append(@pair_findings(word, other)) }
    }
  }

  found
}

fn WordTally.pair_findings(self, word: Size, other: Size) -> List<Finding> {
  pair = @pairs.get((word, other)) else return []
  var found = orders
    .filter(order => pair.outcomes.always(order))
    .map(order => Finding { fact: :relate(:word(word), order, other), support: @calls })
  if pair.first_multiple is some(support) {
    found.push(Finding { fact: :multiple(word, other), support })
  }

  if pair.second_multiple is some(support) {
    found.push(Finding { fact: :multiple(other, word), support })
  }

  found
}
