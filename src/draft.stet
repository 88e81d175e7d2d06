// Turns one tally into a summary. A tally can't always tell whether an equation had enough
// different cases, so the summary is only a draft until a second run of the tests has counted
// those.
import ./batch { Batch }
import ./bounds
import ./equation { Equation }
import ./facts { Fact, Scope }
import ./learner { Tally, calls_in }
import ./observation { Layout, Observation }
import ./rules { Calls }
import ./sieve { Sieve }
import ./summary { Summary }

pub type Draft {
  pub readonly scope: Scope,
  pub readonly summary: Summary,  // as if the undecided equations all had enough cases
  undecided: List<Fact>,
  sieve: Sieve,  // which counts their cases
}
  claim @summary.is_right_in(@scope)

// `tally` is none if there were no calls.
pub fn Draft.new(tally: read Box<Tally>?, scope: Scope, take layout: Layout) -> Draft {
  claim result.scope == scope, result.summary.layout == old layout
  claim result.summary.history == calls_in(tally)

  min_support = scope.settings.min_support
  some(found) = tally else return Draft {
    scope,
    summary: never_called(layout),
    undecided: [],
    sieve: Sieve([], min_support),
  }

  equations = found.words.equations()
  undecided = found.words.undecided(equations)
  sieve = Sieve(undecided, min_support)
  Draft { scope, summary: summarize(found, scope, layout, equations), undecided, sieve }
}

pub fn Draft.needs_cases(self) -> Bool { not @sieve.is_empty() }

// Takes some of the tally's calls again, in the second run.
pub fn Draft.count_cases(edit self, batch: Batch) {
  if not @needs_cases() { return }
  for call in 0..batch.calls {
    @sieve.observe(Observation { words: batch.row(call), arrays: [] })
  }
}

// Withholds the undecided equations that had too few cases.
pub fn Draft.finish(take self) -> Summary {
  claim result.is_right_in(old @scope)
  claim result.layout == (old @summary).layout, result.history == (old @summary).history

  if @undecided.is_empty() { return take @summary }
  confirmed = @sieve.findings().map(finding => finding.fact)
  withheld = @undecided.filter(fact => not confirmed.has(fact))
  findings = @summary.findings.filter(
    finding => finding.fact is not :linear(_) or not withheld.has(finding.fact)
  )
  Summary { ..@summary, findings }
}

fn summarize(tally: Tally, scope: Scope, take layout: Layout, equations: [Equation]) -> Summary {
  require tally.words.min_support == scope.settings.min_support
  require tally.words.word_count() == layout.word_count(:exit),
    tally.arrays.array_count() == layout.array_count(:exit)
  require not scope.is_way_out or tally.arrays.scope.is_way_out
  require tally.arrays.scope.settings == scope.settings
  proved require tally.words.satisfies(equations)
  claim result.is_right_in(scope), result.layout == old layout, result.history == tally.calls()

  min_support = scope.settings.min_support
  leaders = tally.words.varying_leaders()
  of_words = tally.words.findings(layout, equations)
  of_arrays = tally.arrays.findings(leaders)
  spec (words_found, arrays_found) = (of_words, of_arrays)
  supported = (of_words + of_arrays).filter(
    finding => finding.support >= min_support and scope.allows(finding.fact)
  )
  prove every fact: Fact {
    if scope.allows(fact) and rules.is_due(fact, layout, tally.calls(), min_support) {
      rules.is_among(fact, supported)
    }
  } by {
    if not rules.is_among(fact, words_found)
        or not rules.has_survived(fact, tally.words.history, min_support) {
      prove any finding in arrays_found { finding.fact == fact and finding.support >= min_support }
    }
  }

  Summary {
    layout,
    calls: tally.words.calls,
    findings: bounds.strongest(supported),
    history: proof_only(tally.calls()),
  }
}

fn never_called(take layout: Layout) -> Summary {
  claim every scope: Scope { result.is_right_in(scope) }
  claim result.layout == old layout, result.history == Calls {}

  Summary { layout, calls: 0, findings: [] }
}
