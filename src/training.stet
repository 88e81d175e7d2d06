// Learns facts from the tests that pass. No observation is kept, and they seldom have to run twice.
import parallel
import ./agenda { Agenda, Workers }
import ./batch { Batch }
import ./bounds
import ./equation { Equation }
import ./facts { Fact, Scope }
import ./learner { Learner, Tally, calls_in }
import ./machine { Fault, Limits }
import ./observation { Layout, Observation }
import ./program { Program, Routine }
import ./rules { Calls }
import ./settings { MinSupport, Settings }
import ./sieve { Sieve }
import ./summary { Summary, keep_the_rules }
import ./ways_out

pub data FailedTest { name: Text, fault: Fault }

// There's a summary for each of the program's functions, in order.
pub data Training { summaries: List<Summary>, failures: List<FailedTest> }

// Runs up to `workers` tests at once, which makes no difference to the result.
pub fn train(
  program: Program,
  tests: [Routine],
  limits: Limits,
  settings: Settings,
  workers: Workers = 1,
) -> Training {
  claim keep_the_rules(result.summaries, settings)

  // One agenda lends out the memory, and it has no more than the limit.
  claim Agenda.new.calls.size <= 1
  claim before Agenda.new(_, memory, _, _) { memory == limits.memory }

  // The calls that those rules are about are all that the merged learner has.
  claim any learn_all returned (learned, _) {
    result.summaries.size == program.functions.size and every at, function in program.functions {
      result.summaries[at].is_of(function, learned.calls_of(function))
    }
  }

  (learned, faults) = learn_all(program, tests, limits, settings, workers)
  var passing = List<read Routine>(), failures = List<FailedTest>()
  for at, test in tests {
    match faults[at] {
      some(fault) => failures.push(FailedTest { name: test.signature.name, fault })
      none => passing.push(test)
    }
  }

  summaries = summarize_all(learned, program, passing, limits, settings)
  Training { summaries, failures }
}

// Also returns how each test ended.
fn learn_all(
  program: Program,
  tests: [Routine],
  limits: Limits,
  settings: Settings,
  workers: Workers,
) -> (Learner, List<Fault?>) {
  done = parallel.work_through(
    Agenda(tests.size, limits.memory, workers, Learner(program, settings)),
    at_once: workers,
    next: (edit pending) => pending.next(),
    run: (take job) => {
      job.run(program, tests, limits)
      job
    },
    finish: (edit pending, take job) => pending.finish(job),
  )

  var learned = Learner(program, settings)
  var (learners, faults) = done.results()
  while learners.pop_front() is some(part) { learned.merge(part) }
  (learned, faults)
}

fn summarize_all(
  learned: Learner,
  program: Program,
  passing: [read Routine],
  limits: Limits,
  settings: Settings,
) -> List<Summary> {
  claim keep_the_rules(result, settings), result.size == program.functions.size
  claim every at, function in program.functions {
    result[at].is_of(function, learned.calls_of(function))
  }

  // The tally of a function's only way out needn't be copied.
  merged = program.functions.map(function => {
    if function.ways_out.size == 1 { none } else { learned.merged_tally(function) }
  })

  drafts =
    List.filled_by(program.functions.size, at => Drafts(learned, program.functions[at], merged[at]))
  var sieves = drafts.map(each => each.sieves(settings.min_support))
  count_cases(edit sieves, program, passing, limits)
  List.filled_by(
    program.functions.size,
    at => drafts[at].summary(program.functions[at], sieves[at], settings),
  )
}

// One function's drafts. `ways` is empty unless it has several ways out.
data Drafts { whole: Draft, ways: List<Draft> }

// The equations of each draft whose cases have to be counted.
data Sieves { whole: Sieve, ways: List<Sieve> }

// A claim can range over all of these.
spec data Parts { calls: [Calls] }

spec fn Drafts.are_of(self, calls: [Calls]) -> Bool {
  @whole.calls() == rules.all_joined(calls)
    and @ways.map(way => way.calls()) == if calls.size >= 2 { calls } else { [] }
}

fn Drafts.new(learned: Learner, function: Routine, merged: read Box<Tally>?) -> Drafts {
  spec calls = learned.calls_of(function)
  claim if calls.size == 1 or calls_in(merged) == rules.all_joined(calls) { result.are_of(calls) }

  if function.ways_out.size == 1 {
    return Drafts { whole: Draft(learned.tally(function.first_way)), ways: [] }
  }

  ways =
    List.filled_by(function.ways_out.size, own => Draft(learned.tally(function.first_way + own)))
  Drafts { whole: Draft(merged), ways }
}

fn Drafts.sieves(self, min_support: MinSupport) -> Sieves {
  Sieves {
    whole: Sieve(@whole.undecided(), min_support),
    ways: @ways.map(way => Sieve(way.undecided(), min_support)),
  }
}

fn Drafts.summary(self, function: Routine, sieves: Sieves, settings: Settings) -> Summary {
  claim every parts: Parts {
    if @are_of(parts.calls) {
      result.keeps_the_rules(settings) and result.is_of(function, parts.calls)
    }
  }

  scope = Scope { is_way_out: false, settings }
  whole = @whole.summary(scope, Layout(function.signature), sieves.whole)
  if @ways.is_empty() or whole.calls == 0 { return whole }

  alone = List.filled_by(
    @ways.size,
    own => @ways[own].summary(Scope { ..scope, is_way_out: true }, whole.layout, sieves.ways[own]),
  )
  lines = function.ways_out.map(position => function.lines[position])
  ways = ways_out.summarize(whole, alone, lines, settings.min_support)
  prove ways.map(way => way.calls) == @ways.map(way => way.calls().words.size)
  Summary { ..whole, ways_out: ways }
}

// A finished tally, if there were any calls, and the equations that were chosen for it.
type Draft { tally: read Box<Tally>?, equations: List<Equation> }
  claim if @tally is some(tally) { tally.words.satisfies(@equations) }

spec fn Draft.calls(self) -> Calls {
  if @tally is some(tally) { tally.value.calls() } else { Calls {} }
}

fn Draft.new(tally: read Box<Tally>?) -> Draft {
  Draft { tally, equations: if tally is some(found) { found.words.equations() } else { [] } }
}

fn Draft.undecided(self) -> List<Fact> {
  if @tally is some(tally) { tally.words.undecided(@equations) } else { [] }
}

fn Draft.summary(self, scope: Scope, take layout: Layout, counted: Sieve) -> Summary {
  claim result.is_sound(scope.settings.min_support), result.is_complete(scope)
  claim result.history == @calls(), result.layout == old layout, result.ways_out.is_empty()

  some(tally) = @tally else return never_called(layout)
  confirmed = counted.findings().map(finding => finding.fact)
  summarize(tally, scope, layout, @equations, confirmed)
}

fn summarize(
  tally: Tally,
  scope: Scope,
  take layout: Layout,
  equations: [Equation],
  confirmed: [Fact],
) -> Summary {
  require tally.words.min_support == scope.settings.min_support
  require tally.words.word_count() == layout.word_count(:exit),
    tally.arrays.array_count() == layout.array_count(:exit)
  require not scope.is_way_out or tally.arrays.scope.is_way_out
  require tally.arrays.scope.settings == scope.settings
  proved require tally.words.satisfies(equations)
  claim result.is_sound(scope.settings.min_support),
    result.is_complete(scope),
    result.layout == old layout,
    result.ways_out.is_empty(),
    result.history == tally.calls()

  min_support = scope.settings.min_support
  leaders = tally.words.varying_leaders()
  of_words = tally.words.findings(layout, equations, confirmed)
  of_arrays = tally.arrays.findings(leaders)
  spec (words_found, arrays_found) = (of_words, of_arrays)
  supported = (of_words + of_arrays).filter(
    finding => finding.support >= min_support and scope.allows(finding.fact)
  )
  prove every fact: Fact {
    if scope.allows(fact) and rules.is_due(fact, layout, tally.calls(), min_support) {
      rules.is_among(fact, supported)
    }
  } by {
    if not rules.is_among(fact, words_found)
        or not rules.has_survived(fact, tally.words.history, min_support) {
      prove any finding in arrays_found { finding.fact == fact and finding.support >= min_support }
    }
  }

  Summary {
    layout,
    calls: tally.words.calls,
    findings: bounds.strongest(supported),
    history: proof_only(tally.calls()),
  }
}

fn never_called(take layout: Layout) -> Summary {
  claim every scope: Scope {
    result.is_sound(scope.settings.min_support) and result.is_complete(scope)
  }

  claim result.history == Calls {}

  Summary { layout, calls: 0, findings: [] }
}

// Counts the different cases of the sieves' equations. If there are any, that takes another run of
// the tests.
fn count_cases(edit sieves: [Sieves], program: Program, passing: [read Routine], limits: Limits) {
  if sieves.all(each => each.whole.is_empty() and each.ways.all(way => way.is_empty())) { return }

  for test in passing {
    fault = machine.run_in_batches(program, test, limits, news => {
      :calls(way, batch) = news else return
      at = program.ways_out[way].function
      function = program.functions[at]
      sift(edit sieves[at].whole, batch)
      if function.has_several_ways_out() {
        sift(edit sieves[at].ways[way - function.first_way], batch)
      }
    })

    if fault is not none { panic("a test that has passed passes again") }
  }
}

fn sift(edit equations: Sieve, batch: Batch) {
  if equations.is_empty() { return }
  for call in 0..batch.calls {
    equations.observe(Observation { words: batch.row(call), arrays: [] })
  }
}
