// Learns facts from the tests that pass. No observation is kept, and they seldom have to run twice.
import parallel
import ./agenda { Agenda, Workers }
import ./bounds
import ./equation { Equation }
import ./facts { Fact, Scope }
import ./learner { Learner, Tally }
import ./machine { Fault, Limits }
import ./observation { Layout, Observation, Point }
import ./program { Program, Routine }
import ./rules { Calls }
import ./sieve { Finding, MinSupport, Sieve }
import ./ways_out { WaySummary }

pub data Summary {
  layout: Layout,
  calls: Int,
  findings: List<Finding>,
  ways_out: List<WaySummary> = [],                   // if it has several, and was called
  history: ProofOnly<Calls> = proof_only(Calls {}),  // the calls that were tallied
}

pub data FailedTest { name: Text, fault: Fault }

// There's a summary for each of the program's functions, in order.
pub data Training { summaries: List<Summary>, failures: List<FailedTest> }

pub fn Summary.findings_at(self, point: Point) -> List<Finding> {
  @findings.filter(finding => finding.fact.point(@layout) == point)
}

// Rules 1 to 3. Each fact held in every call, in whole numbers. Its support is the real count, and
// is enough.
pub spec fn Summary.is_sound(self, min_support: Int) -> Bool {
  @calls == @history.words.size and every finding in @findings {
    rules.is_sound(finding, @history.behind(finding.fact), min_support)
      and finding.support >= min_support
  }
}

// Rules 4 and 5. No bound is beside a stronger one, and a candidate that survived is only left out
// for a stronger bound that's there.
pub spec fn Summary.is_complete(self, min_support: Int) -> Bool {
  bounds.has_no_rivals(@findings) and every fact: Fact {
    if rules.is_due(fact, @layout, @history, min_support) { bounds.is_covered(fact, @findings) }
  }
}

pub spec fn keep_the_rules(summaries: [Summary], min_support: Int) -> Bool {
  every summary in summaries {
    summary.is_sound(min_support) and summary.is_complete(min_support)
  }
}

// Runs up to `workers` tests at once, which makes no difference to the result.
pub fn train(
  program: Program,
  tests: [Routine],
  limits: Limits,
  min_support: MinSupport,
  workers: Workers = 1,
) -> Training {
  claim keep_the_rules(result.summaries, min_support)

  // One agenda lends out the memory, and it has no more than the limit.
  claim Agenda.new.calls.size <= 1
  claim before Agenda.new(_, memory, _, _) { memory == limits.memory }

  // The calls that those rules are about are all that the merged learner has.
  claim any learn_all returned (learned, _) {
    result.summaries.size == program.functions.size
      and every function, summary in result.summaries {
        learned.calls().get(function) == summary.history
      }
  }

  (learned, faults) = learn_all(program, tests, limits, min_support, workers)
  var passing = List<read Routine>(), failures = List<FailedTest>()
  for at, test in tests {
    match faults[at] {
      some(fault) => failures.push(FailedTest { name: test.signature.name, fault })
      none => passing.push(test)
    }
  }

  // The tally of a function's only way out needn't be copied.
  merged = program.functions.map(function => {
    if function.ways_out.size == 1 { none } else { learned.merged_tally(function) }
  })

  wholes = List.filled_by(program.functions.size, at => {
    function = program.functions[at]
    Draft(if function.ways_out.size == 1 { learned.tally(function.first_way) } else { merged[at] })
  })

  ways = List.filled_by(program.ways_out.size, way => {
    function = program.functions[program.ways_out[way].function]
    Draft(if function.has_several_ways_out() { learned.tally(way) } else { none })
  })

  undecided = wholes.map(draft => draft.undecided()) + ways.map(draft => draft.undecided())
  confirmed = confirm(undecided, program, passing, limits, min_support)
  summaries = List.filled_by(program.functions.size, at => {
    function = program.functions[at]
    whole = wholes[at].summary(:whole, Layout(function.signature), confirmed[at], min_support)
    if not function.has_several_ways_out() or whole.calls == 0 { return whole }

    alone = List.filled_by(function.ways_out.size, own => {
      way = function.first_way + own
      ways[way].summary(:way_out, whole.layout, confirmed[wholes.size + way], min_support)
    })

    lines = function.ways_out.map(position => function.lines[position])
    Summary { ..whole, ways_out: ways_out.summarize(whole, alone, lines, min_support) }
  })

  Training { summaries, failures }
}

// Also returns how each test ended.
fn learn_all(
  program: Program,
  tests: [Routine],
  limits: Limits,
  min_support: MinSupport,
  workers: Workers,
) -> (Learner, List<Fault?>) {
  done = parallel.work_through(
    Agenda(tests.size, limits.memory, workers, Learner(program, min_support)),
    at_once: workers,
    next: (edit pending) => pending.next(),
    run: (take job) => {
      job.run(program, tests, limits)
      job
    },
    finish: (edit pending, take job) => pending.finish(job),
  )

  var learned = Learner(program, min_support)
  var (learners, faults) = done.results()
  while learners.pop_front() is some(part) { learned.merge(part) }
  (learned, faults)
}

// A finished tally, if there were any calls, and the equations that were chosen for it.
type Draft { tally: read Box<Tally>?, equations: List<Equation> }
  claim if @tally is some(tally) { tally.words.satisfies(@equations) }

fn Draft.new(tally: read Box<Tally>?) -> Draft {
  Draft { tally, equations: if tally is some(found) { found.words.equations() } else { [] } }
}

fn Draft.undecided(self) -> List<Fact> {
  if @tally is some(tally) { tally.words.undecided(@equations) } else { [] }
}

fn Draft.summary(
  self,
  scope: Scope,
  take layout: Layout,
  confirmed: [Fact],
  min_support: MinSupport,
) -> Summary {
  some(tally) = @tally else return never_called(layout)
  summarize(tally, scope, layout, @equations, confirmed, min_support)
}

fn summarize(
  tally: Tally,
  scope: Scope,
  take layout: Layout,
  equations: [Equation],
  confirmed: [Fact],
  min_support: MinSupport,
) -> Summary {
  require tally.words.min_support == min_support, tally.arrays.min_support == min_support
  require tally.words.word_count() == layout.word_count(:exit),
    tally.arrays.array_count() == layout.array_count(:exit)
  proved require tally.words.satisfies(equations)
  claim result.is_sound(min_support),
    result.is_complete(min_support),
    result.history == tally.calls()

  leaders = tally.words.varying_leaders()
  of_words = tally.words.findings(layout, equations, confirmed)
  of_arrays = tally.arrays.findings(leaders)
  spec (words_found, arrays_found) = (of_words, of_arrays)
  supported = (of_words + of_arrays).filter(
    finding => finding.support >= min_support and scope.allows(finding.fact)
  )
  prove every fact: Fact {
    if rules.is_due(fact, layout, tally.calls(), min_support) { rules.is_among(fact, supported) }
  } by {
    if not rules.is_among(fact, words_found)
        or not rules.has_survived(fact, tally.words.history, min_support) {
      prove any finding in arrays_found { finding.fact == fact and finding.support >= min_support }
    }
  }

  Summary {
    layout,
    calls: tally.words.calls,
    findings: bounds.strongest(supported),
    history: proof_only(tally.calls()),
  }
}

fn never_called(take layout: Layout) -> Summary {
  claim every min_support: MinSupport {
    result.is_sound(min_support) and result.is_complete(min_support)
  }

  claim result.history == Calls {}

  Summary { layout, calls: 0, findings: [] }
}

// Returns those of the equations that have enough different cases. There's a list for each
// function, and then for each way out. If there are any to decide, that takes another run of the
// tests.
fn confirm(
  equations: [List<Fact>],
  program: Program,
  passing: [read Routine],
  limits: Limits,
  min_support: MinSupport,
) -> List<List<Fact>> {
  if equations.all(each => each.is_empty()) { return copy equations }

  var sieves = equations.map(each => Sieve(each, min_support))
  for test in passing {
    fault = machine.run_in_batches(program, test, limits, news => {
      :calls(way, batch) = news else return
      for at in [program.ways_out[way].function, program.functions.size + way] {
        if equations[at].is_empty() { continue }
        for call in 0..batch.calls {
          sieves[at].observe(Observation { words: batch.row(call), arrays: [] })
        }
      }
    })

    if fault is not none { panic("a test that has passed passes again") }
  }

  sieves.map(each => each.findings().map(finding => finding.fact))
}
