// Learns facts from the tests that pass. No observation is kept, and they seldom have to run twice.
import parallel
import ./agenda { Agenda, Workers }
import ./bounds
import ./facts { Fact }
import ./learner { Learner, Tally }
import ./machine { Fault, Limits }
import ./observation { Layout, Observation, Point }
import ./program { Program, Routine }
import ./sieve { Finding, MinSupport, Sieve }

pub data Summary { layout: Layout, calls: Int, findings: List<Finding> }
pub data FailedTest { name: Text, fault: Fault }

// There's a summary for each of the program's functions, in order.
pub data Training { summaries: List<Summary>, failures: List<FailedTest> }

pub fn Summary.findings_at(self, point: Point) -> List<Finding> {
  @findings.filter(finding => finding.fact.point(@layout) == point)
}

// Runs up to `workers` tests at once, which makes no difference to the result.
pub fn train(
  program: Program,
  tests: [Routine],
  limits: Limits,
  min_support: MinSupport,
  workers: Workers = 1,
) -> Training {
  claim every summary in result.summaries, finding in summary.findings {
    finding.support >= min_support
  }

  (learned, faults) = learn_all(program, tests, limits, min_support, workers)
  var passing = List<read Routine>(), failures = List<FailedTest>()
  for at, test in tests {
    match faults[at] {
      some(fault) => failures.push(FailedTest { name: test.signature.name, fault })
      none => passing.push(test)
    }
  }

  undecided = List.filled_by(program.functions.size, function => {
    if learned.tally(function) is some(tally) { tally.words.undecided() } else { [] }
  })

  confirmed = confirm(undecided, program, passing, limits, min_support)
  summaries = List.filled_by(program.functions.size, function => {
    layout = Layout(program.functions[function].signature)
    some(tally) = learned.tally(function) else return Summary { layout, calls: 0, findings: [] }
    summarize(tally, layout, confirmed[function], min_support)
  })

  Training { summaries, failures }
}

// Also returns how each test ended.
fn learn_all(
  program: Program,
  tests: [Routine],
  limits: Limits,
  min_support: MinSupport,
  workers: Workers,
) -> (Learner, List<Fault?>) {
  done = parallel.work_through(
    Agenda(tests.size, limits.memory, workers, Learner(program, min_support)),
    at_once: workers,
    next: (edit pending) => pending.next(),
    run: (take job) => {
      job.run(program, tests, limits)
      job
    },
    finish: (edit pending, take job) => pending.finish(job),
  )

  var learned = Learner(program, min_support)
  (learners, faults) = done.results()
  for part in take learners { learned.merge(part) }
  (learned, faults)
}

fn summarize(
  tally: Tally,
  take layout: Layout,
  confirmed: [Fact],
  min_support: MinSupport,
) -> Summary {
  claim every finding in result.findings { finding.support >= min_support }

  held =
    tally.words.findings(layout, confirmed) + tally.arrays.findings(tally.words.varying_leaders())
  findings = bounds.strongest(held.filter(finding => finding.support >= min_support))
  Summary { layout, calls: tally.words.calls, findings }
}

// Returns those of each function's equations that have enough different cases. If there are any to
// decide, that takes another run of the tests.
fn confirm(
  equations: [List<Fact>],
  program: Program,
  passing: [read Routine],
  limits: Limits,
  min_support: MinSupport,
) -> List<List<Fact>> {
  if equations.all(each => each.is_empty()) { return copy equations }

  var sieves = equations.map(each => Sieve(each, min_support))
  for test in passing {
    fault = machine.run_in_batches(program, test, limits, news => {
      if news is :calls(function, batch) and not equations[function].is_empty() {
        for call in 0..batch.calls {
          sieves[function].observe(Observation { words: batch.row(call), arrays: [] })
        }
      }
    })

    if fault is not none { panic("a test that has passed passes again") }
  }

  sieves.map(each => each.findings().map(finding => finding.fact))
}
