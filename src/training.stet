// Learns facts from the tests that pass. No observation is kept, and they seldom have to run twice.
import parallel
import ./agenda { Agenda, Workers }
import ./function_draft { FunctionDraft }
import ./learner { Learner }
import ./machine { Fault, Limits }
import ./program { Program, Routine }
import ./second_run
import ./settings { Settings }
import ./summary { Summary, keep_the_rules }

pub data FailedTest { name: Text, fault: Fault }

// There's a summary for each of the program's functions, in order.
pub data Training { summaries: List<Summary>, failures: List<FailedTest> }

// Runs up to `workers` tests at once, which makes no difference to the result.
pub fn train(
  program: Program,
  tests: [Routine],
  limits: Limits,
  settings: Settings,
  workers: Workers = 1,
) -> Training {
  claim keep_the_rules(result.summaries, settings)

  // One agenda lends out the memory, and it has no more than the limit.
  claim Agenda.new.calls.size <= 1
  claim before Agenda.new(_, memory, _, _) { memory == limits.memory }

  // The calls that those rules are about are all that the merged learner has.
  claim any learn_all returned (learned, _) {
    result.summaries.size == program.functions.size and every at, function in program.functions {
      result.summaries[at].is_of(function, learned.calls_of(function))
    }
  }

  (learned, faults) = learn_all(program, tests, limits, settings, workers)
  var passing = List<read Routine>(), failures = List<FailedTest>()
  for at, test in tests {
    match faults[at] {
      some(fault) => failures.push(FailedTest { name: test.signature.name, fault })
      none => passing.push(test)
    }
  }

  var drafts = List.filled_by(
    program.functions.size,
    at => FunctionDraft(learned, program.functions[at], settings),
  )
  second_run.count_cases(edit drafts, program, passing, limits)
  var summaries = List<Summary>()
  summaries.reserve(drafts.size)
  for at, draft in take drafts { summaries.push(draft.finish(program.functions[at])) }
  Training { summaries, failures }
}

// Also returns how each test ended.
fn learn_all(
  program: Program,
  tests: [Routine],
  limits: Limits,
  settings: Settings,
  workers: Workers,
) -> (Learner, List<Fault?>) {
  done = parallel.work_through(
    Agenda(tests.size, limits.memory, workers, Learner(program, settings)),
    at_once: workers,
    next: (edit pending) => pending.next(),
    run: (take job) => {
      job.run(program, tests, limits)
      job
    },
    finish: (edit pending, take job) => pending.finish(job),
  )

  var learned = Learner(program, settings)
  var (learners, faults) = done.results()
  while learners.pop_front() is some(part) { learned.merge(part) }
  (learned, faults)
}
