// The first, plain version of training, which the fast one is compared with. The tests that pass
// run twice, once to propose candidates and once to check each of them against each call.
import ./bounds
import ./machine { Fault, Limits }
import ./observation { Layout, Observation }
import ./plain_machine
import ./plain_survey { Survey }
import ./program { Program, Routine }
import ./sieve { MinSupport, Sieve }
import ./training { FailedTest, Summary, Training }

pub fn train(
  program: Program,
  tests: [Routine],
  limits: Limits,
  min_support: MinSupport,
) -> Training {
  var surveys = new_surveys(program), passing = List<Routine>(), failures = List<FailedTest>()
  for test in tests {
    match watch_calls(program, test, limits, (function, call) => surveys[function].observe(call)) {
      some(fault) => failures.push(FailedTest { name: test.signature.name, fault })
      none => passing.push(test)
    }
  }

  // The surveys have seen the calls of failed tests, so start again without those.
  if not failures.is_empty() {
    surveys = new_surveys(program)
    replay(program, passing, limits, (function, call) => surveys[function].observe(call))
  }

  var sieves = surveys.map(survey => Sieve(survey.propose(), min_support))
  replay(program, passing, limits, (function, call) => sieves[function].observe(call))

  summaries = List.filled_by(surveys.size, function => {
    survey = surveys[function]
    findings = bounds.strongest(sieves[function].findings())
    Summary { layout: survey.layout, calls: survey.calls, findings }
  })

  Training { summaries, failures }
}

fn new_surveys(program: Program) -> List<Survey> {
  program.functions.map(function => Survey(Layout(function.signature)))
}

// Only exits are needed, since they repeat their entries, and in a test that passes every call
// exits.
fn watch_calls(
  program: Program,
  test: Routine,
  limits: Limits,
  observe: fn(Size, Observation),
) -> Fault? {
  plain_machine.run(program, test, limits, event => {
    if event.point is :exit { observe(event.function, event.observation) }
  })
}

fn replay(program: Program, passing: [Routine], limits: Limits, observe: fn(Size, Observation)) {
  for test in passing {
    fault = watch_calls(program, test, limits, observe)
    if fault is not none { panic("a test that has passed passes again") }
  }
}
