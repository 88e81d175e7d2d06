// The first, plain version of training, which the fast one is compared with. The tests that pass
// run twice more, once to propose candidates and once to check each of them against each call.
import ./bounds
import ./machine { Fault, Limits }
import ./observation { Layout, Observation }
import ./plain_machine
import ./plain_survey { Survey }
import ./program { Program, Routine }
import ./settings { Settings }
import ./sieve { Sieve }
import ./summary { Summary }
import ./training { FailedTest, Training }
import ./ways_out

pub fn train(program: Program, tests: [Routine], limits: Limits, settings: Settings) -> Training {
  Settings { min_support, is_indexed } = settings
  var passing = List<Routine>(), failures = List<FailedTest>()
  for test in tests {
    match plain_machine.run(program, test, limits, _ => {}) {
      some(fault) => failures.push(FailedTest { name: test.signature.name, fault })
      none => passing.push(test)
    }
  }

  var surveys = new_surveys(program), sieves = Map<Heading, Sieve>()
  replay(program, passing, limits, (heading, call) => surveys[heading].observe(call))
  for heading, survey in surveys { sieves.put(heading, Sieve(survey.propose(), min_support)) }
  replay(program, passing, limits, (heading, call) => sieves[heading].observe(call))

  summaries = List.filled_by(program.functions.size, function => {
    whole = summary_at(Heading { function }, surveys, sieves, is_indexed)
    lines = program.ways_out.filter(way => way.function == function).map(way => way.line)
    if lines.size < 2 or whole.calls == 0 { return whole }
    alone = lines.map(line => summary_at(Heading { function, line }, surveys, sieves, is_indexed))
    Summary { ..whole, ways_out: ways_out.choose(whole, alone, lines, min_support) }
  })

  Training { summaries, failures }
}

// A whole function, or its way out at one line. Each sees its calls itself, and none is merged.
data Heading { function: Size, line: Int? = none }

fn new_surveys(program: Program) -> Map<Heading, Survey> {
  headings = List.filled_by(program.functions.size, function => Heading { function })
    + program.ways_out.map(way => Heading { function: way.function, line: way.line })
  Map.of(
    headings,
    heading => (heading, Survey(Layout(program.functions[heading.function].signature))),
  )
}

fn summary_at(
  heading: Heading,
  surveys: Map<Heading, Survey>,
  sieves: Map<Heading, Sieve>,
  is_indexed: Bool,
) -> Summary {
  survey = surveys[heading]
  findings = bounds.strongest(sieves[heading].findings())
    .filter(finding => heading.line is not none or finding.fact is not :lacks(_, _))
    .filter(finding => is_indexed or finding.fact is not :item_at(_, _, _))
  Summary { layout: survey.layout, calls: survey.calls, findings }
}

// Only exits are needed, since they repeat their entries, and in a test that passes every call
// exits.
fn replay(program: Program, passing: [Routine], limits: Limits, observe: fn(Heading, Observation)) {
  for test in passing {
    fault = plain_machine.run(program, test, limits, event => if event.point is :exit {
      observe(Heading { function: event.function }, event.observation)
      observe(Heading { function: event.function, line: event.way_line }, event.observation)
    })

    if fault is not none { panic("a test that has passed passes again") }
  }
}
