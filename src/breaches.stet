// Finds which of the learned facts one test breaks.
import ./machine { Event, Fault, Limits }
import ./observation { Layout, Observation }
import ./program { Program, Routine }
import ./sieve { Finding }
import ./training { Summary }

pub data Breach {
  function: Size,
  finding: Finding,
  count: Int,       // how many calls broke it
  first_line: Int,  // where the first of those was made
  first_values: Text,
}

// The breaches are in the order in which they first happened, so the cause tends to come first.
pub data Explanation { fault: Fault?, breaches: List<Breach> }

const max_items_shown = 20

// The findings to check at one function's entry, and at its exit. A call that crashes has no exit,
// but its arguments are still checked.
pub type Checklist { layout: Layout, entry: List<Finding>, exit: List<Finding> }

// One for each function. Make these once, for all the tests that are explained.
pub fn checklists_of(summaries: [Summary]) -> List<Checklist> {
  summaries.map(summary => Checklist {
    layout: summary.layout,
    entry: summary.findings_at(:entry),
    exit: summary.findings_at(:exit),
  })
}

pub fn explain(
  program: Program,
  test: Routine,
  limits: Limits,
  checklists: [Checklist],
) -> Explanation {
  var breaches = Map<(Size, Finding), Breach>()
  fault = machine.run(program, test, limits, event => {
    checklist = checklists[event.function]
    findings = if event.point is :entry { checklist.entry[..] } else { checklist.exit[..] }
    for finding in broken_by(event.observation, findings) {
      edit breach = breaches.get_or_insert_by((event.function, finding), () => {
        first_breach(event, finding, checklist.layout)
      })

      breach.count += 1
    }
  })

  Explanation { fault, breaches: breaches.values() }
}

fn broken_by(observation: Observation, findings: [Finding]) -> List<Finding> {
  claim result == findings.filter(finding => not finding.fact.is_true_of(observation.call()))

  findings.filter(finding => not finding.fact.holds(observation))
}

fn first_breach(event: Event, finding: Finding, layout: Layout) -> Breach {
  first_values = layout.describe(event.observation, event.point, max_items_shown)
  Breach { function: event.function, finding, count: 0, first_line: event.line, first_values }
}
