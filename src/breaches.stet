// Finds which of the learned facts one test breaks.
import ./arrays { Effort }
import ./facts { Fact, Finding }
import ./machine { Event, Fault, Limits, Sight }
import ./observation { Layout }
import ./program { Program, Routine }
import ./training { Summary }

pub data Breach {
  function: Size,
  way_line: Int?,  // the way out that the fact is under, if any
  finding: Finding,
  count: Int,       // how many calls broke it
  first_line: Int,  // where the first of those was made
  first_values: Text,
}

// The breaches are in the order in which they first happened, so the cause tends to come first.
pub data Explanation { fault: Fault?, breaches: List<Breach> }

const max_items_shown = 20

// The findings to check at one function's entry, and at its exit. A call that crashes has no exit,
// but its arguments are still checked.
pub type Checklist {
  layout: Layout,
  entry: List<Finding>,
  exit: List<Finding>,
  ways_out: Map<Int, List<Finding>>,  // by their lines
}

// One for each function. Make these once, for all the tests that are explained.
pub fn checklists_of(summaries: [Summary]) -> List<Checklist> {
  summaries.map(summary => Checklist {
    layout: summary.layout,
    entry: summary.findings_at(:entry),
    exit: summary.findings_at(:exit),
    ways_out: Map.of(summary.ways_out, way => (way.line, way.findings)),
  })
}

pub fn explain(
  program: Program,
  test: Routine,
  limits: Limits,
  checklists: [Checklist],
) -> Explanation {
  var breaches = Map<(Size, Int?, Finding), Breach>()
  fault = machine.run_with_views(program, test, limits, sight => {
    event = sight.event
    var effort = 0
    checklist = checklists[event.function]
    findings = if event.point is :entry { checklist.entry[..] } else { checklist.exit[..] }
    check(edit breaches, sight, none, findings, checklist.layout, edit effort)
    if checklist.ways_out.is_empty() { return effort }
    if event.way_line is some(line) and checklist.ways_out.get(line) is some(own) {
      check(edit breaches, sight, line, own, checklist.layout, edit effort)
    }

    effort
  })

  Explanation { fault, breaches: breaches.values() }
}

inline fn check(
  edit breaches: Map<(Size, Int?, Finding), Breach>,
  sight: Sight,
  way_line: Int?,
  findings: [Finding],
  layout: Layout,
  edit effort: Effort,
) {
  event = sight.event
  for finding in broken_by(sight, findings, edit effort) {
    edit breach = breaches.get_or_insert_by((event.function, way_line, finding), () => {
      first_breach(event, way_line, finding, layout)
    })

    breach.count += 1
  }
}

fn broken_by(sight: Sight, findings: [Finding], edit effort: Effort) -> List<Finding> {
  claim result
    == findings.filter(finding => not finding.fact.is_true_of(sight.event.observation.call()))

  findings.filter(finding => not holds(finding.fact, sight, edit effort))
}

// The views can tell a permutation from what was written, where the copies would have to be sorted.
inline fn holds(fact: Fact, sight: Sight, edit effort: Effort) -> Bool {
  claim result == fact.is_true_of(sight.event.observation.call())

  observation = sight.event.observation
  :permutation(array, other) = fact else return fact.holds(observation)
  views = sight.views.all[..observation.arrays.size]
  views[array].is_permutation_of(views[other], edit effort)
}

fn first_breach(event: Event, way_line: Int?, finding: Finding, layout: Layout) -> Breach {
  var first_values = ""
  layout.describe(event.observation, event.point, max_items_shown, piece => first_values.add(piece))
  Breach {
    function: event.function,
    way_line,
    finding,
    count: 0,
    first_line: event.line,
    first_values,
  }
}
