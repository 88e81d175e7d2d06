// Finds which of the learned facts one test breaks.
import ./arrays { Views }
import ./facts { Fact, Finding }
import ./machine { Event, Fault, Limits }
import ./observation { Layout, Observation }
import ./program { Program, Routine }
import ./summary { Summary }

pub data Breach {
  function: Size,
  way_line: Int?,  // the way out that the fact is under, if any
  finding: Finding,
  count: Int,       // how many calls broke it
  first_line: Int,  // where the first of those was made
  first_values: Text,
}

// The breaches are in the order in which they first happened, so the cause tends to come first.
pub data Explanation { fault: Fault?, breaches: List<Breach> }

const max_items_shown = 20

// The findings to check at one function's entry, and at its exit. A call that crashes has no exit,
// but its arguments are still checked.
pub type Checklist {
  layout: Layout,
  entry: List<Finding>,
  exit: List<Finding>,
  ways_out: Map<Int, List<Finding>>,  // by their lines
}

// One for each function. Make these once, for all the tests that are explained.
pub fn checklists_of(summaries: [Summary]) -> List<Checklist> {
  summaries.map(summary => Checklist {
    layout: summary.layout,
    entry: summary.findings_at(:entry),
    exit: summary.findings_at(:exit),
    ways_out: Map.of(summary.ways_out, way => (way.line, way.findings)),
  })
}

// The findings under the way out at this line. A function with just one way out has none, which is
// quicker to see than to look up in each call.
inline fn Checklist.under(self, line: Int) -> read List<Finding>? {
  if @ways_out.is_empty() { none } else { @ways_out.get(line) }
}

pub fn explain(
  program: Program,
  test: Routine,
  limits: Limits,
  checklists: [Checklist],
) -> Explanation {
  var breaches = Map<(Size, Int?, Finding), Breach>()
  fault = machine.run_with_views(program, test, limits, (event, edit views) => {
    checklist = checklists[event.function]
    findings = if event.point is :entry { checklist.entry[..] } else { checklist.exit[..] }
    check(edit breaches, event, edit views, none, findings, checklist.layout)
    if event.way_line is some(line) and checklist.under(line) is some(own) {
      check(edit breaches, event, edit views, line, own, checklist.layout)
    }
  })

  Explanation { fault, breaches: breaches.values() }
}

inline fn check(
  edit breaches: Map<(Size, Int?, Finding), Breach>,
  event: Event,
  edit views: Views,
  way_line: Int?,
  findings: [Finding],
  layout: Layout,
) {
  for finding in broken_by(event.observation, edit views, findings) {
    edit breach = breaches.get_or_insert_by((event.function, way_line, finding), () => {
      first_breach(event, way_line, finding, layout)
    })

    breach.count += 1
  }
}

fn broken_by(observation: Observation, edit views: Views, findings: [Finding]) -> List<Finding> {
  proved require views.match_copies(observation.arrays)
  claim result == findings.filter(finding => not finding.fact.is_true_of(observation.call()))

  findings.filter(finding => not holds(finding.fact, observation, edit views))
}

// The views can tell a permutation from what was written, where the copies would have to be sorted.
inline fn holds(fact: Fact, observation: Observation, edit views: Views) -> Bool {
  proved require views.match_copies(observation.arrays)
  claim result == fact.is_true_of(observation.call())

  :permutation(array, other) = fact else return fact.holds(observation)
  if max(array, other) >= observation.arrays.size {
    panic("a fact is checked where its arrays are known")
  }

  views.are_permutations(array, other)
}

fn first_breach(event: Event, way_line: Int?, finding: Finding, layout: Layout) -> Breach {
  var first_values = ""
  layout.describe(event.observation, event.point, max_items_shown, piece => first_values.add(piece))
  Breach {
    function: event.function,
    way_line,
    finding,
    count: 0,
    first_line: event.line,
    first_values,
  }
}
