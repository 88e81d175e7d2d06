// Chooses the facts that are printed under each of a function's ways out.
import ./bounds
import ./facts { Fact }
import ./rules { Calls }
import ./sieve { Finding, MinSupport }
import ./training { Summary }

pub data WaySummary { line: Int, calls: Int, findings: List<Finding> }

// `alone` has a summary for each way out, as if the calls that left there were the only ones.
pub fn summarize(
  whole: Summary,
  alone: [Summary],
  lines: [Int],
  min_support: MinSupport,
) -> List<WaySummary> {
  own = alone.map(way => own_findings(way, whole, min_support))
  present = Set.of(own.flat_map(findings => findings.map(finding => finding.fact)))

  // No way out has both `x is in a` and `x is not in a`, so the first can only be another's.
  List.filled_by(alone.size, way => WaySummary {
    line: lines[way],
    calls: alone[way].calls,
    findings: own[way].filter(finding => {
      if finding.fact is :lacks(array, word) { present.has(:contains(array, word)) } else { true }
    }),
  })
}

// What one way out adds to the whole function's findings.
fn own_findings(way: Summary, whole: Summary, min_support: MinSupport) -> List<Finding> {
  if way.calls == 0 and whole.calls >= min_support {
    return [Finding { fact: :never_taken, support: whole.calls }]
  }

  (way.findings_at(:entry) + way.findings_at(:exit)).filter(
    finding => not bounds.is_implied(finding.fact, whole.findings)
  )
}
