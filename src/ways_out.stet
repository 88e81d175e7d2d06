// Chooses the facts that are printed under each of a function's ways out.
import ./bounds
import ./facts { Fact }
import ./rules { Calls }
import ./sieve { Finding, MinSupport }
import ./training { Summary }

pub data WaySummary { line: Int, calls: Int, findings: List<Finding> }

// `alone` has a summary for each way out, as if the calls that left there were the only ones.
pub fn summarize(
  whole: Summary,
  alone: [Summary],
  lines: [Int],
  min_support: MinSupport,
) -> List<WaySummary> {
  List.filled_by(alone.size, way => WaySummary {
    line: lines[way],
    calls: alone[way].calls,
    findings: findings_under(alone[way], whole, min_support),
  })
}

fn findings_under(way: Summary, whole: Summary, min_support: MinSupport) -> List<Finding> {
  if way.calls == 0 and whole.calls >= min_support {
    return [Finding { fact: :never_taken, support: whole.calls }]
  }

  (way.findings_at(:entry) + way.findings_at(:exit)).filter(
    finding => not bounds.is_implied(finding.fact, whole.findings)
  )
}
