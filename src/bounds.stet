// Leaves out each bound that a stronger one on the same value implies.
import ./facts { Fact }
import ./program { Comparison }
import ./sieve { Finding }

// Whether two facts are bounds on the same value, and the first is at least as strong.
fn implies(strong: Fact, weak: Fact) -> Bool {
  match (strong, weak) {
    (:compare(a, :at_least, tight), :compare(b, :at_least, loose)) => a == b and tight >= loose
    (:compare(a, :at_most, tight), :compare(b, :at_most, loose)) => a == b and tight <= loose
    (:relate(a, tight, a_word), :relate(b, loose, b_word)) =>
      a == b and a_word == b_word and is_as_strict(tight, loose)
    (:sorted(a, tight), :sorted(b, loose)) =>
      a == b and is_as_strict(tight.comparison, loose.comparison)
    else => false
  }
}

fn is_as_strict(tight: Comparison, loose: Comparison) -> Bool {
  tight == loose or (tight, loose) is (:below | :equal, :at_most) | (:above | :equal, :at_least)
}

// Call this after weakly supported facts have been withheld, so that only a printed bound can stand
// in for another.
pub fn strongest(findings: [Finding]) -> List<Finding> {
  var kept = List<Finding>()
  for finding in findings {
    if kept.any(other => implies(other.fact, finding.fact)) { continue }
    kept.retain(other => not implies(finding.fact, other.fact))
    kept.push(finding)
  }

  kept
}
