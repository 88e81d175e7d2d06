// Leaves out each bound that a stronger one on the same value implies.
import ./facts { Fact }
import ./observation { Call }
import ./program { Comparison }
import ./sieve { Finding }

// Whether two facts are bounds on the same value, and the first is at least as strong.
fn implies(strong: Fact, weak: Fact) -> Bool {
  claim every call: Call {
    if result and strong.is_true_of(call) { weak.is_true_of(call) }
  }

  match (strong, weak) {
    (:compare(a, :at_least, tight), :compare(b, :at_least, loose)) => a == b and tight >= loose
    (:compare(a, :at_most, tight), :compare(b, :at_most, loose)) => a == b and tight <= loose
    (:relate(a, tight, a_word), :relate(b, loose, b_word)) =>
      a == b and a_word == b_word and is_as_strict(tight, loose)
    (:sorted(a, tight), :sorted(b, loose)) =>
      a == b and is_as_strict(tight.comparison, loose.comparison)
    else => false
  }
}

fn is_as_strict(tight: Comparison, loose: Comparison) -> Bool {
  tight == loose or (tight, loose) is (:below | :equal, :at_most) | (:above | :equal, :at_least)
}

// Whether two facts limit one value from the same side, both by a number or both by the same word.
spec fn are_rivals(first: Fact, second: Fact) -> Bool {
  match (first, second) {
    (:compare(a, a_side, _), :compare(b, b_side, _)) =>
      a == b and a_side == b_side and a_side is :at_least | :at_most
    (:relate(a, a_side, a_word), :relate(b, b_side, b_word)) => a == b
      and a_word == b_word
      and (a_side, b_side) is (:below | :at_most, :below | :at_most)
        | (:above | :at_least, :above | :at_least)
    else => false
  }
}

// Call this after weakly supported facts have been withheld, so that only a printed bound can stand
// in for another.
pub fn strongest(findings: [Finding]) -> List<Finding> {
  claim every finding in result { findings.has(finding) }
  claim every i in 0..result.size, j in 0..i { not are_rivals(result[i].fact, result[j].fact) }
  claim every finding in findings { is_covered(finding, result) }

  var kept = List<Finding>()
  for finding in findings {
    if kept.any(other => implies(other.fact, finding.fact)) { continue }
    kept.retain(other => not implies(finding.fact, other.fact))
    kept.push(finding)
  }

  kept
}

spec fn is_covered(finding: Finding, kept: [Finding]) -> Bool {
  any other in kept { other == finding or implies(other.fact, finding.fact) }
}
