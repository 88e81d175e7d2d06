// Leaves out each bound that a stronger one on the same value implies.
import ./facts { Fact, Finding }
import ./observation { Call }
import ./program { Comparison }

// Whether two facts bound one value from the same side, and no call could break just the second.
spec fn is_stronger(strong: Fact, weak: Fact) -> Bool {
  are_rivals(strong, weak) and every call: Call {
    if strong.is_true_of(call) { weak.is_true_of(call) }
  }
}

// Whether two facts are bounds on the same value, and the first is at least as strong.
fn implies(strong: Fact, weak: Fact) -> Bool {
  claim if result { strong == weak or is_stronger(strong, weak) }

  match (strong, weak) {
    (:compare(a, :at_least, tight), :compare(b, :at_least, loose)) => a == b and tight >= loose
    (:compare(a, :at_most, tight), :compare(b, :at_most, loose)) => a == b and tight <= loose
    (:relate(a, tight, a_word), :relate(b, loose, b_word)) =>
      a == b and a_word == b_word and is_as_strict(tight, loose)
    (:sorted(a, tight), :sorted(b, loose)) =>
      a == b and is_as_strict(tight.comparison, loose.comparison)
    else => false
  }
}

fn is_as_strict(tight: Comparison, loose: Comparison) -> Bool {
  tight == loose or (tight, loose) is (:below | :equal, :at_most) | (:above | :equal, :at_least)
}

// Whether two facts limit one value from the same side: both by a number, both by the same word, or
// both by the array's next item.
spec fn are_rivals(first: Fact, second: Fact) -> Bool {
  match (first, second) {
    (:compare(a, a_side, _), :compare(b, b_side, _)) =>
      a == b and a_side == b_side and a_side is :at_least | :at_most
    (:relate(a, a_side, a_word), :relate(b, b_side, b_word)) =>
      a == b and a_word == b_word and are_on_one_side(a_side, b_side)
    (:sorted(a, a_order), :sorted(b, b_order)) =>
      a == b and are_on_one_side(a_order.comparison, b_order.comparison)
    else => false
  }
}

spec fn are_on_one_side(first: Comparison, second: Comparison) -> Bool {
  (first, second) is (:below | :at_most, :below | :at_most)
    | (:above | :at_least, :above | :at_least)
    | (:equal, :at_most | :at_least)
    | (:at_most | :at_least, :equal)
}

pub spec fn has_no_rivals(findings: [Finding]) -> Bool {
  every i in 0..findings.size, j in 0..i { not are_rivals(findings[i].fact, findings[j].fact) }
}

// Whether the fact is among the findings, or a stronger bound on the same value is.
pub spec fn is_covered(fact: Fact, findings: [Finding]) -> Bool {
  any other in findings { other.fact == fact or is_stronger(other.fact, fact) }
}

// Whether the fact is among the findings, or one of them is a bound on the same value that implies
// it.
pub fn is_implied(fact: Fact, findings: [Finding]) -> Bool {
  claim if result { is_covered(fact, findings) }

  findings.any(other => other.fact == fact or implies(other.fact, fact))
}

// Call this after weakly supported facts have been withheld, so that only a printed bound can stand
// in for another.
pub fn strongest(findings: [Finding]) -> List<Finding> {
  claim every finding in result { findings.has(finding) }
  claim has_no_rivals(result), every finding in findings { is_covered(finding.fact, result) }

  var kept = List<Finding>()
  for at, finding in findings {
    invariant every done in findings[..at] {
      any other in kept { other == done or implies(other.fact, done.fact) }
    }

    if kept.any(other => implies(other.fact, finding.fact)) { continue }
    kept.retain(other => not implies(finding.fact, other.fact))
    kept.push(finding)
  }

  kept
}
