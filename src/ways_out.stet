// Chooses the facts that are printed under each of a function's ways out.
import ./bounds
import ./facts { Fact, Finding }
import ./rules
import ./settings { MinSupport }
import ./summary { Summary }

pub data WaySummary {
  line: Int,
  calls: Int,
  findings: List<Finding>,
  alone: ProofOnly<Summary>,  // what its calls would give, if they were the function's only ones
}

// Rules 1 and 2, under a way out.
pub spec fn WaySummary.is_sound(self, whole_calls: Int, min_support: Int) -> Bool {
  history = @alone.history
  @calls == history.words.size and every finding in @findings {
    finding.support >= min_support
      and if finding.fact is :never_taken {
        @calls == 0 and finding.support == whole_calls
      } else {
        rules.is_sound(finding, history.behind(finding.fact), min_support)
      }
  }
}

// Rule 7. A way out adds only `never taken` to what its calls alone give. It leaves out a
// fact only if the whole function covers it, or if it needs an opposite that no way out has.
pub spec fn are_chosen_well(ways: [WaySummary], whole: [Finding]) -> Bool {
  every way in ways {
    (every finding in way.findings {
      finding.fact is :never_taken
        or (way.alone.findings.has(finding) and may_print(finding.fact, ways))
    })
      and every finding in way.alone.findings {
        way.findings.has(finding)
          or bounds.is_covered(finding.fact, whole)
          or not may_print(finding.fact, ways)
      }
  }
}

spec fn may_print(fact: Fact, ways: [WaySummary]) -> Bool {
  :lacks(array, word) = fact else return true
  any way in ways { rules.is_among(:contains(array, word), way.findings) }
}

// `alone` has a summary for each way out, as if the calls that left there were the only ones.
pub fn choose(
  whole: Summary,
  alone: [Summary],
  lines: [Int],
  min_support: MinSupport,
) -> List<WaySummary> {
  spec are_sound = every each in alone { each.is_sound(min_support) }

  claim result.size == alone.size
  claim every at, way in result { identical(way.alone, alone[at]) and way.line == lines[at] }
  claim are_chosen_well(result, whole.findings)
  claim if are_sound {
    every way in result { way.is_sound(whole.calls, min_support) }
  }

  own = List.filled_by(alone.size, way => own_findings(alone[way], whole, min_support))
  prove every way, findings in own { are_own(findings, alone[way], whole, min_support) }
  present = facts_in(own)
  ways = List.filled_by(alone.size, way => WaySummary(lines[way], alone[way], own[way], present))
  prove every array: Size, word: Size {
    present.has(:contains(array, word)) == may_print(:lacks(array, word), ways)
  }

  prove every each in alone, finding in each.findings {
    if each.is_sound(min_support) { finding.fact is not :never_taken }
  }

  ways
}

fn facts_in(lists: [List<Finding>]) -> Set<Fact> {
  claim every fact: Fact {
    result.has(fact) == any findings in lists { rules.is_among(fact, findings) }
  }

  var all = Set<Fact>()
  for findings in lists {
    for finding in findings { all.add(finding.fact) }
  }

  all
}

// `present` has every way out's own facts. None has both `x is in a` and `x is not in a`, so if
// this has the second, the first can only be another's.
fn WaySummary.new(line: Int, alone: Summary, own: [Finding], present: Set<Fact>) -> WaySummary {
  findings = own.filter(finding => {
    if finding.fact is :lacks(array, word) { present.has(:contains(array, word)) } else { true }
  })

  WaySummary { line, calls: alone.calls, findings, alone: proof_only(alone) }
}

// What one way out adds to the whole function's findings.
fn own_findings(way: Summary, whole: Summary, min_support: MinSupport) -> List<Finding> {
  claim are_own(result, way, whole, min_support)

  var own = (way.findings_at(:entry) + way.findings_at(:exit)).filter(
    finding => not bounds.is_implied(finding.fact, whole.findings)
  )
  if way.calls == 0 and whole.calls >= min_support {
    own.push(Finding { fact: :never_taken, support: whole.calls })
  }

  own
}

spec fn are_own(own: [Finding], way: Summary, whole: Summary, min_support: Int) -> Bool {
  is_never_taken = way.calls == 0 and whole.calls >= min_support
  (every finding in own {
    way.findings.has(finding)
      or (is_never_taken and finding.fact is :never_taken and finding.support == whole.calls)
  })
    and every finding in way.findings {
      own.has(finding) or bounds.is_covered(finding.fact, whole.findings)
    }
}
