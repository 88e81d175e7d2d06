// What training has learned about one function, and the rules in NOTES.md that this has to keep.
import ./bounds
import ./facts { Fact, Finding, Scope }
import ./observation { Layout, Point }
import ./program { Routine }
import ./rules { Calls }
import ./settings { Settings }
import ./ways_out { WaySummary }

pub data Summary {
  layout: Layout,
  calls: Int,
  findings: List<Finding>,
  ways_out: List<WaySummary> = [],                   // if it has several, and was called
  history: ProofOnly<Calls> = proof_only(Calls {}),  // the calls that were tallied
}

pub fn Summary.findings_at(self, point: Point) -> List<Finding> {
  @findings.filter(finding => finding.fact.point(@layout) == point)
}

// Rules 1 and 2. Each fact held in every call, in whole numbers. Its support is the real count, and
// is enough.
pub spec fn Summary.is_sound(self, min_support: Int) -> Bool {
  @calls == @history.words.size and every finding in @findings {
    rules.is_sound(finding, @history.behind(finding.fact), min_support)
      and finding.support >= min_support
  }
}

// Rules 3 and 4. No bound is beside a stronger one, and a candidate that survived is only left out
// for a stronger bound that's there. No fact is of a kind that the scope leaves out.
pub spec fn Summary.is_complete(self, scope: Scope) -> Bool {
  bounds.has_no_rivals(@findings)
    and (every finding in @findings { scope.allows(finding.fact) })
    and every fact: Fact {
      if scope.allows(fact) and rules.is_due(fact, @layout, @history, scope.settings.min_support) {
        bounds.is_covered(fact, @findings)
      }
    }
}

// Rules 1 to 4, of a summary that's made from one tally, and so has no ways out.
pub spec fn Summary.is_right_in(self, scope: Scope) -> Bool {
  @is_sound(scope.settings.min_support) and @is_complete(scope) and @ways_out.is_empty()
}

// Rules 6 and 7. What each way out's calls alone give keeps the same rules as a function's facts.
pub spec fn Summary.has_right_ways_out(self, settings: Settings) -> Bool {
  (@ways_out.is_empty() or @ways_out.sum(way => way.calls) == @calls)
    and ways_out.are_chosen_well(@ways_out, @findings)
    and every way in @ways_out {
      way.is_sound(@calls, settings.min_support)
        and way.alone.layout == @layout
        and way.alone.is_complete(Scope { is_way_out: true, settings })
    }
}

// Whether it's about just these calls, which are listed by way out, and has each under its own
// line.
pub spec fn Summary.is_of(self, function: Routine, calls: [Calls]) -> Bool {
  @history == rules.all_joined(calls)
    and @ways_out.size == (if calls.size >= 2 and @calls > 0 { calls.size } else { 0 })
    and every own, way in @ways_out {
      way.alone.history == calls[own]
        and function.ways_out.get(own) is some(position)
        and function.lines.get(position) == way.line
    }
}

pub spec fn Summary.keeps_the_rules(self, settings: Settings) -> Bool {
  opaque
  @is_sound(settings.min_support)
    and @is_complete(Scope { is_way_out: false, settings })
    and @has_right_ways_out(settings)
}

pub spec fn keep_the_rules(summaries: [Summary], settings: Settings) -> Bool {
  every each in summaries { each.keeps_the_rules(settings) }
}
