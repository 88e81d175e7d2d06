// Turns the tallies of one function's ways out into its summary, which has a part for the whole
// function and, if there are several ways out, one for each.
import ./batch { Batch }
import ./draft { Draft }
import ./facts { Scope }
import ./learner { Learner }
import ./observation { Layout }
import ./program { Routine }
import ./rules { Calls }
import ./settings { Settings }
import ./summary { Summary }
import ./ways_out

pub type FunctionDraft {
  pub readonly settings: Settings,
  whole: Draft,
  ways: List<Draft>,                           // if it has several, and was called
  pub readonly calls: ProofOnly<List<Calls>>,  // by way out
}
  claim @whole.scope == Scope { is_way_out: false, settings: @settings }
  claim @whole.summary.history == rules.all_joined(@calls)
  claim @ways.size == if @calls.size >= 2 and @whole.summary.calls > 0 { @calls.size } else { 0 }
  claim every own, way in @ways {
    way.scope == Scope { is_way_out: true, settings: @settings }
      and way.summary.history == @calls[own]
      and way.summary.layout == @whole.summary.layout
  }

pub fn FunctionDraft.new(learned: Learner, function: Routine, settings: Settings) -> FunctionDraft {
  claim result.settings == settings, result.calls == learned.calls_of(function)

  whole = draft_whole(learned, function, settings)
  way_count = if function.has_several_ways_out() and whole.summary.calls > 0 {
    function.ways_out.size
  } else {
    0
  }

  scope = Scope { is_way_out: true, settings }
  ways = List.filled_by(
    way_count,
    own => Draft(learned.tally(function.first_way + own), scope, whole.summary.layout),
  )
  FunctionDraft { settings, whole, ways, calls: proof_only(learned.calls_of(function)) }
}

fn draft_whole(learned: Learner, function: Routine, settings: Settings) -> Draft {
  claim result.scope == Scope { is_way_out: false, settings }
  claim result.summary.history == rules.all_joined(learned.calls_of(function))

  (scope, layout) = (Scope { is_way_out: false, settings }, Layout(function.signature))

  // Merging would give the same tally, but would have to copy it.
  if function.ways_out.size == 1 {
    return Draft(learned.tally(function.first_way), scope, layout)
  }

  merged = learned.merged_tally(function)
  Draft(merged, scope, layout)
}

pub fn FunctionDraft.needs_cases(self) -> Bool {
  @whole.needs_cases() or @ways.any(way => way.needs_cases())
}

// Takes calls that left by one way out, which is counted from the function's first.
pub fn FunctionDraft.count_cases(edit self, own: Size, batch: Batch) {
  @whole.count_cases(batch)
  if not @ways.is_empty() { @ways[own].count_cases(batch) }
}

pub fn FunctionDraft.finish(take self, function: Routine) -> Summary {
  claim result.keeps_the_rules(old @settings), result.is_of(function, old @calls)

  FunctionDraft { settings, whole, ways, .. } = take self
  finished = whole.finish()
  if ways.is_empty() { return finished }

  var alone = List<Summary>()
  alone.reserve(ways.size)
  for way in take ways { alone.push(way.finish()) }
  lines = function.ways_out.map(position => function.lines[position])
  chosen = ways_out.choose(finished, alone, lines, settings.min_support)
  Summary { ..finished, ways_out: chosen }
}
