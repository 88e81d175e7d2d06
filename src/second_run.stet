// Runs the tests that passed again, to count the different cases of the equations that their
// tallies left undecided. Most programs have none, and so skip it.
import ./function_draft { FunctionDraft }
import ./machine { Limits }
import ./program { Program, Routine }

// There's a draft for each of the program's functions, in order.
pub fn count_cases(
  edit drafts: [FunctionDraft],
  program: Program,
  passing: [read Routine],
  limits: Limits,
) {
  if not drafts.any(draft => draft.needs_cases()) { return }

  for test in passing {
    fault = machine.run_in_batches(program, test, limits, news => if news is :calls(way, batch) {
      function = program.ways_out[way].function
      drafts[function].count_cases(way - program.functions[function].first_way, batch)
    })

    if fault is not none { panic("a test that has passed passes again") }
  }
}
