// Decides when to try a loop in lanes. The machine stops at a loop's head after a number of jumps
// back, and that number grows for as long as nothing comes of it.
import ./lanes { Loop }
import ./loop_plan
import ./program { Program, Routine }

// `function` is none for the test itself.
pub data Head { function: Size?, position: Size }

// A loop that wasn't worth running in lanes sits out some stops, and more after each such try.
data Rest { stops_left: Int = 0, next_length: Int = 1 }

pub const first_interval = 40
const longest_interval = 1021  // A prime won't keep stopping at the same one of several loops.
const longest_rest = 256
const most_loops_kept = 16

pub type Loops {
  pub readonly interval: Int = first_interval,  // the jumps back until the next stop
  ready: Map<Head, Loop> = Map(),
  rests: Map<Head, Rest> = Map(),
}

pub fn Loops.new() -> Loops { Loops {} }

// `run` returns whether running the loop in lanes was worthwhile.
pub fn Loops.stop_at(
  edit self,
  head: Head,
  program: Program,
  routine: Routine,
  run: fn(edit Loop) -> Bool,
) {
  @interval = min(2 * @interval + 1, longest_interval)
  edit rest = @rests.get_or_insert(head, Rest {})
  if rest.stops_left > 0 {
    rest.stops_left -= 1
    return
  }

  rest = Rest { stops_left: rest.next_length, next_length: min(2 * rest.next_length, longest_rest) }
  var tried =
    @ready.swap_remove(head) else Loop(loop_plan.of(program, routine, head.position) else return)
  if not run(edit tried) { return }

  rest = Rest {}
  @interval = lanes.fewest_lanes + 2  // The machine finishes the loop's last few rounds first.
  if @ready.size == most_loops_kept { @ready.clear() }
  @ready.put(head, tried)
}
