// Runs 64 rounds of a loop side by side, one in each lane, so that finding out what an instruction
// is costs little. That takes a guess at what each round starts with: that a register which is
// carried from round to round, such as a counter, goes up by a fixed stride.
//
// An attempt is kept only if every lane ends where the next was guessed to start, and none leaves
// the loop or traps. Otherwise nothing has changed, and the machine runs those rounds itself.
import masks
import ./arrays { Array }
import ./batch { Batch, Batches }
import ./generator { Generator }
import ./lane_ops { Lanes, all_lanes, each_lane, first_lanes, lane_count }
import ./loop_plan { Binding, LaneColumn, Exit, Plan }

// The parts of the machine that a loop changes, apart from its frame.
pub data Progress { rng: Generator, steps_left: Int }

// What's known about a variable's column.
data Usage {
  unset: u64 = 0,            // the lanes that haven't set it in this attempt
  is_carried: Bool = false,  // some round has read it before setting it
  stride: Int? = none,       // none if there's no guess, so that only the first lane has a value
}

pub type Loop {
  pub readonly plan: Plan,
  columns: List<Lanes>,
  usages: List<Usage>,
  random_words: List<Lanes>,  // for each draw
  waiting: List<u64>,         // the lanes that have jumped ahead to each step, or to the end
}

pub fn Loop.new(take plan: Plan) -> Loop {
  var columns = List.filled(plan.columns, [0; lane_count])
  for value, column in plan.constants { columns[column].fill(value) }
  Loop {
    columns,
    usages: List.filled(plan.columns, Usage {}),
    random_words: List.filled(plan.draws, [0; lane_count]),
    waiting: List.filled(plan.steps.size + 1, 0),
    plan,
  }
}

// Below this many lanes at work in the average step, the machine is as quick.
pub const fewest_lanes = 8

// An attempt is given up after this many steps, since a lane may be in an endless inner loop.
const max_work = 8192

data Attempt {
  good_lanes: Int,  // how many rounds, from the first, ran as they would on the machine
  steps: Int = 0,   // on the machine
  work: Int = 0,    // here
}

// Runs as many whole rounds as it can, from the head of the loop, and returns whether that was
// worth doing. The calls that they make go in `batches`, and `drain` is called now and then.
pub fn Loop.run(
  edit self,
  edit frame: [Int],
  edit progress: Progress,
  arrays: [Array],
  edit batches: Batches,
  drain: fn(Size, edit Batch),
) -> Bool {
  for Binding { register, column } in @plan.fixed { @columns[column].fill(frame[register]) }

  var lanes = lane_count, rounds = 0, may_guess_again = true
  var calls_before = List.filled(@plan.exits.size, 0)
  while lanes >= fewest_lanes {
    for at, Exit { way, width } in @plan.exits { calls_before[at] = batches.of(way, width).calls }

    var rng = progress.rng
    attempt = @attempt(lanes, frame, edit rng, arrays, edit batches)

    if attempt.good_lanes == lanes and attempt.steps <= progress.steps_left {
      @keep(lanes, edit frame)
      progress = Progress { rng, steps_left: progress.steps_left - attempt.steps }
      for Exit { way, width } in @plan.exits {
        edit batch = batches.of(way, width)
        batch.trim()  // The loop may have moved on to another way out.
        drain(way, edit batch)
      }

      if attempt.steps < fewest_lanes * attempt.work { return false }
      rounds += lanes
      if lanes < lane_count { break }
    } else {
      for at, Exit { way, width } in @plan.exits { batches.of(way, width).resize(calls_before[at]) }

      if attempt.good_lanes == 1 and may_guess_again {
        @learn_strides(frame)
        may_guess_again = false
      } else {
        lanes = if attempt.good_lanes < lanes { attempt.good_lanes } else { 0 }
      }
    }
  }

  for Exit { way, width } in @plan.exits { batches.of(way, width).trim() }
  rounds >= lane_count / 2
}

// The first lane needs no guess, so it shows how far each register really moves in a round.
fn Loop.learn_strides(edit self, frame: [Int]) {
  for Binding { register, column } in @plan.variables {
    edit usage = @usages[column]
    if usage.is_carried { usage.stride = @columns[column][0] -% frame[register] }
  }
}

// Puts in the frame what the rounds left in each register.
fn Loop.keep(self, lanes: Int, edit frame: [Int]) {
  kept = first_lanes(lanes)
  for Binding { register, column } in @plan.variables {
    set = kept & ~@usages[column].unset
    if set != 0 { frame[register] = @columns[column][set.bit_width() - 1] }
  }

  for Binding { register, column } in @plan.sums {
    var total = frame[register]
    for part in @columns[column][..lanes] { total +%= part }
    frame[register] = total
  }

  for Binding { register, column } in @plan.xors {
    var total = frame[register]
    for part in @columns[column][..lanes] { total ^= part }
    frame[register] = total
  }
}

inline fn Loop.guess(edit self, frame: [Int]) {
  for total in @plan.sums { @columns[total.column] = [0; lane_count] }
  for total in @plan.xors { @columns[total.column] = [0; lane_count] }
  for Binding { register, column } in @plan.variables {
    @usages[column].unset = all_lanes
    edit values = @columns[column]
    start = frame[register]
    values[0] = start
    if @usages[column].stride is some(stride) {
      for k in 0..lane_count { values[k] = start +% stride *% k }
    }
  }
}

// The lanes that didn't start with what the lane before them ended with.
inline fn Loop.wrong_guesses(self, frame: [Int]) -> u64 {
  var wrong: u64 = 0
  for Binding { register, column } in @plan.variables {
    if not @usages[column].is_carried { continue }
    stride = @usages[column].stride else return all_lanes <<% 1
    (start, values) = (frame[register], @columns[column])
    wrong |= masks.bitmask_x64(k => values[k] != start +% stride *% (k + 1)) <<% 1
  }

  wrong
}

inline fn Loop.note_read(edit self, column: LaneColumn, active: u64) {
  edit usage = @usages[column]
  usage.is_carried |= usage.unset & active != 0
}

inline fn Loop.note_write(edit self, column: LaneColumn, active: u64) {
  @usages[column].unset &= ~active
}

inline fn Loop.set(edit self, column: LaneColumn, active: u64, values: Lanes) {
  @note_write(column, active)
  lane_ops.blend(edit @columns[column], active, values)
}

// No lane after a failed one can be kept.
inline fn lanes_before(failed: u64) -> u64 { (failed -% 1) & ~failed }

// Gives each lane a word for each of its draws, in the order that the machine would take them.
fn deal(edit columns: [Lanes], lanes: Int, edit rng: Generator) {
  require 0 <= lanes <= lane_count

  var local = rng
  for k in 0..lanes {
    var at: Size = 0
    while at + 4 <= columns.size {
      columns[at][k] = Int.wrap(local.advance())
      columns[at + 1][k] = Int.wrap(local.advance())
      columns[at + 2][k] = Int.wrap(local.advance())
      columns[at + 3][k] = Int.wrap(local.advance())
      at += 4
    }

    for edit column in columns[at..] { column[k] = Int.wrap(local.advance()) }
  }

  rng = local
}

// Every lane goes through the steps in order, and sits out those that it jumps over.
simd fn Loop.attempt(
  edit self,
  lanes: Int,
  frame: [Int],
  edit rng: Generator,
  arrays: [Array],
  edit batches: Batches,
) -> Attempt {
  @guess(frame)
  @waiting.fill(0)
  deal(edit @random_words, lanes, edit rng)

  var alive = first_lanes(lanes), active = alive, out = [0; lane_count]
  var at: Size = 0, steps = 0, work = 0, draws = 0
  while at < @plan.steps.size {
    active = (active | replace(edit @waiting[at], 0)) & alive
    step = @plan.steps[at]
    at += 1
    if active == 0 { continue }

    steps += step.cost * active.count_ones()
    work += 1
    if work > max_work { return Attempt { good_lanes: 0 } }

    // Lanes that are no longer alive needn't keep their values.
    writable = active | ~alive
    var failed: u64 = 0
    match step.action {
      :move(to, source) => {
        @note_read(source, active)
        @note_write(to, active)
        lane_ops.combine(edit @columns, to, writable, source, source, (value, _) => value)
      }
      :compute(to, left, operator, right) => {
        @note_read(left, active)
        @note_read(right, active)
        @note_write(to, active)
        failed = lane_ops.compute(edit @columns, to, writable, left, operator, right)
      }
      :draw(to, low, high, ordinal, is_range_fixed) => {
        // The bits were dealt out on the basis that each round makes each draw once.
        if ordinal != draws { return Attempt { good_lanes: 0 } }
        alive &= lanes_before(alive & ~active)
        draws += 1
        @note_read(low, active)
        @note_read(high, active)
        (lows, highs, words) = (@columns[low], @columns[high], @random_words[ordinal])
        failed = lane_ops.draw(edit out, lows, highs, is_range_fixed, words)
        @set(to, all_lanes, out)
      }
      :jump(label) => {
        target = @plan.labels[label]
        if target < at { at = target } else { @waiting[target] |= replace(edit active, 0) }
      }
      :jump_if(left, comparison, right, label) => {
        @note_read(left, active)
        @note_read(right, active)
        taken = active & lane_ops.compare(@columns[left], comparison, @columns[right])
        target = @plan.labels[label]
        if target >= at {
          @waiting[target] |= taken
          active &= ~taken
        } else if taken != 0 {
          @waiting[at] |= active & ~taken
          (at, active) = (target, taken)
        }
      }
      :assert(left, comparison, right) => {
        @note_read(left, active)
        @note_read(right, active)
        failed = ~lane_ops.compare(@columns[left], comparison, @columns[right])
      }
      :measure(to, array) => {
        out.fill(arrays[frame[array]].items.size)
        @set(to, active, out)
      }
      :load(to, array, index) => {
        @note_read(index, active)
        (items, indexes) = (arrays[frame[array]].items[..], @columns[index])
        failed = masks.bitmask_x64(k => u64.wrap(indexes[k]) >= u64(items.size))
        each_lane(active & ~failed, k => out[k] = items[indexes[k]])
        @set(to, active, out)
      }
      :record(way, words) => {
        for column in words { @note_read(column, active) }
        record(edit batches.of(way, words.size), @columns, words, active)
        work += words.size / 4
      }
      :stop => failed = all_lanes
    }

    alive &= lanes_before(failed & active)
  }

  if draws != @plan.draws { return Attempt { good_lanes: 0 } }
  alive &= lanes_before(@wrong_guesses(frame))
  Attempt { good_lanes: alive.count_ones(), steps, work }
}

// Adds a call to the batch for each active lane.
inline fn record(edit batch: Batch, columns: [Lanes], words: [LaneColumn], active: u64) {
  first = batch.calls
  batch.resize(first + active.count_ones())
  for word, column in words {
    edit fresh = batch.column(word)[first..]
    source = columns[column]
    if active == all_lanes {
      for k in 0..lane_count { fresh[k] = source[k] }
    } else {
      var call = 0
      each_lane(active, k => {
        fresh[call] = source[k]
        call += 1
      })
    }
  }
}
