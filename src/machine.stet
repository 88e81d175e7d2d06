// Runs a test on the invented machine. A run depends only on the program, the test and the limits,
// so running it again makes the same calls.
import fnv
import ./arrays { Array, View }
import ./batch { Batch }
import ./generator { Generator }
import ./lanes { Progress }
import ./loops { Head, Loops }
import ./observation { Observation, Point }
import ./program { Condition, Program, Register, Routine, array_overhead, quotient, remainder }

// No list can be larger than this.
pub type WordCount = Int where 1 <= it <= 1 << 48

// What one test may use. Each word of memory that it takes also costs a step.
pub data Limits { steps: Int = 1_000_000_000, memory: WordCount = 1 << 25 }

// Why a test failed.
pub data Fault { line: Int, reason: Text }

// A function has been entered, or is about to return. `line` is where it was called.
pub data Event { function: Size, point: Point, line: Int, observation: Observation }

// What `run_in_batches` reports. Every call that returns is in one batch, in no particular order.
pub type News =
  | calls(function: Size, read Batch)
  | arrays(function: Size, words: [Int], arrays: [View])  // a call that has arrays is returning
  | passed                                                // the last batches come after this

// Where the machine lets its caller act.
type Stop = call(Point) | loop_head

// Stops the test. `run` adds the line.
data Trap { reason: Text }

// A call in progress.
data Activation {
  routine: read Routine,
  function: Size,      // which means nothing for the test itself
  base: Size,          // where its frame starts in `registers`
  position: Size = 0,  // the instruction that it's running
}

// An array's register holds its position in `arrays`. An array can only be passed down to a callee,
// so it can be freed when the call that made it returns. In `registers`, each frame is followed by
// the words of its call's observation.
type Machine {
  program: read Program,
  rng: Generator,
  steps_left: Int,
  memory_left: Int,
  current: Activation,
  callers: List<Activation> = [],
  registers: List<Int> = [],
  arrays: List<Array> = [],
  jumps_until_stop: Int = loops.first_interval,  // which counts only jumps back
}

// Returns none if the test passes. Copies of the arrays in each observation count toward the
// limits, whether or not they're made, so that watching a test can't change how it ends.
pub fn run<E>(program: Program, test: Routine, limits: Limits, watch: fn(Event) fails E) -> Fault? {
  var machine = Machine(program, test, limits)
  machine.run((stop, edit running) => if stop is :call(point) {
    copies = running.views(point).map(view => view.copy_items())
    observation = Observation { words: running.words(point), arrays: copies }
    line = running.callers[running.callers.size - 1].line()
    watch(Event { function: running.current.function, point, line, observation })
  }) catch Trap(trap) {
    return machine.fault(trap)
  }

  none
}

// Like `run`, but much faster. It shows only exits, and copies no array.
pub fn run_in_batches(program: Program, test: Routine, limits: Limits, tell: fn(News)) -> Fault? {
  var machine = Machine(program, test, limits)
  var batches = program.functions.map(function => Batch(function.signature.word_count()))
  var busy_loops = Loops()
  machine.run((stop, edit running) => match stop {
    :call(:entry) => {}
    :call(:exit) => {
      (function, words) = (running.current.function, running.words(:exit))
      if running.current.routine.array_parameters.size > 0 {
        tell(:arrays(function, words, running.views(:exit)))
      }

      batches[function].push(words)
      drain(function, edit batches[function], tell)
    }
    :loop_head => running.try_lanes(edit busy_loops, edit batches, tell)
  }) catch Trap(trap) {
    return machine.fault(trap)
  }

  tell(:passed)
  for function, batch in batches {
    if batch.calls > 0 { tell(:calls(function, batch)) }
  }

  none
}

inline fn drain(function: Size, edit batch: Batch, tell: fn(News)) {
  if batch.is_ready() {
    tell(:calls(function, batch))
    batch.resize(0)
  }
}

fn Machine.try_lanes(edit self, edit busy_loops: Loops, edit batches: [Batch], tell: fn(News)) {
  function: Size? = if @callers.is_empty() { none } else { @current.function }
  head = Head { function, position: @current.position }
  var progress = Progress { rng: @rng, steps_left: @steps_left }
  edit frame = @registers[@current.base..]
  busy_loops.stop_at(head, @program, @current.routine, (edit tried) => {
    tried.plan.memory <= @memory_left
      and tried.run(
        edit frame,
        edit progress,
        @arrays,
        edit batches,
        (callee, edit batch) => drain(callee, edit batch, tell),
      )
  })

  (@rng, @steps_left, @jumps_until_stop) = (progress.rng, progress.steps_left, busy_loops.interval)
}

fn Machine.new(program: Program, test: Routine, limits: Limits) -> Machine {
  Machine {
    program,
    rng: Generator(fnv.hash_64(test.signature.name)),
    steps_left: limits.steps,
    memory_left: limits.memory,
    current: Activation { routine: test, function: 0, base: 0 },
  }
}

fn Machine.fault(self, trap: Trap) -> Fault { Fault { line: @current.line(), reason: trap.reason } }

fn Activation.line(self) -> Int { @routine.lines[@position] }

inline fn Machine.run<E>(edit self, watch: fn(Stop, edit Machine) fails E) {
  @open_frame(@current.routine, 0)
  loop {
    routine = @current.routine
    if @run_ops(routine) {
      watch(:loop_head, edit self)
      continue
    }

    match routine.code[@current.position] {
      :call(_, function, arguments) => {
        @enter(function, arguments)
        watch(:call(:entry), edit self)
      }
      :leave(value) => {
        if value is none and routine.signature.result_name is not none {
          fail Trap { reason: "'{routine.signature.name}' ended without a result" }
        }

        if @callers.is_empty() { return }
        result = if value is some(register) { @word(register) } else { 0 }
        @registers[@current.base + frame_size(routine) - 1] = result
        @settle_arrays()
        watch(:call(:exit), edit self)
        @leave(result)
      }
      :new_array(array, size) => @replace_array(array, @word(size), (edit _) => {})
      :list_array(array, items) => {
        words = items.map(item => @word(item))
        @replace_array(array, words.size, (edit fresh) => fresh.copy_from(words))
      }
      else => panic("a simple instruction wasn't run")
    }
  }
}

// The inner loop. It stops at the first instruction that takes or frees memory, or else returns
// true at the head of a loop.
inline fn Machine.run_ops(edit self, routine: Routine) -> Bool {
  edit frame = @registers[@current.base..]
  ops = routine.ops[..]
  var position: Size = @current.position, steps_left = @steps_left, jumps = @jumps_until_stop
  loop {
    @current.position = position
    if steps_left <= 0 { fail out_of_steps() }
    steps_left -= 1
    op = ops[position]
    position += 1

    match op {
      :move(to, source) => frame[to] = frame[source]
      :add(to, left, right) => frame[to] = frame[left] +% frame[right]
      :subtract(to, left, right) => frame[to] = frame[left] -% frame[right]
      :multiply(to, left, right) => frame[to] = frame[left] *% frame[right]
      :divide(to, left, right) => frame[to] = quotient(frame[left], divisor(frame[right]))
      :remainder(to, left, right) => frame[to] = remainder(frame[left], divisor(frame[right]))
      :bit_and(to, left, right) => frame[to] = frame[left] & frame[right]
      :bit_or(to, left, right) => frame[to] = frame[left] | frame[right]
      :bit_xor(to, left, right) => frame[to] = frame[left] ^ frame[right]
      :shift_left(to, left, right) => frame[to] = frame[left] <<% shift(frame[right])
      :shift_right(to, left, right) => frame[to] = frame[left] >> shift(frame[right])
      :draw(to, low, high) => frame[to] = draw(edit @rng, frame[low], frame[high])
      :jump(target) => if jump(edit position, target, edit jumps) { break }
      :jump_if_equal(left, right, target) => if frame[left] == frame[right]
          and jump(edit position, target, edit jumps) {
        break
      }
      :jump_if_not_equal(left, right, target) => if frame[left] != frame[right]
          and jump(edit position, target, edit jumps) {
        break
      }
      :jump_if_below(left, right, target) => if frame[left] < frame[right]
          and jump(edit position, target, edit jumps) {
        break
      }
      :jump_if_at_most(left, right, target) => if frame[left] <= frame[right]
          and jump(edit position, target, edit jumps) {
        break
      }
      :assert(condition) => check(condition, frame)
      :measure(to, array) => frame[to] = @arrays[frame[array]].items.size
      :load(to, array, index) => {
        edit source = @arrays[frame[array]]
        frame[to] = source.load(inside(frame[index], source.items.size))
      }
      :store(array, index, source) => {
        edit target = @arrays[frame[array]]
        target.store(inside(frame[index], target.items.size), frame[source])
      }
      :other => {
        (@steps_left, @jumps_until_stop) = (steps_left, jumps)
        return false
      }
    }
  }

  (@current.position, @steps_left, @jumps_until_stop) = (position, steps_left, Int.max_value())
  true
}

// Returns whether it's time to stop.
inline fn jump(edit position: Size, target: Size, edit jumps_until_stop: Int) -> Bool {
  jumps_until_stop -= Int(target < position)
  position = target
  jumps_until_stop == 0
}

inline fn divisor(word: Int) -> Int {
  if word == 0 { fail Trap { reason: "division by zero" } }
  word
}

inline fn shift(bits: Int) -> Int {
  if not 0 <= bits < 64 { fail Trap { reason: "a shift by {bits}" } }
  bits
}

inline fn inside(index: Int, size: Size) -> Size {
  if not 0 <= index < size {
    fail Trap { reason: "index {index} is outside an array of size {size}" }
  }

  index
}

inline fn check(condition: Condition, frame: [Int]) {
  (left, right) = (frame[condition.left], frame[condition.right])
  if not condition.comparison.holds(left, right) {
    fail Trap { reason: "assertion failed: {left} {condition.comparison.symbol} {right}" }
  }
}

inline fn draw(edit rng: Generator, low: Int, high: Int) -> Int {
  if low > high {
    fail Trap { reason: "there's no number from {low} to {high}" }
  }

  rng.between(low, high)
}

fn out_of_steps() -> Trap { Trap { reason: "out of steps (see --max-steps)" } }

inline fn Machine.word(self, register: Register) -> Int { @registers[@current.base + register] }

inline fn Machine.take_memory(edit self, words: Int) {
  if words > @memory_left { fail Trap { reason: "out of memory (see --max-memory)" } }
  if words > @steps_left { fail out_of_steps() }
  @memory_left -= words
  @steps_left -= words
}

fn Machine.replace_array(edit self, array: Register, size: Int, fill: fn(edit [Int])) {
  if size < 0 { fail Trap { reason: "an array can't have size {size}" } }
  slot = @word(array)
  @memory_left += replace(edit @arrays[slot], Array([])).items.size
  @take_memory(size)
  var items = List.filled(size, 0)
  fill(edit items)
  @arrays[slot] = Array(items)
  @current.position += 1
}

// What a call takes in `registers`, where the last word is for its result.
inline fn frame_size(routine: Routine) -> Size {
  routine.frame.size + routine.signature.parameters.size + 1
}

inline fn Machine.open_frame(edit self, routine: Routine, base: Size) {
  @take_memory(routine.frame_words())
  @registers.grow_to(base + frame_size(routine), 0)
  @registers[base..base + routine.frame.size].copy_from(routine.frame)
  for array in routine.own_arrays {
    @registers[base + array] = @arrays.size
    @arrays.push(Array([]))
  }
}

inline fn Machine.enter(edit self, function: Size, arguments: [Register]) {
  routine = @program.functions[function]
  base = @current.base + frame_size(@current.routine)
  @open_frame(routine, base)
  observed = base + routine.frame.size
  for at, register in arguments {
    argument = @word(register)
    @registers[base + at] = argument
    @registers[observed + at] = argument
  }

  for at in routine.array_parameters {
    slot = @registers[base + at]
    size = @arrays[slot].items.size
    @take_memory(array_overhead + size)
    @arrays[slot].open_version()
    @registers[observed + at] = size
  }

  @callers.push(replace(edit @current, Activation { routine, function, base }))
}

inline fn Machine.settle_arrays(edit self) {
  routine = @current.routine
  for array in routine.array_parameters {
    slot = @word(array)
    @take_memory(array_overhead + @arrays[slot].items.size)
    @arrays[slot].settle()
  }
}

// The words in the current call's observation.
inline fn Machine.words(self, point: Point) -> [Int] {
  signature = @current.routine.signature
  start = @current.base + @current.routine.frame.size
  count = if point is :exit { signature.word_count() } else { signature.parameters.size }
  @registers[start..start + count]
}

// The arrays in it.
fn Machine.views(self, point: Point) -> List<View> {
  passed = @current.routine.array_parameters
  List.filled_by(if point is :exit { 2 * passed.size } else { passed.size }, at => {
    is_old = at < passed.size
    slot = @word(passed[if is_old { at } else { at - passed.size }])
    @arrays[slot].view(slot, is_old)
  })
}

inline fn Machine.leave(edit self, result: Int) {
  routine = @current.routine
  @memory_left += routine.frame_words()
  for register in routine.array_parameters {
    edit array = @arrays[@word(register)]
    @memory_left += 2 * (array_overhead + array.items.size)
    array.close_version()
  }

  for _ in routine.own_arrays {
    array = @arrays.pop() else panic("a call's own arrays are the last")
    @memory_left += array.items.size
  }

  @current = @callers.pop() else panic("a function has a caller")
  if @current.routine.code[@current.position] is :call(some(to), _, _) {
    @registers[@current.base + to] = result
  }

  @current.position += 1
}
