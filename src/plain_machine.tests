// The first, plain version of the machine, which the fast one is compared with. It runs one
// instruction at a time, and copies every array at each entry and exit.
import fnv
import random
import ./machine { Event, Fault, Limits }
import ./observation { Observation }
import ./program { Condition, Instruction, Operator, Program, Register, Routine }

// The words of memory that keep track of one call, and of one array.
const call_overhead = 10
const array_overhead = 3

// Stops the test. `run` adds the line.
data Trap { reason: Text }

// A call in progress.
data Activation {
  function: Size?,              // none for the test itself
  base: Size,                   // where its frame starts in `registers`
  first_array: Size,            // where its own arrays start in `arrays`
  first_saved_word: Size = 0,   // where its observation starts in `saved_words`
  first_saved_array: Size = 0,  // and in `saved_arrays`
  position: Size = 0,           // the instruction that it's running
}

// An array's register holds its position in `arrays`. An array can only be passed down to a callee,
// so it can be freed when the call that made it returns.
type Machine {
  program: read Program,
  test: read Routine,
  rng: random.Rng,
  steps_left: Int,
  memory_left: Int,
  registers: List<Int> = [],
  arrays: List<List<Int>> = [],
  saved_words: List<Int> = [],
  saved_arrays: List<List<Int>> = [],
  current: Activation = Activation { function: none, base: 0, first_array: 0 },
  callers: List<Activation> = [],
}

// Returns none if the test passes. The copies that observations need count toward the limits,
// whether or not `watch` looks at them, so that watching a test can't change how it ends.
pub fn run<E>(program: Program, test: Routine, limits: Limits, watch: fn(Event) fails E) -> Fault? {
  rng = random.new(fnv.hash_64(test.signature.name))
  var plain = Machine { program, test, rng, steps_left: limits.steps, memory_left: limits.memory }
  plain.run(watch) catch Trap(trap) {
    routine = routine_of(plain.current, program, test)
    return Fault { line: routine.lines[plain.current.position], reason: trap.reason }
  }

  none
}

fn routine_of(activation: Activation, program: Program, test: Routine) -> read Routine {
  if activation.function is some(index) { program.functions[index] } else { test }
}

fn Machine.run<E>(edit self, watch: fn(Event) fails E) {
  program = @program
  test = @test
  @open_frame(test)
  loop {
    routine = routine_of(@current, program, test)
    @run_simple_instructions(routine)
    match routine.code[@current.position] {
      :call(_, function, arguments) => {
        line = routine.lines[@current.position]
        @enter(function, program.functions[function], arguments)
        watch(Event { function, point: :entry, line, observation: @observation() })
      }
      :leave(value) => {
        result = value.map(register => @word(register))
        if result is none and routine.signature.result_name is not none {
          fail Trap { reason: "'{routine.signature.name}' ended without a result" }
        }

        function = @current.function else return
        caller = @callers.pop() else panic("a function has a caller")
        calling_routine = routine_of(caller, program, test)
        line = calling_routine.lines[caller.position]
        if result is some(word) { @saved_words.push(word) }
        for at, parameter in routine.signature.parameters {
          if parameter.kind is :array { @save_array(@word(u32(at))) }
        }

        way_line = routine.lines[@current.position]
        watch(Event { function, point: :exit, line, way_line, observation: @observation() })
        @close_frame(routine)
        @resume(caller, calling_routine, result)
      }
      :new_array(array, size) => @replace_array(array, @word(size), (edit _) => {})
      :list_array(array, items) => {
        words = items.map(item => @word(item))
        @replace_array(array, words.size, (edit fresh) => fresh.copy_from(words))
      }
      else => panic("a simple instruction wasn't run")
    }
  }
}

// The inner loop. It stops at the first instruction that takes or frees memory.
fn Machine.run_simple_instructions(edit self, routine: Routine) {
  edit frame = @registers[@current.base..]
  loop {
    if @steps_left <= 0 { fail out_of_steps() }
    @steps_left -= 1

    var next = @current.position + 1
    match routine.code[@current.position] {
      :move(to, source) => frame[to] = frame[source]
      :compute(to, left, operator, right) =>
        frame[to] = compute(frame[left], operator, frame[right])
      :draw(to, low, high) => frame[to] = draw(edit @rng, frame[low], frame[high])
      :jump(label) => next = routine.labels[label]
      :jump_if(condition, label) => if is_met(condition, frame) { next = routine.labels[label] }
      :assert(condition) => if not is_met(condition, frame) { fail refuted(condition, frame) }
      :measure(to, array) => frame[to] = @arrays[frame[array]].size
      :load(to, array, index) => {
        items = @arrays[frame[array]]
        frame[to] = items.get(frame[index]) else fail outside(frame[index], items.size)
      }
      :store(array, index, source) => {
        edit items = @arrays[frame[array]]
        if not 0 <= frame[index] < items.size { fail outside(frame[index], items.size) }
        items[frame[index]] = frame[source]
      }
      :call(_, _, _) | :leave(_) | :new_array(_, _) | :list_array(_, _) => return
    }

    @current.position = next
  }
}

inline fn is_met(condition: Condition, frame: [Int]) -> Bool {
  condition.comparison.holds(frame[condition.left], frame[condition.right])
}

// The machine's own arithmetic wraps, as a real processor's does.
inline fn compute(left: Int, operator: Operator, right: Int) -> Int {
  match operator {
    :add => left +% right
    :subtract => left -% right
    :multiply => left *% right
    :divide | :remainder if right == 0 => fail Trap { reason: "division by zero" }
    :divide => if right == -1 { 0 -% left } else { left / right }
    :remainder => if right == -1 { 0 } else { left % right }
    :bit_and => left & right
    :bit_or => left | right
    :bit_xor => left ^ right
    :shift_left | :shift_right if not 0 <= right < 64 => fail Trap { reason: "a shift by {right}" }
    :shift_left => left <<% right
    :shift_right => left >> right
  }
}

fn draw(edit rng: random.Rng, low: Int, high: Int) -> Int {
  if low > high {
    fail Trap { reason: "there's no number from {low} to {high}" }
  }

  if i128(high) - low < Int.max_value() { return rng.between(low, high) }

  // The range has about half of all words or more, so this soon ends.
  loop {
    word = Int.wrap(rng.next())
    if low <= word <= high { return word }
  }
}

fn out_of_steps() -> Trap { Trap { reason: "out of steps (see --max-steps)" } }

fn out_of_memory() -> Trap { Trap { reason: "out of memory (see --max-memory)" } }

fn outside(index: Int, size: Size) -> Trap {
  Trap { reason: "index {index} is outside an array of size {size}" }
}

fn refuted(condition: Condition, frame: [Int]) -> Trap {
  symbol = condition.comparison.symbol
  Trap { reason: "assertion failed: {frame[condition.left]} {symbol} {frame[condition.right]}" }
}

fn Machine.word(self, register: Register) -> Int { @registers[@current.base + register] }

fn Machine.take_memory(edit self, words: Int) {
  if words > @memory_left { fail out_of_memory() }
  if words > @steps_left { fail out_of_steps() }
  @memory_left -= words
  @steps_left -= words
}

fn Machine.replace_array(edit self, array: Register, size: Int, fill: fn(edit [Int])) {
  if size < 0 { fail Trap { reason: "an array can't have size {size}" } }
  slot = @word(array)
  @memory_left += replace(edit @arrays[slot], []).size
  @take_memory(size)
  @arrays[slot] = List.filled(size, 0)
  fill(edit @arrays[slot])
  @current.position += 1
}

fn frame_words(routine: Routine) -> Int {
  saved_words = routine.signature.parameters.size
  call_overhead + routine.frame.size + saved_words + array_overhead * routine.own_arrays.size
}

// As NOTES.md has it. This memory costs no steps.
fn watch_words(routine: Routine) -> Int {
  passed = routine.signature.parameters.count(parameter => parameter.kind is :array)
  64 * routine.own_arrays.size + 16 * passed
}

fn Machine.open_frame(edit self, routine: Routine) {
  @take_memory(frame_words(routine))
  if watch_words(routine) > @memory_left { fail out_of_memory() }
  @memory_left -= watch_words(routine)
  base = @registers.size
  @registers.extend(routine.frame)
  for array in routine.own_arrays {
    @registers[base + array] = @arrays.size
    @arrays.push([])
  }
}

fn Machine.close_frame(edit self, routine: Routine) {
  @memory_left += frame_words(routine) + @arrays[@current.first_array..].sum(array => array.size)
  @memory_left += watch_words(routine)
  @memory_left += @observation().arrays.sum(array => array_overhead + array.size)
  @saved_words.truncate(@current.first_saved_word)
  @saved_arrays.truncate(@current.first_saved_array)
  @arrays.truncate(@current.first_array)
  @registers.truncate(@current.base)
}

fn Machine.enter(edit self, index: Size, function: Routine, arguments: [Register]) {
  callee = Activation {
    function: index,
    base: @registers.size,
    first_array: @arrays.size,
    first_saved_word: @saved_words.size,
    first_saved_array: @saved_arrays.size,
  }

  @open_frame(function)
  for at, parameter in function.signature.parameters {
    argument = @word(arguments[at])
    @registers[callee.base + at] = argument
    @saved_words.push(if parameter.kind is :array { @arrays[argument].size } else { argument })
    if parameter.kind is :array { @save_array(argument) }
  }

  @callers.push(replace(edit @current, callee))
}

fn Machine.save_array(edit self, slot: Int) {
  @take_memory(array_overhead + @arrays[slot].size)
  @saved_arrays.push(@arrays[slot])
}

fn Machine.observation(self) -> Observation {
  Observation {
    words: @saved_words[@current.first_saved_word..],
    arrays: @saved_arrays[@current.first_saved_array..],
  }
}

fn Machine.resume(edit self, caller: Activation, routine: Routine, result: Int?) {
  if routine.code[caller.position] is :call(some(to), _, _) {
    @registers[caller.base + to] = result else panic("the callee was declared with a result")
  }

  @current = Activation { ..caller, position: caller.position + 1 }
}
