// Runs a test on the invented machine. A run depends only on the program, the test and the limits,
// so running it again makes the same calls.
import fnv
import ./arrays { Allowance, Array, Effort, Views }
import ./batch { Batch, Batches, Called }
import ./generator { Generator }
import ./lanes { Progress }
import ./loops { Head, Loops }
import ./observation { Observation, Point }
import ./ops { Cursor }
import ./program { Program, Register, Routine, array_overhead }

// No list can be larger than this.
pub type WordCount = Int where 1 <= it <= 1 << 48

// What one test may use. Each word of memory that it takes also costs a step, apart from those for
// watching its arrays.
pub data Limits { steps: Int = 1_000_000_000, memory: WordCount = 1 << 25 }

// Why a test failed.
pub data Fault { line: Int, reason: Text }

const out_of_memory = "out of memory (see --max-memory)"

// A run that ends in any other way would end in the same way with more memory.
pub fn Fault.is_out_of_memory(self) -> Bool { @reason == out_of_memory }

// A function has been entered, or is about to return.
pub data Event {
  function: Size,
  point: Point,
  line: Int,              // where it was called
  way_line: Int? = none,  // at an exit, the line of the way out
  observation: Observation,
}

// What `run_in_batches` reports. Every call that returns is in one batch, in no particular order.
// `way` is which of the program's ways out it took.
pub type News =
  | calls(way: Size, read Batch)
  | passed  // the last batches come after this

// Where the machine lets its caller act.
type Stop = call(Point) | loop_head

// Stops the test. `Machine.fault` adds the line.
data Trap { reason: Text }

// A call in progress.
data Activation {
  routine: read Routine,
  function: Size,  // which means nothing for the test itself
  base: Size,      // where its frame starts in `registers`
}

// A call that's waiting for its callee to return.
data Caller { activation: Activation, position: Size }

// An array's register holds its position in `arrays`. An array can only be passed down to a callee,
// so it can be freed when the call that made it returns. In `registers`, each frame is followed by
// the words of its call's observation.
type Machine {
  program: read Program,
  rng: Generator,
  cursor: Cursor,
  memory_left: Int,
  allowance: Allowance,
  current: Activation,
  callers: List<Caller> = [],
  registers: List<Int> = [],
  arrays: List<Array> = [],
}

// Reusing a copy saves allocating in each call. A larger one is freed, since the test gets its
// memory back when the call returns.
const largest_reused_copy = 2048

// Returns none if the test passes. Copies of the arrays in each observation count toward the
// limits, whether or not they're made, so that watching a test can't change how it ends.
pub fn run<E>(program: Program, test: Routine, limits: Limits, watch: fn(Event) fails E) -> Fault? {
  run_with_views(program, test, limits, (event, edit _) => watch(event))
}

// Like `run`, but `watch` can also question views of the arrays that the event has copies of.
pub fn run_with_views<E>(
  program: Program,
  test: Routine,
  limits: Limits,
  watch: fn(Event, edit Views) fails E,
) -> Fault? {
  var machine = Machine(program, test, limits)
  var copies = List<List<Int>>()
  machine.run((stop, edit running) => if stop is :call(point) {
    count = running.array_count(point)
    copies.grow_to(count, [])
    var views = running.views()
    views.copy_into(edit copies[..count])

    observation = Observation { words: running.words(point), arrays: copies[..count] }
    line = running.callers[running.callers.size - 1].line()
    way_line: Int? = if point is :exit { running.line() } else { none }
    event = Event { function: running.current.function, point, line, way_line, observation }
    watch(event, edit views)
    running.note_effort(views.effort)
    for edit own in copies[..count] {
      if own.size > largest_reused_copy { own = [] }
    }
  }) catch Trap(trap) {
    return machine.fault(trap)
  }

  none
}

// Like `run`, but much faster. It reports only the words at each exit.
pub fn run_in_batches(program: Program, test: Routine, limits: Limits, tell: fn(News)) -> Fault? {
  var nobody = ()
  run_in_batches_with_views(
    program,
    test,
    limits,
    edit nobody,
    tell: (edit _, news) => tell(news),
    show: (edit _, _, _, edit _) => {},
  )
}

// Like `run_in_batches`, but as each call that has arrays returns, `show` is given its way out, its
// words and its views. No array is copied. Both closures are passed `listener`, so that both can
// change it.
pub fn run_in_batches_with_views<Listener: Owned>(
  program: Program,
  test: Routine,
  limits: Limits,
  edit listener: Listener,
  tell: fn(edit Listener, News),
  show: fn(edit Listener, Size, [Int], edit Views),
) -> Fault? {
  var machine = Machine(program, test, limits)
  var batches = Batches(), busy_loops = Loops()
  machine.run((stop, edit running) => match stop {
    :call(:entry) => {}
    :call(:exit) => {
      (way, words) = (running.current.routine.way_at(running.cursor.position), running.words(:exit))
      edit batch = batches.of(way, words.size)
      batch.push(words)
      drain(way, edit batch, news => tell(edit listener, news))
      if running.array_count(:exit) > 0 {
        var views = running.views()
        show(edit listener, way, words, edit views)
        running.note_effort(views.effort)
      }
    }
    :loop_head =>
      running.try_lanes(edit busy_loops, edit batches, news => tell(edit listener, news))
  }) catch Trap(trap) {
    return machine.fault(trap)
  }

  tell(edit listener, :passed)
  for Called { way, batch } in batches.all {
    if batch.calls > 0 { tell(edit listener, :calls(way, batch)) }
  }

  none
}

inline fn drain(way: Size, edit batch: Batch, tell: fn(News)) {
  if batch.is_ready() {
    tell(:calls(way, batch))
    batch.resize(0)
  }
}

fn Machine.try_lanes(edit self, edit busy_loops: Loops, edit batches: Batches, tell: fn(News)) {
  function: Size? = if @callers.is_empty() { none } else { @current.function }
  head = Head { function, position: @cursor.position }
  var progress = Progress { rng: @rng, steps_left: @cursor.steps_left }
  edit frame = @registers[@current.base..]
  busy_loops.stop_at(head, @program, @current.routine, (edit tried) => {
    tried.plan.memory <= @memory_left
      and tried.run(
        edit frame,
        edit progress,
        @arrays,
        edit batches,
        (way, edit batch) => drain(way, edit batch, tell),
      )
  })

  (@rng, @cursor.steps_left, @cursor.jumps_until_stop) =
    (progress.rng, progress.steps_left, busy_loops.interval)
}

fn Machine.new(program: Program, test: Routine, limits: Limits) -> Machine {
  Machine {
    program,
    rng: Generator(fnv.hash_64(test.signature.name)),
    cursor: Cursor {
      position: 0,
      steps_left: limits.steps,
      jumps_until_stop: loops.first_interval,
    },
    memory_left: limits.memory,
    allowance: Allowance(limits.memory),
    current: Activation { routine: test, function: 0, base: 0 },
  }
}

fn Machine.line(self) -> Int { @current.routine.lines[@cursor.position] }

fn Machine.fault(self, trap: Trap) -> Fault { Fault { line: @line(), reason: trap.reason } }

fn Caller.line(self) -> Int { @activation.routine.lines[@position] }

inline fn Machine.run<E>(edit self, watch: fn(Stop, edit Machine) fails E) {
  @open_frame(@current.routine, 0)
  loop {
    routine = @current.routine
    match ops.run(
      routine.ops,
      edit @cursor,
      edit @registers[@current.base..],
      edit @arrays,
      edit @rng,
    ) {
      :other => {}
      :loop_head => {
        @cursor.jumps_until_stop = Int.max_value()
        watch(:loop_head, edit self)
        continue
      }
      :trap => {
        frame = @registers[@current.base..]
        fail Trap { reason: ops.trap_reason(routine.code[@cursor.position], frame, @arrays) }
      }
      :out_of_steps => fail out_of_steps()
    }

    match routine.code[@cursor.position] {
      :call(_, function, arguments) => {
        @enter(function, arguments)
        watch(:call(:entry), edit self)
      }
      :leave(value) => {
        if value is none and routine.signature.result_name is not none {
          fail Trap { reason: "'{routine.signature.name}' ended without a result" }
        }

        if @callers.is_empty() { return }
        result = if value is some(register) { @word(register) } else { 0 }
        @registers[@current.base + frame_size(routine) - 1] = result
        @settle_arrays()
        watch(:call(:exit), edit self)
        @leave(result)
      }
      :new_array(array, size) => @replace_array(array, @word(size), (edit _) => {})
      :list_array(array, items) => {
        words = items.map(item => @word(item))
        @replace_array(array, words.size, (edit fresh) => fresh.copy_from(words))
      }
      else => panic("a simple instruction wasn't run")
    }
  }
}

fn out_of_steps() -> Trap { Trap { reason: "out of steps (see --max-steps)" } }

inline fn Machine.word(self, register: Register) -> Int { @registers[@current.base + register] }

inline fn Machine.set_aside(edit self, words: Int) {
  if words > @memory_left { fail Trap { reason: out_of_memory } }
  @memory_left -= words
}

inline fn Machine.take_memory(edit self, words: Int) {
  @set_aside(words)
  if words > @cursor.steps_left { fail out_of_steps() }
  @cursor.steps_left -= words
}

fn Machine.replace_array(edit self, array: Register, size: Int, fill: fn(edit [Int])) {
  if size < 0 { fail Trap { reason: "an array can't have size {size}" } }
  slot = @word(array)
  @memory_left += replace(edit @arrays[slot], Array([])).items.size
  @take_memory(size)
  var items = List.filled(size, 0)
  fill(edit items)
  @arrays[slot] = Array(items)
  @cursor.position += 1
}

// What a call takes in `registers`, where the last word is for its result.
inline fn frame_size(routine: Routine) -> Size {
  routine.frame.size + routine.signature.parameters.size + 1
}

inline fn Machine.open_frame(edit self, routine: Routine, base: Size) {
  @take_memory(routine.frame_words())
  @set_aside(routine.watch_words())
  @registers.grow_to(base + frame_size(routine), 0)
  @registers[base..base + routine.frame.size].copy_from(routine.frame)
  for array in routine.own_arrays {
    @registers[base + array] = @arrays.size
    @arrays.push(Array([]))
  }
}

inline fn Machine.enter(edit self, function: Size, arguments: [Register]) {
  routine = @program.functions[function]
  base = @current.base + frame_size(@current.routine)
  @open_frame(routine, base)
  observed = base + routine.frame.size
  for at, register in arguments {
    argument = @word(register)
    @registers[base + at] = argument
    @registers[observed + at] = argument
  }

  for at in routine.array_parameters {
    slot = @registers[base + at]
    size = @arrays[slot].items.size
    @take_memory(array_overhead + size)
    @arrays[slot].open_version()
    @registers[observed + at] = size
  }

  @callers.push(Caller { activation: @current, position: @cursor.position })
  (@current, @cursor.position) = (Activation { routine, function, base }, 0)
}

inline fn Machine.settle_arrays(edit self) {
  routine = @current.routine
  for array in routine.array_parameters {
    slot = @word(array)
    @take_memory(array_overhead + @arrays[slot].items.size)
    @arrays[slot].settle()
  }
}

// Takes what the current call's views have counted, which may earn its arrays multisets.
inline fn Machine.note_effort(edit self, effort: Effort) {
  if effort < arrays.small_effort { return }
  slots = @current.routine.array_parameters.map(array => @word(array))
  @allowance.grant_if_due(edit @arrays, slots, effort)
}

// The words in the current call's observation.
inline fn Machine.words(self, point: Point) -> [Int] {
  signature = @current.routine.signature
  start = @current.base + @current.routine.frame.size
  count = if point is :exit { signature.word_count() } else { signature.parameters.size }
  @registers[start..start + count]
}

inline fn Machine.array_count(self, point: Point) -> Size {
  @current.routine.array_parameters.size * if point is :exit { 2 } else { 1 }
}

inline fn Machine.views(self) -> Views {
  Views(@arrays, @registers[@current.base..], @current.routine.array_parameters)
}

inline fn Machine.leave(edit self, result: Int) {
  routine = @current.routine
  @memory_left += routine.frame_words() + routine.watch_words()
  for register in routine.array_parameters {
    edit array = @arrays[@word(register)]
    @memory_left += 2 * (array_overhead + array.items.size)
    array.close_version()
  }

  for _ in routine.own_arrays {
    array = @arrays.pop() else panic("a call's own arrays are the last")
    @memory_left += array.items.size
  }

  caller = @callers.pop() else panic("a function has a caller")
  (@current, @cursor.position) = (caller.activation, caller.position)
  if @current.routine.code[@cursor.position] is :call(some(to), _, _) {
    @registers[@current.base + to] = result
  }

  @cursor.position += 1
}
