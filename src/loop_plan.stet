// Rewrites a loop so that many of its rounds can run side by side (see lanes.stet). The functions
// that it calls are copied in, and each register becomes a column, with a value for each round.
import ./program { Comparison, Instruction, Operator, Program, Register, Routine }

// A position in the list of columns.
pub type LaneColumn = Size

pub type Action =
  | move(to: LaneColumn, source: LaneColumn)
  | compute(to: LaneColumn, left: LaneColumn, operator: Operator, right: LaneColumn)
  | draw(to: LaneColumn, low: LaneColumn, high: LaneColumn, ordinal: Size, is_range_fixed: Bool)
  | jump(label: Size)
  | jump_if(left: LaneColumn, comparison: Comparison, right: LaneColumn, label: Size)
  | assert(left: LaneColumn, comparison: Comparison, right: LaneColumn)
  | measure(to: LaneColumn, array: Register)
  | load(to: LaneColumn, array: Register, index: LaneColumn)
  | record(way: Size, words: List<LaneColumn>)  // a call is returning by this way out
  | stop  // the round leaves the loop, or does something that only the machine can

// `cost` is in the machine's steps.
pub data Step { action: Action, cost: Int }

// The column for a register in the loop's own frame.
pub data Binding { register: Register, column: LaneColumn }

// One of the program's ways out, and how many words each of its calls has.
pub data Exit { way: Size, width: Size }

pub data Plan {
  steps: List<Step> = [],
  labels: List<Size> = [],  // the position in `steps` of each label
  columns: Size = 0,
  fixed: List<Binding> = [],  // the registers that the loop only reads
  // those that it only adds to, in one place, so that order doesn't matter
  sums: List<Binding> = [],
  xors: List<Binding> = [],       // the same for xor
  variables: List<Binding> = [],  // the rest
  constants: Map<Int, LaneColumn> = Map(),
  draws: Size = 0,
  exits: List<Exit> = [],  // those that it records calls at
  memory: Int = 0,         // the most that its calls take at once
}

// Larger loops are left to the machine, as are calls that would make a plan larger.
const max_steps = 1000

// Plans the loop that goes from `head` to the last jump back there.
pub fn of(program: Program, routine: Routine, head: Size) -> Plan? {
  ahead = routine.code[head..].first_items(max_steps)
  code = ahead[..=try ahead.find_last_where(instruction => target_of(instruction, routine) == head)]

  var planner = Planner { program }
  var body = Body { routine, first: head, labels: List.filled_by(code.size, _ => planner.label()) }

  for register, role in roles_in(code) { body.columns.put(register, planner.bind(register, role)) }

  // A jump to the head ends the round.
  (outside, next_round) = (planner.label(), body.labels[0])
  planner.add_body(body, outside)
  planner.place(outside)
  planner.add(:stop, 0)
  planner.place(next_round)
  planner.plan
}

fn target_of(instruction: Instruction, routine: Routine) -> Size? {
  if instruction is :jump(label) | :jump_if(_, label) { routine.labels[label] } else { none }
}

type Role = fixed | sum | xor | variable

fn roles_in(code: [Instruction]) -> Map<Register, Role> {
  var mentions = Map<Register, Int>(), roles = Map<Register, Role>()
  for instruction in code {
    // No lane gets past this, and its items could take a great many columns.
    if instruction is :list_array(_, _) { continue }
    for register in instruction.words_used() {
      mentions.increment(register)
      roles.put(register, :fixed)
    }
  }

  for instruction in code {
    to = instruction.word_set() else continue
    roles[to] = match instruction {
      :compute(_, left, _, _) if left != to or mentions[to] > 2 => :variable
      :compute(_, _, :add | :subtract, _) => :sum
      :compute(_, _, :bit_xor, _) => :xor
      else => :variable
    }
  }

  roles
}

// The loop itself, or one copy of a function.
data Body {
  routine: read Routine,
  first: Size = 0,     // the position of its first instruction
  labels: List<Size>,  // one for each instruction
  columns: Map<Register, LaneColumn> = Map(),
  result: LaneColumn? = none,
  exits: Map<Size, Size> = Map(),  // a call's label for each way out, by its position
  memory: Int = 0,                 // that's taken by this call and those around it
}

// Builds a plan, a step at a time.
data Planner {
  program: read Program,
  plan: Plan = Plan {},
  open_calls: List<Size> = [],       // the functions that are being copied in
  uniform: Set<LaneColumn> = Set(),  // the columns that are the same in every lane
}

fn Planner.add(edit self, take action: Action, cost: Int) {
  @plan.steps.push(Step { action, cost })
}

fn Planner.column(edit self) -> LaneColumn {
  @plan.columns += 1
  @plan.columns - 1
}

fn Planner.bind(edit self, register: Register, role: Role) -> LaneColumn {
  binding = Binding { register, column: @column() }
  match role {
    :fixed => @plan.fixed.push(binding)
    :sum => @plan.sums.push(binding)
    :xor => @plan.xors.push(binding)
    :variable => @plan.variables.push(binding)
  }

  if role is :fixed { @uniform.add(binding.column) }
  binding.column
}

fn Planner.constant(edit self, value: Int) -> LaneColumn {
  if @plan.constants.get(value) is some(known) { return known }
  column = @column()
  @plan.constants.put(value, column)
  @uniform.add(column)
  column
}

fn Planner.label(edit self) -> Size {
  @plan.labels.push(0)
  @plan.labels.size - 1
}

fn Planner.place(edit self, label: Size) { @plan.labels[label] = @plan.steps.size }

// The loop jumps to `outside` to leave. A call has all of its function, so it never does.
fn Planner.add_body(edit self, body: Body, outside: Size? = none) {
  columns = body.columns
  for at, own_label in body.labels {
    @place(own_label)
    instruction = body.routine.code[body.first + at]
    target = target_of(instruction, body.routine) else body.first
    label =
      body.labels.get(target - body.first) else outside else panic("a jump stays in its function")

    action: Action = match instruction {
      :move(to, source) => :move(columns[to], columns[source])
      :compute(to, left, operator, right) =>
        :compute(columns[to], columns[left], operator, columns[right])
      :draw(to, low, high) => {
        @plan.draws += 1
        is_range_fixed = @uniform.has(columns[low]) and @uniform.has(columns[high])
        :draw(columns[to], columns[low], columns[high], @plan.draws - 1, is_range_fixed)
      }
      :jump(_) => :jump(label)
      :jump_if(test, _) => :jump_if(columns[test.left], test.comparison, columns[test.right], label)
      :assert(test) => :assert(columns[test.left], test.comparison, columns[test.right])
      :measure(to, array) => :measure(columns[to], array)
      :load(to, array, index) => :load(columns[to], array, columns[index])
      :call(to, function, arguments) if @can_copy_in(function) => {
        result = @add_call(function, arguments.map(argument => columns[argument]), body.memory)
        if (to, result) is (some(register), some(source)) {
          @add(:move(columns[register], source), 0)
        }

        continue
      }
      :leave(value) if body.exits.has(at) => {
        if (body.result, value) is (some(to), some(source)) { @add(:move(to, columns[source]), 0) }
        :jump(body.exits[at])
      }
      else => :stop
    }

    @add(action, 1)
  }
}

fn Planner.can_copy_in(self, function: Size) -> Bool {
  routine = @program.functions[function]
  routine.array_parameters.is_empty()
    and routine.own_arrays.is_empty()
    and not @open_calls.has(function)
    and @plan.labels.size + routine.code.size <= max_steps
}

// Returns the column that has the result.
fn Planner.add_call(
  edit self,
  function: Size,
  arguments: [LaneColumn],
  memory: Int,
) -> LaneColumn? {
  program = @program
  routine = program.functions[function]
  var body = Body {
    routine,
    labels: List.filled_by(routine.code.size, _ => @label()),
    result: if routine.signature.result_name is none { none } else { @column() },
    exits: Map.of(routine.ways_out, position => (position, @label())),
    memory: memory + routine.frame_words(),
  }

  @plan.memory = max(@plan.memory, body.memory)

  // A register that the function never sets needs no column of its own. Without a jump, none but an
  // argument can be read before it's set.
  set = Set.of(routine.code.filter_map(instruction => instruction.word_set()))
  has_jumps = not routine.labels.is_empty()
  for register, start in routine.frame {
    source = arguments.get(register) else @constant(start)
    column = if set.has(u32(register)) { @column() } else { source }
    if column != source and (has_jumps or register < arguments.size) {
      @add(:move(column, source), 0)
    }

    body.columns.put(u32(register), column)
  }

  @open_calls.push(function)
  @add_body(body)
  _ = @open_calls.pop()

  var words = copy arguments
  if body.result is some(result) { words.push(result) }
  @add_exits(body, words)
  body.result
}

// The lanes gather at each way out to record their calls. All but the last then jump over the rest.
fn Planner.add_exits(edit self, body: Body, words: [LaneColumn]) {
  var done: Size? = none
  for position, label in body.exits {
    way = body.routine.way_at(position)
    _ = @plan.exits.push_unique(Exit { way, width: words.size })
    @place(label)
    @add(:record(way, words), 1 + body.routine.frame_words())
    if position != body.routine.ways_out.last() {
      after = done else @label()
      @add(:jump(after), 0)
      done = after
    }
  }

  if done is some(after) { @place(after) }
}
