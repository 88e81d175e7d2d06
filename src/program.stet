// The invented machine's instruction set, and an assembled program.
import ./ops { Op }

// A position in a routine's frame. Each number in the source has a register too, which starts out
// holding it, so that the machine has just one kind of operand.
pub type Register = u32

pub table Operator | symbol: Str {
  add              | "+"
  subtract         | "-"
  multiply         | "*"
  divide           | "/"
  remainder        | "%"
  bit_and          | "&"
  bit_or           | "|"
  bit_xor          | "^"
  shift_left       | "<<"
  shift_right      | ">>"
}

// The machine's own arithmetic wraps, as a real processor's does.
pub inline fn quotient(left: Int, right: Int) -> Int {
  if right == -1 { 0 -% left } else { left / right }
}

pub inline fn remainder(left: Int, right: Int) -> Int {
  if right == -1 { 0 } else { left % right }
}

// "<=" comes before "<", and ">=" before ">", since the assembler takes the first that matches.
pub table Comparison | symbol: Str {
  equal              | "=="
  not_equal          | "!="
  at_most            | "<="
  below              | "<"
  at_least           | ">="
  above              | ">"
}

pub inline fn Comparison.holds(self, left: Int, right: Int) -> Bool {
  match self {
    :equal => left == right
    :not_equal => left != right
    :at_most => left <= right
    :below => left < right
    :at_least => left >= right
    :above => left > right
  }
}

pub data Condition { left: Register, comparison: Comparison, right: Register }

pub type Instruction =
  | move(to: Register, source: Register)
  | compute(to: Register, left: Register, operator: Operator, right: Register)
  | draw(to: Register, low: Register, high: Register)
  | jump(label: Size)
  | jump_if(Condition, label: Size)
  | assert(Condition)
  | new_array(array: Register, size: Register)
  | list_array(array: Register, items: List<Register>)
  | measure(to: Register, array: Register)
  | load(to: Register, array: Register, index: Register)
  | store(array: Register, index: Register, source: Register)
  | call(to: Register?, function: Size, arguments: List<Register>)
  | leave(value: Register?)

// The word that it sets, if any.
pub fn Instruction.word_set(self) -> Register? {
  match self {
    :move(to, _) | :compute(to, _, _, _) | :draw(to, _, _) | :measure(to, _) | :load(to, _, _) => to
    :call(to, _, _) => to
    :jump(_) | :jump_if(_, _) | :assert(_) | :store(_, _, _) | :leave(_) => none
    :new_array(_, _) | :list_array(_, _) => none
  }
}

// Each word that it sets or reads, once for each mention. A call's arrays count as words here.
pub fn Instruction.words_used(self) -> List<Register> {
  var used: List<Register> = match self {
    :move(_, only) | :new_array(_, only) | :load(_, _, only) | :leave(some(only)) => [only]
    :compute(_, first, _, second) | :draw(_, first, second) | :store(_, first, second) => [
      first,
      second,
    ]
    :jump_if(condition, _) | :assert(condition) => [condition.left, condition.right]
    :list_array(_, several) | :call(_, _, several) => several
    :jump(_) | :measure(_, _) | :leave(none) => []
  }

  if @word_set() is some(to) { used.push(to) }
  used
}

pub type Kind = word | array
pub data Parameter { name: Text, kind: Kind }

// A function's first line. A test has just a name.
pub data Signature { name: Text, parameters: List<Parameter> = [], result_name: Text? = none }

// How many words are seen at an exit: one for each parameter, and any result.
pub inline fn Signature.word_count(self) -> Size {
  @parameters.size + Int(@result_name is not none)
}

pub fn Signature.text(self) -> Text {
  names = @parameters.map(each => if each.kind is :array { "{each.name}[]" } else { each.name })
  call: Text = "{@name}({names.join(", ")})"
  if @result_name is some(name) { "{call} -> {name}" } else { call }
}

// A function or a test. Its parameters are its first registers.
pub data Routine {
  signature: Signature,
  frame: List<Int> = [],  // what each register holds when the routine starts
  array_parameters: List<Register> = [],
  own_arrays: List<Register> = [],  // the arrays that aren't parameters
  code: List<Instruction> = [],
  lines: List<Int> = [],      // the source line of each instruction
  labels: List<Size> = [],    // the position in `code` of each label
  ops: List<Op> = [],         // each instruction again, as the machine's inner loop reads it
  ways_out: List<Size> = [],  // the position in `code` of each, unless it's a test
  first_way: Size = 0,        // where a function's ways out start among the program's
}

// Only then does each get facts of its own.
pub fn Routine.has_several_ways_out(self) -> Bool { @ways_out.size >= 2 }

// Which of the program's ways out a function takes, if it returns at this position.
pub inline fn Routine.way_at(self, position: Size) -> Size {
  if not @has_several_ways_out() { return @first_way }
  @first_way + @ways_out.partition_point(each => each < position)
}

// The words of memory that keep track of one call, and of one array.
const call_overhead = 10
pub const array_overhead = 3

// What a call counts as taking, apart from its arrays' items.
pub inline fn Routine.frame_words(self) -> Int {
  saved_words = @signature.parameters.size
  call_overhead + @frame.size + saved_words + array_overhead * @own_arrays.size
}

// The further words that it takes to watch a call's arrays: a digest and a log for each of its own,
// and a version of each that it's passed (see arrays.stet). These cost memory, but no steps.
pub inline fn Routine.watch_words(self) -> Int {
  64 * @own_arrays.size + 16 * @array_parameters.size
}

// A function's `return`, or an `end` that it can return by.
pub data WayOut { function: Size, line: Int }

// The ways out are in line order, and each is known by its position.
pub data Program { functions: List<Routine>, tests: List<Routine>, ways_out: List<WayOut> }

pub fn Program.add_function(edit self, take function: Routine) {
  function.first_way = @ways_out.size
  for position in function.ways_out {
    @ways_out.push(WayOut { function: @functions.size, line: function.lines[position] })
  }

  @functions.push(function)
}
