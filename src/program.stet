// The invented machine's instruction set, and an assembled program.
import ./ops { Op }

// A position in a routine's frame. Each number in the source has a register too, which starts out
// holding it, so that the machine has just one kind of operand.
pub type Register = u32

pub table Operator | symbol: Str {
  add              | "+"
  subtract         | "-"
  multiply         | "*"
  divide           | "/"
  remainder        | "%"
  bit_and          | "&"
  bit_or           | "|"
  bit_xor          | "^"
  shift_left       | "<<"
  shift_right      | ">>"
}

// "<=" comes before "<", and ">=" before ">", since the assembler takes the first that matches.
pub table Comparison | symbol: Str {
  equal              | "=="
  not_equal          | "!="
  at_most            | "<="
  below              | "<"
  at_least           | ">="
  above              | ">"
}

pub inline fn Comparison.holds(self, left: Int, right: Int) -> Bool {
  match self {
    :equal => left == right
    :not_equal => left != right
    :at_most => left <= right
    :below => left < right
    :at_least => left >= right
    :above => left > right
  }
}

pub data Condition { left: Register, comparison: Comparison, right: Register }

pub type Instruction =
  | move(to: Register, source: Register)
  | compute(to: Register, left: Register, operator: Operator, right: Register)
  | draw(to: Register, low: Register, high: Register)
  | jump(label: Size)
  | jump_if(Condition, label: Size)
  | assert(Condition)
  | new_array(array: Register, size: Register)
  | list_array(array: Register, items: List<Register>)
  | measure(to: Register, array: Register)
  | load(to: Register, array: Register, index: Register)
  | store(array: Register, index: Register, source: Register)
  | call(to: Register?, function: Size, arguments: List<Register>)
  | leave(value: Register?)

pub type Kind = word | array
pub data Parameter { name: Text, kind: Kind }

// A function's first line. A test has just a name.
pub data Signature { name: Text, parameters: List<Parameter> = [], result_name: Text? = none }

// How many words are seen at an exit: one for each parameter, and any result.
pub inline fn Signature.word_count(self) -> Size {
  @parameters.size + Int(@result_name is not none)
}

pub fn Signature.text(self) -> Text {
  names = @parameters.map(each => if each.kind is :array { "{each.name}[]" } else { each.name })
  call: Text = "{@name}({names.join(", ")})"
  if @result_name is some(name) { "{call} -> {name}" } else { call }
}

// A function or a test. Its parameters are its first registers.
pub data Routine {
  signature: Signature,
  frame: List<Int> = [],  // what each register holds when the routine starts
  array_parameters: List<Register> = [],
  own_arrays: List<Register> = [],  // the arrays that aren't parameters
  code: List<Instruction> = [],
  lines: List<Int> = [],    // the source line of each instruction
  labels: List<Size> = [],  // the position in `code` of each label
  ops: List<Op> = [],       // each instruction again, as the machine's inner loop reads it
}

pub data Program { functions: List<Routine>, tests: List<Routine> }
