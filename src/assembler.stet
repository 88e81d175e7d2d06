// Turns source text into a Program. It checks names and kinds, so that the machine needn't.
import ./ops
import ./program {
  Comparison, Condition, Instruction, Kind, Operator, Parameter, Program, Register, Routine,
  Signature,
}
import ./source_line { SourceError, SourceLine }

// The lines of one function or test, from its header to its `end`.
data Block {
  is_test: Bool,
  signature: Signature,
  first_line: Int,
  last_line: Int,
  body: List<SourceLine>,
}

data Callee { index: Size, signature: Signature }

pub fn assemble(source: Str) -> Program {
  blocks = read_blocks(source)
  var callees = Map<Text, Callee>(), test_names = Set<Text>()
  for block in blocks {
    name = block.signature.name
    is_taken = if block.is_test { test_names.has(name) } else { callees.has(name) }
    if is_taken {
      fail SourceError { line: block.first_line, message: "'{name}' is defined twice" }
    }

    if block.is_test {
      _ = test_names.add(name)
    } else {
      callees.put(name, Callee { index: callees.size, signature: block.signature })
    }
  }

  var assembled = Program { functions: [], tests: [], ways_out: [] }
  for block in take blocks {
    if block.is_test {
      assembled.tests.push(assemble_block(block, callees))
    } else {
      assembled.add_function(assemble_block(block, callees))
    }
  }

  assembled
}

fn read_blocks(source: Str) -> List<Block> {
  var blocks = List<Block>(), is_open = false, lines = source_line.lines_of(source)
  for edit line in lines {
    if not is_open {
      blocks.push(read_header(edit line))
      is_open = true
    } else if line.eat_keyword("end") {
      line.finish()
      blocks[blocks.size - 1].last_line = line.number
      is_open = false
    } else if line.eat_keyword("func") or line.eat_keyword("test") {
      break
    } else {
      blocks[blocks.size - 1].body.push(line)
    }
  }

  if is_open and blocks.last() is some(block) {
    fail SourceError { line: block.first_line, message: "'{block.signature.name}' has no 'end'" }
  }

  blocks
}

fn read_header(edit line: SourceLine) -> Block {
  is_test = line.eat_keyword("test")
  if not is_test and not line.eat_keyword("func") { fail line.error("expected 'func' or 'test'") }
  signature = if is_test { Signature { name: line.read_name() } } else { read_signature(edit line) }
  line.finish()
  Block { is_test, signature, first_line: line.number, last_line: line.number, body: [] }
}

fn read_signature(edit line: SourceLine) -> Signature {
  name = line.read_name()
  line.demand("(")
  parameters = line.read_list(")", (edit rest) => {
    Parameter { name: rest.read_name(), kind: if rest.eat("[]") { :array } else { :word } }
  })

  result_name: Text? = if line.eat("->") { line.read_name() } else { none }

  var names = parameters.map(parameter => parameter.name)
  if result_name is some(last) { names.push(last) }
  if Set.of(names).size < names.size { fail line.error("two values of '{name}' have one name") }

  Signature { name, parameters, result_name }
}

fn assemble_block(take block: Block, callees: Map<Text, Callee>) -> Routine {
  var builder = Builder { routine: Routine { signature: block.signature }, callees }
  for parameter in block.signature.parameters {
    register = builder.declare(parameter.name, parameter.kind)
    if parameter.kind is :array { builder.routine.array_parameters.push(register) }
  }

  for edit line in block.body { builder.read_line(edit line) }
  builder.emit(:leave(none), block.last_line)

  for name, label in builder.labels {
    position = label.position
      else fail SourceError { line: label.first_line, message: "there's no label '{name}'" }
    builder.routine.labels.push(position)
  }

  builder.routine.ops = ops.of(builder.routine)
  if not block.is_test { builder.routine.ways_out = ways_out_of(builder.routine) }
  builder.routine
}

// The position of each `return`, and of the `end` unless there's a result or the line before it is
// a `return` or a plain `goto`.
fn ways_out_of(routine: Routine) -> List<Size> {
  end = routine.code.size - 1
  var positions = List<Size>()
  for position, instruction in routine.code[..end] {
    if instruction is :leave(_) { positions.push(position) }
  }

  is_cut_off =
    routine.code.get(end - 1) is some(:leave(_) | :jump(_)) and not routine.labels.has(end)
  if routine.signature.result_name is none and not is_cut_off { positions.push(end) }
  positions
}

data Variable { register: Register, kind: Kind }
data Label { index: Size, first_line: Int, position: Size? = none }

data Builder {
  routine: Routine,
  callees: read Map<Text, Callee>,
  variables: Map<Text, Variable> = Map(),
  constants: Map<Int, Register> = Map(),
  labels: Map<Text, Label> = Map(),
}

fn Builder.emit(edit self, take instruction: Instruction, line_number: Int) {
  @routine.code.push(instruction)
  @routine.lines.push(line_number)
}

fn Builder.read_line(edit self, edit line: SourceLine) {
  if @read_statement(edit line) is some(instruction) { @emit(instruction, line.number) }
  line.finish()
}

// Returns none for a label.
fn Builder.read_statement(edit self, edit line: SourceLine) -> Instruction? {
  if line.eat_keyword("goto") { return :jump(@label(line.read_name(), line.number)) }
  if line.eat_keyword("assert") { return :assert(@read_condition(edit line)) }
  if line.eat_keyword("return") { return @read_return(edit line) }
  if line.eat_keyword("if") {
    condition = @read_condition(edit line)
    if not line.eat_keyword("goto") { fail line.error("expected 'goto'") }
    return :jump_if(condition, @label(line.read_name(), line.number))
  }

  name = line.read_name()
  if line.eat(":") {
    @place_label(name, line)
    return none
  }

  if line.eat("(") {
    (function, arguments) = @read_call(name, edit line, needs_result: false)
    return :call(none, function, arguments)
  }

  if line.eat("[") {
    (array, index) = @read_index(name, edit line)
    line.demand("=")
    return :store(array, index, @read_word(edit line))
  }

  line.demand("=")
  @read_assignment(name, edit line)
}

fn Builder.read_return(edit self, edit line: SourceLine) -> Instruction {
  has_result = @routine.signature.result_name is not none
  if has_result { return :leave(@read_word(edit line)) }
  if not line.is_finished() { fail line.error("'{@routine.signature.name}' has no result") }
  :leave(none)
}

// Reads what follows `target =`. The target is declared last, so that `x = x + 1` needs an x above.
fn Builder.read_assignment(edit self, target: Str, edit line: SourceLine) -> Instruction {
  if line.eat("[") {
    items = line.read_list("]", (edit rest) => @read_word(edit rest))
    return :list_array(@target(target, :array, line), items)
  }

  if line.eat_keyword("array") {
    size = @read_operands([:word], "array", edit line)[0]
    return :new_array(@target(target, :array, line), size)
  }

  if line.eat_keyword("size") {
    array = @read_operands([:array], "size", edit line)[0]
    return :measure(@target(target, :word, line), array)
  }

  if line.eat_keyword("random") {
    ends = @read_operands([:word, :word], "random", edit line)
    return :draw(@target(target, :word, line), ends[0], ends[1])
  }

  if not line.is_at_name() {
    return @read_formula(target, @read_word(edit line), edit line)
  }

  name = line.read_name()
  if line.eat("(") {
    (function, arguments) = @read_call(name, edit line, needs_result: true)
    return :call(@target(target, :word, line), function, arguments)
  }

  if line.eat("[") {
    (array, index) = @read_index(name, edit line)
    return :load(@target(target, :word, line), array, index)
  }

  @read_formula(target, @variable(name, :word, line), edit line)
}

fn Builder.read_formula(
  edit self,
  target: Str,
  left: Register,
  edit line: SourceLine,
) -> Instruction {
  for operator in Operator.all {
    if line.eat(operator.symbol) {
      right = @read_word(edit line)
      return :compute(@target(target, :word, line), left, operator, right)
    }
  }

  :move(@target(target, :word, line), left)
}

fn Builder.read_condition(edit self, edit line: SourceLine) -> Condition {
  left = @read_word(edit line)
  for comparison in Comparison.all {
    if line.eat(comparison.symbol) {
      return Condition { left, comparison, right: @read_word(edit line) }
    }
  }

  fail line.error("expected a comparison")
}

// Reads what follows `name[`.
fn Builder.read_index(edit self, name: Str, edit line: SourceLine) -> (Register, Register) {
  array = @variable(name, :array, line)
  index = @read_word(edit line)
  line.demand("]")
  (array, index)
}

// Reads what follows `name(`.
fn Builder.read_call(
  edit self,
  name: Str,
  edit line: SourceLine,
  needs_result: Bool,
) -> (Size, List<Register>) {
  callee = @callees.get(name) else fail line.error("there's no function '{name}'")
  if needs_result and callee.signature.result_name is none {
    fail line.error("'{name}' has no result")
  }

  kinds = callee.signature.parameters.map(parameter => parameter.kind)
  (callee.index, @read_arguments(kinds, name, edit line))
}

fn Builder.read_operands(
  edit self,
  kinds: [Kind],
  name: Str,
  edit line: SourceLine,
) -> List<Register> {
  line.demand("(")
  @read_arguments(kinds, name, edit line)
}

fn Builder.read_arguments(
  edit self,
  kinds: [Kind],
  name: Str,
  edit line: SourceLine,
) -> List<Register> {
  miscount = line.error("'{name}' takes {kinds.size.with_noun("argument")}")
  var count = 0
  arguments = line.read_list(")", (edit rest) => {
    kind = kinds.get(count) else fail miscount
    count += 1
    match kind {
      :word => @read_word(edit rest)
      :array => @variable(rest.read_name(), :array, rest)
    }
  })

  if count < kinds.size { fail miscount }

  arguments
}

fn Builder.read_word(edit self, edit line: SourceLine) -> Register {
  if line.is_at_name() { return @variable(line.read_name(), :word, line) }

  number = line.read_number()
  if @constants.get(number) is some(known) { return known }
  register = @add_register(number)
  @constants.put(number, register)
  register
}

fn Builder.variable(self, name: Str, kind: Kind, line: SourceLine) -> Register {
  variable = @variables.get(name) else fail line.error("'{name}' isn't set above this line")
  if variable.kind != kind {
    fail line.error("'{name}' {if kind is :array { "isn't" } else { "is" }} an array")
  }

  variable.register
}

// Returns the register that an assignment sets, which is new if this is the first one.
fn Builder.target(edit self, name: Str, kind: Kind, line: SourceLine) -> Register {
  if not @variables.has(name) {
    register = @declare(name, kind)
    if kind is :array { @routine.own_arrays.push(register) }
  }

  register = @variable(name, kind, line)
  if kind is :array and register < @routine.signature.parameters.size {
    fail line.error("'{name}' is the caller's array, so it can't be replaced")
  }

  register
}

fn Builder.declare(edit self, name: Str, kind: Kind) -> Register {
  register = @add_register(0)
  @variables.put(name, Variable { register, kind })
  register
}

fn Builder.add_register(edit self, start: Int) -> Register {
  @routine.frame.push(start)
  u32(@routine.frame.size - 1)
}

fn Builder.label(edit self, name: Str, line_number: Int) -> Size {
  fresh = Label { index: @labels.size, first_line: line_number }
  @labels.get_or_insert(name, fresh).index
}

fn Builder.place_label(edit self, name: Str, line: SourceLine) {
  _ = @label(name, line.number)
  edit label = @labels[name]
  if label.position is not none { fail line.error("the label '{name}' is defined twice") }
  label.position = @routine.code.size
}
