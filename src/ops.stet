// Instructions in the form that's quickest to run. Most of an instruction's time goes on finding
// out what it is, so each operator and comparison has a case of its own.
import ./program { Condition, Instruction, Register, Routine }

pub type Position = u32

pub type Op =
  | move(to: Register, source: Register)
  | add(to: Register, left: Register, right: Register)
  | subtract(to: Register, left: Register, right: Register)
  | multiply(to: Register, left: Register, right: Register)
  | divide(to: Register, left: Register, right: Register)
  | remainder(to: Register, left: Register, right: Register)
  | bit_and(to: Register, left: Register, right: Register)
  | bit_or(to: Register, left: Register, right: Register)
  | bit_xor(to: Register, left: Register, right: Register)
  | shift_left(to: Register, left: Register, right: Register)
  | shift_right(to: Register, left: Register, right: Register)
  | draw(to: Register, low: Register, high: Register)
  | jump(target: Position)
  | jump_if_equal(left: Register, right: Register, target: Position)
  | jump_if_not_equal(left: Register, right: Register, target: Position)
  | jump_if_below(left: Register, right: Register, target: Position)
  | jump_if_at_most(left: Register, right: Register, target: Position)
  | assert(Condition)
  | measure(to: Register, array: Register)
  | load(to: Register, array: Register, index: Register)
  | store(array: Register, index: Register, source: Register)
  | other  // it takes or frees memory

pub fn of(routine: Routine) -> List<Op> {
  routine.code.map(instruction => op_for(instruction, routine.labels))
}

fn op_for(instruction: Instruction, labels: [Size]) -> Op {
  match instruction {
    :move(to, source) => :move(to, source)
    :compute(to, left, operator, right) => match operator {
      :add => :add(to, left, right)
      :subtract => :subtract(to, left, right)
      :multiply => :multiply(to, left, right)
      :divide => :divide(to, left, right)
      :remainder => :remainder(to, left, right)
      :bit_and => :bit_and(to, left, right)
      :bit_or => :bit_or(to, left, right)
      :bit_xor => :bit_xor(to, left, right)
      :shift_left => :shift_left(to, left, right)
      :shift_right => :shift_right(to, left, right)
    }
    :draw(to, low, high) => :draw(to, low, high)
    :jump(label) => :jump(u32(labels[label]))
    :jump_if(condition, label) => jump_if(condition, u32(labels[label]))
    :assert(condition) => :assert(condition)
    :measure(to, array) => :measure(to, array)
    :load(to, array, index) => :load(to, array, index)
    :store(array, index, source) => :store(array, index, source)
    :call(_, _, _) | :leave(_) | :new_array(_, _) | :list_array(_, _) => :other
  }
}

fn jump_if(condition: Condition, target: Position) -> Op {
  Condition { left, comparison, right } = condition
  match comparison {
    :equal => :jump_if_equal(left, right, target)
    :not_equal => :jump_if_not_equal(left, right, target)
    :below => :jump_if_below(left, right, target)
    :above => :jump_if_below(right, left, target)
    :at_most => :jump_if_at_most(left, right, target)
    :at_least => :jump_if_at_most(right, left, target)
  }
}
