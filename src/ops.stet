// Instructions in the form that's quickest to run. Most of an instruction's time goes on finding
// out what it is, so each operator and comparison has a case of its own.
import ./arrays { Array }
import ./generator { Generator }
import ./program { Condition, Instruction, Register, Routine, quotient, remainder }

pub type Position = u32

pub type Op =
  | move(to: Register, source: Register)
  | add(to: Register, left: Register, right: Register)
  | subtract(to: Register, left: Register, right: Register)
  | multiply(to: Register, left: Register, right: Register)
  | divide(to: Register, left: Register, right: Register)
  | remainder(to: Register, left: Register, right: Register)
  | bit_and(to: Register, left: Register, right: Register)
  | bit_or(to: Register, left: Register, right: Register)
  | bit_xor(to: Register, left: Register, right: Register)
  | shift_left(to: Register, left: Register, right: Register)
  | shift_right(to: Register, left: Register, right: Register)
  | draw(to: Register, low: Register, high: Register)
  | jump(target: Position)
  | jump_if_equal(left: Register, right: Register, target: Position)
  | jump_if_not_equal(left: Register, right: Register, target: Position)
  | jump_if_below(left: Register, right: Register, target: Position)
  | jump_if_at_most(left: Register, right: Register, target: Position)
  | assert(Condition)
  | measure(to: Register, array: Register)
  | load(to: Register, array: Register, index: Register)
  | store(array: Register, index: Register, source: Register)
  | other  // it takes or frees memory

pub fn of(routine: Routine) -> List<Op> {
  routine.code.map(instruction => op_for(instruction, routine.labels))
}

fn op_for(instruction: Instruction, labels: [Size]) -> Op {
  match instruction {
    :move(to, source) => :move(to, source)
    :compute(to, left, operator, right) => match operator {
      :add => :add(to, left, right)
      :subtract => :subtract(to, left, right)
      :multiply => :multiply(to, left, right)
      :divide => :divide(to, left, right)
      :remainder => :remainder(to, left, right)
      :bit_and => :bit_and(to, left, right)
      :bit_or => :bit_or(to, left, right)
      :bit_xor => :bit_xor(to, left, right)
      :shift_left => :shift_left(to, left, right)
      :shift_right => :shift_right(to, left, right)
    }
    :draw(to, low, high) => :draw(to, low, high)
    :jump(label) => :jump(u32(labels[label]))
    :jump_if(condition, label) => jump_if(condition, u32(labels[label]))
    :assert(condition) => :assert(condition)
    :measure(to, array) => :measure(to, array)
    :load(to, array, index) => :load(to, array, index)
    :store(array, index, source) => :store(array, index, source)
    :call(_, _, _) | :leave(_) | :new_array(_, _) | :list_array(_, _) => :other
  }
}

fn jump_if(condition: Condition, target: Position) -> Op {
  Condition { left, comparison, right } = condition
  match comparison {
    :equal => :jump_if_equal(left, right, target)
    :not_equal => :jump_if_not_equal(left, right, target)
    :below => :jump_if_below(left, right, target)
    :above => :jump_if_below(right, left, target)
    :at_most => :jump_if_at_most(left, right, target)
    :at_least => :jump_if_at_most(right, left, target)
  }
}

// Where a run has got to, and how far it may go.
pub data Cursor {
  position: Size,
  steps_left: Int,
  jumps_until_stop: Int,  // which counts only jumps back
}

// Why `run` has stopped at the cursor's position. It has taken the step for an `other` or a trap.
pub type Halt = other | loop_head | trap | out_of_steps

// The machine's inner loop. An array's register holds its position in `arrays`.
pub fn run(
  ops: [Op],
  edit cursor: Cursor,
  edit frame: [Int],
  edit arrays: [Array],
  edit rng: Generator,
) -> Halt {
  var next: Size = cursor.position, steps_left = cursor.steps_left
  loop {
    if steps_left <= 0 { return cursor.halt(:out_of_steps, next, 0) }
    steps_left -= 1
    op = ops[next]
    next += 1

    var taken: Position? = none
    match op {
      :move(to, source) => frame[to] = frame[source]
      :add(to, left, right) => frame[to] = frame[left] +% frame[right]
      :subtract(to, left, right) => frame[to] = frame[left] -% frame[right]
      :multiply(to, left, right) => frame[to] = frame[left] *% frame[right]
      :divide(to, left, right) => {
        if frame[right] == 0 { break }
        frame[to] = quotient(frame[left], frame[right])
      }
      :remainder(to, left, right) => {
        if frame[right] == 0 { break }
        frame[to] = remainder(frame[left], frame[right])
      }
      :bit_and(to, left, right) => frame[to] = frame[left] & frame[right]
      :bit_or(to, left, right) => frame[to] = frame[left] | frame[right]
      :bit_xor(to, left, right) => frame[to] = frame[left] ^ frame[right]
      :shift_left(to, left, right) => {
        bits = Shift.of(frame[right]) else break
        frame[to] = frame[left] <<% bits
      }
      :shift_right(to, left, right) => {
        bits = Shift.of(frame[right]) else break
        frame[to] = frame[left] >> bits
      }
      :draw(to, low, high) => {
        if frame[low] > frame[high] { break }
        frame[to] = rng.between(frame[low], frame[high])
      }
      :jump(target) => taken = target
      :jump_if_equal(left, right, target) => if frame[left] == frame[right] { taken = target }
      :jump_if_not_equal(left, right, target) => if frame[left] != frame[right] { taken = target }
      :jump_if_below(left, right, target) => if frame[left] < frame[right] { taken = target }
      :jump_if_at_most(left, right, target) => if frame[left] <= frame[right] { taken = target }
      :assert(test) => if not test.comparison.holds(frame[test.left], frame[test.right]) { break }
      :measure(to, array) => frame[to] = arrays[frame[array]].items.size
      :load(to, array, index) => {
        edit source = arrays[frame[array]]
        at = frame[index]
        if not 0 <= at < source.items.size { break }
        frame[to] = source.load(at)
      }
      :store(array, index, source) => {
        edit target = arrays[frame[array]]
        at = frame[index]
        if not 0 <= at < target.items.size { break }
        target.store(at, frame[source])
      }
      :other => return cursor.halt(:other, next - 1, steps_left)
    }

    if taken is some(target) {
      cursor.jumps_until_stop -= Int(target < next)
      next = target
      if cursor.jumps_until_stop == 0 { return cursor.halt(:loop_head, next, steps_left) }
    }
  }

  cursor.halt(:trap, next - 1, steps_left)
}

type Shift = Int where 0 <= it < 64

inline fn Cursor.halt(edit self, halt: Halt, position: Size, steps_left: Int) -> Halt {
  (@position, @steps_left) = (position, steps_left)
  halt
}

// Says why an instruction has trapped.
pub fn trap_reason(instruction: Instruction, frame: [Int], arrays: [Array]) -> Text {
  match instruction {
    :compute(_, _, :divide | :remainder, _) => "division by zero"
    :compute(_, _, _, right) => "a shift by {frame[right]}"
    :draw(_, low, high) => "there's no number from {frame[low]} to {frame[high]}"
    :assert(test) =>
      "assertion failed: {frame[test.left]} {test.comparison.symbol} {frame[test.right]}"
    :load(_, array, index) | :store(array, index, _) =>
      "index {frame[index]} is outside an array of size {arrays[frame[array]].items.size}"
    else => panic("no other instruction traps in `run`")
  }
}
