// The machine's instructions, on 64 values at once. Each value is in a lane, and a mask has a bit
// for each lane. The lanes that aren't active may hold anything.
import masks
import ./generator
import ./program { Comparison, Operator, quotient }

pub const lane_count = 64

pub type Lanes = [Int; lane_count]

pub const all_lanes = u64.max_value()

pub inline fn first_lanes(count: Int) -> u64 {
  if count >= lane_count { all_lanes } else { (u64(1) << count) - 1 }
}

pub inline fn each_lane(mask: u64, visit: fn(Size)) {
  var rest = mask
  while rest != 0 {
    visit(masks.first_set_bit(rest))
    rest = masks.clear_first_set_bit(rest)
  }
}

// Sets the lanes in the mask, and leaves the others.
pub inline fn blend(edit to: Lanes, mask: u64, source: Lanes) {
  if mask == all_lanes {
    for k in 0..lane_count { to[k] = source[k] }
  } else {
    for k in 0..lane_count {
      to[k] = if (mask >> k) & 1 != 0 { source[k] } else { to[k] }
    }
  }
}

// The lanes in which it holds.
pub inline fn compare(left: Lanes, comparison: Comparison, right: Lanes) -> u64 {
  match comparison {
    :equal => masks.bitmask_x64(k => left[k] == right[k])
    :not_equal => ~masks.bitmask_x64(k => left[k] == right[k])
    :below => masks.bitmask_x64(k => left[k] < right[k])
    :at_least => ~masks.bitmask_x64(k => left[k] < right[k])
    :above => masks.bitmask_x64(k => left[k] > right[k])
    :at_most => ~masks.bitmask_x64(k => left[k] > right[k])
  }
}

// Sets the lanes of one column that are in the mask, from two others. Returns the lanes in which
// the machine would trap.
pub inline fn compute(
  edit columns: [Lanes],
  to: Size,
  mask: u64,
  left: Size,
  operator: Operator,
  right: Size,
) -> u64 {
  var traps: u64 = 0
  if operator is :shift_left | :shift_right {
    traps = masks.bitmask_x64(k => u64.wrap(columns[right][k]) > 63)
  }

  match operator {
    :add => combine(edit columns, to, mask, left, right, (a, b) => a +% b)
    :subtract => combine(edit columns, to, mask, left, right, (a, b) => a -% b)
    :multiply => combine(edit columns, to, mask, left, right, (a, b) => a *% b)
    :bit_and => combine(edit columns, to, mask, left, right, (a, b) => a & b)
    :bit_or => combine(edit columns, to, mask, left, right, (a, b) => a | b)
    :bit_xor => combine(edit columns, to, mask, left, right, (a, b) => a ^ b)
    :shift_left => combine(edit columns, to, mask, left, right, (a, b) => a <<% (b & 63))
    :shift_right => combine(edit columns, to, mask, left, right, (a, b) => a >> (b & 63))
    :divide | :remainder => {
      var out = [0; lane_count]
      traps = divide(edit out, columns[left], operator, columns[right], mask)
      blend(edit columns[to], mask, out)
    }
  }

  traps
}

// Each use has its own copy of this, so that `out` can stay in vector registers.
pub inline fn combine(
  edit columns: [Lanes],
  to: Size,
  mask: u64,
  left: Size,
  right: Size,
  value: fn(Int, Int) -> Int,
) {
  var out = [0; lane_count]
  (lefts, rights) = (columns[left], columns[right])
  for k in 0..lane_count { out[k] = value(lefts[k], rights[k]) }
  blend(edit columns[to], mask, out)
}

// Vectors can only divide floats. Up to this size that's exact, since a quotient that isn't whole
// is further from a whole number than rounding can move it.
const float_limit = 1 << 51

simd fn divide(edit out: Lanes, left: Lanes, operator: Operator, right: Lanes, active: u64) -> u64 {
  zeros = masks.bitmask_x64(k => right[k] == 0)
  var sizes: u64 = 0
  for k in 0..lane_count {
    sizes |= u64.wrap(left[k] +% float_limit) | u64.wrap(right[k] +% float_limit)
  }

  if sizes < 2 * float_limit {
    for k in 0..lane_count {
      out[k] = (F64(left[k]) / F64(right[k])).to_int_clamped(-float_limit, float_limit)
    }
  } else {
    each_lane(active & ~zeros, k => out[k] = quotient(left[k], right[k]))
  }

  if operator is :remainder {
    for k in 0..lane_count { out[k] = left[k] -% out[k] *% right[k] }
  }

  zeros
}

const low_half: u64 = 0xffff_ffff

// Turns each of the generator's words into a number from `low` to `high`. Returns the lanes in
// which the machine would trap, or would need another word.
pub inline fn draw(
  edit out: Lanes,
  low: Lanes,
  high: Lanes,
  is_range_fixed: Bool,
  words: Lanes,
) -> u64 {
  (first_low, first_high) = (low[0], high[0])
  is_sure = if is_range_fixed {
    draw_quickly(edit out, _ => first_low, _ => first_high, words)
  } else {
    draw_quickly(edit out, k => low[k], k => high[k], words)
  }

  if is_sure { 0 } else { draw_exactly(edit out, low, high, words) }
}

// Vectors can only multiply 32-bit halves. That will do for a small range, unless the bottom of the
// product is so small that the draw may have to be rejected. Returns whether it did in every lane.
inline fn draw_quickly(
  edit out: Lanes,
  low: fn(Size) -> Int,
  high: fn(Size) -> Int,
  words: Lanes,
) -> Bool {
  var doubts = [u64(0); 8]
  for row in 0..lane_count / 8 {
    for at in 0..8 {
      k = 8 * row + at
      (span, bits) = (u64.wrap(high(k) -% low(k)), generator.scramble(u64.wrap(words[k])))
      size = u64(u32.wrap(span +% 1))
      middle = u64(u32.wrap(bits >> 32)) *% size +% ((u64(u32.wrap(bits)) *% size) >> 32)
      out[k] = low(k) +% Int.wrap(middle >> 32)
      doubts[at] |= (if low(k) > high(k) { all_lanes } else { span }) | ((middle & low_half) -% 1)
    }
  }

  var any_doubts: u64 = 0
  for at in 0..8 { any_doubts |= doubts[at] }
  any_doubts <= low_half
}

fn draw_exactly(edit out: Lanes, low: Lanes, high: Lanes, words: Lanes) -> u64 {
  var failed: u64 = 0
  for k in 0..lane_count {
    bits = generator.scramble(u64.wrap(words[k]))
    if generator.scaled_size(low[k], high[k]) is some(size)
        and generator.scale(bits, size) is some(offset) {
      out[k] = low[k] + Int(offset)
    } else {
      failed |= u64(1) << k
    }
  }

  failed
}
