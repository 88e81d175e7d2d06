// The machine's instructions, on 64 values at once. Each value is in a lane, and a mask has a bit
// for each lane. The lanes that aren't active may hold anything.
import hint
import masks
import ./generator
import ./program { Comparison, Operator, quotient }

pub const lane_count = 64

pub type Lanes = [Int; lane_count]

pub const all_lanes = u64.max_value()

pub inline fn first_lanes(count: Int) -> u64 {
  if count >= lane_count { all_lanes } else { (u64(1) << count) - 1 }
}

pub inline fn each_lane(mask: u64, visit: fn(Size)) {
  var rest = mask
  while rest != 0 {
    visit(masks.first_set_bit(rest))
    rest = masks.clear_first_set_bit(rest)
  }
}

// Sets the lanes in the mask, and leaves the others.
pub inline fn blend(edit to: Lanes, mask: u64, source: Lanes) {
  if mask == all_lanes {
    for k in 0..lane_count { to[k] = source[k] }
  } else {
    for k in 0..lane_count {
      to[k] = if (mask >> k) & 1 != 0 { source[k] } else { to[k] }
    }
  }
}

// The lanes in which it holds.
pub inline fn compare(left: Lanes, comparison: Comparison, right: Lanes) -> u64 {
  match comparison {
    :equal => masks.bitmask_x64(k => left[k] == right[k])
    :not_equal => ~masks.bitmask_x64(k => left[k] == right[k])
    :below => masks.bitmask_x64(k => left[k] < right[k])
    :at_least => ~masks.bitmask_x64(k => left[k] < right[k])
    :above => masks.bitmask_x64(k => left[k] > right[k])
    :at_most => ~masks.bitmask_x64(k => left[k] > right[k])
  }
}

// Returns the lanes in which the machine would trap.
pub inline fn compute(
  edit out: Lanes,
  left: Lanes,
  operator: Operator,
  right: Lanes,
  active: u64,
) -> u64 {
  match operator {
    :add => for k in 0..lane_count { out[k] = left[k] +% right[k] }
    :subtract => for k in 0..lane_count { out[k] = left[k] -% right[k] }
    :multiply => for k in 0..lane_count { out[k] = left[k] *% right[k] }
    :bit_and => for k in 0..lane_count { out[k] = left[k] & right[k] }
    :bit_or => for k in 0..lane_count { out[k] = left[k] | right[k] }
    :bit_xor => for k in 0..lane_count { out[k] = left[k] ^ right[k] }
    :shift_left => for k in 0..lane_count { out[k] = left[k] <<% (right[k] & 63) }
    :shift_right => for k in 0..lane_count { out[k] = left[k] >> (right[k] & 63) }
    :divide | :remainder => return divide(edit out, left, operator, right, active)
  }

  if operator is :shift_left | :shift_right {
    masks.bitmask_x64(k => u64.wrap(right[k]) > 63)
  } else {
    0
  }
}

simd fn divide(edit out: Lanes, left: Lanes, operator: Operator, right: Lanes, active: u64) -> u64 {
  zeros = masks.bitmask_x64(k => right[k] == 0)
  each_lane(active & ~zeros, k => out[k] = quotient(left[k], right[k]))
  if operator is :remainder {
    for k in 0..lane_count { out[k] = left[k] -% out[k] *% right[k] }
  }

  zeros
}

const low_half: u64 = 0xffff_ffff

// Turns each of the generator's words into a number from `low` to `high`. Returns the lanes in
// which the machine would trap, or would need another word.
pub inline fn draw(edit out: Lanes, low: Lanes, high: Lanes, words: Lanes) -> u64 {
  // Vectors can only multiply 32-bit halves. That will do for a small range, unless the bottom of
  // the product is so small that the draw may have to be rejected.
  var doubts: u64 = 0
  for k in 0..lane_count {
    (span, bits) = (u64.wrap(high[k] -% low[k]), generator.scramble(u64.wrap(words[k])))
    size = (span +% 1) & low_half
    middle = (bits >> 32) *% size +% (((bits & low_half) *% size) >> 32)
    out[k] = low[k] +% Int.wrap(middle >> 32)
    doubts |= (if low[k] > high[k] { all_lanes } else { span }) | ((middle & low_half) -% 1)
  }

  if doubts <= low_half { 0 } else { draw_exactly(edit out, low, high, words) }
}

fn draw_exactly(edit out: Lanes, low: Lanes, high: Lanes, words: Lanes) -> u64 {
  hint.no_inline()

  var failed: u64 = 0
  for k in 0..lane_count {
    bits = generator.scramble(u64.wrap(words[k]))
    if generator.scaled_size(low[k], high[k]) is some(size)
        and generator.scale(bits, size) is some(offset) {
      out[k] = low[k] + Int(offset)
    } else {
      failed |= u64(1) << k
    }
  }

  failed
}
