import random

// The size of the range is 2^width, or near that.
test "a draw is the generator's, and fails just where that takes more words" (
  seed: u64,
  low: Int,
  width: u8,
  extra: i8,
) {
  high = low +% (1 <<% (width % 64)) *% each(1, 3) +% extra % 3
  var rng = random.new(seed), words = [0; lane_count], states = List<random.Rng>()
  var source = generator.Generator(seed)
  for k in 0..lane_count {
    states.push(rng)
    _ = rng.next()
    words[k] = Int.wrap(source.advance())
  }

  var out = [0; lane_count]
  failed = draw(edit out, [low; lane_count], [high; lane_count], each(false, true), words)
  if not 0 <= i128(high) - low < Int.max_value() {
    expect failed == all_lanes
    return
  }

  for k, edit state in states {
    var after_one = copy state
    _ = after_one.next()
    number = state.between(low, high)
    took_more = state.next() != after_one.next()
    expect took_more == ((failed >> k) & 1 == 1) and (took_more or out[k] == number)
  }
}

test "words that a small range rejects are noticed" {
  var out = [0; lane_count], words = [-1; lane_count]
  words[5] = 0
  expect draw(edit out, [1; lane_count], [3; lane_count], each(false, true), words) == 1 << 5
  expect out[0] == 3
}

test "division is exact, on each side of the limit for floats" (
  a: Int,
  b: Int,
  a_bits: u8,
  b_bits: u8,
) {
  divisors = [b >> (b_bits % 64); lane_count]
  var numbers = [0; lane_count], out = [0; lane_count]
  near_multiple = quotient(a >> (a_bits % 64), divisors[0] | Int(divisors[0] == 0)) *% divisors[0]
  for k in 0..lane_count { numbers[k] = near_multiple +% (k - 32) }

  operator = each(Operator.divide, Operator.remainder)
  traps = divide(edit out, numbers, operator, divisors, all_lanes)
  expect traps == if divisors[0] == 0 { all_lanes } else { 0 }
  if traps != 0 { return }
  for k, number in numbers {
    (wide, divisor) = (i128(number), divisors[0])
    expect out[k] == Int.wrap(if operator is :divide { wide / divisor } else { wide % divisor })
  }
}
