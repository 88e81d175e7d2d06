// Vector loops over a list of words.
import ./digest { are_alike, stays_alike }
import ./divisor { Divisor }
import ./remainders { common_step, distance, divides, residue }

// The words in the widest vector. Loops over rows of this size also get a version for AVX-512.
const width = 8

pub data Extremes { low: Int, high: Int }

pub spec fn Extremes.are_of(self, values: [Int]) -> Bool {
  (every value in values { @low <= value <= @high })
    and (values.is_empty() or (values.has(@low) and values.has(@high)))
}

pub simd fn extremes(values: [Int]) -> Extremes {
  claim result.are_of(values)

  var lows = [Int.max_value(); width], highs = [Int.min_value(); width], at: Size = 0
  while at + width <= values.size {
    // This function's claim doesn't need the first, but the proof of `Span.of` is steadier with it.
    invariant at % width == 0
    invariant every k in 0..width { highs[k] == Int.min_value() or values.has(highs[k]) }

    for k in 0..width {
      lows[k] = min(lows[k], values[at + k])
      highs[k] = max(highs[k], values[at + k])
    }

    at += width
  }

  var low = Int.max_value(), high = Int.min_value()
  for k in 0..width { (low, high) = (min(low, lows[k]), max(high, highs[k])) }
  for done, value in values[at..] {
    invariant every i in 0..at + done { low <= values[i] <= high }
    invariant low == Int.max_value() or values.has(low)

    (low, high) = (min(low, value), max(high, value))
  }

  Extremes { low, high }
}

// How many of the positions below `size` pass the test. Call it from a `simd fn`.
pub inline fn count(size: Size, passes: fn(Size) -> Bool) -> Int {
  claim result == range_list(0, size).count(at => passes(at))

  var counts = [0; width], at: Size = 0
  while at + width <= size {
    invariant at <= size, every k in 0..width { 0 <= counts[k] <= at }
    invariant counts.sum() == range_list(0, at).count(each => passes(each))

    for k in 0..width {
      invariant counts.sum() == range_list(0, at + k).count(each => passes(each))

      counts[k] +%= Int(passes(at + k))
    }

    at += width
  }

  var total = 0
  for k in 0..width {
    invariant total == counts[..k].sum(), 0 <= total <= k * at

    total +%= counts[k]
  }

  for rest in at..size {
    invariant total == range_list(0, rest).count(each => passes(each))

    total += Int(passes(rest))
  }

  total
}

// How many are from `low` to `high`.
pub simd fn count_between(values: [Int], low: Int, high: Int) -> Int {
  require low <= high
  claim result == values.count(value => low <= value <= high)

  span = u64.wrap(high -% low)
  count(values.size, at => u64.wrap(values[at] -% low) <= span)
}

pub fn has(values: [Int], value: Int) -> Bool {
  claim result == values.has(value)

  search_length(values, value) < values.size
}

// A search checks this many values in vectors before it looks at whether it can stop.
const search_block = 256

// Roughly how far a search has to go. That's all the way only if the value isn't there.
pub simd fn search_length(values: [Int], value: Int) -> Size {
  claim (result < values.size) == values.has(value)

  var start: Size = 0
  while start < values.size {
    block = values[start..min(start + search_block, values.size)]
    matches = count(block.size, at => block[at] == value)
    prove matches == block.count(each => each == value)
    if matches > 0 { return start }
    start += block.size
  }

  values.size
}

// Whether each is `low` plus a multiple of `step`, given that none is below `low`.
pub simd fn are_in_step(values: [Int], low: Int, step: u64) -> Bool {
  require step > 0
  claim if every value in values { low <= value } {
    result == every value in values { residue(value, step) == residue(low, step) }
  }

  divisor = Divisor(step)
  misses = count(values.size, at => not divisor.divides(u64.wrap(values[at] -% low)))
  prove every value in values {
    if low <= value {
      divisor.divides(u64.wrap(value -% low)) == (residue(value, step) == residue(low, step))
    }
  } by {
    remainders.difference_divides(value, low, step)
  }

  misses == 0
}

// The largest divisor of `step` that keeps the words in step with `low`.
pub inline fn step_with(step: u64, words: [Int], low: Int, high: Int) -> u64 {
  proved require Extremes { low, high }.are_of(words), low == high or step > 0
  claim every modulus: u64 {
    divides(modulus, result) == (divides(modulus, step) and are_alike(words, low, modulus))
  }

  if step == 1 or low == high or are_in_step(words, low, step) {
    proof stays_alike(words, low, step)
    return step
  }

  var smaller = step
  for word in words { smaller = common_step(smaller, distance(low, word)) }

  smaller
}

// How many are below the value at the same place in `others`.
pub simd fn count_below(values: [Int], others: [Int]) -> Int {
  require others.size == values.size
  claim result == range_list(0, values.size).count(at => values[at] < others[at])

  count(values.size, at => values[at] < others[at])
}

// Adds a multiple of each value to the total at its place, modulo 2^64.
pub simd fn add_multiples(edit totals: [Int], factor: Int, values: [Int]) {
  require totals.size == values.size
  claim totals.size == values.size,
    every at in 0..values.size { totals[at] == (old totals)[at] +% factor *% values[at] }

  var at: Size = 0, row = [0; width]
  while at + width <= values.size {
    for k in 0..width { row[k] = totals[at + k] +% factor *% values[at + k] }
    for k in 0..width { totals[at + k] = row[k] }
    at += width
  }

  for rest in at..values.size { totals[rest] +%= factor *% values[rest] }
}
