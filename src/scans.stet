// Vector loops over a list of words.

// The words in the widest vector. Loops over rows of this size also get a version for AVX-512.
const width = 8

pub data Extremes { low: Int, high: Int }

pub simd fn extremes(values: [Int]) -> Extremes {
  var lows = [Int.max_value(); width], highs = [Int.min_value(); width], at: Size = 0
  while at + width <= values.size {
    for k in 0..width {
      lows[k] = min(lows[k], values[at + k])
      highs[k] = max(highs[k], values[at + k])
    }

    at += width
  }

  var low = Int.max_value(), high = Int.min_value()
  for k in 0..width { (low, high) = (min(low, lows[k]), max(high, highs[k])) }
  for value in values[at..] { (low, high) = (min(low, value), max(high, value)) }
  Extremes { low, high }
}

// How many of the positions below `size` pass the test. Call it from a `simd fn`.
pub inline fn count(size: Size, passes: fn(Size) -> Bool) -> Int {
  var counts = [0; width], at: Size = 0
  while at + width <= size {
    for k in 0..width { counts[k] +%= Int(passes(at + k)) }
    at += width
  }

  var total = 0
  for k in 0..width { total +%= counts[k] }
  for rest in at..size { total += Int(passes(rest)) }
  total
}

// How many are from `low` to `high`.
pub simd fn count_between(values: [Int], low: Int, high: Int) -> Int {
  require low <= high

  span = u64.wrap(high -% low)
  count(values.size, at => u64.wrap(values[at] -% low) <= span)
}

pub simd fn has(values: [Int], value: Int) -> Bool {
  for block in values.chunks(256) {
    if count(block.size, at => block[at] == value) > 0 { return true }
  }

  false
}

// Whether each is `low` plus a multiple of `step`, given that none is below `low`.
pub simd fn are_in_step(values: [Int], low: Int, step: u64) -> Bool {
  require step > 0

  // There's no vector division. But multiplying by the inverse of an odd number, modulo 2^64, takes
  // its multiples to their quotients, and so takes everything else to larger numbers.
  twos = step.trailing_zeros()
  (odd, low_bits) = (step >> twos, (u64(1) << twos) - 1)
  var inverse = odd
  for _ in 0..5 { inverse *%= 2 -% odd *% inverse }  // Each round doubles the bits that are right.

  largest = u64.max_value() / odd
  misses = count(values.size, at => {
    gap = u64.wrap(values[at] -% low)
    (gap & low_bits != 0) | (gap *% inverse > largest)
  })

  misses == 0
}

// How many are below the value at the same place in `others`.
pub simd fn count_below(values: [Int], others: [Int]) -> Int {
  require others.size == values.size

  count(values.size, at => values[at] < others[at])
}

// Adds a multiple of each value to the total at its place, modulo 2^64.
pub simd fn add_multiples(edit totals: [Int], factor: Int, values: [Int]) {
  require totals.size == values.size

  var at: Size = 0, row = [0; width]
  while at + width <= values.size {
    for k in 0..width { row[k] = totals[at + k] +% factor *% values[at + k] }
    for k in 0..width { totals[at + k] = row[k] }
    at += width
  }

  for rest in at..values.size { totals[rest] +%= factor *% values[rest] }
}
