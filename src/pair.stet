// What has held between two words in every call.
import ./digest { is_power }
import ./outcomes { Outcomes }
import ./scans { Extremes }

// One word's values in a batch of calls.
pub data Column { values: [Int], extremes: Extremes }

pub data Pair {
  outcomes: Outcomes,    // of comparing the first with the second
  first_multiple: Int?,  // the support for the first being a multiple of the second, until it isn't
  second_multiple: Int?,
}

// The pair of two words that have been equal so far, and never below `low`.
pub fn Pair.of_equals(has_calls: Bool, low: Int) -> Pair {
  multiple: Int? = if low > 0 { 0 } else { none }
  Pair {
    outcomes: Outcomes { equal: has_calls },
    first_multiple: multiple,
    second_multiple: multiple,
  }
}

pub fn Pair.flipped(self) -> Pair {
  Pair {
    outcomes: @outcomes.flipped(),
    first_multiple: @second_multiple,
    second_multiple: @first_multiple,
  }
}

// Whether every candidate has met a counterexample.
pub fn Pair.is_spent(self) -> Bool {
  @outcomes.less and @outcomes.greater and @first_multiple is none and @second_multiple is none
}

pub fn Pair.observe(edit self, first: Column, second: Column) {
  if not (@outcomes.less and @outcomes.greater) { @outcomes.add(compare(first, second, @outcomes)) }
  if @first_multiple is not none {
    add_support(edit @first_multiple, count_multiples(first, second))
  }

  if @second_multiple is not none {
    add_support(edit @second_multiple, count_multiples(second, first))
  }
}

pub fn Pair.merge(edit self, other: Pair) {
  @outcomes.add(other.outcomes)
  add_support(edit @first_multiple, other.first_multiple)
  add_support(edit @second_multiple, other.second_multiple)
}

fn add_support(edit support: Int?, more: Int?) {
  support = if (support, more) is (some(a), some(b)) { a + b } else { none }
}

// It may leave out an outcome that's already `known`.
fn compare(first: Column, second: Column, known: Outcomes) -> Outcomes {
  if first.extremes.high < second.extremes.low { return Outcomes { less: true } }
  if first.extremes.low > second.extremes.high { return Outcomes { greater: true } }

  size = first.values.size
  if known.less and not known.equal and scans.count_below(first.values, second.values) == size {
    return known
  }

  greater = scans.count_below(second.values, first.values)
  if greater == size { return Outcomes { greater: true } }
  less = scans.count_below(first.values, second.values)
  Outcomes { less: less > 0, equal: less + greater < size, greater: greater > 0 }
}

// Returns how many calls support the fact, or none if one breaks it.
fn count_multiples(multiples: Column, factors: Column) -> Int? {
  if factors.extremes.low <= 0 { return none }
  if factors.extremes.high == 1 or multiples.extremes == (Extremes { low: 0, high: 0 }) { return 0 }
  if not are_multiples(multiples, factors) { return none }
  count_evidence(multiples.values, factors.values)
}

fn are_multiples(multiples: Column, factors: Column) -> Bool {
  (low, factor) = (multiples.extremes.low, factors.extremes.low)
  if factor == factors.extremes.high {
    return low % factor == 0 and scans.are_in_step(multiples.values, low, u64(factor))
  }

  are_aligned(multiples.values, factors.values)
    or multiples.values.size.all_below(at => multiples.values[at] % factors.values[at] == 0)
}

// Whether each factor is a power of two that divides its value, which takes no division to tell.
simd fn are_aligned(values: [Int], factors: [Int]) -> Bool {
  require factors.size == values.size

  aligned = scans.count(values.size, at => {
    is_power(factors[at]) & (values[at] & (factors[at] -% 1) == 0)
  })

  aligned == values.size
}

simd fn count_evidence(values: [Int], factors: [Int]) -> Int {
  require factors.size == values.size

  scans.count(
    values.size,
    at => (factors[at] > 1) & (values[at] != 0) & (values[at] != factors[at]),
  )
}
