// What has held between two words in every call.
import ./digest { is_power }
import ./facts { is_a_power }
import ./outcomes { Outcomes }
import ./relations { item }
import ./remainders { residue }
import ./scans { Extremes }

part proofs/pair

// One word's values in a batch of calls.
pub data BatchColumn { values: [Int], extremes: Extremes }

pub spec fn are_side_by_side(first: BatchColumn, second: BatchColumn) -> Bool {
  first.values.size > 0
    and first.values.size == second.values.size
    and first.extremes.are_of(first.values)
    and second.extremes.are_of(second.values)
}

pub data Pair {
  outcomes: Outcomes,    // of comparing the first with the second
  first_multiple: Int?,  // the support for the first being a multiple of the second, until it isn't
  second_multiple: Int?,
}

// What a pair says. Once a word has been both less and greater, it no longer matters whether it has
// been equal.
pub spec data Verdict {
  less: Bool,
  equal: Bool,
  greater: Bool,
  first_multiple: Int?,
  second_multiple: Int?,
}

pub spec fn Pair.verdict(self) -> Verdict {
  Verdict {
    less: @outcomes.less,
    equal: @outcomes.equal and not (@outcomes.less and @outcomes.greater),
    greater: @outcomes.greater,
    first_multiple: @first_multiple,
    second_multiple: @second_multiple,
  }
}

// What it should say of two columns.
pub spec fn verdict_on(firsts: [Int], seconds: [Int]) -> Verdict {
  opaque
  (less, greater) = (is_ever_below(firsts, seconds), is_ever_below(seconds, firsts))
  Verdict {
    less,
    equal: is_ever_equal(firsts, seconds) and not (less and greater),
    greater,
    first_multiple: multiple_support(firsts, seconds),
    second_multiple: multiple_support(seconds, firsts),
  }
}

// The pair of two words that have been equal so far, and never below `low`.
pub fn Pair.of_equals(has_calls: Bool, low: Int) -> Pair {
  multiple: Int? = if low > 0 { 0 } else { none }
  Pair {
    outcomes: Outcomes { equal: has_calls },
    first_multiple: multiple,
    second_multiple: multiple,
  }
}

pub fn Pair.flipped(self) -> Pair {
  claim result.verdict() == @verdict().flipped()

  Pair {
    outcomes: @outcomes.flipped(),
    first_multiple: @second_multiple,
    second_multiple: @first_multiple,
  }
}

// Whether every candidate has met a counterexample.
pub fn Pair.is_spent(self) -> Bool {
  claim result == (@verdict() == spent())

  @outcomes.less and @outcomes.greater and @first_multiple is none and @second_multiple is none
}

pub fn Pair.observe(edit self, first: BatchColumn, second: BatchColumn) {
  proved require are_side_by_side(first, second)
  claim @verdict() == (old self).verdict().joined(verdict_on(first.values, second.values))

  if not (@outcomes.less and @outcomes.greater) { @outcomes.add(compare(first, second, @outcomes)) }
  if @first_multiple is not none {
    add_support(edit @first_multiple, count_multiples(first, second))
  }

  if @second_multiple is not none {
    add_support(edit @second_multiple, count_multiples(second, first))
  }
}

pub fn Pair.merge(edit self, other: Pair) {
  claim @verdict() == (old self).verdict().joined(other.verdict())

  @outcomes.add(other.outcomes)
  add_support(edit @first_multiple, other.first_multiple)
  add_support(edit @second_multiple, other.second_multiple)
}

fn add_support(edit support: Int?, more: Int?) {
  support = if (support, more) is (some(a), some(b)) { a + b } else { none }
}

// It may leave out an outcome that's already `known`.
fn compare(first: BatchColumn, second: BatchColumn, known: Outcomes) -> Outcomes {
  proved require are_side_by_side(first, second)
  claim (known.less or result.less) == (known.less or is_ever_below(first.values, second.values))
  claim (known.greater or result.greater)
    == (known.greater or is_ever_below(second.values, first.values))
  claim (known.equal or result.equal) == (known.equal or is_ever_equal(first.values, second.values))

  if first.extremes.high < second.extremes.low { return Outcomes { less: true } }
  if first.extremes.low > second.extremes.high { return Outcomes { greater: true } }

  size = first.values.size
  if known.less and not known.equal and scans.count_below(first.values, second.values) == size {
    return known
  }

  greater = scans.count_below(second.values, first.values)
  if greater == size { return Outcomes { greater: true } }
  less = scans.count_below(first.values, second.values)
  Outcomes { less: less > 0, equal: less + greater < size, greater: greater > 0 }
}

// Returns how many calls support the fact, or none if one breaks it.
fn count_multiples(multiples: BatchColumn, factors: BatchColumn) -> Int? {
  proved require are_side_by_side(multiples, factors)
  claim result == multiple_support(multiples.values, factors.values)

  if factors.extremes.low <= 0 { return none }
  if factors.extremes.high == 1 or multiples.extremes == (Extremes { low: 0, high: 0 }) { return 0 }
  if not are_multiples(multiples, factors) { return none }
  count_evidence(multiples.values, factors.values)
}

fn are_multiples(multiples: BatchColumn, factors: BatchColumn) -> Bool {
  proved require are_side_by_side(multiples, factors), factors.extremes.low > 0
  claim result == are_always_multiples(multiples.values, factors.values)

  (low, factor) = (multiples.extremes.low, factors.extremes.low)
  if factor == factors.extremes.high {
    return low % factor == 0 and scans.are_in_step(multiples.values, low, u64(factor))
  }

  are_aligned(multiples.values, factors.values)
    or multiples.values.size.all_below(at => multiples.values[at] % factors.values[at] == 0)
}

// Whether each factor is a power of two that divides its value, which takes no division to tell.
simd fn are_aligned(values: [Int], factors: [Int]) -> Bool {
  require factors.size == values.size
  claim if result { are_always_multiples(values, factors) }

  aligned = scans.count(values.size, at => is_aligned(values[at], factors[at]))
  prove aligned == range_list(0, values.size).count(at => is_aligned_at(values, factors, at))
  proof all_are_counted(values, factors, values.size)
  aligned == values.size
}

inline fn is_aligned(value: Int, factor: Int) -> Bool {
  claim result == (is_a_power(factor) and value % factor == 0)

  proof if is_a_power(factor) { mask_gives_remainder(value, factor, factor.trailing_zeros()) }
  is_power(factor) & (value & (factor -% 1) == 0)
}

simd fn count_evidence(values: [Int], factors: [Int]) -> Int {
  require factors.size == values.size
  proved require are_always_multiples(values, factors)
  claim result == evidence(values, factors, values.size)

  scans.count(
    values.size,
    at => (factors[at] > 1) & (values[at] != 0) & (values[at] != factors[at]),
  )
}
