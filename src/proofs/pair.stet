// The parts of a verdict, and how verdicts on two lists of calls combine.
part of pair

pub spec fn spent() -> Verdict {
  Verdict { less: true, equal: false, greater: true, first_multiple: none, second_multiple: none }
}

pub spec fn Verdict.flipped(self) -> Verdict {
  Verdict {
    less: @greater,
    equal: @equal,
    greater: @less,
    first_multiple: @second_multiple,
    second_multiple: @first_multiple,
  }
}

pub spec fn Verdict.joined(self, other: Verdict) -> Verdict {
  (less, greater) = (@less or other.less, @greater or other.greater)
  Verdict {
    less,
    equal: (@equal or other.equal) and not (less and greater),
    greater,
    first_multiple: total_support(@first_multiple, other.first_multiple),
    second_multiple: total_support(@second_multiple, other.second_multiple),
  }
}

pub spec fn total_support(first: Int?, second: Int?) -> Int? {
  if first is some(a) and second is some(b) { a + b } else { none }
}

pub spec fn is_ever_below(firsts: [Int], seconds: [Int]) -> Bool {
  any at in 0..min(firsts.size, seconds.size) { firsts[at] < seconds[at] }
}

pub spec fn is_ever_equal(firsts: [Int], seconds: [Int]) -> Bool {
  any at in 0..min(firsts.size, seconds.size) { firsts[at] == seconds[at] }
}

pub spec fn are_always_multiples(values: [Int], factors: [Int]) -> Bool {
  every at in 0..min(values.size, factors.size) { is_multiple(values[at], factors[at]) }
}

pub spec fn is_multiple(value: Int, factor: Int) -> Bool { factor > 0 and value % factor == 0 }

// How many of the first `count` calls put a multiple to the test.
pub spec fn evidence(values: [Int], factors: [Int], count: Int) -> Int {
  claim result
    == range_list(0, max(count, 0)).count(at => is_evidence(item(values, at), item(factors, at)))
  claim if (every at in 0..count { not is_evidence(item(values, at), item(factors, at)) }) {
    result == 0
  }

  if count <= 0 { return 0 }
  evidence(values, factors, count - 1)
    + Int(is_evidence(item(values, count - 1), item(factors, count - 1)))
}

spec fn is_evidence(value: Int, factor: Int) -> Bool {
  factor > 1 and value != 0 and value != factor
}

pub spec fn multiple_support(values: [Int], factors: [Int]) -> Int? {
  if are_always_multiples(values, factors) { evidence(values, factors, values.size) } else { none }
}

proof fn mask_gives_remainder(value: Int, factor: Int, twos: Int) {
  require 0 <= twos < 63, factor == 1 << twos
  claim (value & (factor - 1) == 0) == (value % factor == 0)
}

spec fn is_aligned_at(values: [Int], factors: [Int], at: Int) -> Bool {
  is_a_power(item(factors, at)) and is_multiple(item(values, at), item(factors, at))
}

proof fn all_are_counted(values: [Int], factors: [Int], count: Int) {
  require 0 <= count

  spec aligned = range_list(0, count).count(at => is_aligned_at(values, factors, at))
  claim aligned <= count,
    if aligned == count {
      every at in 0..count { is_aligned_at(values, factors, at) }
    }

  if count > 0 { all_are_counted(values, factors, count - 1) }
}

proof fn evidence_adds(a: [Int], b: [Int], more_a: [Int], more_b: [Int], count: Int) {
  require a.size == b.size, more_a.size == more_b.size, 0 <= count <= a.size + more_a.size
  claim evidence(a + more_a, b + more_b, count)
    == evidence(a, b, min(count, a.size)) + evidence(more_a, more_b, count - a.size)

  if count > 0 { evidence_adds(a, b, more_a, more_b, count - 1) }
}

proof fn parts_join(a: [Int], b: [Int], more_a: [Int], more_b: [Int]) {
  require a.size == b.size, more_a.size == more_b.size
  claim is_ever_below(a + more_a, b + more_b)
    == (is_ever_below(a, b) or is_ever_below(more_a, more_b))
  claim is_ever_equal(a + more_a, b + more_b)
    == (is_ever_equal(a, b) or is_ever_equal(more_a, more_b))
  claim multiple_support(a + more_a, b + more_b)
    == total_support(multiple_support(a, b), multiple_support(more_a, more_b))

  evidence_adds(a, b, more_a, more_b, a.size + more_a.size)
}

pub proof fn verdicts_join(a: [Int], b: [Int], more_a: [Int], more_b: [Int]) {
  require a.size == b.size, more_a.size == more_b.size
  claim verdict_on(a + more_a, b + more_b) == verdict_on(a, b).joined(verdict_on(more_a, more_b))

  parts_join(a, b, more_a, more_b)
}

pub proof fn verdicts_flip(a: [Int], b: [Int]) {
  claim verdict_on(b, a) == verdict_on(a, b).flipped()
}

pub proof fn verdict_on_equals(values: [Int], low: Int) {
  require (low > 0) == every value in values { value > 0 }
  claim verdict_on(values, values) == Pair.of_equals(values.size > 0, low).verdict()
}
