// Linear relations among words, with numbers of any size. Only claims use these.
import ./equation { Equation }
import ./observation { Call }

// Says that the sum of each coefficient times its word is the constant.
pub spec data Relation { coefficients: [Int], constant: Int }

pub spec fn item(numbers: [Int], at: Int) -> Int { numbers.get(at) else 0 }

// The sum of the first `count` products.
pub spec fn dot(first: [Int], second: [Int], count: Int) -> Int {
  if count <= 0 { return 0 }
  dot(first, second, count - 1) + item(first, count - 1) * item(second, count - 1)
}

pub spec fn Relation.error(self, words: [Int]) -> Int {
  opaque
  dot(@coefficients, words, @coefficients.size) - @constant
}

pub spec fn Relation.holds(self, words: [Int]) -> Bool { @error(words) == 0 }

pub spec fn Relation.always_held(self, history: [Call]) -> Bool {
  every call in history { @holds(call.words) }
}

// Whether the two are true of the same calls.
pub spec fn says(equation: Equation, relation: Relation) -> Bool {
  every call: Call { agree_on(equation, relation, call) }
}

pub spec fn agree_on(equation: Equation, relation: Relation, call: Call) -> Bool {
  equation.is_true_of(call.words) == relation.holds(call.words)
}

pub proof fn dot_with_zeros(first: [Int], second: [Int], from: Int, to: Int) {
  require 0 <= from <= to, every at in from..to { item(first, at) == 0 }
  claim dot(first, second, to) == dot(first, second, from)

  if from < to { dot_with_zeros(first, second, from, to - 1) }
}

proof fn dot_of_difference(
  mixed: [Int],
  p: Int,
  a: [Int],
  q: Int,
  b: [Int],
  words: [Int],
  count: Int,
) {
  require every at in 0..count { item(mixed, at) == p * item(a, at) - q * item(b, at) }
  claim dot(mixed, words, count) == p * dot(a, words, count) - q * dot(b, words, count)

  if count > 0 { dot_of_difference(mixed, p, a, q, b, words, count - 1) }
}

// If one relation is p times a second less q times a third, so is its error.
pub proof fn subtracting(mixed: Relation, p: Int, a: Relation, q: Int, b: Relation, words: [Int]) {
  spec size = mixed.coefficients.size

  require a.coefficients.size == size, b.coefficients.size <= size
  require every at in 0..size {
    item(mixed.coefficients, at) == p * item(a.coefficients, at) - q * item(b.coefficients, at)
  }

  require mixed.constant == p * a.constant - q * b.constant

  claim mixed.error(words) == p * a.error(words) - q * b.error(words)

  dot_of_difference(mixed.coefficients, p, a.coefficients, q, b.coefficients, words, size)
  dot_with_zeros(b.coefficients, words, b.coefficients.size, size)
}

pub proof fn scaling(large: Relation, factor: Int, small: Relation, words: [Int]) {
  require factor != 0, large.coefficients.size == small.coefficients.size
  require every at in 0..large.coefficients.size {
    large.coefficients[at] == factor * small.coefficients[at]
  }

  require large.constant == factor * small.constant
  claim large.holds(words) == small.holds(words)

  subtracting(large, factor, small, 0, small, words)
}

// The words of three calls, in the proportions p, q and 1 - p - q.
pub spec fn blend(p: Int, a: [Int], q: Int, b: [Int], c: [Int]) -> [Int] {
  opaque

  claim result.size == a.size
  claim every at in 0..a.size {
    result[at] == p * a[at] + q * item(b, at) + (1 - p - q) * item(c, at)
  }

  range_list(0, a.size).map(at => p * item(a, at) + q * item(b, at) + (1 - p - q) * item(c, at))
}

proof fn dot_with_blend(factors: [Int], p: Int, a: [Int], q: Int, b: [Int], c: [Int], count: Int) {
  require a.size == b.size, a.size == c.size
  claim dot(factors, blend(p, a, q, b, c), count)
    == p * dot(factors, a, count)
      + q * dot(factors, b, count)
      + (1 - p - q) * dot(factors, c, count)

  if count > 0 { dot_with_blend(factors, p, a, q, b, c, count - 1) }
}

pub proof fn blending(relation: Relation, p: Int, a: [Int], q: Int, b: [Int], c: [Int]) {
  require a.size == b.size, a.size == c.size, relation.holds(c)
  claim relation.error(blend(p, a, q, b, c)) == p * relation.error(a) + q * relation.error(b)

  dot_with_blend(relation.coefficients, p, a, q, b, c, relation.coefficients.size)
}
