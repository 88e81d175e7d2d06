import big { Integer }
import ./assembler
import ./batch

const layout = Layout(assembler.assemble("func f(a, b, c)\nend").functions[0].signature)

fn equation_of(coefficients: [Int], constant: i128) -> Equation {
  terms = List.filled_by(coefficients.size, word => Term { coefficient: coefficients[word], word })
  Equation { terms, constant }
}

expect equation_of([-1, -1, 2], -1).text(layout) == "2*c == a + b - 1"
expect equation_of([1, 1], 10).text(layout) == "b == -a + 10"
expect equation_of([Int.min_value(), 3, -1], 0).text(layout) == "-c == 9223372036854775808*a - 3*b"
expect equation_of([1], 0).text(layout) == "a == 0"

test "a sum that only wraps around to the constant doesn't hold" {
  expect not equation_of([-1, 1], 1).holds([Int.max_value(), Int.min_value()])

  // These four products add up to 2^128.
  lowest = [Int.min_value(); 4]
  expect not equation_of(lowest, 0).holds(lowest)
  extremes = [Extremes { low: lowest[0], high: lowest[0] }; 4]
  expect not equation_of(lowest, 0).surely_holds(batch.of([lowest]), extremes)
}

test "agrees with big integers" (pairs: List<(Int, Int)>, error: i8) {
  var total = Integer.from_int(0)
  for (coefficient, value) in pairs {
    total = total.add(Integer.from_int(coefficient).mul_int(value))
  }

  constant = total.add(Integer.from_int(error).shl(each(0, 64))).to_i128()

  equation = equation_of(pairs.map(pair => pair.0), constant else 0)
  is_true = if constant is not none { error == 0 } else { total.is_zero() }
  expect equation.holds(pairs.map(pair => pair.1)) == is_true
}
