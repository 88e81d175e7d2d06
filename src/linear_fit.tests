import ./assembler
import ./batch
import ./observation { Layout }

const layout = Layout(assembler.assemble("func f(a, b, c, d)\nend").functions[0].signature)

fn fitted(calls: [[Int; 4]]) -> List<Equation> {
  var fit = LinearFit()
  for call in calls { fit.observe(call) }
  fit.equations()
}

fn texts(calls: [[Int; 4]]) -> List<Text> { fitted(calls).map(equation => equation.text(layout)) }

expect texts([]).is_empty()
expect texts([[1, 7, 3, 0], [3, 7, 4, -2]]) == ["b == 7", "2*c == a + 5", "d == -a + 1"]

test "a hidden formula is found, whatever else is seen" (
  weights: [i16; 3],
  constant: i32,
  more: List<[i32; 3]>,
) {
  var inputs: List<[i32; 3]> = more + [[0, 0, 0], [1, 0, 0], [0, 1, 0], [0, 0, 1]]
  calls = inputs.map(x => {
    total = Int(weights[0]) * x[0] + Int(weights[1]) * x[1] + Int(weights[2]) * x[2] + constant
    [Int(x[0]), Int(x[1]), Int(x[2]), total]
  })

  terms = List
    .filled_by(3, word => Term { coefficient: -Int(weights[word]), word })
    .filter(term => term.coefficient != 0)
  expect fitted(calls) == [Equation { terms: terms + [Term { coefficient: 1, word: 3 }], constant }]
}

test "each equation holds in every call, and their order makes no difference" (
  calls: List<[Int; 4]>,
) {
  equations = fitted(calls)
  expect equations.all(equation => calls.all(call => equation.holds(call)))
  expect fitted(calls.reversed()) == equations
}

test "a relation outlives steps whose coefficients are huge" {
  (low, high) = (Int.min_value(), Int.max_value())
  calls: List<[Int; 4]> = [
    [low, high, 5, -1],
    [high, low + 7, -high, 6],
    [3, high - 9, high, high - 6],
    [low, 0, 1, low],
  ]
  expect texts(calls) == ["d == a + b"]
}

fn simplest_texts(calls: [[Int; 4]]) -> List<Text> {
  var fit = LinearFit()
  for call in calls { fit.observe(call) }
  fit.simplified([0, 1, 2, 3]).equations().map(equation => equation.text(layout))
}

test "an equation that's too large to print doesn't hide a simpler one" {
  (low, high) = (Int.min_value(), Int.max_value())
  calls: List<[Int; 4]> = [[low, 7, 0, 1], [high, low, 5, 6], [3, high - 9, high - 1, high]]
  expect texts(calls).is_empty()
  expect simplest_texts(calls) == ["d == c + 1"]
}

// d is (x + y)*c + low, and also x*a + y*b plus a constant that's further from 0.
test "no equation stands in for a simplest one that's too large to print" {
  (x, y, low) = (1 << 62, (1 << 62) + 1, Int.min_value())
  calls: List<[Int; 4]> = [[5, 0, 0, low], [6, 1, 1, 1], [5 + y, -x, 0, low]]
  expect texts(calls) == ["d == {x}*a + {y}*b - {i128(7) * x}"]
  expect simplest_texts(calls).is_empty()
}

fn observe_as_batch(edit fit: LinearFit, calls: [[Int; 4]]) {
  if calls.is_empty() { return }
  whole = batch.of(calls)
  fit.observe_batch(whole, List.filled_by(4, word => scans.extremes(whole.column(word))))
}

test "batches and merging give the equations that single calls do" (
  inputs: List<(Int, Int)>,
  factor: Int,
  cut: u8,
) {
  calls = inputs.map(((a, b)) => [a, b, a *% factor, a +% b])
  (first, second) = (calls.first_items(cut % 8), calls[min(cut % 8, calls.size)..])
  var whole = LinearFit(), part = LinearFit(), other_part = LinearFit()
  observe_as_batch(edit whole, first)
  observe_as_batch(edit whole, second)
  observe_as_batch(edit part, first)
  observe_as_batch(edit other_part, second)
  part.merge(other_part)
  expect whole.equations() == fitted(calls) and part.equations() == fitted(calls)
}

test "a batch breaks an equation that holds in it only by wrapping" {
  var fit = LinearFit()
  observe_as_batch(edit fit, [[0, 0, 0, 0], [1, 4, 0, 0]])
  expect fit.equations().size == 3
  observe_as_batch(edit fit, [[2, 8, 0, 0], [1 << 62, 0, 0, 0]])
  expect fit.equations().size == 2
}
