import ./assembler

// Its words are n, size(xs) and r, and its arrays are old(xs) and xs.
const layout = Layout(assembler.assemble("func f(n, xs[]) -> r\nend").functions[0].signature)

fn holds_of(fact: Fact, words: [Int], arrays: List<List<Int>> = []) -> Bool {
  fact.holds(Observation { words, arrays })
}

fn is_evidence(fact: Fact, words: [Int], arrays: List<List<Int>> = []) -> Bool {
  fact.is_supported_by(Observation { words, arrays })
}

test "a fact about an array's items needs all of them, and an empty array is no evidence" {
  positive = Fact.compare(:items(0), :at_least, 1)
  expect holds_of(positive, [], [[3, 1]]) and not holds_of(positive, [], [[3, 0]])
  expect holds_of(positive, [], [[]]) and not is_evidence(positive, [], [[]])
}

test "a remainder is never negative, and nor is a power of two" {
  expect holds_of(:congruent(:word(0), 8, 5), [-3])
  expect not holds_of(:power_of_two(:word(0)), [each(0, -2, 6, Int.min_value())])
  expect holds_of(:power_of_two(:word(0)), [each(1, 1 << 62)])
}

test "a limit other than a sign has to be approached" {
  expect is_evidence(:compare(:word(0), :at_least, each(0, 1)), [900])
  expect is_evidence(:compare(:word(0), :at_most, 937), [937])
  expect not is_evidence(:compare(:word(0), :at_most, 937), [936])
  expect is_evidence(:compare(:word(0), :at_most, 255), [128])
  expect not is_evidence(:compare(:word(0), :at_most, 255), [127])
  expect is_evidence(:compare(:word(0), :not_equal, 0), [each(-1, 1)])
  expect not is_evidence(:compare(:word(0), :not_equal, 0), [each(2, Int.min_value())])
}

test "a fact belongs to the first point that has its values" {
  expect Fact.compare(:word(1), :at_most, 9).text(layout) == "size(xs) <= 9"
  expect Fact.congruent(:word(2), 8, 0).text(layout) == "r mod 8 == 0"
  expect Fact.power_of_two(:items(each(0, 1))).text(layout) == "xs[*] is a power of two"
  expect Fact.power_of_two(each(Subject.word(1), Subject.items(0))).point(layout) == :entry
  expect Fact.power_of_two(each(Subject.word(2), Subject.items(1))).point(layout) == :exit
}

test "a multiple needs a positive factor, and the easy cases are no evidence" {
  aligned = Fact.multiple(0, 1)
  expect holds_of(aligned, [-16, 8]) and is_evidence(aligned, [-16, 8])
  expect not holds_of(aligned, each([12, 8], [0, 0], [Int.min_value(), -1]))
  expect not is_evidence(aligned, each([0, 8], [8, 8], [7, 1]))
}

test "an array from before the call is called old beside a value from after it" {
  expect Fact.relate(:items(0), :below, 0).text(layout) == "xs[*] < n"
  expect Fact.relate(:items(0), :below, 2).text(layout) == "old(xs)[*] < r"
}

test "each order" {
  (items, orders) = each(
    ([1, 2, 3], "++--"),
    ([1, 1, 2], "+---"),
    ([3, 2, 1], "--++"),
    ([2, 2, 1], "--+-"),
    ([1, 3, 2], "----"),
  )
  for at, order in Order.all {
    expect holds_of(:sorted(0, order), [], [copy items[..]]) == (orders[at] == '+')
  }
}

test "an array needs two different items to be evidence of an order" {
  expect is_evidence(:sorted(0, :ascending), [], [[1, 2]])
  expect not is_evidence(:sorted(0, :ascending), [], [List.filled(each(0..3), 7)])
}

test "a permutation keeps how many there are of each item" {
  expect holds_of(:permutation(0, 1), [], [[1, 2, 1], [2, 1, 1]])
  expect not holds_of(:permutation(0, 1), [], [[1, 2, 1], [2, 2, 1]])
  expect not holds_of(:permutation(0, 1), [], [[1, 1], [1]])
}

test "an item is at a place only if the array has that place" {
  fact = Fact.item_at(0, 0, 1)
  expect holds_of(fact, [1, 7], [[4, 7]]) and is_evidence(fact, [1, 7], [[4, 7]])
  expect not holds_of(fact, [each(0, -1, 2, Int.min_value(), Int.max_value()), 7], [[4, 7]])
  expect not holds_of(fact, [0, 0], [[]])
}

test "a fact about a place is on exit if its array, its index or its value is" {
  expect Fact.item_at(0, 0, 1).text(layout) == "xs[n] == size(xs)"
  expect Fact.item_at(0, 0, 1).point(layout) == :entry
  expect Fact.item_at(0, 2, 0).text(layout) == "old(xs)[r] == n"
  expect Fact.item_at(0, 0, 2).text(layout) == "old(xs)[n] == r"
  expect Fact.item_at(1, 0, 1).point(layout) == :exit
}
