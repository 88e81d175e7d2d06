fn proposed(values: [Int]) -> List<Fact> {
  var spread = Spread {}
  for value in values { spread.add(value) }
  spread.propose(:word(0))
}

expect proposed([]).is_empty()
expect proposed([7, 7]) == [:compare(:word(0), :equal, 7)]

test "a range comes with the weaker bounds that it implies" {
  expect proposed([200, 2, 3]) == [
    :compare(:word(0), :at_least, 2),
    :compare(:word(0), :at_least, 1),
    :compare(:word(0), :at_least, 0),
    :compare(:word(0), :at_most, 200),
    :compare(:word(0), :at_most, 255),
    :power_of_two(:word(0)),
  ]
}

test "the step is exact, even across the whole range of a word" {
  expect proposed([21, -3, 5]).has(:congruent(:word(0), 8, 5))
  expect proposed([Int.max_value(), Int.min_value(), Int.min_value() + 9])
    .has(:congruent(:word(0), 3, 1))
  expect not proposed([Int.max_value(), Int.min_value()]).any(fact => fact is :congruent(_, _, _))
}
