// The support that is printed for a fact about one word, which takes these values in turn.
fn support_of(fact: Fact, values: [Int], min_support: MinSupport) -> Int? {
  var sieve = Sieve([fact], min_support)
  for value in values { sieve.observe(Observation { words: [value], arrays: [] }) }
  sieve.findings().first()?.support
}

test "one counterexample drops a candidate for good, wherever it comes" {
  var values = List.filled(9, 4)
  expect support_of(:compare(:word(0), :at_least, 0), values, 1) == 9
  values[each(0..9)] = -1
  expect support_of(:compare(:word(0), :at_least, 0), values, 1) is none
}

test "a fact is withheld until it has enough support" {
  expect support_of(:compare(:word(0), :at_most, 7), [7, 1, 7, 2, 7], 3) == 3
  expect support_of(:compare(:word(0), :at_most, 7), [7, 1, 7, 2, 7], 4) is none
  expect support_of(:compare(:word(0), :at_most, 7), [], 1) is none
}

test "a remainder needs different values, beyond the two that fit it" {
  aligned = Fact.congruent(:word(0), 8, 0)
  expect support_of(aligned, [8, 16, 8, 16, 24, 24], 2) is none
  expect support_of(aligned, [8, 16, 8, 16, 24, 32], 2) == 6
  expect support_of(aligned, [8], Int.max_value()) is none
}
