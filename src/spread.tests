import ./observation { Observation }
import ./sieve { Sieve }

fn proposed(values: [Int]) -> List<Fact> {
  var spread = Spread(2, 1)
  for value in values { spread.add_words([value], value, value) }
  spread.propose(:word(0))
}

expect proposed([]).is_empty()
expect proposed([7, 7]) == [:compare(:word(0), :equal, 7)]

test "a range comes with the weaker bounds that it implies" {
  expect proposed([200, 2, 3]) == [
    :compare(:word(0), :at_least, 2),
    :compare(:word(0), :at_least, 1),
    :compare(:word(0), :at_least, 0),
    :compare(:word(0), :at_most, 200),
    :compare(:word(0), :at_most, 255),
    :power_of_two(:word(0)),
  ]
}

test "the step is exact, even across the whole range of a word" {
  expect proposed([21, -3, 5]).has(:congruent(:word(0), 8, 5))
  expect proposed([Int.max_value(), Int.min_value(), Int.min_value() + 9])
    .has(:congruent(:word(0), 3, 1))
  expect not proposed([Int.max_value(), Int.min_value()]).any(fact => fact is :congruent(_, _, _))
}

const palette: List<Int> = [8, 16, 64, 1, 200, 255, 256, 40_000, -1, 0, -8, Int.min_value(), 3]

// Each list is a batch of words, or else one call's array. The first `cut` go to another spread.
test "the findings are the sieve's" (lists: List<List<u8>>, cut: u8, colors: u8, support: u8) {
  (is_array, min_support) = (each(false, true), 1 + Int(support % 3))
  subject = if is_array { Subject.items(0) } else { Subject.word(0) }
  batches = lists.map(list => list.map(color => palette[color % (1 + colors % 13)]))

  var spreads = List.filled(2, Spread(2, min_support))
  for at, values in batches {
    edit spread = spreads[Int(at < cut % 4)]
    if is_array {
      spread.add_array(digest.plain_digest(values), proof_only(values))
      if spread.needs_items() { spread.note_numbers(values) }
    } else if not values.is_empty() {
      spread.add_words(values, try values.min(), try values.max())
    }
  }

  spreads[0].merge(spreads[1])
  var plain = Sieve(spreads[0].propose(subject), min_support)
  for values in batches {
    if is_array { plain.observe(Observation { words: [], arrays: [values] }) }
    if not is_array {
      for value in values { plain.observe(Observation { words: [value], arrays: [] }) }
    }
  }

  found = spreads[0].findings(subject, min_support)
  expect found.filter(finding => finding.support >= min_support) == plain.findings()
}
