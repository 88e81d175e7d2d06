import random { Rng }
import ./assembler
import ./batch
import ./observation { Observation }
import ./plain_survey { Survey }
import ./sieve { Sieve }

const layout = Layout(assembler.assemble("func f(a, b, c, d) -> r\nend").functions[0].signature)

fn sieved(proposals: [Fact], calls: [[Int; 5]], min_support: MinSupport) -> List<Finding> {
  var plain = Sieve(proposals, min_support)
  for words in calls { plain.observe(Observation { words, arrays: [] }) }
  plain.findings()
}

fn draw(edit rng: Rng, habit: Int, earlier: [Int]) -> Int {
  (first, last) = (earlier.first() else 6, earlier.last() else 6)
  match habit {
    0 => 4
    1 => rng.between(0, 2)
    2 => rng.between(1, 40)
    3 => 1 << rng.below(4)
    4 => first
    5 => last
    6 => last *% rng.between(-1, 3)
    7 => first +% last
    8 => last -% rng.below(2)
    else => Int.max_value() +% rng.between(-3, 1)
  }
}

// Each word keeps to a habit, and now and then takes up another, so that groups split late.
test "batches and merging give what the survey and the sieve do" (seed: Int) {
  var rng = random.new(seed), habits = List.filled_by(5, _ => rng.below(10))
  min_support = 1 + rng.below(4)
  var tallies = List.filled(3, WordTally(5, min_support)), calls = List<[Int; 5]>()
  for _ in 0..rng.below(6) {
    if rng.chance(0.4) { habits[rng.below(5)] = rng.below(10) }
    more = List.filled_by(1 + rng.below(20), _ => {
      var words = [0; 5]
      for at in 0..5 { words[at] = draw(edit rng, habits[at], words[..at]) }
      words
    })

    tallies[rng.below(3)].observe(batch.of(more))
    calls.append(more)
  }

  var tally = WordTally(5, min_support), survey = Survey(layout)
  for part in tallies { tally.merge(part) }
  for words in calls { survey.observe(Observation { words, arrays: [] }) }

  equations = tally.equations()
  withheld =
    tally.undecided(equations).filter(fact => sieved([fact], calls, min_support).is_empty())
  found = tally.findings(layout, equations)
    .filter(finding => finding.support >= min_support and not withheld.has(finding.fact))
  expect found == sieved(survey.propose(), calls, min_support)
}

test "an equation is undecided only if its words have few numbers, which combine in many ways" {
  (range, undecided_count) = each((2, 0), (3, 1), (9, 0))
  var tally = WordTally(3, 5)
  tally.observe(batch.of(List.filled_by(81, at => {
    (a, b) = (at % range, at / 9 % range)
    [a, b, a + b]
  })))

  expect tally.undecided(tally.equations()).size == undecided_count
}
