// Chooses among the equations that give one word from earlier ones, by the rule in README.md.
//
// An equation is a sum of multiples of words that's the same in every call. They're found by
// Gaussian elimination, which starts from the word and takes in one earlier word at each level.
import big { Integer, Nat }

const max_earlier_words = 3

pub data Multiple { coefficient: Integer, word: Size }

// `weight` and `constant` are in lowest terms, and have no signs.
data Candidate { terms: List<Multiple>, weight: Nat, constant: Nat }

// `changes` has how far the sum moved from the first call, in each of the others. The sums at one
// level of the search have the same words, apart from their last.
data Sum { terms: List<Multiple>, changes: List<Integer> }

// `fitted` has the coefficients of an equation that gives its last word. Returns the terms of the
// simplest one for that word, in order, though perhaps with a common factor. `calls` can be just
// a few, so long as an equation that holds in those holds in all.
pub fn choose(fitted: [Integer], leaders: [Size], calls: [List<Int>]) -> List<Multiple> {
  terms = List.filled_by(fitted.size, word => Multiple { coefficient: fitted[word], word })
  var best = Candidate(terms, calls[0])
  word = fitted.size - 1
  earlier = leaders.filter(other => other < word).map(other => Sum(other, calls))
  search(edit best, Sum(word, calls), earlier, calls[0])
  take best.terms
}

// Tries each equation that has the pivot's words, and more from the others.
fn search(edit best: Candidate, pivot: Sum, others: [Sum], first_call: [Int]) {
  call = pivot.changes.find_where(each => not each.is_zero()) else panic("a pivot varies")
  var varying = List<Sum>()
  for other in others {
    if pivot.terms.size == max_earlier_words and not other.moves_with(pivot, call) { continue }
    sum = other.cancel(pivot, call)
    if sum.changes.any(each => not each.is_zero()) {
      varying.push(sum)
    } else if not sum.terms[0].coefficient.is_zero() {
      // Otherwise it's an equation among just the earlier words.
      candidate = Candidate(sum.terms[1..] + sum.terms[..1], first_call)
      if candidate.is_simpler_than(best) { best = candidate }
    }
  }

  for at, sum in varying { search(edit best, sum, varying[at + 1..], first_call) }
}

fn Sum.new(word: Size, calls: [List<Int>]) -> Sum {
  Sum {
    terms: [Multiple { coefficient: Integer.from_int(1), word }],
    changes: calls[1..].map(words => Integer.from_int(words[word]).sub_int(calls[0][word])),
  }
}

// Whether cancelling it in one call would cancel it in all. Most sums fail at the first other call.
fn Sum.moves_with(self, pivot: Sum, call: Size) -> Bool {
  for at, change in @changes {
    if at != call and change.mul(pivot.changes[call]) != pivot.changes[at].mul(@changes[call]) {
      return false
    }
  }

  true
}

// Combines it with the pivot, so that their changes in one call cancel.
fn Sum.cancel(self, pivot: Sum, call: Size) -> Sum {
  (scale, share, last) = (pivot.changes[call], @changes[call].neg(), @terms.size - 1)
  var terms = pivot.terms.map(term => term.times(share))
  for at in 0..last {
    terms[at].coefficient = terms[at].coefficient.add(@terms[at].coefficient.mul(scale))
  }

  terms.push(@terms[last].times(scale))
  changes = List.filled_by(@changes.size, at => {
    @changes[at].mul(scale).add(pivot.changes[at].mul(share))
  })

  Sum { terms, changes }
}

fn Multiple.times(self, factor: Integer) -> Multiple {
  Multiple { coefficient: @coefficient.mul(factor), word: @word }
}

fn Candidate.new(terms: [Multiple], call: [Int]) -> Candidate {
  var factor = Nat.zero(), weight = Nat.zero(), total = Integer.from_int(0)
  for Multiple { coefficient, word } in terms {
    factor = factor.gcd(coefficient.magnitude)
    weight = weight.add(coefficient.magnitude)
    total = total.add(coefficient.mul_int(call[word]))
  }

  Candidate {
    terms: terms.filter(term => not term.coefficient.is_zero()),
    weight: quotient(weight, factor),
    constant: quotient(total.magnitude, factor),
  }
}

fn quotient(number: Nat, factor: Nat) -> Nat {
  number.div_rem(factor)?.quotient else panic("an equation has a term")
}

fn Candidate.is_simpler_than(self, other: Candidate) -> Bool {
  if @weight != other.weight { return @weight.compare(other.weight) < 0 }
  if @constant != other.constant { return @constant.compare(other.constant) < 0 }
  @terms.map(term => term.word) < other.terms.map(term => term.word)
}
