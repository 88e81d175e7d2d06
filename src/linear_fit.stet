// Finds the linear equations that all of a tally's calls satisfy, among any number of words.
//
// It keeps an equation for each word that the words before it determine. A call that breaks some of
// them costs just one: the first is dropped, and a multiple of it mends each of the others. So it
// does big arithmetic about once for each word, however many calls there are.
import big { Integer, Nat }
import ./batch { Batch }
import ./equation { Equation, Term, lies_within }
import ./observation { Call }
import ./relations { Relation, agree_on, dot, item, says }
import ./scans { Extremes }
import ./simplest { Multiple }

part proofs/linear_fit

// Says that the sum of each coefficient times its word is the constant. The last coefficient is
// positive, and no number divides them all.
type Row {
  coefficients: List<Integer>,
  constant: Integer,
  narrow: Equation?,  // the same, if its numbers fit
}
  claim if @narrow is some(narrow) { says(narrow, relation_of(@coefficients, @constant)) }
  claim (@narrow is not none) == is_narrow(relation_of(@coefficients, @constant))

pub type LinearFit {
  rows: List<Row>? = none,          // none before the first call
  witnesses: List<List<Int>> = [],  // the calls that changed the rows, which alone would give them
}
  claim (@rows is none) == @witnesses.is_empty()
  claim if @rows is some(rows) { are_fitted(rows, @witnesses) }

// Whether the relation held in every call so far.
pub spec fn LinearFit.keeps(self, relation: Relation) -> Bool { holds_in_all(relation, @witnesses) }

// Whether it has seen a call with as many words as this one, and all of its rows can be printed.
pub spec fn LinearFit.is_narrow_for(self, call: Call) -> Bool {
  @rows is some(rows)
    and call.words.size == @witnesses[0].size
    and every row in rows { is_narrow(row.relation()) }
}

spec fn is_narrow(relation: Relation) -> Bool {
  -(1 << 127) <= relation.constant < 1 << 127
    and every each in relation.coefficients { -(1 << 63) <= each < 1 << 63 }
}

pub fn LinearFit.new() -> LinearFit {
  claim every relation: Relation { result.keeps(relation) }

  LinearFit {}
}

pub fn LinearFit.observe(edit self, words: [Int]) {
  require @witnesses.is_empty() or words.size == @witnesses[0].size
  claim every relation: Relation {
    @keeps(relation) == ((old self).keeps(relation) and relation.holds(words))
  }

  spec before = @witnesses
  some(rows) = edit @rows else {
    fixed = fixing_rows(words)
    @witnesses.push(copy words)
    proof first_fit(fixed, words, @witnesses)

    @rows = fixed
    return
  }

  first_broken = rows.find_where(row => not row.holds(words)) else {
    proof adds_nothing(rows, before, words)
    return
  }

  spec unmended = rows
  mend(edit rows, first_broken, words)
  @witnesses.push(copy words)
  proof {
    next_fit(unmended, rows, first_broken, before, words, @witnesses)
  }
}

fn fixing_rows(words: [Int]) -> List<Row> {
  claim result.size == words.size
  claim every word in 0..words.size { fixes(result[word], word, words[word]) }

  List.filled_by(words.size, word => Row.fixing(word, words[word]))
}

// Drops the first row that the call breaks, and cancels its error in the others.
fn mend(edit rows: List<Row>, first_broken: Size, words: [Int]) {
  require first_broken < rows.size
  proved require rows[first_broken].relation().error(words) != 0
  proved require every at in 0..first_broken { rows[at].relation().holds(words) }
  claim are_mended(rows, old rows, first_broken, words)

  pivot = rows.remove(first_broken)
  spec rest = rows
  pivot_error = pivot.error(words)
  prove every at in 0..rest.size {
    if rest[at].relation().holds(words) { is_mended(rest[at], rest[at], pivot, words) }
  }

  for at in first_broken..rows.size {
    if not rows[at].holds(words) { rows[at] = rows[at].cancel(pivot, pivot_error, words) }
  }
}

pub fn LinearFit.observe_batch(edit self, calls: Batch, extremes: [Extremes]) {
  require @witnesses.is_empty() or calls.width == @witnesses[0].size
  claim if every call in calls.history() { lies_within(call, extremes) } {
    every relation: Relation {
      @keeps(relation) == ((old self).keeps(relation) and relation.always_held(calls.history()))
    }
  }

  spec history = calls.history()
  if @rows is some(rows) and rows.all(row => row.surely_holds(calls, extremes)) {
    // A call that satisfies the rows satisfies every relation that has held.
    prove every call in history {
      if lies_within(call, extremes) { follows(call, @witnesses) }
    }

    return
  }

  var words = List.filled(calls.width, 0)
  for call in 0..calls.calls {
    invariant every relation: Relation {
      @keeps(relation)
        == ((old self).keeps(relation) and every i in 0..call { relation.holds(history[i].words) })
    }

    for word in 0..calls.width { words[word] = calls.values(word)[call] }

    prove words == history[call].words
    @observe(words)
  }
}

// Takes in the calls that another has seen.
pub fn LinearFit.merge(edit self, take other: LinearFit) {
  claim every relation: Relation {
    @keeps(relation) == ((old self).keeps(relation) and other.keeps(relation))
  }

  // The one with more witnesses has less big arithmetic left to do.
  fewer = if other.witnesses.size > @witnesses.size { replace(edit self, other) } else { other }
  spec more = self
  for at, words in fewer.witnesses {
    invariant every relation: Relation {
      @keeps(relation)
        == (more.keeps(relation) and every i in 0..at { relation.holds(fewer.witnesses[i]) })
    }

    @observe(words)
  }
}

// The same fit, with the simplest equation for each of the `leaders` in place of the earliest. They
// are the words that vary, and weren't always equal to an earlier one. Observe no more after this.
pub fn LinearFit.simplified(self, leaders: [Size]) -> LinearFit {
  claim every relation: Relation { result.keeps(relation) == @keeps(relation) }

  some(rows) = @rows else return self
  var chosen = List<Row>()
  for at, row in rows {
    // A row only borrows from those before it, so together they say what they did.
    invariant are_equivalent(chosen, rows[..at])

    simple = if leaders.has(row.word()) {
      row.restated(simplest.choose(row.coefficients, leaders, @witnesses), rows[..at])
    } else {
      row
    }

    chosen.push(simple)
  }

  proof equivalent_fit(chosen, rows, @witnesses)
  LinearFit { rows: chosen, witnesses: @witnesses }
}

// Each equation gives its last term's word. One with a coefficient of more than 64 bits isn't a
// simple relationship, and is left out.
pub fn LinearFit.equations(self) -> List<Equation> {
  claim every narrow in result {
    any relation: Relation { @keeps(relation) and says(narrow, relation) }
  }

  // Unless one was left out for its size, they imply every relation that held.
  claim every call: Call {
    if @is_narrow_for(call) and every narrow in result { narrow.is_true_of(call.words) } {
      every relation: Relation {
        if @keeps(relation) { relation.holds(call.words) }
      }
    }
  }

  some(rows) = @rows else return []
  found = rows.filter_map(row => row.narrow)
  prove every row in rows { @keeps(row.relation()) }

  found
}

fn Row.fixing(word: Size, value: Int) -> Row {
  claim fixes(result, word, value)

  coefficients = List.filled_by(word + 1, at => Integer.from_int(Int(at == word)))
  constant = Integer.from_int(value)
  prove every call: Call {
    relation_of(coefficients, constant).error(call.words) == call.word(word) - value
  } by {
    relations.dot_with_zeros(relation_of(coefficients, constant).coefficients, call.words, 0, word)
  }

  Row(coefficients, constant)
}

// Divides the equation by its common factor. The constant is a sum of the terms, so it has that
// too.
fn Row.new(multiples: [Integer], total: Integer) -> Row {
  claim every call: Call {
    result.relation().holds(call.words) == relation_of(multiples, total).holds(call.words)
  }

  var factor = Nat.zero()
  for multiple in multiples { factor = factor.gcd(multiple.magnitude) }
  divisor = Integer.from_sign_and_magnitude(multiples[multiples.size - 1].negative, factor)

  coefficients = multiples.map(multiple => divide(multiple, divisor))
  constant = divide(total, divisor)
  prove every call: Call {
    relation_of(coefficients, constant).holds(call.words)
      == relation_of(multiples, total).holds(call.words)
  } by {
    relations.scaling(
      relation_of(multiples, total),
      divisor.value(),
      relation_of(coefficients, constant),
      call.words,
    )
  }

  Row { coefficients, constant, narrow: narrowed(coefficients, constant) }
}

// The library's gcd isn't proved, so the remainder is checked.
fn divide(number: Integer, divisor: Integer) -> Integer {
  claim divisor.value() != 0, number.value() == divisor.value() * result.value()

  division = number.div_rem_truncated(divisor) else panic("a row's last coefficient isn't 0")
  if not division.remainder.is_zero() { panic("a common factor leaves no remainder") }
  division.quotient
}

fn narrowed(coefficients: [Integer], constant: Integer) -> Equation? {
  claim if result is some(narrow) { says(narrow, relation_of(coefficients, constant)) }
  claim (result is not none) == is_narrow(relation_of(coefficients, constant))

  spec relation = relation_of(coefficients, constant)
  var terms = List<Term>()
  for word, coefficient in coefficients {
    invariant every call: Call {
      equation.total(terms, call.words) == dot(relation.coefficients, call.words, word)
    }

    if not coefficient.is_zero() {
      terms.push(Term { coefficient: try coefficient.to_int(), word })
    }
  }

  Equation { terms, constant: try constant.to_i128() }
}

// The word that it gives.
fn Row.word(self) -> Size { @coefficients.size - 1 }

fn Row.holds(self, words: [Int]) -> Bool {
  claim result == @relation().holds(words)

  prove if @narrow is some(narrow) { agree_on(narrow, @relation(), Call { words }) }
  if @narrow is some(narrow) { narrow.holds(words) } else { @error(words).is_zero() }
}

fn Row.surely_holds(self, calls: Batch, extremes: [Extremes]) -> Bool {
  claim every call in calls.history() {
    if result and lies_within(call, extremes) { @relation().holds(call.words) }
  }

  @narrow is some(narrow) and narrow.surely_holds(calls, extremes)
}

fn Row.error(self, words: [Int]) -> Integer {
  claim result.value() == @relation().error(words)

  var total = @constant.neg()
  for word, coefficient in @coefficients {
    invariant total.value() == dot(@relation().coefficients, words, word) - @constant.value()

    total = total.add(coefficient.mul_int(words[word]))
  }

  total
}

// Combines two rows so that their errors in one call cancel. The pivot is the shorter.
fn Row.cancel(self, pivot: Row, pivot_error: Integer, words: [Int]) -> Row {
  require pivot.coefficients.size <= @coefficients.size
  proved require pivot_error.value() == pivot.relation().error(words)
  claim is_mended(result, self, pivot, words)

  @times_less(pivot_error, pivot, @error(words))
}

// Brings in each earlier row whose word is among the terms, in the proportion that they give it.
// The other words then have theirs too. Whatever the terms are, the result follows from the rows.
fn Row.restated(self, terms: [Multiple], earlier: [Row]) -> Row {
  claim can_replace(result, self, earlier)

  own = terms.last() else panic("an equation has a term")
  var row = copy self
  for term in terms {
    other = earlier.first_where(each => each.word() == term.word) else continue
    scale = own.coefficient.mul(other.coefficients[term.word])
    row = row.times_less(scale, other, term.coefficient.mul(row.coefficients[own.word]).neg())
  }

  row
}

// This row times `scale`, less the other times `share`.
fn Row.times_less(self, scale: Integer, other: Row, share: Integer) -> Row {
  require other.coefficients.size <= @coefficients.size, not scale.is_zero()
  claim every call: Call {
    result.relation().holds(call.words)
      == (scale.value() * @relation().error(call.words)
        == share.value() * other.relation().error(call.words))
  }

  coefficients = List.filled_by(@coefficients.size, word => {
    scaled = @coefficients[word].mul(scale)
    if other.coefficients.get(word) is some(each) { scaled.sub(each.mul(share)) } else { scaled }
  })

  constant = @constant.mul(scale).sub(other.constant.mul(share))
  spec mixed = relation_of(coefficients, constant)

  prove every call: Call {
    mixed.error(call.words)
      == scale.value() * @relation().error(call.words)
        - share.value() * other.relation().error(call.words)
  } by {
    relations.subtracting(
      mixed,
      scale.value(),
      @relation(),
      share.value(),
      other.relation(),
      call.words,
    )
  }

  Row(coefficients, constant)
}
