// Finds the linear equations that all of a function's calls satisfy, among any number of words.
//
// It keeps an equation for each word that the words before it determine. A call that breaks some of
// them costs just one: the first is dropped, and a multiple of it mends each of the others. So it
// does big arithmetic about once for each word, however many calls there are.
import big { Integer, Nat }
import ./batch { Batch }
import ./equation { Equation, Term }
import ./scans { Extremes }

// Says that the sum of each coefficient times its word is the constant. The last coefficient is
// positive, and no number divides them all.
data Row {
  coefficients: List<Integer>,
  constant: Integer,
  narrow: Equation?,  // the same, if its numbers fit
}

pub type LinearFit {
  rows: List<Row>? = none,          // none before the first call
  witnesses: List<List<Int>> = [],  // the calls that changed the rows, which alone would give them
}

pub fn LinearFit.new() -> LinearFit { LinearFit {} }

pub fn LinearFit.observe(edit self, words: [Int]) {
  some(rows) = edit @rows else {
    @rows = List.filled_by(words.size, word => Row.fixing(word, words[word]))
    @witnesses.push(copy words)
    return
  }

  first_broken = rows.find_where(row => not row.holds(words)) else return
  @witnesses.push(copy words)
  pivot = rows.remove(first_broken)
  pivot_error = pivot.error(words)
  for edit row in rows[first_broken..] {
    if not row.holds(words) { row = row.cancel(row.error(words), pivot, pivot_error) }
  }
}

pub fn LinearFit.observe_batch(edit self, calls: Batch, extremes: [Extremes]) {
  is_settled = @rows is some(rows)
    and rows.all(row => row.narrow is some(equation) and equation.surely_holds(calls, extremes))
  if is_settled { return }

  var words = List.filled(calls.width, 0)
  for call in 0..calls.calls {
    for word in 0..calls.width { words[word] = calls.column(word)[call] }
    @observe(words)
  }
}

// Takes in the calls that another has seen.
pub fn LinearFit.merge(edit self, take other: LinearFit) {
  // The one with more witnesses has less big arithmetic left to do.
  fewer = if other.witnesses.size > @witnesses.size { replace(edit self, other) } else { other }
  for words in fewer.witnesses { @observe(words) }
}

// Each equation's last term is a word that no other mentions. One with a coefficient of more than
// 64 bits isn't a simple relationship, and is left out.
pub fn LinearFit.equations(self) -> List<Equation> {
  some(rows) = @rows else return []
  rows.filter_map(row => row.narrow)
}

fn Row.fixing(word: Size, value: Int) -> Row {
  coefficients = List.filled_by(word + 1, at => Integer.from_int(Int(at == word)))
  Row(coefficients, Integer.from_int(value))
}

// Divides the equation by its common factor. The constant is a sum of the terms, so it has that
// too.
fn Row.new(multiples: [Integer], total: Integer) -> Row {
  var factor = Nat.zero()
  for multiple in multiples { factor = factor.gcd(multiple.magnitude) }
  divisor = Integer.from_sign_and_magnitude(multiples[multiples.size - 1].negative, factor)

  coefficients = multiples.map(multiple => divide(multiple, divisor))
  constant = divide(total, divisor)
  Row { coefficients, constant, narrow: narrowed(coefficients, constant) }
}

fn divide(number: Integer, divisor: Integer) -> Integer {
  division = number.div_rem_truncated(divisor) else panic("a row's last coefficient isn't 0")
  division.quotient
}

fn narrowed(coefficients: [Integer], constant: Integer) -> Equation? {
  var terms = List<Term>()
  for word, coefficient in coefficients {
    if not coefficient.is_zero() {
      terms.push(Term { coefficient: try coefficient.to_int(), word })
    }
  }

  Equation { terms, constant: try constant.to_i128() }
}

fn Row.holds(self, words: [Int]) -> Bool {
  if @narrow is some(equation) { equation.holds(words) } else { @error(words).is_zero() }
}

fn Row.error(self, words: [Int]) -> Integer {
  var total = @constant.neg()
  for word, coefficient in @coefficients { total = total.add(coefficient.mul_int(words[word])) }
  total
}

// Combines two rows so that their errors in one call cancel. The pivot is the shorter.
fn Row.cancel(self, error: Integer, pivot: Row, pivot_error: Integer) -> Row {
  var coefficients = @coefficients.map(coefficient => coefficient.mul(pivot_error))
  for word, coefficient in pivot.coefficients {
    coefficients[word] = coefficients[word].sub(coefficient.mul(error))
  }

  Row(coefficients, @constant.mul(pivot_error).sub(pivot.constant.mul(error)))
}
