// Finds the linear equations that all of a function's calls satisfy, among any number of words.
//
// It keeps an equation for each word that the words before it determine. A call that breaks some of
// them costs just one: the first is dropped, and a multiple of it mends each of the others. So it
// does big arithmetic about once for each word, however many calls there are.
import big { Integer, Nat }
import ./equation { Equation, Term }

// Says that the sum of each coefficient times its word is the constant. The last coefficient is
// positive, and no number divides them all.
data Row {
  coefficients: List<Integer>,
  constant: Integer,
  narrow: Equation?,  // the same, if its numbers fit
}

pub type LinearFit { rows: List<Row>? = none }  // none before the first call

pub fn LinearFit.new() -> LinearFit { LinearFit {} }

pub fn LinearFit.observe(edit self, words: [Int]) {
  some(rows) = edit @rows else {
    @rows = List.filled_by(words.size, word => Row.fixing(word, words[word]))
    return
  }

  first_broken = rows.find_where(row => not row.holds(words)) else return
  pivot = rows.remove(first_broken)
  pivot_error = pivot.error(words)
  for edit row in rows[first_broken..] {
    if not row.holds(words) { row = row.cancel(row.error(words), pivot, pivot_error) }
  }
}

// Each equation's last term is a word that no other mentions. One with a coefficient of more than
// 64 bits isn't a simple relationship, and is left out.
pub fn LinearFit.equations(self) -> List<Equation> {
  some(rows) = @rows else return []
  rows.filter_map(row => row.narrow)
}

fn Row.fixing(word: Size, value: Int) -> Row {
  coefficients = List.filled_by(word + 1, at => Integer.from_int(Int(at == word)))
  Row(coefficients, Integer.from_int(value))
}

// Divides the equation by its common factor. The constant is a sum of the terms, so it has that
// too.
fn Row.new(multiples: [Integer], total: Integer) -> Row {
  var factor = Nat.zero()
  for multiple in multiples { factor = factor.gcd(multiple.magnitude) }
  divisor = Integer.from_sign_and_magnitude(multiples[multiples.size - 1].negative, factor)

  coefficients = multiples.map(multiple => divide(multiple, divisor))
  constant = divide(total, divisor)
  Row { coefficients, constant, narrow: narrowed(coefficients, constant) }
}

fn divide(number: Integer, divisor: Integer) -> Integer {
  division = number.div_rem_truncated(divisor) else panic("a row's last coefficient isn't 0")
  division.quotient
}

fn narrowed(coefficients: [Integer], constant: Integer) -> Equation? {
  var terms = List<Term>()
  for word, coefficient in coefficients {
    if not coefficient.is_zero() {
      terms.push(Term { coefficient: try coefficient.to_int(), word })
    }
  }

  Equation { terms, constant: try constant.to_i128() }
}

fn Row.holds(self, words: [Int]) -> Bool {
  if @narrow is some(equation) { equation.holds(words) } else { @error(words).is_zero() }
}

fn Row.error(self, words: [Int]) -> Integer {
  var total = @constant.neg()
  for word, coefficient in @coefficients { total = total.add(coefficient.mul_int(words[word])) }
  total
}

// Combines two rows so that their errors in one call cancel. The pivot is the shorter.
fn Row.cancel(self, error: Integer, pivot: Row, pivot_error: Integer) -> Row {
  var coefficients = @coefficients.map(coefficient => coefficient.mul(pivot_error))
  for word, coefficient in pivot.coefficients {
    coefficients[word] = coefficients[word].sub(coefficient.mul(error))
  }

  Row(coefficients, @constant.mul(pivot_error).sub(pivot.constant.mul(error)))
}
