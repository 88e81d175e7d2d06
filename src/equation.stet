// A linear equation over words, which is checked without any wrapping or rounding.
import ./observation { Layout }

pub data Term { coefficient: Int, word: Size }

// The terms add up to the constant.
pub data Equation { terms: List<Term>, constant: i128 }

// A claim's arithmetic is on whole numbers of any size.
pub spec fn Equation.is_true_of(self, words: [Int]) -> Bool { total(@terms, words) == @constant }

spec fn total(terms: [Term], words: [Int]) -> Int {
  terms.sum(term => term.coefficient * (words.get(term.word) else 0))
}

const low_bits: i128 = (1 << 64) - 1

// A product always fits in an i128, but a sum of several may not. So the high and low halves are
// added up separately.
pub fn Equation.holds(self, words: [Int]) -> Bool {
  claim result == @is_true_of(words)

  var high = -(@constant >> 64), low = -(@constant & low_bits)
  for at, term in @terms {
    invariant high * (1 << 64) + low == total(@terms[..at], words) - @constant

    product = i128(term.coefficient) * words[term.word]
    high += product >> 64
    low += product & low_bits
  }

  (low & low_bits) == 0 and high + (low >> 64) == 0
}

// Solves for the last term's word, as in "2*mid == low + high - 1".
pub fn Equation.text(self, layout: Layout) -> Text {
  solved = @terms.last() else panic("an equation has a term")
  var right = ""
  for term in @terms[..@terms.size - 1] {
    add_part(edit right, term.coefficient > 0, product_text(term, layout))
  }

  if @constant != 0 or right.is_empty() {
    add_part(edit right, @constant < 0, "{@constant}".trim_prefix("-"))
  }

  "{if solved.coefficient < 0 { "-" } else { "" }}{product_text(solved, layout)} == {right}"
}

// Leaves out the sign.
fn product_text(term: Term, layout: Layout) -> Text {
  size = i128(term.coefficient).abs()
  name = layout.word_name(term.word)
  if size == 1 { name } else { "{size}*{name}" }
}

fn add_part(edit sum: Text, is_negative: Bool, part: Str) {
  if not sum.is_empty() {
    sum.add(if is_negative { " - " } else { " + " })
  } else if is_negative {
    sum.add("-")
  }

  sum.add(part)
}
