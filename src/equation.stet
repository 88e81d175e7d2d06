// A linear equation over words, which is checked without any wrapping or rounding.
import ./batch { Batch }
import ./observation { Call, Layout }
import ./scans { Extremes }

pub data Term { coefficient: Int, word: Size }

// The terms add up to the constant.
pub data Equation { terms: List<Term>, constant: i128 }

// A claim's arithmetic is on whole numbers of any size.
pub spec fn Equation.is_true_of(self, words: [Int]) -> Bool { total(@terms, words) == @constant }

pub spec fn total(terms: [Term], words: [Int]) -> Int {
  terms.sum(term => term.coefficient * (words.get(term.word) else 0))
}

const low_bits: i128 = (1 << 64) - 1

// A product always fits in an i128, but a sum of several may not. So the high and low halves are
// added up separately.
pub fn Equation.holds(self, words: [Int]) -> Bool {
  claim result == @is_true_of(words)

  var high = -(@constant >> 64), low = -(@constant & low_bits)
  for at, term in @terms {
    invariant high * (1 << 64) + low == total(@terms[..at], words) - @constant

    product = i128(term.coefficient) * words[term.word]
    high += product >> 64
    low += product & low_bits
  }

  (low & low_bits) == 0 and high + (low >> 64) == 0
}

pub spec fn lies_within(call: Call, extremes: [Extremes]) -> Bool {
  every word in 0..extremes.size { extremes[word].low <= call.word(word) <= extremes[word].high }
}

// A quick check of a whole batch, whose columns have these extremes. If it returns false, the
// equation may still hold, with numbers too large for the check.
pub fn Equation.surely_holds(self, calls: Batch, extremes: [Extremes]) -> Bool {
  claim every call in calls.history() {
    if result and lies_within(call, extremes) { @is_true_of(call.words) }
  }

  spec history = calls.history()
  (least, most) = @error_range(extremes) else return false
  if least == most { return least == 0 }

  // An error that's a multiple of 2^64 has to be 0, if it can't be as large as that.
  if least < -low_bits or most > low_bits { return false }
  var totals = List.filled(calls.calls, 0)
  for at, term in @terms {
    invariant every i in 0..totals.size {
      (totals[i] - total(@terms[..at], history[i].words)) % (1 << 64) == 0
    }

    values = calls.values(term.word)
    scans.add_multiples(edit totals, term.coefficient, values)
  }

  scans.count_between(totals, Int.wrap(@constant), Int.wrap(@constant)) == totals.size
}

// Limits on the sum of the terms less the constant, if they fit.
fn Equation.error_range(self, extremes: [Extremes]) -> (i128, i128)? {
  claim if result is some((least, most)) {
    every call: Call {
      if lies_within(call, extremes) { least <= total(@terms, call.words) - @constant <= most }
    }
  }

  var least = try i128(0).checked_sub(@constant), most = least
  for at, term in @terms {
    invariant every call: Call {
      if lies_within(call, extremes) {
        least <= total(@terms[..at], call.words) - @constant <= most
      }
    }

    Extremes { low, high } = extremes[term.word]
    (from_low, from_high) = (i128(term.coefficient) * low, i128(term.coefficient) * high)
    least = try least.checked_add(min(from_low, from_high))
    most = try most.checked_add(max(from_low, from_high))
  }

  (least, most)
}

// Solves for the last term's word, as in "2*mid == low + high - 1".
pub fn Equation.text(self, layout: Layout) -> Text {
  solved = @terms.last() else panic("an equation has a term")
  var right = ""
  for term in @terms[..@terms.size - 1] {
    add_part(edit right, term.coefficient > 0, product_text(term, layout))
  }

  if @constant != 0 or right.is_empty() {
    add_part(edit right, @constant < 0, "{@constant}".trim_prefix("-"))
  }

  "{if solved.coefficient < 0 { "-" } else { "" }}{product_text(solved, layout)} == {right}"
}

// Leaves out the sign.
fn product_text(term: Term, layout: Layout) -> Text {
  size = i128(term.coefficient).abs()
  name = layout.word_name(term.word)
  if size == 1 { name } else { "{size}*{name}" }
}

fn add_part(edit sum: Text, is_negative: Bool, part: Str) {
  if not sum.is_empty() {
    sum.add(if is_negative { " - " } else { " + " })
  } else if is_negative {
    sum.add("-")
  }

  sum.add(part)
}
