// Tests whether one number divides many others without dividing, which vectors can't do.
//
// Multiplying by the inverse of an odd number, modulo 2^64, takes its multiples to their quotients,
// and so takes everything else to larger numbers.
import ./remainders

spec fn word_size() -> Int { 1 << 64 }

// The number is `odd` times a power of two, which is `low_bits` + 1.
pub type Divisor { pub readonly number: u64, odd: u64, low_bits: u64, inverse: u64, largest: u64 }
  claim @odd > 0, @number == @odd * (@low_bits + 1)
  claim any twos in 0..64 { @low_bits + 1 == 1 << twos }
  claim (@odd * @inverse) % word_size() == 1, @largest == (word_size() - 1) / @odd

pub inline fn Divisor.new(number: u64) -> Divisor {
  require number > 0
  claim result.number == number

  twos = number.trailing_zeros()
  (odd, low_bits) = (number >> twos, (u64(1) << twos) - 1)
  prove twos < 64 and odd % 2 == 1 and number & low_bits == 0
  prove number == odd * (1 << twos) by { cases twos }
  Divisor { number, odd, low_bits, inverse: inverse_of(odd), largest: u64.max_value() / odd }
}

// Each round doubles the bits that are right.
inline fn inverse_of(odd: u64) -> u64 {
  proved require odd % 2 == 1
  claim (odd * result) % word_size() == 1

  var inverse = odd
  for round in 0..5 {
    // Two bits are right at the start.
    invariant (odd * inverse) % (1 << (2 << round)) == 1

    proof doubles_bits(odd, inverse, round)
    inverse *%= 2 -% odd *% inverse
  }

  inverse
}

proof fn doubles_bits(odd: u64, inverse: u64, round: Int) {
  require 0 <= round < 5, (odd * inverse) % (1 << (2 << round)) == 1
  claim (odd * (inverse *% (2 -% odd *% inverse))) % (1 << (4 << round)) == 1

  product = odd * inverse
  factor = 2 -% odd *% inverse
  next = inverse *% factor
  half = 1 << (2 << round)
  (a, b, error) =
    ((factor - 2 + product) / word_size(), (inverse * factor) / word_size(), product / half)
  prove factor == 2 - product + a * word_size()
  prove odd * next == product * factor - odd * b * word_size()
  prove product * factor == 1 - error * error * (half * half) + product * a * word_size()
}

pub inline fn Divisor.divides(self, value: u64) -> Bool {
  claim result == remainders.divides(@number, value)

  proof {
    prove every twos in 0..64 {
      if @low_bits + 1 == 1 << twos {
        value & @low_bits == value % (@low_bits + 1) and word_size() % (@low_bits + 1) == 0
      }
    }

    test_is_exact(value, @odd, @low_bits + 1, @inverse, value *% @inverse)
  }

  (value & @low_bits == 0) & (value *% @inverse <= @largest)
}

proof fn test_is_exact(value: Int, odd: Int, power: Int, inverse: Int, quotient: Int) {
  require 0 <= value < word_size(), 0 < odd, 0 < power, 0 <= inverse, word_size() % power == 0
  require (odd * inverse) % word_size() == 1, quotient == (value * inverse) % word_size()
  claim (value % (odd * power) == 0) == (value % power == 0 and quotient <= (word_size() - 1) / odd)

  (wraps, more) = ((odd * inverse) / word_size(), (value * inverse) / word_size())
  if value % (odd * power) == 0 {
    times = value / (odd * power)
    prove value * inverse == times * power * wraps * word_size() + times * power
  } else if value % power == 0 and quotient <= (word_size() - 1) / odd {
    prove quotient * odd == value + (value * wraps - more * odd) * word_size()
    prove quotient * odd == value

    // The power of two divides the value and 2^64, so it divides the quotient too.
    prove quotient == (value / power * inverse - more * (word_size() / power)) * power
  }
}
