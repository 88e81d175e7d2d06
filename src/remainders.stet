// Remainders and common divisors, across the whole range of a word.

// Modulo 0 a number is itself, so that a step of 0 means that all the numbers are equal.
pub spec fn residue(value: Int, modulus: Int) -> Int {
  opaque
  if modulus <= 0 { value } else { (value % modulus + modulus) % modulus }
}

pub spec fn divides(divisor: Int, value: Int) -> Bool {
  opaque
  if divisor <= 0 { value == 0 } else { value % divisor == 0 }
}

pub proof fn multiple_divides(divisor: Int, times: Int, value: Int) {
  require divisor >= 0, value == times * divisor
  claim divides(divisor, value)
}

pub proof fn difference_divides(first: Int, second: Int, modulus: Int) {
  require modulus >= 0
  claim divides(modulus, first - second) == (residue(first, modulus) == residue(second, modulus))
}

pub proof fn divides_itself(value: Int) {
  require value >= 0
  claim divides(value, value),
    divides(value, 0),
    divides(1, value),
    divides(0, value) == (value == 0)
  claim every divisor: u64 {
    if divides(divisor, value) and value > 0 { 0 < divisor <= value }
  }
}

// Numbers that are alike modulo a step are alike modulo each divisor of it.
pub proof fn alike_modulo_divisor(first: Int, second: Int, step: Int, divisor: Int) {
  require step >= 0,
    divisor >= 0,
    divides(divisor, step),
    residue(first, step) == residue(second, step)
  claim residue(first, divisor) == residue(second, divisor)
}

// Two words can be further apart than an Int can say.
pub inline fn distance(first: Int, second: Int) -> u64 {
  claim result == max(first, second) - min(first, second)
  claim every modulus: u64 {
    divides(modulus, result) == (residue(first, modulus) == residue(second, modulus))
  } by {
    difference_divides(max(first, second), min(first, second), modulus)
  }

  u64.wrap(max(first, second) -% min(first, second))
}

// The greatest common divisor, with a shortcut for the usual cases.
pub inline fn common_step(step: u64, gap: u64) -> u64 {
  claim every divisor: u64 {
    divides(divisor, result) == (divides(divisor, step) and divides(divisor, gap))
  }

  if step == 1 or gap == 0 or (step != 0 and gap % step == 0) { step } else { gcd(step, gap) }
}

// The library doesn't claim what its own divides.
fn gcd(first: u64, second: u64) -> u64 {
  claim every divisor: u64 {
    divides(divisor, result) == (divides(divisor, first) and divides(divisor, second))
  }

  var a = first, b = second
  while b != 0 {
    invariant every divisor: u64 {
      (divides(divisor, a) and divides(divisor, b))
        == (divides(divisor, first) and divides(divisor, second))
    }

    prove every divisor: u64 {
      if divides(divisor, b) { divides(divisor, a) == divides(divisor, a % b) }
    }

    (a, b) = (b, a % b)
  }

  a
}
