// The range of the numbers that one value has taken, and the step between them.
import ./facts { Fact, Modulus, Subject }

pub type Spread {
  low: Int = Int.max_value(),
  high: Int = Int.min_value(),
  step: u64 = 0,  // the greatest common divisor of their differences
}

pub fn Spread.new() -> Spread { Spread {} }
pub fn Spread.is_empty(self) -> Bool { @low > @high }
pub fn Spread.varies(self) -> Bool { @low < @high }

pub fn Spread.add(edit self, value: Int) {
  if @step != 1 and not @is_empty() { @step = gcd(u64((i128(value) - @low).abs()), @step) }
  @low = min(@low, value)
  @high = max(@high, value)
}

// Two words can be further apart than Int.gcd allows.
fn gcd(first: u64, second: u64) -> u64 {
  var a = first, b = second
  while b != 0 { (a, b) = (b, a % b) }
  a
}

// Proposes weak bounds beside the tight ones, since a tight one may not get enough support.
pub fn Spread.propose(self, subject: Subject) -> List<Fact> {
  if @is_empty() { return [] }
  if not @varies() { return [:compare(subject, :equal, @low)] }

  var proposals = List<Fact>()
  for limit in [@low, 1, 0] {
    if limit <= @low {
      _ = proposals.push_unique(:compare(subject, :at_least, limit))
    }
  }

  for limit in [@high, -1, 0] {
    if limit >= @high {
      _ = proposals.push_unique(:compare(subject, :at_most, limit))
    }
  }

  if facts.width_limits.first_where(limit => limit >= @high) is some(limit) and @high > limit / 2 {
    _ = proposals.push_unique(:compare(subject, :at_most, limit))
  }

  if @low < 0 < @high { proposals.push(:compare(subject, :not_equal, 0)) }
  if @low >= 1 { proposals.push(:power_of_two(subject)) }

  // A step that doesn't fit in an Int has room for only two values, which is never enough support.
  if Int.of(@step) is some(step) and Modulus.of(step) is some(modulus) {
    proposals.push(:congruent(subject, modulus, @low.floor_mod(modulus)))
  }

  proposals
}
