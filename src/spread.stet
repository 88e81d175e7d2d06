// The numbers that one value has taken, in just enough detail to say which facts about it held in
// every call, and what support each has.
import ./digest { Digest, is_power }
import ./facts { Fact, Modulus, Subject }
import ./remainders { common_step, distance }
import ./scans
import ./sieve { Finding, MinSupport }

pub type Spread {
  pub readonly low: Int = Int.max_value(),
  pub readonly high: Int = Int.min_value(),
  step: u64 = 0,  // the greatest common divisor of their differences
  has_zero: Bool = false,
  is_all_powers: Bool = true,

  // Each of these counts calls. When a limit moves, its count starts again, since no earlier call
  // can have come up to it.
  pub readonly calls: Int = 0,  // that had a number at all
  at_low: Int = 0,
  at_high: Int = 0,
  near_width: Int = 0,  // in the top half of the narrowest width that holds `high`
  near_zero: Int = 0,

  different: Set<Int> = Set(),  // the numbers themselves, until there are `wanted` of them
  wanted: i128,
}

// It counts enough different numbers for a fact that's fitted from `cases_to_fit` of them.
pub fn Spread.new(cases_to_fit: Size, min_support: MinSupport) -> Spread {
  Spread { wanted: i128(max(cases_to_fit, 2)) + min_support }
}

pub fn Spread.is_empty(self) -> Bool { @low > @high }
pub fn Spread.varies(self) -> Bool { @low < @high }

fn width_for(high: Int) -> Int? {
  for limit in facts.width_limits {
    if limit >= high { return limit }
  }

  none
}

// Makes room for new numbers from `low` to `high`, which include those two.
fn Spread.widen(edit self, low: Int, high: Int) {
  if not @is_empty() { @step = common_step(@step, distance(@low, low)) }
  @step = common_step(@step, distance(low, high))
  if low < @low { (@low, @at_low) = (low, 0) }
  if high > @high {
    if width_for(high) != width_for(@high) { @near_width = 0 }
    (@high, @at_high) = (high, 0)
  }
}

// Takes a word from each of several calls. `low` and `high` are the least and the greatest.
pub fn Spread.add_words(edit self, words: [Int], low: Int, high: Int) {
  require not words.is_empty()

  @widen(low, high)
  @calls += words.size
  if low == @low { @at_low += scans.count_between(words, low, low) }
  if high == @high { @at_high += scans.count_between(words, high, high) }
  if width_for(@high) is some(limit) and high > limit / 2 {
    @near_width += scans.count_between(words, limit / 2 + 1, limit)
  }

  if not @has_zero and low <= 1 and high >= -1 {
    @has_zero = scans.has(words, 0)
    @near_zero += scans.count_between(words, -1, 1)
  }

  if @is_all_powers { @is_all_powers = are_powers(words) }
  if @step > 1 and low < high and not scans.are_in_step(words, low, @step) {
    for word in words { @step = common_step(@step, distance(low, word)) }
  }

  if @lacks_numbers() { @note_numbers(words) }
}

simd fn are_powers(words: [Int]) -> Bool {
  scans.count(words.size, at => is_power(words[at])) == words.size
}

// Takes one call's array. Then pass its items to `note_numbers`, if `needs_items`.
pub fn Spread.add_array(edit self, array: Digest) {
  if array.size == 0 { return }

  @widen(array.low, array.high)
  @step = common_step(@step, array.step)
  @has_zero |= array.has_zero
  @is_all_powers &= array.is_all_powers
  @calls += 1
  @at_low += Int(array.low == @low)
  @at_high += Int(array.high == @high)
  @near_width += Int(width_for(@high) is some(limit) and array.high > limit / 2)
  @near_zero += Int(array.has_unit)
}

// Of the facts about an array's items, only a remainder and a power of two need different numbers.
pub fn Spread.needs_items(self) -> Bool { (@step != 1 or @is_all_powers) and @lacks_numbers() }

// Whether it wants more different numbers, and the range has room for one that it hasn't seen.
fn Spread.lacks_numbers(self) -> Bool { @different.size < min(@wanted, @places()) }

// How many numbers in the range are in step.
fn Spread.places(self) -> i128 {
  if @is_empty() { 0 } else { i128(distance(@low, @high) / max(@step, 1)) + 1 }
}

// Up to this many, a vector pass for each known number is quicker than looking up each new one.
const few_numbers = 24

pub fn Spread.note_numbers(edit self, numbers: [Int]) {
  if @different.size <= few_numbers {
    var known = 0
    for number in @different { known += scans.count_between(numbers, number, number) }
    if known == numbers.size { return }
  }

  limit = min(@wanted, @places())
  for number in numbers {
    if @different.size >= limit { return }
    @different.add(number)
  }
}

// How many different numbers a word has been. It's exact for as long as more are wanted.
pub fn Spread.different_count(self) -> Int { @different.size }

// Takes in the calls that another has seen.
pub fn Spread.merge(edit self, other: Spread) {
  if other.is_empty() { return }

  @widen(other.low, other.high)
  @step = common_step(@step, other.step)
  @has_zero |= other.has_zero
  @is_all_powers &= other.is_all_powers
  @calls += other.calls
  if other.low == @low { @at_low += other.at_low }
  if other.high == @high { @at_high += other.at_high }
  if width_for(other.high) == width_for(@high) { @near_width += other.near_width }
  @near_zero += other.near_zero
  for number in other.different { @different.add(number) }
}

// The facts that held, apart from those that lack different cases. Their support may be too low.
pub fn Spread.findings(self, subject: Subject, min_support: MinSupport) -> List<Finding> {
  @propose(subject).filter_map(fact => {
    if @different.size < sieve.cases_needed(fact, min_support) { return none }
    Finding { fact, support: try @support(fact) }
  })
}

// Returns none if a proposal has met a counterexample.
fn Spread.support(self, proposal: Fact) -> Int? {
  match proposal {
    :compare(_, :at_least, limit) if limit is not 0 | 1 => @at_low
    :compare(_, :at_most, limit) if facts.width_limits.has(limit) => @near_width
    :compare(_, :at_most, limit) if limit is not 0 | -1 => @at_high
    :compare(_, :not_equal, _) => if @has_zero { none } else { @near_zero }
    :power_of_two(_) if not @is_all_powers => none
    else => @calls
  }
}

// Proposes weak bounds beside the tight ones, since a tight one may not get enough support.
fn Spread.propose(self, subject: Subject) -> List<Fact> {
  if @is_empty() { return [] }
  if not @varies() { return [:compare(subject, :equal, @low)] }

  var proposals = List<Fact>()
  for limit in [@low, 1, 0] {
    if limit <= @low {
      _ = proposals.push_unique(:compare(subject, :at_least, limit))
    }
  }

  for limit in [@high, -1, 0] {
    if limit >= @high {
      _ = proposals.push_unique(:compare(subject, :at_most, limit))
    }
  }

  if facts.width_limits.first_where(limit => limit >= @high) is some(limit) and @high > limit / 2 {
    _ = proposals.push_unique(:compare(subject, :at_most, limit))
  }

  if @low < 0 < @high { proposals.push(:compare(subject, :not_equal, 0)) }
  if @low >= 1 { proposals.push(:power_of_two(subject)) }

  // A step that doesn't fit in an Int has room for only two values, which is never enough support.
  if Int.of(@step) is some(step) and Modulus.of(step) is some(modulus) {
    proposals.push(:congruent(subject, modulus, @low.floor_mod(modulus)))
  }

  proposals
}
