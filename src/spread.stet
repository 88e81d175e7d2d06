// The numbers that one value has taken, in just enough detail to say which facts about it held in
// every call, and what support each has.
import ./digest { Digest, are_alike, is_power, stays_alike }
import ./facts { Fact, Finding, Modulus, Subject, is_a_power }
import ./observation { Call }
import ./remainders { common_step, distance, divides, residue }
import ./rules { History, occurs, values_of }
import ./scans { Extremes }
import ./settings { MinSupport }

part proofs/spread

pub type Spread {
  pub readonly low: Int = Int.max_value(),
  pub readonly high: Int = Int.min_value(),
  step: u64 = 0,  // the greatest common divisor of their differences
  has_zero: Bool = false,
  is_all_powers: Bool = true,

  // Each of these counts calls. When a limit moves, its count starts again, since no earlier call
  // can have come up to it.
  pub readonly calls: Int = 0,  // that had a number at all
  at_low: Int = 0,
  at_high: Int = 0,
  near_width: Int = 0,  // in the top half of the narrowest width that holds `high`
  near_zero: Int = 0,

  // the numbers themselves, until there are `wanted` of them
  pub readonly different: Set<Int> = Set(),
  pub readonly wanted: i128,
  pub readonly seen: ProofOnly<List<List<Int>>> = proof_only([]),  // the numbers in each call
}

// Whether each field says the truth about the numbers in `seen`.
pub spec fn Spread.is_exact(self) -> Bool {
  opaque
  @is_counted() and @knows_all_but([])
}

// The same, but these numbers have yet to be noted.
pub spec fn Spread.awaits(self, numbers: [Int]) -> Bool {
  opaque
  @is_counted() and @knows_all_but(numbers) and every number in numbers { occurs(number, @seen) }
}

// It counts enough different numbers for a fact that's fitted from `cases_to_fit` of them.
pub fn Spread.new(cases_to_fit: Size, min_support: MinSupport) -> Spread {
  claim result.is_exact(),
    result.seen.is_empty(),
    result.wanted == max(cases_to_fit, 2) + min_support

  Spread { wanted: i128(max(cases_to_fit, 2)) + min_support }
}

pub fn Spread.is_empty(self) -> Bool { @low > @high }

pub fn Spread.varies(self) -> Bool {
  claim result == (@low < @high), if @is_exact() { result == rules.varies(@seen) }

  @low < @high
}

// What the public fields say.
pub proof fn fields_tell(spread: Spread) {
  require spread.is_exact()
  claim spread.calls == spread.seen.count(values => values.size > 0)
  claim (spread.low > 0) == every values in spread.seen, value in values { value > 0 }
}

fn width_for(high: Int) -> Int? {
  claim result == narrowest_width(high)

  for limit in facts.width_limits {
    if limit >= high { return limit }
  }

  none
}

// Makes room for new numbers from `low` to `high`, which include those two.
fn Spread.widen(edit self, low: Int, high: Int) {
  proved require @is_counted(), low <= high
  claim @has_counts(), @low == min(old @low, low), @high == max(old @high, high)
  claim every modulus: u64 {
    divides(modulus, @step)
      == (are_all_alike(@seen, low, modulus) and residue(low, modulus) == residue(high, modulus))
  }

  claim identical(self, Spread {
    ..old self,
    low: @low,
    high: @high,
    step: @step,
    at_low: @at_low,
    at_high: @at_high,
    near_width: @near_width,
  })

  spec before = self
  if not @is_empty() { @step = common_step(@step, distance(@low, low)) }
  @step = common_step(@step, distance(low, high))
  if low < @low { (@low, @at_low) = (low, 0) }
  if high > @high {
    if width_for(high) != width_for(@high) { @near_width = 0 }
    (@high, @at_high) = (high, 0)
  }

  proof counts_restart(before, self)
}

// Takes a word from each of several calls. `low` and `high` are the least and the greatest.
pub fn Spread.add_words(edit self, words: [Int], low: Int, high: Int) {
  require not words.is_empty()
  proved require @is_exact(), Extremes { low, high }.are_of(words)
  claim @is_exact(), @seen == old @seen + singles(words), @wanted == old @wanted

  spec before = self
  @widen(low, high)
  spec widened = self
  @count_words(words, low, high)
  @step = scans.step_with(@step, words, low, high)
  @seen = proof_only(@seen + singles(words))
  proof {
    words_as_calls(words, low, high)
    takes_in(before, widened, self, singles(words), low, high)
  }

  proof awaits_words(before, self, words)
  if @lacks_numbers() { @note_numbers(words) }
}

inline fn Spread.count_words(edit self, words: [Int], low: Int, high: Int) {
  proved require words.size > 0, Extremes { low, high }.are_of(words), @low <= low, high <= @high
  claim @adds_counts(old self, singles(words)), @step == old @step, @seen == old @seen
  claim identical(@different, old @different), @wanted == old @wanted

  proof words_as_calls(words, low, high)

  proof if narrowest_width(@high) is some(limit) { counts_singles(words, limit / 2 + 1, limit) }
  @calls += words.size
  if low == @low { @at_low += scans.count_between(words, low, low) }
  if high == @high { @at_high += scans.count_between(words, high, high) }
  if width_for(@high) is some(limit) and high > limit / 2 {
    @near_width += scans.count_between(words, limit / 2 + 1, limit)
  }

  if not @has_zero and low <= 1 and high >= -1 {
    @has_zero = scans.has(words, 0)
    @near_zero += scans.count_between(words, -1, 1)
  }

  if @is_all_powers { @is_all_powers = are_powers(words) }
}

simd fn are_powers(words: [Int]) -> Bool {
  claim result == every word in words { is_a_power(word) }

  powers = scans.count(words.size, at => is_power(words[at]))
  powers == words.size
}

// Takes the digest of one call's array. Then pass its items to `note_numbers`, if `needs_items`.
pub fn Spread.add_array(edit self, array: Digest, items: ProofOnly<List<Int>>) {
  proved require @is_exact(), array.describes(items)
  claim @awaits(items), @seen == old @seen + [items], @wanted == old @wanted
  claim if items.is_empty() { @is_exact() }

  spec before = self
  proof unfold before.is_exact()
  if array.size == 0 {
    @seen = proof_only(@seen + [items])
    proof ignores_blanks(before, self, [items])
    return
  }

  @widen(array.low, array.high)
  spec widened = self
  @step = common_step(@step, array.step)
  @has_zero |= array.has_zero
  @is_all_powers &= array.is_all_powers
  @calls += 1
  @at_low += Int(array.low == @low)
  @at_high += Int(array.high == @high)
  @near_width += Int(width_for(@high) is some(limit) and array.high > limit / 2)
  @near_zero += Int(array.has_unit)
  @seen = proof_only(@seen + [items])
  proof {
    array_as_call(items)
    takes_in(before, widened, self, [items], array.low, array.high)
  }
}

// Of the facts about an array's items, only a remainder and a power of two need different numbers.
pub fn Spread.needs_items(self) -> Bool {
  claim every numbers: rules.Numbers {
    if not result and @awaits(numbers.items) { @is_exact() }
  }

  (@step != 1 or @is_all_powers) and @lacks_numbers()
}

pub proof fn awaits_nothing_new(spread: Spread, numbers: [Int]) {
  require spread.awaits(numbers), every number in numbers { spread.different.has(number) }
  claim spread.is_exact()
}

// Whether it wants more different numbers, and the range has room for one that it hasn't seen.
fn Spread.lacks_numbers(self) -> Bool {
  claim if not result and @is_counted() { @is_exact() }

  proof if @is_counted() { fills_capacity(self) }
  @different.size < min(@wanted, @capacity())
}

// How many different numbers it could have, which is how many in the range are in step.
fn Spread.capacity(self) -> i128 {
  claim result == @exact_capacity()

  if @is_empty() { 0 } else { i128(distance(@low, @high) / max(@step, 1)) + 1 }
}

// Up to this many, a vector pass for each known number is quicker than looking up each new one.
const few_numbers = 24

pub fn Spread.note_numbers(edit self, numbers: [Int]) {
  proved require @awaits(numbers)
  claim @is_exact(), @seen == old @seen, @wanted == old @wanted

  spec before = self
  add_different(edit @different, numbers, min(@wanted, @capacity()))
  proof has_noted(before, self, numbers)
}

inline fn add_different(edit different: Set<Int>, numbers: [Int], limit: i128) {
  claim has_grown(different, old different, numbers)
  claim different.size >= limit or every number in numbers { different.has(number) }

  if different.size <= few_numbers {
    var known = 0
    for number in different {
      invariant known == numbers.count(each => different.has(each) and not _rest.has(each))

      known += scans.count_between(numbers, number, number)
    }

    if known == numbers.size { return }
  }

  for number in numbers {
    if different.size >= limit { return }
    different.add(number)
  }
}

// How many different numbers a word has been. It's exact for as long as more are wanted.
pub fn Spread.different_count(self) -> Int { @different.size }

// Takes in the calls that another has seen.
pub fn Spread.merge(edit self, other: Spread) {
  proved require @is_exact(), other.is_exact(), other.wanted == @wanted
  claim @is_exact(), @seen == old @seen + other.seen, @wanted == old @wanted

  spec before = self

  if other.is_empty() {
    @seen = proof_only(@seen + other.seen)
    proof ignores_blanks(before, self, other.seen)
    return
  }

  @widen(other.low, other.high)
  spec widened = self
  @step = common_step(@step, other.step)
  @has_zero |= other.has_zero
  @is_all_powers &= other.is_all_powers
  @calls += other.calls
  if other.low == @low { @at_low += other.at_low }
  if other.high == @high { @at_high += other.at_high }
  if width_for(other.high) == width_for(@high) { @near_width += other.near_width }
  @near_zero += other.near_zero
  @seen = proof_only(@seen + other.seen)
  proof {
    prove @adds_counts(widened, other.seen)
    takes_in(before, widened, self, other.seen, other.low, other.high)
  }

  spec counted = self
  @different.add_all(other.different)
  proof has_merged(before, other, counted, self)
}

// The facts that held, apart from those that lack different cases. Their support may be too low.
pub fn Spread.findings(self, subject: Subject, min_support: MinSupport) -> List<Finding> {
  proved require @is_exact(), @wanted >= min_support + 2
  claim every finding in result { finding.fact.is_only_about(subject) }
  claim every history: History {
    if values_of(subject, history.calls) == @seen {
      are_all_about(subject, result, history.calls, min_support)
    }
  }

  proposals = @propose(subject)
  found = proposals.filter_map(fact => @finding(fact, min_support))
  prove every history: History {
    if values_of(subject, history.calls) == @seen {
      are_all_about(subject, found, history.calls, min_support)
    }
  } by {
    prove every fact in proposals { @judges(fact, history.calls, min_support) } by {
      judges_rightly(self, subject, fact, history.calls, min_support)
    }

    prove every fact: Fact {
      if rules.describes_alone(fact, subject, history.calls)
          and rules.has_survived(fact, history.calls, min_support) {
        rules.is_among(fact, found)
      }
    } by {
      proposes_survivors(self, subject, fact, history.calls, min_support)
    }
  }

  found
}

// Whether the findings are right, and have each fact about this value alone that survived.
pub spec fn are_all_about(
  subject: Subject,
  findings: [Finding],
  history: [Call],
  min_support: Int,
) -> Bool {
  (every finding in findings { rules.is_sound(finding, history, min_support) })
    and every fact: Fact {
      if rules.describes_alone(fact, subject, history)
          and rules.has_survived(fact, history, min_support) {
        rules.is_among(fact, findings)
      }
    }
}

fn Spread.finding(self, proposal: Fact, min_support: MinSupport) -> Finding? {
  if @different.size < proposal.cases_needed(min_support) { return none }
  Finding { fact: proposal, support: try @support(proposal) }
}

// Returns none if a proposal has met a counterexample.
fn Spread.support(self, proposal: Fact) -> Int? {
  match proposal {
    :compare(_, :at_least, limit) if limit is not 0 | 1 => @at_low
    :compare(_, :at_most, limit) if facts.width_limits.has(limit) => @near_width
    :compare(_, :at_most, limit) if limit is not 0 | -1 => @at_high
    :compare(_, :not_equal, _) => if @has_zero { none } else { @near_zero }
    :power_of_two(_) if not @is_all_powers => none
    else => @calls
  }
}

// Proposes weak bounds beside the tight ones, since a tight one may not get enough support.
fn Spread.propose(self, subject: Subject) -> List<Fact> {
  claim every fact: Fact { result.has(fact) == @proposes(fact, subject) }

  if @is_empty() { return [] }
  if not @varies() { return [:compare(subject, :equal, @low)] }

  var proposals = List<Fact>()
  for limit in [@low, 1, 0] {
    if limit <= @low {
      _ = proposals.push_unique(:compare(subject, :at_least, limit))
    }
  }

  for limit in [@high, -1, 0] {
    if limit >= @high {
      _ = proposals.push_unique(:compare(subject, :at_most, limit))
    }
  }

  if width_for(@high) is some(limit) and @high > limit / 2 {
    _ = proposals.push_unique(:compare(subject, :at_most, limit))
  }

  if @low < 0 < @high { proposals.push(:compare(subject, :not_equal, 0)) }
  if @low >= 1 { proposals.push(:power_of_two(subject)) }

  // A step that doesn't fit in an Int has room for only two values, which is never enough support.
  if Int.of(@step) is some(step) and Modulus.of(step) is some(modulus) {
    proposals.push(:congruent(subject, modulus, @low.floor_mod(modulus)))
  }

  proposals
}
