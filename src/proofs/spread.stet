// What a spread's fields mean, and why each way of adding to them keeps that true.
part of spread

pub spec fn singles(words: [Int]) -> [[Int]] { words.map(word => [word]) }

// How many calls had a number from `low` to `high`.
spec fn reaching(seen: [[Int]], low: Int, high: Int) -> Int {
  opaque

  claim result >= 0, (result == 0) == every values in seen { not reaches(values, low, high) }

  seen.count(values => reaches(values, low, high))
}

spec fn reaches(values: [Int], low: Int, high: Int) -> Bool {
  any value in values { low <= value <= high }
}

spec fn filled_count(seen: [[Int]]) -> Int { seen.count(values => values.size > 0) }

spec fn narrowest_width(high: Int) -> Int? {
  if high <= 255 { return 255 }
  if high <= 65_535 { return 65_535 }
  if high <= 4_294_967_295 { 4_294_967_295 } else { none }
}

spec fn near_width_count(seen: [[Int]], high: Int) -> Int {
  if narrowest_width(high) is some(limit) { reaching(seen, limit / 2 + 1, limit) } else { 0 }
}

spec fn lie_between(seen: [[Int]], low: Int, high: Int) -> Bool {
  every values in seen, value in values { low <= value <= high }
}

spec fn are_all_powers(seen: [[Int]]) -> Bool {
  every values in seen, value in values { is_a_power(value) }
}

spec fn are_all_alike(seen: [[Int]], anchor: Int, modulus: Int) -> Bool {
  every values in seen { are_alike(values, anchor, modulus) }
}

// The counts are right for `low` and `high`, though those may not have been reached yet.
spec fn Spread.has_counts(self) -> Bool {
  lie_between(@seen, @low, @high)
    and @calls == filled_count(@seen)
    and @at_low == reaching(@seen, @low, @low)
    and @at_high == reaching(@seen, @high, @high)
    and @near_width == near_width_count(@seen, @high)
    and @has_zero == occurs(0, @seen)
    and (@has_zero or @near_zero == reaching(@seen, -1, 1))
    and @is_all_powers == are_all_powers(@seen)
}

spec fn Spread.has_extremes(self) -> Bool {
  if @low <= @high {
    occurs(@low, @seen) and occurs(@high, @seen)
  } else {
    @low == Int.max_value() and @high == Int.min_value()
  }
}

spec fn Spread.has_step(self) -> Bool {
  every modulus: u64 {
    divides(modulus, @step) == are_all_alike(@seen, @low, modulus)
  }
}

spec fn Spread.is_counted(self) -> Bool {
  @has_counts()
    and @has_extremes()
    and @has_step()
    and every number in @different { occurs(number, @seen) }
}

// It stops collecting numbers when it has enough, or no fact that needs them is left.
spec fn Spread.knows_all_but(self, fresh: [Int]) -> Bool {
  @different.size >= @wanted
    or (@step == 1 and not @is_all_powers)
    or every values in @seen, value in values { @different.has(value) or fresh.has(value) }
}

spec fn Spread.exact_capacity(self) -> Int {
  if @low > @high { 0 } else { (@high - @low) / max(@step, 1) + 1 }
}

// Whether the counts are those of `widened`, with these calls added.
spec fn Spread.adds_counts(self, widened: Spread, more: [[Int]]) -> Bool {
  @low == widened.low
    and @high == widened.high
    and @calls == widened.calls + filled_count(more)
    and @at_low == widened.at_low + reaching(more, @low, @low)
    and @at_high == widened.at_high + reaching(more, @high, @high)
    and @near_width == widened.near_width + near_width_count(more, @high)
    and @has_zero == (widened.has_zero or occurs(0, more))
    and (@has_zero or @near_zero == widened.near_zero + reaching(more, -1, 1))
    and @is_all_powers == (widened.is_all_powers and are_all_powers(more))
}

spec fn has_grown(different: Set<Int>, before: Set<Int>, numbers: [Int]) -> Bool {
  different.size >= before.size
    and (every number in before { different.has(number) })
    and every number in different { before.has(number) or numbers.has(number) }
}

proof fn reaching_adds(first: [[Int]], second: [[Int]], low: Int, high: Int) {
  claim reaching(first + second, low, high)
    == reaching(first, low, high) + reaching(second, low, high)
}

proof fn counts_singles(words: [Int], low: Int, high: Int) {
  claim reaching(singles(words), low, high) == words.count(word => low <= word <= high)
}

proof fn words_as_calls(words: [Int], low: Int, high: Int) {
  require words.size > 0,
    words.has(low),
    words.has(high),
    every word in words { low <= word <= high }
  claim lie_between(singles(words), low, high), filled_count(singles(words)) == words.size
  claim every number: Int { occurs(number, singles(words)) == words.has(number) }
  claim occurs(low, singles(words)), occurs(high, singles(words))
  claim are_all_powers(singles(words)) == every word in words { is_a_power(word) }
  claim every modulus: u64 {
    are_all_alike(singles(words), low, modulus) == are_alike(words, low, modulus)
  }
}

proof fn array_as_call(items: [Int]) {
  claim every low: Int, high: Int {
    reaching([items], low, high) == Int(reaches(items, low, high))
  }
}

// No earlier call can have come up to a limit that has moved.
proof fn counts_restart(before: Spread, after: Spread) {
  require before.has_counts(), after.seen == before.seen
  claim if after.low < before.low { reaching(after.seen, after.low, after.low) == 0 }
  claim if after.high > before.high { reaching(after.seen, after.high, after.high) == 0 }
  claim if after.high > before.high
      and narrowest_width(after.high) != narrowest_width(before.high) {
    near_width_count(after.seen, after.high) == 0
  }
}

proof fn moves_anchor(spread: Spread, anchor: Int) {
  require spread.is_counted()
  claim every modulus: u64 {
    are_all_alike(spread.seen, anchor, modulus)
      == (divides(modulus, spread.step)
        and (spread.low > spread.high or residue(spread.low, modulus) == residue(anchor, modulus)))
  }
}

proof fn joins(first: [[Int]], second: [[Int]]) {
  claim every number: Int {
    occurs(number, first + second) == (occurs(number, first) or occurs(number, second))
  }

  claim are_all_powers(first + second) == (are_all_powers(first) and are_all_powers(second))
  claim every anchor: Int, modulus: u64 {
    are_all_alike(first + second, anchor, modulus)
      == (are_all_alike(first, anchor, modulus) and are_all_alike(second, anchor, modulus))
  }
}

// `after` is `before` with more calls, whose extremes are `low` and `high`.
proof fn takes_in(
  before: Spread,
  widened: Spread,
  after: Spread,
  more: [[Int]],
  low: Int,
  high: Int,
) {
  require before.is_counted(), widened.has_counts(), widened.seen == before.seen
  require widened.low == min(before.low, low), widened.high == max(before.high, high)
  require lie_between(more, low, high), occurs(low, more), occurs(high, more)
  require after.seen == before.seen + more,
    after.adds_counts(widened, more),
    identical(after.different, before.different)
  require every modulus: u64 {
    divides(modulus, after.step)
      == (are_all_alike(before.seen, low, modulus) and are_all_alike(more, low, modulus))
  }

  claim after.is_counted(), before.step != 1 or after.step == 1

  reaching_adds(before.seen, more, after.low, after.low)
  reaching_adds(before.seen, more, after.high, after.high)
  reaching_adds(before.seen, more, -1, 1)
  if narrowest_width(after.high) is some(limit) {
    reaching_adds(before.seen, more, limit / 2 + 1, limit)
  }

  prove after.has_counts()
  prove after.has_extremes()
  prove every modulus: u64 {
    are_all_alike(after.seen, after.low, modulus) == are_all_alike(after.seen, low, modulus)
  } by {
    any_anchor(after.seen, after.low, low, modulus)
  }

  prove after.has_step()
  moves_anchor(before, low)
  remainders.divides_itself(after.step)
  remainders.divides_itself(1)
}

proof fn any_anchor(seen: [[Int]], first: Int, second: Int, modulus: Int) {
  require occurs(first, seen), occurs(second, seen)
  claim are_all_alike(seen, first, modulus) == are_all_alike(seen, second, modulus)
}

proof fn awaits_words(before: Spread, after: Spread, words: [Int]) {
  require before.knows_all_but([]), after.is_counted(), after.seen == before.seen + singles(words)
  require identical(after.different, before.different), after.wanted == before.wanted
  require before.step != 1 or after.step == 1, before.is_all_powers or not after.is_all_powers
  claim after.awaits(words)

  prove every at in 0..words.size { after.seen[before.seen.size + at].has(words[at]) }
}

proof fn ignores_blanks(before: Spread, after: Spread, blanks: [[Int]]) {
  require before.is_counted(), before.knows_all_but([]), every values in blanks { values.size == 0 }
  require after.seen == before.seen + blanks,
    identical(after, Spread { ..before, seen: after.seen })
  claim after.is_exact(), after.awaits([])

  joins(before.seen, blanks)
  reaching_adds(before.seen, blanks, after.low, after.low)
  reaching_adds(before.seen, blanks, after.high, after.high)
  reaching_adds(before.seen, blanks, -1, 1)
  if narrowest_width(after.high) is some(limit) {
    reaching_adds(before.seen, blanks, limit / 2 + 1, limit)
  }

  prove after.has_counts()
}

// If it knows as many numbers as the range can hold, there's no room for another.
proof fn fills_capacity(spread: Spread) {
  require spread.is_counted()
  claim if spread.different.size >= spread.exact_capacity() {
    every values in spread.seen, value in values { spread.different.has(value) }
  }

  step = max(spread.step, 1)
  prove every number: Int {
    if occurs(number, spread.seen) {
      spread.low <= number <= spread.high and (number - spread.low) % step == 0
    }
  } by {
    prove are_all_alike(spread.seen, spread.low, spread.step)
  }

  prove every values in spread.seen, value in values {
    spread.different.has(value) or spread.different.size < spread.exact_capacity()
  } by {
    if not spread.different.has(value) {
      fit_capacity(members(spread.different) + [value], spread.low, spread.high, step)
    }
  }
}

proof fn fit_capacity(numbers: [Int], low: Int, high: Int, step: Int) {
  require step > 0, low <= high, numbers.all_distinct(number => number)
  require every number in numbers { low <= number <= high and (number - low) % step == 0 }
  claim numbers.size <= (high - low) / step + 1

  pigeonhole_in_range(numbers, number => (number - low) / max(step, 1), 0, (high - low) / step + 1)
}

proof fn has_noted(before: Spread, after: Spread, numbers: [Int]) {
  require before.awaits(numbers), identical(after, Spread { ..before, different: after.different })
  require has_grown(after.different, before.different, numbers)
  require after.different.size >= min(after.wanted, after.exact_capacity())
    or every number in numbers { after.different.has(number) }
  claim after.is_exact()

  unfold before.awaits(numbers)
  prove after.is_counted()
  fills_capacity(after)
  unfold after.is_exact()
}

proof fn has_merged(first: Spread, second: Spread, counted: Spread, after: Spread) {
  require first.is_counted(), first.knows_all_but([]), second.is_counted(), second.knows_all_but([])
  require counted.is_counted(), counted.seen == first.seen + second.seen
  require identical(after, Spread { ..counted, different: after.different })
  require after.wanted == first.wanted, after.wanted == second.wanted
  require every number: Int {
    after.different.has(number) == (first.different.has(number) or second.different.has(number))
  }

  claim after.is_exact()

  joins(first.seen, second.seen)
  pigeonhole(members(first.different), number => number, members(after.different))
  pigeonhole(members(second.different), number => number, members(after.different))
  prove after.is_counted()
  moves_anchor(first, after.low)
  moves_anchor(second, after.low)
  remainders.divides_itself(after.step)
  remainders.divides_itself(1)
  prove if first.step == 1 or second.step == 1 { after.step == 1 }
  unfold after.is_exact()
}

spec fn Spread.proposes(self, fact: Fact, subject: Subject) -> Bool {
  fact.is_only_about(subject) and match fact {
    :compare(_, :equal, number) => @low == number and @high == number
    :compare(_, :at_least, limit) =>
      @low < @high and limit <= @low and (limit == @low or limit is 0 | 1)
    :compare(_, :at_most, limit) => @low < @high
      and limit >= @high
      and (limit == @high
        or limit is 0 | -1
        or (narrowest_width(@high) == limit and @high > limit / 2))
    :compare(_, :not_equal, 0) => @low < 0 < @high
    :power_of_two(_) => 1 <= @low < @high
    :congruent(_, modulus, remainder) =>
      @low < @high and modulus == @step and remainder == residue(@low, modulus)
    else => false
  }
}

// Whether a proposal becomes a finding just when it should.
spec fn Spread.judges(self, fact: Fact, history: [Call], min_support: MinSupport) -> Bool {
  match @finding(fact, min_support) {
    some(finding) => finding.fact == fact and rules.is_sound(finding, history, min_support)
    none => not rules.has_survived(fact, history, min_support)
  }
}

proof fn judges_rightly(
  spread: Spread,
  subject: Subject,
  fact: Fact,
  history: [Call],
  min_support: MinSupport,
) {
  require spread.is_exact(),
    spread.wanted >= min_support + 2,
    values_of(subject, history) == spread.seen
  require spread.proposes(fact, subject)
  claim spread.judges(fact, history, min_support)

  truth_is_known(spread, subject, fact, history)
  if spread.support(fact) is some(count) {
    support_is_counted(spread, subject, fact, history, count)
    if fact is :congruent(_, _, _) { numbers_are_counted(spread, min_support + 2) }
    if fact is :power_of_two(_) { numbers_are_counted(spread, min_support) }
  }
}

proof fn reads_history(subject: Subject, history: [Call], seen: [[Int]]) {
  require values_of(subject, history) == seen
  claim seen.size == history.size,
    every at in 0..history.size { seen[at] == subject.values_in(history[at]) }
}

proof fn truth_is_known(spread: Spread, subject: Subject, fact: Fact, history: [Call]) {
  require spread.is_counted(),
    values_of(subject, history) == spread.seen,
    spread.proposes(fact, subject)
  claim rules.always_held(fact, history) == (spread.support(fact) is not none)

  reads_history(subject, history, spread.seen)
  if fact is :congruent(_, modulus, _) { remainders.divides_itself(spread.step) }
}

// The support is the number of calls with a value in this range.
proof fn support_is_reaching(
  subject: Subject,
  fact: Fact,
  history: [Call],
  seen: [[Int]],
  low: Int,
  high: Int,
) {
  require values_of(subject, history) == seen
  require every call in history {
    fact.is_tested_by(call) == reaches(subject.values_in(call), low, high)
  }

  claim rules.support_of(fact, history) == reaching(seen, low, high)
}

proof fn support_is_counted(
  spread: Spread,
  subject: Subject,
  fact: Fact,
  history: [Call],
  count: Int,
) {
  require spread.is_counted(),
    values_of(subject, history) == spread.seen,
    spread.proposes(fact, subject)
  require spread.support(fact) == count
  claim rules.support_of(fact, history) == count

  if fact is :compare(_, :at_least, limit) and limit is not 0 | 1 {
    support_is_reaching(subject, fact, history, spread.seen, limit, limit)
  } else if fact is :compare(_, :at_most, limit) and limit is 255 | 65_535 | 4_294_967_295 {
    support_is_reaching(subject, fact, history, spread.seen, limit / 2 + 1, limit)
  } else if fact is :compare(_, :at_most, limit) and limit is not 0 | -1 {
    support_is_reaching(subject, fact, history, spread.seen, limit, limit)
  } else if fact is :compare(_, :not_equal, _) {
    support_is_reaching(subject, fact, history, spread.seen, -1, 1)
  } else {
    prove every call in history {
      fact.is_tested_by(call) == (subject.values_in(call).size > 0)
    } by {
      if subject.values_in(call).size > 0 {
        prove spread.low <= subject.values_in(call)[0] <= spread.high
      }
    }
  }
}

proof fn numbers_are_counted(spread: Spread, count: Int) {
  require spread.is_counted(), spread.knows_all_but([]), count <= spread.wanted
  require spread.step != 1 or spread.is_all_powers
  claim rules.has_different_numbers(spread.seen, count) == (spread.different.size >= count)

  known = rules.Numbers { items: members(spread.different) }
  if spread.different.size < count {
    prove every numbers: rules.Numbers {
      if numbers.are_different_in(spread.seen) { numbers.items.size < count }
    } by {
      pigeonhole(numbers.items, number => number, known.items)
    }
  }
}

spec fn members(numbers: Set<Int>) -> [Int] {
  opaque

  claim result.size == numbers.size, result.all_distinct(number => number)
  claim every number: Int { result.has(number) == numbers.has(number) }
  claim every number in result { numbers.has(number) }

  numbers.keys()
}

proof fn proposes_survivors(
  spread: Spread,
  subject: Subject,
  fact: Fact,
  history: [Call],
  min_support: MinSupport,
) {
  require spread.is_exact(), values_of(subject, history) == spread.seen
  require rules.describes_alone(fact, subject, history),
    rules.has_survived(fact, history, min_support)
  claim spread.proposes(fact, subject)

  unfold spread.is_exact()
  reads_history(subject, history, spread.seen)
  prove any call in history { fact.is_tested_by(call) }
  prove any call in history { subject.values_in(call).size > 0 }
  prove spread.low <= spread.high
  prove any call in history {
    subject.values_in(call).has(spread.low) and fact.is_true_of(call)
  }

  prove any call in history {
    subject.values_in(call).has(spread.high) and fact.is_true_of(call)
  }

  prove rules.varies(spread.seen) == (spread.low < spread.high)
  if fact is :congruent(_, modulus, remainder) {
    prove every values in spread.seen, value in values { residue(value, modulus) == remainder }
    prove residue(spread.low, modulus) == remainder
    remainders.divides_itself(spread.step)
    prove are_all_alike(spread.seen, spread.low, spread.step)
    prove residue(spread.high, spread.step) == residue(spread.low, spread.step)
    prove rules.are_in_step(spread.seen, spread.step)
  }
}
