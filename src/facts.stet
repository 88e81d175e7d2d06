// The kinds of fact: what each one means, which calls put it to the test, and how it's written.
import ./equation { Equation }
import ./observation { Call, Layout, Observation, Point }
import ./program { Comparison }
import ./settings { MinSupport, Settings }

// What a fact is about: one word, or each item of an array.
pub type Subject = word(Size) | items(Size)

pub type Modulus = Int where it >= 2

// `comparison` is how each item compares with the next.
pub table Order       | comparison: Comparison | words: Str {
  ascending           | :at_most               | "sorted"
  strictly_ascending  | :below                 | "sorted, with no repeats"
  descending          | :at_least              | "sorted in reverse"
  strictly_descending | :above                 | "sorted in reverse, with no repeats"
}

pub type Fact =
  | compare(Subject, Comparison, number: Int)
  | congruent(Subject, Modulus, remainder: Int)
  | power_of_two(Subject)
  | relate(Subject, Comparison, word: Size)
  | multiple(word: Size, factor: Size)
  | linear(Equation)
  | sorted(array: Size, Order)
  | contains(array: Size, word: Size)
  | lacks(array: Size, word: Size)
  | item_at(array: Size, index: Size, word: Size)  // false if the array has no such place
  | same_items(array: Size, other: Size)
  | permutation(array: Size, other: Size)
  | never_taken  // of a way out, so any call that leaves there breaks it

// A fact that held in every call, and how many of those were evidence for it.
pub data Finding { fact: Fact, support: Int }

// Where facts are looked for, in a whole function's calls or in one way out's, and by which
// settings.
pub data Scope { is_way_out: Bool, settings: Settings }

// Most words aren't in most arrays, so that's only worth saying to tell one way out from another.
pub fn Scope.allows(self, fact: Fact) -> Bool {
  match fact {
    :lacks(_, _) => @is_way_out
    :item_at(_, _, _) => @settings.is_indexed
    else => true
  }
}

// The largest unsigned numbers of 8, 16 and 32 bits.
pub const width_limits: List<Int> = [0xff, 0xffff, 0xffff_ffff]

pub inline fn Subject.values(self, observation: Observation) -> [Int] {
  match self {
    :word(word) => observation.words[word..word + 1]
    :items(array) => observation.arrays[array]
  }
}

// What each fact means.
pub spec fn Fact.is_true_of(self, call: Call) -> Bool {
  match self {
    :compare(subject, comparison, number) => every value in subject.values_in(call) {
      compares(value, comparison, number)
    }
    :congruent(subject, modulus, remainder) => every value in subject.values_in(call) {
      (value % modulus + modulus) % modulus == remainder
    }
    :power_of_two(subject) => every value in subject.values_in(call) { is_a_power(value) }
    :relate(subject, comparison, word) => every value in subject.values_in(call) {
      compares(value, comparison, call.word(word))
    }
    :multiple(word, factor) => call.word(factor) > 0 and call.word(word) % call.word(factor) == 0
    :linear(equation) => equation.is_true_of(call.words)
    :sorted(array, order) => is_ordered(call.array(array), order)
    :contains(array, word) => call.array(array).has(call.word(word))
    :lacks(array, word) => not call.array(array).has(call.word(word))
    :item_at(array, index, word) => call.array(array).get(call.word(index)) == call.word(word)
    :same_items(array, other) => call.array(array) == call.array(other)
    :permutation(array, other) => is_permutation(call.array(array), call.array(other))
    :never_taken => false
  }
}

pub spec fn Subject.values_in(self, call: Call) -> [Int] {
  match self {
    :word(word) => [call.word(word)]
    :items(array) => call.array(array)
  }
}

pub spec fn is_a_power(value: Int) -> Bool {
  0 < value <= Int.max_value() and value.is_power_of_two()
}

pub spec fn compares(left: Int, comparison: Comparison, right: Int) -> Bool {
  if left < right { return comparison is :below | :at_most | :not_equal }
  if left > right { return comparison is :above | :at_least | :not_equal }
  comparison is :equal | :at_most | :at_least
}

pub spec fn is_ordered(items: [Int], order: Order) -> Bool {
  every at in 1..items.size {
    match order {
      :ascending => items[at - 1] <= items[at]
      :strictly_ascending => items[at - 1] < items[at]
      :descending => items[at - 1] >= items[at]
      :strictly_descending => items[at - 1] > items[at]
    }
  }
}

pub fn Fact.holds(self, observation: Observation) -> Bool {
  claim result == @is_true_of(observation.call())

  match self {
    :compare(subject, comparison, number) =>
      subject.values(observation).all(value => comparison.holds(value, number))
    :congruent(subject, modulus, remainder) =>
      subject.values(observation).all(value => value.floor_mod(modulus) == remainder)
    :power_of_two(subject) => subject.values(observation).all(value => value.is_power_of_two())
    :relate(subject, comparison, word) =>
      subject.values(observation).all(value => comparison.holds(value, observation.words[word]))
    :multiple(word, factor) => is_multiple(observation.words[word], observation.words[factor])
    :linear(equation) => equation.holds(observation.words)
    :sorted(array, order) => is_in_order(observation.arrays[array], order.comparison)
    :contains(array, word) => observation.arrays[array].has(observation.words[word])
    :lacks(array, word) => not observation.arrays[array].has(observation.words[word])
    :item_at(array, index, word) =>
      observation.arrays[array].get(observation.words[index]) == observation.words[word]
    :same_items(array, other) => observation.arrays[array] == observation.arrays[other]
    :permutation(array, other) =>
      is_rearranged(observation.arrays[array], observation.arrays[other])
    :never_taken => false
  }
}

fn is_multiple(value: Int, factor: Int) -> Bool { factor > 0 and value % factor == 0 }

fn is_in_order(items: [Int], comparison: Comparison) -> Bool {
  for at in 1..items.size {
    if not comparison.holds(items[at - 1], items[at]) { return false }
  }

  true
}

fn is_rearranged(items: [Int], others: [Int]) -> Bool {
  items.size == others.size and items.sorted() == others.sorted()
}

// Which calls support a fact that holds in them, as the table in README.md has it.
pub spec fn Fact.is_tested_by(self, call: Call) -> Bool {
  match self {
    :compare(subject, comparison, number) => any value in subject.values_in(call) {
      comes_up_against(value, comparison, number)
    }
    :congruent(subject, _, _) | :power_of_two(subject) | :relate(subject, _, _) =>
      subject.values_in(call).size > 0
    :multiple(word, factor) =>
      call.word(factor) != 1 and call.word(word) != 0 and call.word(word) != call.word(factor)
    :linear(_) | :contains(_, _) | :item_at(_, _, _) | :never_taken => true
    :sorted(array, _) => has_different_items(call.array(array))
    :lacks(array, _) | :same_items(array, _) => call.array(array).size > 0
    :permutation(array, other) => call.array(array) != call.array(other)
  }
}

pub spec fn comes_up_against(value: Int, comparison: Comparison, number: Int) -> Bool {
  if comparison is :at_least and (number == 0 or number == 1) { return true }
  if comparison is :at_most and (number == 0 or number == -1) { return true }
  if comparison is :at_most and (number == 255 or number == 65_535 or number == 4_294_967_295) {
    return 2 * value > number
  }

  if comparison is :not_equal {
    value == number + 1 or value == number - 1
  } else {
    value == number
  }
}

pub spec fn has_different_items(items: [Int]) -> Bool {
  any at in 1..items.size { items[at - 1] != items[at] }
}

// In sorted items, the ends are enough to tell.
pub proof fn ends_tell(items: [Int], order: Order) {
  require is_ordered(items, order)
  claim has_different_items(items) == (items.first() != items.last())
}

// Whether a call in which the fact holds is evidence for it. An empty array is evidence for
// nothing.
pub fn Fact.is_supported_by(self, observation: Observation) -> Bool {
  claim if @is_true_of(observation.call()) { result == @is_tested_by(observation.call()) }

  match self {
    :compare(subject, comparison, number) =>
      subject.values(observation).any(value => supports(value, comparison, number))
    :congruent(subject, _, _) | :power_of_two(subject) | :relate(subject, _, _) =>
      not subject.values(observation).is_empty()
    :multiple(word, factor) => {
      (value, divisor) = (observation.words[word], observation.words[factor])
      divisor > 1 and value != 0 and value != divisor
    }
    :linear(_) | :contains(_, _) | :item_at(_, _, _) | :never_taken => true
    :sorted(array, _) => observation.arrays[array].first() != observation.arrays[array].last()
    :lacks(array, _) | :same_items(array, _) => not observation.arrays[array].is_empty()
    :permutation(array, other) => observation.arrays[array] != observation.arrays[other]
  }
}

// Any set of numbers has a largest one and leaves gaps, so a limit other than a sign only counts as
// seen when a value comes up against it.
fn supports(value: Int, comparison: Comparison, number: Int) -> Bool {
  match (comparison, number) {
    (:at_least, 0 | 1) | (:at_most, 0 | -1) => true
    (:at_most, _) if width_limits.has(number) => value > number / 2
    (:not_equal, _) => (i128(value) - number).abs() == 1
    else => value == number
  }
}

// Some facts would survive by luck if the same few values came again and again: any two numbers
// share a remainder. For those, this is how many different cases it takes just to fit one.
pub fn Fact.cases_to_fit(self) -> Size? {
  match self {
    :congruent(_, _, _) => 2
    :power_of_two(_) => 0
    :linear(equation) => equation.terms.size
    else => none
  }
}

// How many different cases it needs in all.
pub fn Fact.cases_needed(self, min_support: MinSupport) -> i128 {
  if @cases_to_fit() is some(count) { i128(count) + min_support } else { 0 }
}

// Passes on the cases in this call, if the fact is one that needs different cases.
pub fn Fact.each_case(self, observation: Observation, visit: fn([Int])) {
  match self {
    :congruent(subject, _, _) | :power_of_two(subject) => for value in subject.values(observation) {
      visit([value])
    }
    :linear(equation) => visit(equation.terms.map(term => observation.words[term.word]))
    else => {}
  }
}

pub spec fn Fact.is_about_words(self) -> Bool {
  match self {
    :compare(subject, _, _)
      | :congruent(subject, _, _)
      | :power_of_two(subject)
      | :relate(subject, _, _) => subject is :word(_)
    :multiple(_, _) | :linear(_) | :never_taken => true
    :sorted(_, _)
      | :contains(_, _)
      | :lacks(_, _)
      | :item_at(_, _, _)
      | :same_items(_, _)
      | :permutation(_, _) => false
  }
}

pub spec fn Fact.is_only_about(self, subject: Subject) -> Bool {
  match self {
    :compare(own, _, _) | :congruent(own, _, _) | :power_of_two(own) => own == subject
    else => false
  }
}

// The values that the fact mentions.
pub fn Fact.subjects(self) -> List<Subject> {
  match self {
    :compare(subject, _, _) | :congruent(subject, _, _) | :power_of_two(subject) => [subject]
    :relate(subject, _, word) => [subject, :word(word)]
    :multiple(word, factor) => [:word(word), :word(factor)]
    :linear(equation) => equation.terms.map(term => Subject.word(term.word))
    :sorted(array, _) => [:items(array)]
    :contains(array, word) | :lacks(array, word) => [:items(array), :word(word)]
    :item_at(array, index, word) => [:items(array), :word(index), :word(word)]
    :same_items(array, other) | :permutation(array, other) => [:items(array), :items(other)]
    :never_taken => []
  }
}

pub fn Subject.point(self, layout: Layout) -> Point {
  is_known_on_entry = match self {
    :word(word) => word < layout.word_count(:entry)
    :items(array) => array < layout.array_count(:entry)
  }

  if is_known_on_entry { :entry } else { :exit }
}

// The first point at which all of the fact's values are known.
pub fn Fact.point(self, layout: Layout) -> Point {
  if @subjects().all(subject => subject.point(layout) is :entry) { :entry } else { :exit }
}

pub fn Fact.text(self, layout: Layout) -> Text { @text_at(@point(layout), layout) }

// Calls each array by the name that it has at this point.
pub fn Fact.text_at(self, point: Point, layout: Layout) -> Text {
  match self {
    :compare(subject, comparison, number) =>
      "{subject.text(layout, point)} {comparison.symbol} {number}"
    :congruent(subject, modulus, remainder) =>
      "{subject.text(layout, point)} mod {modulus} == {remainder}"
    :power_of_two(subject) => "{subject.text(layout, point)} is a power of two"
    :relate(subject, comparison, word) =>
      "{subject.text(layout, point)} {comparison.symbol} {layout.word_name(word)}"
    :multiple(word, factor) => "{layout.word_name(word)} mod {layout.word_name(factor)} == 0"
    :linear(equation) => equation.text(layout)
    :sorted(array, order) => "{layout.array_name(array, point)} is {order.words}"
    :contains(array, word) => "{layout.word_name(word)} is in {layout.array_name(array, point)}"
    :lacks(array, word) => "{layout.word_name(word)} is not in {layout.array_name(array, point)}"
    :item_at(array, index, word) =>
      "{layout.array_name(array, point)}[{layout.word_name(index)}] == {layout.word_name(word)}"
    :same_items(array, other) =>
      "{layout.array_name(array, point)} == {layout.array_name(other, point)}"
    :permutation(array, other) =>
      "{layout.array_name(array, point)} is a permutation of {layout.array_name(other, point)}"
    :never_taken => "never taken"
  }
}

fn Subject.text(self, layout: Layout, point: Point) -> Text {
  match self {
    :word(word) => layout.word_name(word)
    :items(array) => "{layout.array_name(array, point)}[*]"
  }
}
