// The rules in NOTES.md, in terms of a history: the list of a function's calls, or of a way out's.
// Only claims use these, and none of them mentions a tally.
import ./facts { Fact, Finding, Subject }
import ./observation { Call, Layout }
import ./program { Kind }
import ./remainders

// A claim can range over all of these.
pub spec data History { calls: [Call] }

// The machine reports a function's words in batches, and its arrays one call at a time, so there
// are two lists of its calls.
pub spec data Calls { words: [Call] = [], arrays: [Call] = [] }

pub spec fn Calls.joined(self, more: Calls) -> Calls {
  Calls { words: @words + more.words, arrays: @arrays + more.arrays }
}

// A function's calls, from those of each way out.
pub spec fn all_joined(parts: [Calls]) -> Calls {
  claim result.words.size == parts.sum(calls => calls.words.size)

  last = parts.last() else return Calls {}
  all_joined(parts[..parts.size - 1]).joined(last)
}

pub spec fn Calls.behind(self, fact: Fact) -> [Call] {
  if fact.is_about_words() { @words } else { @arrays }
}

pub spec fn always_held(fact: Fact, history: [Call]) -> Bool {
  every call in history { fact.is_true_of(call) }
}

pub spec fn support_of(fact: Fact, history: [Call]) -> Int {
  history.count(call => fact.is_tested_by(call))
}

// Rules 1 and 2: the fact held in every call, in whole numbers, and its support is the real count.
pub spec fn is_sound(finding: Finding, history: [Call], min_support: Int) -> Bool {
  always_held(finding.fact, history)
    and finding.support == support_of(finding.fact, history)
    and has_enough_numbers(finding.fact, history, min_support)
}

// What a value was in each call. A word is always one number, and an array may be any number of
// them.
pub spec fn values_of(subject: Subject, history: [Call]) -> [[Int]] {
  history.map(call => subject.values_in(call))
}

// The same, of a word or an array by its position.
pub spec fn series(kind: Kind, position: Int, history: [Call]) -> [[Int]] {
  opaque

  claim result.size == history.size

  history.map(call => if kind is :word { [call.word(position)] } else { call.array(position) })
}

pub proof fn series_join(kind: Kind, position: Int, first: [Call], second: [Call]) {
  claim series(kind, position, first + second)
    == series(kind, position, first) + series(kind, position, second)
}

pub spec fn is_first_equal(kind: Kind, first: Int, member: Int, history: [Call]) -> Bool {
  series(kind, first, history) == series(kind, member, history) and every other in 0..first {
    series(kind, other, history) != series(kind, member, history)
  }
}

pub spec fn occurs(number: Int, seen: [[Int]]) -> Bool {
  any values in seen { values.has(number) }
}

pub spec fn varies(seen: [[Int]]) -> Bool {
  any first: Int, second: Int {
    first < second and occurs(first, seen) and occurs(second, seen)
  }
}

pub spec data Numbers { items: [Int] }

pub spec fn has_different_numbers(seen: [[Int]], count: Int) -> Bool {
  opaque
  any numbers: Numbers {
    numbers.items.size >= count and numbers.are_different_in(seen)
  }
}

pub spec fn Numbers.are_different_in(self, seen: [[Int]]) -> Bool {
  @items.all_distinct(number => number) and every number in @items { occurs(number, seen) }
}

// A remainder is fitted from two different numbers, and a power of two from none.
pub spec fn has_enough_numbers(fact: Fact, history: [Call], min_support: Int) -> Bool {
  match fact {
    :congruent(subject, _, _) => has_different_numbers(values_of(subject, history), min_support + 2)
    :power_of_two(subject) => has_different_numbers(values_of(subject, history), min_support)
    else => true
  }
}

// Whether the fact is of a kind that's looked for in this value by itself.
pub spec fn describes_alone(fact: Fact, subject: Subject, history: [Call]) -> Bool {
  seen = values_of(subject, history)
  match fact {
    :compare(own, :equal, _) => own == subject
    :compare(own, :at_least | :at_most, _) | :power_of_two(own) => own == subject and varies(seen)
    :compare(own, :not_equal, 0) => own == subject and has_both_signs(seen)
    :congruent(own, modulus, _) => own == subject and is_largest_modulus(modulus, seen)
    else => false
  }
}

pub spec fn has_both_signs(seen: [[Int]]) -> Bool {
  any first: Int, second: Int {
    first < 0 < second and occurs(first, seen) and occurs(second, seen)
  }
}

pub spec fn is_largest_modulus(modulus: Int, seen: [[Int]]) -> Bool {
  varies(seen) and every larger: u64 {
    if larger > modulus { not are_in_step(seen, larger) }
  }
}

pub spec fn are_in_step(seen: [[Int]], modulus: Int) -> Bool {
  every first: Int, second: Int {
    if occurs(first, seen) and occurs(second, seen) {
      remainders.residue(first, modulus) == remainders.residue(second, modulus)
    }
  }
}

// Whether a word or an array varies, and no earlier one was always equal to it.
pub spec fn is_varying_leader(kind: Kind, position: Int, history: [Call]) -> Bool {
  is_first_equal(kind, position, position, history) and varies(series(kind, position, history))
}

// The facts that are looked for about a word by itself, and with the words before it. Linear
// equations aren't listed here.
pub spec fn is_word_candidate(fact: Fact, word: Size, layout: Layout, history: [Call]) -> Bool {
  if not varies(series(:word, word, history)) { return describes_alone(fact, :word(word), history) }
  if not is_first_equal(:word, word, word, history) {
    return fact is :relate(:word(own), :equal, first)
      and own == word
      and is_first_equal(:word, first, word, history)
  }

  if layout.is_size(word) and fact == :compare(:word(word), :at_least, 0) { return false }
  describes_alone(fact, :word(word), history) or any other: Size {
    other < word
      and is_varying_leader(:word, other, history)
      and is_pair_candidate(fact, word, other)
  }
}

pub spec fn is_pair_candidate(fact: Fact, word: Size, other: Size) -> Bool {
  match fact {
    :relate(:word(a), :below | :at_most | :above | :at_least, b) => a == word and b == other
    :multiple(a, b) => (a == word and b == other) or (a == other and b == word)
    else => false
  }
}

// The facts that are looked for about an array by itself, with the arrays before it, and with any
// word. Which words those are is said separately.
pub spec fn is_array_candidate(fact: Fact, array: Size, history: [Call]) -> Bool {
  if not is_first_equal(:array, array, array, history) {
    return fact is :same_items(own, first)
      and own == array
      and is_first_equal(:array, first, array, history)
  }

  describes_alone(fact, :items(array), history)
    or (varies(series(:array, array, history)) and relates_array(fact, array, history))
}

pub spec fn relates_array(fact: Fact, array: Size, history: [Call]) -> Bool {
  match fact {
    :relate(:items(own), comparison, _) => own == array and comparison is not :not_equal
    :contains(own, _) | :lacks(own, _) | :sorted(own, _) => own == array
    :item_at(own, index, word) => own == array and index != word
    :permutation(own, other) =>
      own == array and other < array and is_first_equal(:array, other, other, history)
    else => false
  }
}

// The word that a fact compares an array with.
pub spec fn compared_word(fact: Fact) -> Size? {
  match fact {
    :relate(:items(_), _, word) | :contains(_, word) | :lacks(_, word) | :item_at(_, _, word) =>
      word
    else => none
  }
}

// Whether any index that the fact has is one of these words.
pub spec fn is_indexed_by(fact: Fact, words: [Size]) -> Bool {
  if fact is :item_at(_, index, _) { words.has(index) } else { true }
}

// Whether a fact met no counterexample, and was seen often enough.
pub spec fn has_survived(fact: Fact, history: [Call], min_support: Int) -> Bool {
  always_held(fact, history)
    and support_of(fact, history) >= min_support
    and has_enough_numbers(fact, history, min_support)
}

// Rule 4: whether the fact is a candidate that there's no reason to drop or to withhold.
pub spec fn is_due(fact: Fact, layout: Layout, calls: Calls, min_support: Int) -> Bool {
  if any word in 0..layout.word_count(:exit) {
    is_word_candidate(fact, word, layout, calls.words)
  } {
    return has_survived(fact, calls.words, min_support)
  }

  // An array is only compared with, and indexed by, the words that are compared with each other.
  if compared_word(fact) is some(word)
      and not (word < layout.word_count(:exit) and is_varying_leader(:word, word, calls.words)) {
    return false
  }

  if fact is :item_at(_, index, _)
      and not (index < layout.word_count(:exit) and is_varying_leader(:word, index, calls.words)) {
    return false
  }

  has_survived(fact, calls.arrays, min_support)
    and any array in 0..layout.array_count(:exit) { is_array_candidate(fact, array, calls.arrays) }
}

pub spec fn is_among(fact: Fact, findings: [Finding]) -> Bool {
  any finding in findings { finding.fact == fact }
}

pub proof fn among_either(first: [Finding], second: [Finding]) {
  claim every fact: Fact {
    is_among(fact, first + second) == (is_among(fact, first) or is_among(fact, second))
  }
}

pub proof fn series_are_values(position: Size, history: [Call]) {
  claim series(:word, position, history) == values_of(:word(position), history)
  claim series(:array, position, history) == values_of(:items(position), history)
}
