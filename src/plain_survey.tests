// The first, plain version of the survey, which the tallies are compared with. It looks at one
// function's calls, fits the numbers in each kind of fact, and proposes candidates for the sieve.
import ./facts { Fact, Modulus, Order, Subject }
import ./groups { Groups }
import ./linear_fit { LinearFit }
import ./observation { Layout, Observation }
import ./program { Comparison }

pub type Survey {
  pub readonly layout: Layout,
  pub readonly calls: Int = 0,
  word_groups: Groups,
  array_groups: Groups,
  word_spreads: List<Spread>,
  item_spreads: List<Spread>,
  linear_fit: LinearFit = LinearFit(),
}

pub fn Survey.new(take layout: Layout) -> Survey {
  word_count = layout.word_count(:exit)
  array_count = layout.array_count(:exit)
  Survey {
    layout,
    word_groups: Groups(word_count),
    array_groups: Groups(array_count),
    word_spreads: List.filled(word_count, Spread()),
    item_spreads: List.filled(array_count, Spread()),
  }
}

// Takes the observation at a call's exit, which includes the one at its entry.
pub fn Survey.observe(edit self, observation: Observation) {
  @calls += 1
  @linear_fit.observe(observation.words)
  _ = @word_groups.split(proof_only([]), (a, b) => observation.words[a] == observation.words[b])
  _ = @array_groups.split(proof_only([]), (a, b) => observation.arrays[a] == observation.arrays[b])
  for word, value in observation.words { @word_spreads[word].add(value) }
  for array, items in observation.arrays {
    edit spread = @item_spreads[array]
    for item in items { spread.add(item) }
  }
}

const orders: List<Comparison> = [:below, :at_most, :above, :at_least]

pub fn Survey.propose(self) -> List<Fact> {
  var proposals = List<Fact>()
  if @calls == 0 { return proposals }

  for word in 0..@word_spreads.size { proposals.append(@propose_for_word(word)) }
  for array in 0..@item_spreads.size { proposals.append(@propose_for_array(array)) }

  proposals
}

// The words that are worth comparing with others. A constant isn't, since its value says it all.
fn Survey.varying_leaders(self) -> List<Size> {
  var leaders = List<Size>()
  for word, spread in @word_spreads {
    if @word_groups.is_leader(word) and spread.varies() { leaders.push(word) }
  }

  leaders
}

// Proposes facts about the word itself, and about how it relates to the words before it.
fn Survey.propose_for_word(self, word: Size) -> List<Fact> {
  subject = Subject.word(word)
  spread = @word_spreads[word]
  if not spread.varies() { return spread.propose(subject) }
  if not @word_groups.is_leader(word) {
    return [:relate(subject, :equal, @word_groups.leader_of(word))]
  }

  var proposals = spread.propose(subject)

  // No size is negative, so that isn't worth saying.
  if @layout.is_size(word) {
    proposals.retain(fact => fact != :compare(subject, :at_least, 0))
  }

  for equation in @linear_fit.simplified(@varying_leaders()).equations() {
    if equation.terms.last()?.word == word { proposals.push(:linear(equation)) }
  }

  for other in @varying_leaders().filter(leader => leader < word) {
    for order in orders { proposals.push(:relate(subject, order, other)) }
    proposals.extend([:multiple(word, other), :multiple(other, word)])
  }

  proposals
}

fn Survey.propose_for_array(self, array: Size) -> List<Fact> {
  if not @array_groups.is_leader(array) {
    return [:same_items(array, @array_groups.leader_of(array))]
  }

  subject = Subject.items(array)
  spread = @item_spreads[array]
  var proposals = spread.propose(subject)
  if not spread.varies() { return proposals }

  for word in @varying_leaders() {
    for order in orders { proposals.push(:relate(subject, order, word)) }
    proposals.extend([:relate(subject, :equal, word), :contains(array, word), :lacks(array, word)])
    for index in @varying_leaders() {
      if index != word { proposals.push(:item_at(array, index, word)) }
    }
  }

  for order in Order.all { proposals.push(:sorted(array, order)) }
  for other in 0..array {
    if @array_groups.is_leader(other) { proposals.push(:permutation(array, other)) }
  }

  proposals
}

// The range of the numbers that one value has taken, and the step between them.
type Spread {
  low: Int = Int.max_value(),
  high: Int = Int.min_value(),
  step: u64 = 0,  // the greatest common divisor of their differences
}

fn Spread.new() -> Spread { Spread {} }
fn Spread.is_empty(self) -> Bool { @low > @high }
fn Spread.varies(self) -> Bool { @low < @high }

fn Spread.add(edit self, value: Int) {
  if @step != 1 and not @is_empty() { @step = gcd(u64((i128(value) - @low).abs()), @step) }
  @low = min(@low, value)
  @high = max(@high, value)
}

// Two words can be further apart than Int.gcd allows.
fn gcd(first: u64, second: u64) -> u64 {
  var a = first, b = second
  while b != 0 { (a, b) = (b, a % b) }
  a
}

// Proposes weak bounds beside the tight ones, since a tight one may not get enough support.
fn Spread.propose(self, subject: Subject) -> List<Fact> {
  if @is_empty() { return [] }
  if not @varies() { return [:compare(subject, :equal, @low)] }

  var proposals = List<Fact>()
  for limit in [@low, 1, 0] {
    if limit <= @low {
      _ = proposals.push_unique(:compare(subject, :at_least, limit))
    }
  }

  for limit in [@high, -1, 0] {
    if limit >= @high {
      _ = proposals.push_unique(:compare(subject, :at_most, limit))
    }
  }

  if facts.width_limits.first_where(limit => limit >= @high) is some(limit) and @high > limit / 2 {
    _ = proposals.push_unique(:compare(subject, :at_most, limit))
  }

  if @low < 0 < @high { proposals.push(:compare(subject, :not_equal, 0)) }
  if @low >= 1 { proposals.push(:power_of_two(subject)) }

  // A step that doesn't fit in an Int has room for only two values, which is never enough support.
  if Int.of(@step) is some(step) and Modulus.of(step) is some(modulus) {
    proposals.push(:congruent(subject, modulus, @low.floor_mod(modulus)))
  }

  proposals
}
