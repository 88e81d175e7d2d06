// The first look at one function's calls. It fits the numbers in each kind of fact, and proposes
// candidates for the sieve.
import ./facts { Fact, Order, Subject }
import ./groups { Groups }
import ./linear_fit { LinearFit }
import ./observation { Layout, Observation }
import ./program { Comparison }
import ./scans
import ./spread { Spread }

pub type Survey {
  pub readonly layout: Layout,
  pub readonly calls: Int = 0,
  word_groups: Groups,
  array_groups: Groups,
  word_spreads: List<Spread>,
  item_spreads: List<Spread>,
  linear_fit: LinearFit = LinearFit(),
}

pub fn Survey.new(take layout: Layout) -> Survey {
  word_count = layout.word_count(:exit)
  array_count = layout.array_count(:exit)
  Survey {
    layout,
    word_groups: Groups(word_count),
    array_groups: Groups(array_count),
    word_spreads: List.filled(word_count, Spread(2, 1)),
    item_spreads: List.filled(array_count, Spread(2, 1)),
  }
}

// Takes the observation at a call's exit, which includes the one at its entry.
pub fn Survey.observe(edit self, observation: Observation) {
  @calls += 1
  @linear_fit.observe(observation.words)
  @word_groups.observe(observation.words)
  @array_groups.observe(observation.arrays)
  for word, value in observation.words { @word_spreads[word].add_words([value], value, value) }
  for array, items in observation.arrays {
    edit spread = @item_spreads[array]
    if not items.is_empty() {
      scans.Extremes { low, high } = scans.extremes(items)
      spread.add_words(items, low, high)
    }
  }
}

const orders: List<Comparison> = [:below, :at_most, :above, :at_least]

pub fn Survey.propose(self) -> List<Fact> {
  var proposals = List<Fact>()
  if @calls == 0 { return proposals }

  for word in 0..@word_spreads.size { proposals.append(@propose_for_word(word)) }
  for array in 0..@item_spreads.size { proposals.append(@propose_for_array(array)) }

  proposals
}

// The words that are worth comparing with others. A constant isn't, since its value says it all.
fn Survey.varying_leaders(self) -> List<Size> {
  var leaders = List<Size>()
  for word, spread in @word_spreads {
    if @word_groups.is_leader(word) and spread.varies() { leaders.push(word) }
  }

  leaders
}

// Proposes facts about the word itself, and about how it relates to the words before it.
fn Survey.propose_for_word(self, word: Size) -> List<Fact> {
  subject = Subject.word(word)
  spread = @word_spreads[word]
  if not spread.varies() { return spread.propose(subject) }
  if not @word_groups.is_leader(word) {
    return [:relate(subject, :equal, @word_groups.leader_of(word))]
  }

  var proposals = spread.propose(subject)

  // No size is negative, so that isn't worth saying.
  if @layout.is_size(word) {
    proposals.retain(fact => fact != :compare(subject, :at_least, 0))
  }

  for equation in @linear_fit.equations() {
    if equation.terms.last()?.word == word { proposals.push(:linear(equation)) }
  }

  for other in @varying_leaders().filter(leader => leader < word) {
    for order in orders { proposals.push(:relate(subject, order, other)) }
    proposals.extend([:multiple(word, other), :multiple(other, word)])
  }

  proposals
}

fn Survey.propose_for_array(self, array: Size) -> List<Fact> {
  if not @array_groups.is_leader(array) {
    return [:same_items(array, @array_groups.leader_of(array))]
  }

  subject = Subject.items(array)
  spread = @item_spreads[array]
  var proposals = spread.propose(subject)
  if not spread.varies() { return proposals }

  for word in @varying_leaders() {
    for order in orders { proposals.push(:relate(subject, order, word)) }
    proposals.extend([:relate(subject, :equal, word), :contains(array, word)])
  }

  for order in Order.all { proposals.push(:sorted(array, order)) }
  for other in 0..array {
    if @array_groups.is_leader(other) { proposals.push(:permutation(array, other)) }
  }

  proposals
}
