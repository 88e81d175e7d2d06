// The first look at one function's calls. It fits the numbers in each kind of fact, and proposes
// candidates for the sieve.
import ./facts { Fact }
import ./observation { Layout, Observation }
import ./spread { Spread }

pub type Survey {
  pub readonly layout: Layout,
  pub readonly calls: Int = 0,
  word_spreads: List<Spread>,
  item_spreads: List<Spread>,
}

pub fn Survey.new(take layout: Layout) -> Survey {
  word_count = layout.word_count(:exit)
  array_count = layout.array_count(:exit)
  Survey {
    layout,
    word_spreads: List.filled(word_count, Spread()),
    item_spreads: List.filled(array_count, Spread()),
  }
}

// Takes the observation at a call's exit, which includes the one at its entry.
pub fn Survey.observe(edit self, observation: Observation) {
  @calls += 1
  for word, value in observation.words { @word_spreads[word].add(value) }
  for array, items in observation.arrays {
    edit spread = @item_spreads[array]
    for item in items { spread.add(item) }
  }
}

pub fn Survey.propose(self) -> List<Fact> {
  var proposals = List<Fact>()
  for word, spread in @word_spreads { proposals.append(spread.propose(:word(word))) }
  for array, spread in @item_spreads { proposals.append(spread.propose(:items(array))) }

  // No size is negative, so that isn't worth saying.
  proposals.retain(
    fact => not (fact is :compare(:word(word), :at_least, 0) and @layout.is_size(word))
  )
  proposals
}
