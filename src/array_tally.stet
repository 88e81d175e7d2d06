// What one function's calls have shown about its arrays. It sees each call once, in any order. It
// drops a candidate at its first counterexample, and counts the support of the rest.
import ./arrays { View }
import ./facts { Order, Subject }
import ./groups { Groups, Split }
import ./outcomes { Outcomes }
import ./program { Comparison }
import ./sieve { Finding, MinSupport }
import ./spread { Spread }

// How one array's items have stood to one word.
data Standing { outcomes: Outcomes = Outcomes {}, is_contained: Bool = true }

// What's known about one array.
data Items {
  spread: Spread,
  standings: List<Standing>,
  neighbors: Outcomes = Outcomes {},
  calls_with_different_ends: Int = 0,
}

// Only a group's leader has its items and its permutations kept up to date.
pub type ArrayTally {
  calls: Int = 0,
  groups: Groups,
  items: List<Items>,
  permutations: Map<(Size, Size), Int> = Map(),  // the support, by the later array and the earlier
}

pub fn ArrayTally.new(array_count: Size, word_count: Size, min_support: MinSupport) -> ArrayTally {
  items = Items { spread: Spread(2, min_support), standings: List.filled(word_count, Standing {}) }
  ArrayTally { groups: Groups(array_count), items: List.filled(array_count, items) }
}

// Takes a call's exit.
pub fn ArrayTally.observe(edit self, words: [Int], arrays: [View]) {
  @calls += 1
  @inherit(
    @groups.split(proof_only([]), (first, second) => arrays[first].has_same_items(arrays[second]))
  )
  for array, edit items in @items {
    if @groups.is_leader(array) { items.observe(words, arrays[array]) }
  }

  var broken = List<(Size, Size)>()
  for (array, other), edit support in @permutations {
    if arrays[array].has_same_items(arrays[other]) { continue }
    if arrays[array].is_permutation_of(arrays[other]) {
      support += 1
    } else {
      broken.push((array, other))
    }
  }

  for key in broken { @permutations.swap_remove(key) }
}

fn Items.observe(edit self, words: [Int], array: View) {
  digest = array.digest()
  @spread.add_array(digest, proof_only([]))
  if digest.size > 0 and @spread.needs_items() {
    array.with_items(items => @spread.note_numbers(items))
  }

  @neighbors.add(digest.neighbors)
  @calls_with_different_ends += Int(digest.do_ends_differ)

  // An item that's equal to the word only matters if no item is on one side of it.
  (low, high) = (digest.low, digest.high)
  var last_contained: Int? = none
  for at, edit standing in @standings {
    word = words[at]
    if digest.size > 0 {
      equal = (low == word) | (high == word)
      standing.outcomes.add(Outcomes { less: low < word, equal, greater: high > word })
    }

    if standing.is_contained and last_contained != word {
      standing.is_contained = array.has(word)
      if standing.is_contained { last_contained = word }
    }
  }
}

fn ArrayTally.inherit(edit self, splits: [Split]) {
  for Split { leader, parent } in splits {
    @items[leader] = @items[parent]
    for other in 0..@items.size {
      if other != leader and @permutations.get(ordered(parent, other)) is some(support) {
        @permutations.put(ordered(leader, other), support)
      }
    }

    @permutations.put(ordered(leader, parent), 0)
  }
}

fn ordered(array: Size, other: Size) -> (Size, Size) { (max(array, other), min(array, other)) }

// Takes in the calls that another has seen.
pub fn ArrayTally.merge(edit self, take other: ArrayTally) {
  @inherit(@groups.split_like(other.groups))
  other.inherit(other.groups.split_like(@groups))
  @calls += other.calls
  for array, edit items in @items {
    if @groups.is_leader(array) { items.merge(other.items[array]) }
  }

  @permutations.retain((key, _) => other.permutations.has(key))
  for key, edit support in @permutations { support += other.permutations[key] }
}

fn Items.merge(edit self, other: Items) {
  @spread.merge(other.spread)
  @neighbors.add(other.neighbors)
  @calls_with_different_ends += other.calls_with_different_ends
  for word, edit standing in @standings {
    standing.outcomes.add(other.standings[word].outcomes)
    standing.is_contained &= other.standings[word].is_contained
  }
}

// Each array's facts about itself, about these words and about the arrays before it. Their support
// may be too low.
pub fn ArrayTally.findings(self, words: [Size], min_support: MinSupport) -> List<Finding> {
  var found = List<Finding>()
  for array, items in @items {
    leader = @groups.leader_of(array)
    if leader != array {
      found.push(Finding { fact: :same_items(array, leader), support: @items[leader].spread.calls })
      continue
    }

    found.append(items.spread.findings(:items(array), min_support))
    if items.spread.varies() { found.append(@relations(array, words)) }
  }

  found
}

const comparisons: List<Comparison> = [:below, :at_most, :above, :at_least, :equal]

fn ArrayTally.relations(self, array: Size, words: [Size]) -> List<Finding> {
  var found = List<Finding>()
  (subject, items) = (Subject.items(array), @items[array])
  for word in words {
    standing = items.standings[word]
    for comparison in comparisons {
      if standing.outcomes.always(comparison) {
        found.push(Finding {
          fact: :relate(subject, comparison, word),
          support: items.spread.calls,
        })
      }
    }

    if standing.is_contained {
      found.push(Finding { fact: :contains(array, word), support: @calls })
    }
  }

  for order in Order.all {
    if items.neighbors.always(order.comparison) {
      found.push(Finding { fact: :sorted(array, order), support: items.calls_with_different_ends })
    }
  }

  for other in 0..array {
    if @permutations.get((array, other)) is some(support) {
      found.push(Finding { fact: :permutation(array, other), support })
    }
  }

  found
}
