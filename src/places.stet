// What one function's calls have shown about `a[i] == x`, for one array and any two words. The
// words that were always at one place are equal to each other, so only the first of them is kept.
// That way a call costs time for each word, and not for each pair.
import ./arrays { View }
import ./groups { Groups }

pub type Places {
  groups: Groups,        // of the words
  holders: List<Size?>,  // for each `i`, the first `x` that was always there
}

pub fn Places.new(word_count: Size) -> Places {
  Places { groups: Groups(word_count), holders: List.filled(word_count, some(0)) }
}

pub fn Places.has_held(self, index: Size, word: Size) -> Bool {
  @holders[index] == @groups.leader_of(word)
}

pub fn Places.observe(edit self, words: [Int], array: View) {
  for index, edit holder in @holders {
    first = holder else continue
    item = array.get(words[index])
    holder = first_member(@groups, first, word => item == words[word])
  }

  _ = @groups.split(proof_only([]), (first, second) => words[first] == words[second])
}

// Takes in the calls that another has seen.
pub fn Places.merge(edit self, other: Places) {
  for index, edit holder in @holders {
    first = holder else continue
    holder = first_member(@groups, first, word => other.has_held(index, word))
  }

  _ = @groups.split_like(other.groups)
}

// The first word in the leader's group that's wanted.
inline fn first_member(equals: Groups, leader: Size, is_wanted: fn(Size) -> Bool) -> Size? {
  for word in leader..equals.leaders.size {
    if equals.leader_of(word) == leader and is_wanted(word) { return word }
  }

  none
}
