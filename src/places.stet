// What a tally's calls have shown about `a[i] == x`, for one array and any two words. The
// words that were always at one place are equal to each other, so only the first of them is kept.
// That way a call costs time for each word, and not for each pair.
import ./arrays { View }
import ./groups { Groups, Key }

part proofs/places

pub type Places {
  groups: Groups,        // of the words
  holders: List<Size?>,  // for each `i`, the first `x` that was always there
}
  claim @holders.size == @groups.leaders.size, are_settled(@groups.leaders)

pub fn Places.word_count(self) -> Size { @holders.size }

pub fn Places.new(word_count: Size) -> Places {
  claim result.word_count() == word_count
  claim every index in 0..word_count, word in 0..word_count { result.keeps(index, word) }

  Places { groups: Groups(word_count), holders: List.filled(word_count, some(0)) }
}

pub fn Places.has_held(self, index: Size, word: Size) -> Bool {
  claim result == @keeps(index, word)

  @holders[index] == @groups.leader_of(word)
}

pub fn Places.observe(edit self, words: [Int], array: View) {
  require words.size == @word_count()
  proved require array.is_ready()
  claim @word_count() == words.size
  claim every index in 0..words.size, word in 0..words.size {
    @keeps(index, word)
      == ((old self).keeps(index, word) and array.items().get(words[index]) == words[word])
  }

  spec before = self
  for index, edit holder in @holders {
    invariant every at in index..words.size { @holders[at] == before.holders[at] }
    invariant every at in 0..index {
      is_first(@holders[at], before.kept_by_call(at, words, array.items()))
    }

    first = holder else continue
    item = array.get(words[index])
    holder = first_member(@groups, first, word => item == words[word])
  }

  spec keys = words.map(word => Key { values: [[word]] })
  _ = @groups.split(proof_only(keys), (first, second) => words[first] == words[second])
  prove every index in 0..words.size {
    @keeps_just(index, before.kept_by_call(index, words, array.items()))
  } by {
    first_leads(
      before.groups,
      @groups,
      keys,
      @holders[index],
      before.kept_by_call(index, words, array.items()),
    )
  }
}

// Takes in the calls that another has seen.
pub fn Places.merge(edit self, other: Places) {
  require other.word_count() == @word_count()
  claim @joins(old self, other)

  spec before = self
  for index, edit holder in @holders {
    invariant @groups == before.groups, @holders.size == before.holders.size
    invariant every at in index..@holders.size { @holders[at] == before.holders[at] }
    invariant every at in 0..index { is_first(@holders[at], before.kept_by_both(at, other)) }

    first = holder else continue
    holder = first_member(@groups, first, word => other.has_held(index, word))
  }

  _ = @groups.split_like(other.groups)
  prove every index in 0..@holders.size {
    @keeps_just(index, before.kept_by_both(index, other))
  } by {
    first_leads(
      before.groups,
      @groups,
      other.groups.keys(),
      @holders[index],
      before.kept_by_both(index, other),
    )
  }
}

// The first word in the leader's group that's wanted.
inline fn first_member(equals: Groups, leader: Size, is_wanted: fn(Size) -> Bool) -> Size? {
  for word in leader..equals.leaders.size {
    if equals.leader_of(word) == leader and is_wanted(word) { return word }
  }

  none
}
