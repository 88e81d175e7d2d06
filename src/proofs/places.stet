// What the places mean, and why one word can stand for all that were at a place.
part of places

// Whether each group's leader is in that group.
spec fn are_settled(leaders: [Size]) -> Bool {
  every leader in leaders { leaders.get(leader) == leader }
}

// Whether the word was at the index's place in every call.
pub spec fn Places.keeps(self, index: Int, word: Int) -> Bool {
  @holders.get(index) is some(some(holder)) and @groups.leaders.get(word) == holder
}

pub spec fn Places.joins(self, first: Places, second: Places) -> Bool {
  @word_count() == first.word_count()
    and every index in 0..@word_count(), word in 0..@word_count() {
      @keeps(index, word) == (first.keeps(index, word) and second.keeps(index, word))
    }
}

// These two mark the words that are still at the index's place, after a call or a merge.
spec fn Places.kept_by_call(self, index: Int, words: [Int], items: [Int]) -> [Bool] {
  item = items.get(words.get(index) else 0)
  range_list(0, words.size).map(word => @keeps(index, word) and item == words.get(word))
}

spec fn Places.kept_by_both(self, index: Int, other: Places) -> [Bool] {
  range_list(0, @word_count()).map(word => @keeps(index, word) and other.keeps(index, word))
}

spec fn Places.keeps_just(self, index: Int, marks: [Bool]) -> Bool {
  every word, mark in marks { @keeps(index, word) == mark }
}

// Whether `found` is the first word that's marked, or none if none is.
spec fn is_first(found: Size?, marks: [Bool]) -> Bool {
  some(first) = found else return every mark in marks { not mark }
  first < marks.size and marks[first] and every word in 0..first { not marks[word] }
}

// The marked words are one old group's members with one key, so the first leads just them.
proof fn first_leads(before: Groups, after: Groups, keys: [Key], found: Size?, marks: [Bool]) {
  require are_settled(before.leaders), after.refine(before, keys)
  require marks.size == before.leaders.size, is_first(found, marks)
  require if found is some(first) {
    every word, mark in marks {
      mark == (before.leaders[word] == before.leaders[first] and keys[word] == keys[first])
    }
  }

  claim every word, mark in marks { (found == after.leaders[word]) == mark }
}
