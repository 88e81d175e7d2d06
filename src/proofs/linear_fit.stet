// Why the rows say exactly what the witnesses have in common.
part of linear_fit

spec fn relation_of(coefficients: [Integer], constant: Integer) -> Relation {
  Relation { coefficients: coefficients.map(each => each.value()), constant: constant.value() }
}

spec fn Row.relation(self) -> Relation { relation_of(@coefficients, @constant) }

spec fn holds_in_all(relation: Relation, witnesses: [[Int]]) -> Bool {
  every words in witnesses { relation.holds(words) }
}

spec fn satisfies(words: [Int], rows: [Row]) -> Bool {
  every row in rows { row.relation().holds(words) }
}

// Whether each relation that holds in the witnesses also holds in these words.
spec fn follows(call: Call, witnesses: [[Int]]) -> Bool {
  every relation: Relation {
    if holds_in_all(relation, witnesses) { relation.holds(call.words) }
  }
}

// The rows hold in the witnesses, and every other relation that does follows from the rows.
spec fn are_fitted(rows: [Row], witnesses: [[Int]]) -> Bool {
  opaque
  witnesses.size > 0
    and (every words in witnesses { words.size == witnesses[0].size and satisfies(words, rows) })
    and every call: Call {
      if call.words.size == witnesses[0].size and satisfies(call.words, rows) {
        follows(call, witnesses)
      }
    }
}

spec fn fixes(row: Row, word: Int, value: Int) -> Bool {
  every call: Call {
    row.relation().holds(call.words) == (call.word(word) == value)
  }
}

// Whether `mended` is `row` with the pivot's help in cancelling its error in `words`.
spec fn is_mended(mended: Row, row: Row, pivot: Row, words: [Int]) -> Bool {
  opaque
  every call: Call { is_mended_for(call, mended, row, pivot, words) }
}

spec fn is_mended_for(call: Call, mended: Row, row: Row, pivot: Row, words: [Int]) -> Bool {
  mended.relation().holds(call.words)
    == (pivot.relation().error(words) * row.relation().error(call.words)
      == row.relation().error(words) * pivot.relation().error(call.words))
}

spec fn are_mended(mended: [Row], rows: [Row], pivot: Int, words: [Int]) -> Bool {
  0 <= pivot < rows.size and mended.size == rows.size - 1 and every at in 0..mended.size {
    is_mended(mended[at], rows[if at < pivot { at } else { at + 1 }], rows[pivot], words)
  }
}

proof fn one_more(before: [[Int]], words: [Int], after: [[Int]]) {
  require after == before + [words]
  claim every relation: Relation {
    holds_in_all(relation, after) == (holds_in_all(relation, before) and relation.holds(words))
  }
}

proof fn adds_nothing(rows: [Row], witnesses: [[Int]], words: [Int]) {
  require are_fitted(rows, witnesses),
    witnesses.size > 0,
    words.size == witnesses[0].size,
    satisfies(words, rows)
  claim every relation: Relation {
    if holds_in_all(relation, witnesses) { relation.holds(words) }
  }

  prove follows(Call { words }, witnesses)
}

proof fn first_fit(rows: [Row], words: [Int], witnesses: [[Int]]) {
  require witnesses == [words], rows.size == words.size
  require every word in 0..words.size { fixes(rows[word], word, words[word]) }
  claim are_fitted(rows, witnesses)

  first = Call { words }
  prove every word in 0..words.size { rows[word].relation().holds(first.words) } by {
    prove first.word(word) == words[word]
  }

  prove every call: Call {
    if call.words.size == words.size and satisfies(call.words, rows) { follows(call, witnesses) }
  } by {
    prove every word in 0..words.size { call.words[word] == words[word] } by {
      prove rows[word].relation().holds(call.words)
    }

    prove call.words == witnesses[0]
  }
}

proof fn next_fit(
  rows: [Row],
  mended: [Row],
  pivot: Int,
  before: [[Int]],
  words: [Int],
  after: [[Int]],
) {
  require are_fitted(rows, before),
    are_mended(mended, rows, pivot, words),
    after == before + [words]
  require before.size > 0, words.size == before[0].size, rows[pivot].relation().error(words) != 0
  claim are_fitted(mended, after)

  prove every each in after { each.size == words.size and satisfies(each, mended) } by {
    prove every at in 0..mended.size { mended[at].relation().holds(each) } by {
      prove is_mended_for(
        Call { words: each },
        mended[at],
        rows[if at < pivot { at } else { at + 1 }],
        rows[pivot],
        words,
      )
    }
  }

  prove every call: Call {
    if call.words.size == words.size and satisfies(call.words, mended) { follows(call, after) }
  } by {
    still_follows(rows, mended, pivot, before, words, after, call)
  }
}

// Some of the new witness can be taken from the call, to leave one that satisfies the old rows.
proof fn still_follows(
  rows: [Row],
  mended: [Row],
  pivot: Int,
  before: [[Int]],
  words: [Int],
  after: [[Int]],
  call: Call,
) {
  require are_fitted(rows, before),
    are_mended(mended, rows, pivot, words),
    after == before + [words]
  require before.size > 0, words.size == before[0].size, rows[pivot].relation().error(words) != 0
  require satisfies(before[0], rows), call.words.size == words.size, satisfies(call.words, mended)
  claim follows(call, after)

  (p, q) = (rows[pivot].relation().error(words), -rows[pivot].relation().error(call.words))
  blended = relations.blend(p, call.words, q, words, before[0])
  prove every at in 0..rows.size { rows[at].relation().holds(blended) } by {
    relations.blending(rows[at].relation(), p, call.words, q, words, before[0])
    if at != pivot {
      prove is_mended_for(
        call,
        mended[if at < pivot { at } else { at - 1 }],
        rows[at],
        rows[pivot],
        words,
      )
    }
  }

  adds_nothing(rows, before, blended)
  one_more(before, words, after)
  prove every relation: Relation {
    if holds_in_all(relation, after) { relation.holds(call.words) }
  } by {
    relations.blending(relation, p, call.words, q, words, before[0])
  }
}

// Whether the two rows are true of the same calls, among those that satisfy the earlier rows.
spec fn can_replace(restated: Row, row: Row, earlier: [Row]) -> Bool {
  every call: Call {
    if satisfies(call.words, earlier) {
      restated.relation().holds(call.words) == row.relation().holds(call.words)
    }
  }
}

spec fn are_equivalent(chosen: [Row], rows: [Row]) -> Bool {
  every call: Call { are_equivalent_for(call, chosen, rows) }
}

spec fn are_equivalent_for(call: Call, chosen: [Row], rows: [Row]) -> Bool {
  satisfies(call.words, chosen) == satisfies(call.words, rows)
}

proof fn equivalent_fit(chosen: [Row], rows: [Row], witnesses: [[Int]]) {
  require are_fitted(rows, witnesses), are_equivalent(chosen, rows)
  claim are_fitted(chosen, witnesses)

  prove every words in witnesses { satisfies(words, chosen) } by {
    prove are_equivalent_for(Call { words }, chosen, rows)
  }
}
