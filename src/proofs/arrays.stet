// What an array's log and versions mean.
part of arrays

// The items before the writes.
spec fn undo(items: [Int], writes: [Write]) -> [Int] {
  claim result.size == items.size

  last = writes.last() else return items
  undo(before_write(items, last), writes[..writes.size - 1])
}

spec fn before_write(items: [Int], write: Write) -> [Int] {
  if write.at < items.size { items.with_item_at(write.at, write.before) } else { items }
}

// Whether these writes could have led to the items.
spec fn lead_to(writes: [Write], items: [Int]) -> Bool {
  last = writes.last() else return true
  items.get(last.at) == last.after and lead_to(writes[..writes.size - 1], before_write(items, last))
}

spec fn Version.is_of(self, entry: [Int], log: [Write], now: [Int]) -> Bool {
  @digest.describes(entry)
    and if @items is some(copied) {
      copied == entry
    } else {
      @first_write <= log.size
        and lead_to(log[@first_write..], now)
        and undo(now, log[@first_write..]) == entry
    }
}

spec fn are_versions_of(versions: [Version], entries: [[Int]], log: [Write], now: [Int]) -> Bool {
  versions.size == entries.size
    and (every at, version in versions { version.is_of(entries[at], log, now) })
    and every j in 0..versions.size, i in 0..j {
      versions[j].items is none or versions[i].items is not none
    }
}

spec fn are_all_copied(versions: [Version]) -> Bool {
  every version in versions { version.items is not none }
}

proof fn logs_write(versions: [Version], entries: [[Int]], log: [Write], now: [Int], write: Write) {
  require are_versions_of(versions, entries, log, now), now.get(write.at) == write.before

  spec after = now.with_item_at(write.at, write.after)
  claim are_versions_of(versions, entries, log + [write], after)
  claim if are_all_copied(versions) { are_versions_of(versions, entries, log, after) }
}

proof fn never_falls(items: [Int]) {
  require every at in 1..items.size { items[at - 1] <= items[at] }
  claim every j in 0..items.size, i in 0..j { items[i] <= items[j] }
}

// Each write adds one of the number that it wrote, and takes away one of the number that it
// replaced.
proof fn counts_change(writes: [Write], items: [Int], value: Int) {
  require lead_to(writes, items)

  spec gain = writes.sum(write => Int(write.after == value) - Int(write.before == value))
  claim items.count_of(value) == undo(items, writes).count_of(value) + gain
  claim gain
    == writes.map(write => write.after).count_of(value)
      - writes.map(write => write.before).count_of(value)

  if writes.last() is some(last) {
    counts_change(writes[..writes.size - 1], before_write(items, last), value)
  }
}

proof fn all_counts_change(writes: [Write], items: [Int]) {
  require lead_to(writes, items)
  claim every value: Int {
    undo(items, writes).count_of(value)
      == items.count_of(value)
        + writes.map(write => write.before).count_of(value)
        - writes.map(write => write.after).count_of(value)
  }
}

proof fn writes_rearrange(writes: [Write], items: [Int]) {
  require lead_to(writes, items)

  spec (befores, afters, earlier) =
    (writes.map(write => write.before), writes.map(write => write.after), undo(items, writes))
  claim is_permutation(befores, afters) == is_permutation(earlier, items)
  claim is_permutation(earlier, items) == is_permutation(items, earlier)

  if is_permutation(befores, afters) {
    prove every value in earlier + items { earlier.count_of(value) == items.count_of(value) } by {
      counts_change(writes, items, value)
    }
  } else if is_permutation(earlier, items) {
    prove every value in befores + afters { befores.count_of(value) == afters.count_of(value) } by {
      counts_change(writes, items, value)
    }
  }
}

// The first write to a place has what was there before, and a place with no write is as it was.
proof fn first_writes_tell(writes: [Write], items: [Int]) {
  require lead_to(writes, items)

  spec earlier = undo(items, writes)
  claim every write in writes { write.at < items.size }
  claim every j, write in writes {
    earlier.get(write.at) == write.before or any i in 0..j { writes[i].at == write.at }
  }

  claim every place in 0..items.size {
    earlier[place] == items[place] or any write in writes { write.at == place }
  }

  if writes.last() is some(last) {
    first_writes_tell(writes[..writes.size - 1], before_write(items, last))
  }
}

proof fn counts_agree(items: [Int], value: Int) {
  claim items.count_of(value) == items.count(each => each == value)
}
