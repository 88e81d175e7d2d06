// What an array's log and versions mean.
part of arrays

// The items before the writes.
spec fn undo(items: [Int], writes: [Write]) -> [Int] {
  claim result.size == items.size

  last = writes.last() else return items
  undo(before_write(items, last), writes[..writes.size - 1])
}

spec fn before_write(items: [Int], write: Write) -> [Int] {
  if write.at < items.size { items.with_item_at(write.at, write.before) } else { items }
}

// Whether these writes could have led to the items.
spec fn lead_to(writes: [Write], items: [Int]) -> Bool {
  last = writes.last() else return true
  items.get(last.at) == last.after and lead_to(writes[..writes.size - 1], before_write(items, last))
}

spec fn Version.is_of(self, entry: [Int], log: [Write], now: [Int]) -> Bool {
  @digest.describes(entry)
    and if @items is some(copied) {
      copied == entry
    } else {
      @first_write <= log.size
        and lead_to(log[@first_write..], now)
        and undo(now, log[@first_write..]) == entry
    }
}

spec fn are_versions_of(versions: [Version], entries: [[Int]], log: [Write], now: [Int]) -> Bool {
  versions.size == entries.size
    and (every at, version in versions { version.is_of(entries[at], log, now) })
    and every j in 0..versions.size, i in 0..j {
      versions[j].items is none or versions[i].items is not none
    }
}

spec fn are_all_copied(versions: [Version]) -> Bool {
  every version in versions { version.items is not none }
}

proof fn logs_write(versions: [Version], entries: [[Int]], log: [Write], now: [Int], write: Write) {
  require are_versions_of(versions, entries, log, now), now.get(write.at) == write.before

  spec after = now.with_item_at(write.at, write.after)
  claim are_versions_of(versions, entries, log + [write], after)
  claim if are_all_copied(versions) { are_versions_of(versions, entries, log, after) }

  prove before_write(after, write) == now
  prove every at, version in versions { version.is_of(entries[at], log + [write], after) } by {
    prove version.is_of(entries[at], log, now)
    if version.items is none {
      writes = (log + [write])[version.first_write..]
      prove writes.last() == write and writes[..writes.size - 1] == log[version.first_write..]
    }
  }
}
