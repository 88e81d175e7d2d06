// What a census's fields mean, and why a write keeps that true.
part of digest

// How often the first `count` items rise, for a direction of 1, or fall, for -1.
spec fn turns(items: [Int], direction: Int, count: Int) -> Int {
  if count <= 1 { return 0 }
  turns(items, direction, count - 1) + Int(is_turn(items, direction, count - 1))
}

spec fn is_turn(items: [Int], direction: Int, at: Int) -> Bool {
  1 <= at < items.size
    and if direction > 0 { items[at - 1] < items[at] } else { items[at - 1] > items[at] }
}

spec fn Census.has_counts(self, items: [Int]) -> Bool {
  @zeros == items.count(each => each == 0)
    and @units == items.count(each => each == 1 or each == -1)
    and @powers == items.count(each => is_a_power(each))
    and @rises == turns(items, 1, items.size)
    and @falls == turns(items, -1, items.size)
}

spec fn Census.has_bounds(self, items: [Int]) -> Bool {
  (every item in items { @low <= item <= @high })
    and @at_low == items.count(each => each == @low)
    and @at_high == items.count(each => each == @high)
}

// Whether the extremes and the first `count` items are alike.
spec fn Census.shows(self, items: [Int], count: Int, modulus: Int) -> Bool {
  residue(@low, modulus) == residue(@high, modulus) and every at in 0..min(count, items.size) {
    residue(items[at], modulus) == residue(@low, modulus)
  }
}

spec fn Census.has_step(self, items: [Int]) -> Bool {
  (items.is_empty() or are_alike(items, items[0], @step))
    and if @step_shown_by is some(count) {
      @at_low > 0 and @at_high > 0 and every modulus: u64 {
        if @shows(items, count, modulus) { divides(modulus, @step) }
      }
    } else {
      true
    }
}

pub proof fn stays_alike(items: [Int], anchor: Int, step: u64) {
  require step == 1 or are_alike(items, anchor, step)
  claim every modulus: u64 {
    if divides(modulus, step) { are_alike(items, anchor, modulus) }
  }
}

proof fn turns_change(items: [Int], at: Int, value: Int, direction: Int, count: Int) {
  require 0 <= at < items.size

  spec after = items.with_item_at(at, value)
  claim turns(after, direction, count) - turns(items, direction, count)
    == (if at < count {
      Int(is_turn(after, direction, at)) - Int(is_turn(items, direction, at))
    } else {
      0
    })
      + (if at + 1 < count {
        Int(is_turn(after, direction, at + 1)) - Int(is_turn(items, direction, at + 1))
      } else {
        0
      })

  if count > 1 { turns_change(items, at, value, direction, count - 1) }
}

proof fn turns_tell(items: [Int], count: Int) {
  require 1 <= count <= items.size

  spec (rises, falls) = (turns(items, 1, count), turns(items, -1, count))
  claim rises >= 0, falls >= 0, rises + falls <= count - 1
  claim (rises > 0) == any at in 1..count { items[at - 1] < items[at] }
  claim (falls > 0) == any at in 1..count { items[at - 1] > items[at] }
  claim (rises + falls < count - 1) == any at in 1..count { items[at - 1] == items[at] }

  if count > 1 { turns_tell(items, count - 1) }
}

proof fn counts_tell(census: Census, items: [Int]) {
  require census.has_counts(items)
  claim (census.zeros > 0) == items.has(0), (census.units > 0) == (items.has(1) or items.has(-1))
  claim (census.powers == items.size) == every item in items { is_a_power(item) }
}

proof fn step_follows(was: Census, now: Census, items: [Int], at: Int, value: Int) {
  require 0 <= at < items.size, was.has_step(items)
  require divides(now.step, was.step), residue(items[at], now.step) == residue(value, now.step)
  require if now.step_shown_by is some(count) {
    was.step_shown_by == count
      and at >= count
      and now.step == was.step
      and now.low == was.low
      and now.high == was.high
      and now.at_low > 0
      and now.at_high > 0
  }

  claim now.has_step(items.with_item_at(at, value))

  stays_alike(items, items[0], was.step)
}

proof fn step_is_exact(census: Census, items: [Int]) {
  require census.has_bounds(items), census.has_step(items), census.step_shown_by is not none
  claim items.has(census.low), items.has(census.high), is_step_of(census.step, items, census.low)

  stays_alike(items, census.low, census.step)
}

pub proof fn digests_are_unique(first: Digest, second: Digest, items: [Int]) {
  require first.describes(items), second.describes(items)
  claim first == second

  remainders.divides_itself(first.step)
  remainders.divides_itself(second.step)
}
