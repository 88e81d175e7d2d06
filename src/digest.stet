// What the facts ask about an array's items, kept up to date at a small cost for each write.
import ./facts { is_a_power }
import ./outcomes { Outcomes }
import ./remainders { common_step, distance, divides, residue }
import ./spans { Span, SpanTree }

part proofs/digest

pub data Digest {
  size: Size = 0,
  low: Int = Int.max_value(),
  high: Int = Int.min_value(),
  step: u64 = 0,  // the greatest common divisor of the items' differences
  has_zero: Bool = false,
  has_unit: Bool = false,  // 1 or -1
  is_all_powers: Bool = true,
  neighbors: Outcomes = Outcomes {},  // how each item compares with the next
  do_ends_differ: Bool = false,
}

pub spec fn Digest.describes(self, items: [Int]) -> Bool {
  @size == items.size
    and (every item in items { @low <= item <= @high })
    and (if items.is_empty() {
      @low == Int.max_value() and @high == Int.min_value()
    } else {
      items.has(@low) and items.has(@high)
    })
    and is_step_of(@step, items, @low)
    and @has_zero == items.has(0)
    and @has_unit == (items.has(1) or items.has(-1))
    and @is_all_powers == (every item in items { is_a_power(item) })
    and @neighbors.less == (any at in 1..items.size { items[at - 1] < items[at] })
    and @neighbors.equal == (any at in 1..items.size { items[at - 1] == items[at] })
    and @neighbors.greater == (any at in 1..items.size { items[at - 1] > items[at] })
    and @do_ends_differ == (items.first() != items.last())
}

// Whether `step` is the greatest common divisor of the items' distances from `anchor`.
pub spec fn is_step_of(step: u64, items: [Int], anchor: Int) -> Bool {
  every modulus: u64 { divides(modulus, step) == are_alike(items, anchor, modulus) }
}

pub spec fn are_alike(items: [Int], anchor: Int, modulus: Int) -> Bool {
  every item in items { residue(item, modulus) == residue(anchor, modulus) }
}

// Counts the items of each kind. A write can take away the last item at `low` or `high`, or the
// one that made `step` small. So those three are only bounds, which `digest` makes exact again.
pub type Census {
  low: Int,
  at_low: Int,
  high: Int,
  at_high: Int,
  step: u64,
  step_shown_by: Size?,  // this many first items and the extremes, if none has changed
  searched: Int = 0,     // how many items have been looked at for the step, in all
  tree: SpanTree = SpanTree(),
  zeros: Int,
  units: Int,
  powers: Int,
  rises: Int,
  falls: Int,
}

// Whether it has been kept up with these items.
pub spec fn Census.follows(self, items: [Int]) -> Bool {
  opaque
  @has_counts(items) and @has_step(items) and @has_bounds(items) and @tree.follows(items)
}

pub simd fn Census.of(items: [Int]) -> Census {
  claim result.follows(items)

  var zeros = 0, units = 0, powers = 0, rises = 0, falls = 0
  for at, item in items {
    invariant zeros == items[..at].count(each => each == 0)
    invariant units == items[..at].count(each => each == 1 or each == -1)
    invariant powers == items[..at].count(each => is_a_power(each))

    zeros += Int(item == 0)
    units += Int(is_unit(item))
    powers += Int(is_power(item))
  }

  for at in 1..items.size {
    invariant rises == turns(items, 1, at), falls == turns(items, -1, at)

    rises += Int(items[at - 1] < items[at])
    falls += Int(items[at - 1] > items[at])
  }

  Span { low, at_low, high, at_high, step } = Span.of(items)
  step_shown_by: Size? = if items.is_empty() { none } else { items.size }
  Census { low, at_low, high, at_high, step, step_shown_by, zeros, units, powers, rises, falls }
}

pub inline fn is_unit(value: Int) -> Bool { (value == 1) | (value == -1) }

pub inline fn is_power(value: Int) -> Bool {
  claim result == is_a_power(value)

  (value > 0) & (value & (value -% 1) == 0)
}

// Call this just before `value` is written to `items[at]`.
pub fn Census.replace(edit self, items: [Int], at: Size, value: Int) {
  require at < items.size
  proved require @follows(items)
  claim @follows(items.with_item_at(at, value))

  spec (was, after) = (self, items.with_item_at(at, value))
  proof {
    turns_change(items, at, value, 1, items.size)
    turns_change(items, at, value, -1, items.size)
  }

  @tree.forget(items, at, proof_only(value))
  before = items[at]
  @zeros += Int(value == 0) - Int(before == 0)
  @units += Int(is_unit(value)) - Int(is_unit(before))
  @powers += Int(is_power(value)) - Int(is_power(before))

  if items.get(at - 1) is some(left) {
    @rises += Int(left < value) - Int(left < before)
    @falls += Int(left > value) - Int(left > before)
  }

  if items.get(at + 1) is some(right) {
    @rises += Int(value < right) - Int(before < right)
    @falls += Int(value > right) - Int(before > right)
  }

  @at_low += Int(value == @low) - Int(before == @low)
  @at_high += Int(value == @high) - Int(before == @high)
  step = common_step(@step, distance(before, value))
  are_extremes_kept = @at_low > 0 and @at_high > 0 and @low <= value <= @high
  is_step_kept =
    step == @step and are_extremes_kept and @step_shown_by is some(count) and at >= count
  if not is_step_kept { (@step, @step_shown_by) = (step, none) }

  if value < @low { (@low, @at_low) = (value, 1) }
  if value > @high { (@high, @at_high) = (value, 1) }
  prove @has_counts(after)
  prove @has_bounds(after)
  proof remainders.divides_itself(step)
  proof step_follows(was, self, items, at, value)
}

pub fn Census.digest(edit self, items: [Int]) -> Digest {
  proved require @follows(items)
  claim @follows(items), result.describes(items)

  if items.is_empty() { return Digest {} }
  if @at_low == 0 or @at_high == 0 { @find_span(items) }
  if @step_shown_by is none { @find_step(items) }
  proof {
    step_is_exact(self, items)
    turns_tell(items, items.size)
    counts_tell(self, items)
  }

  Digest {
    size: items.size,
    low: @low,
    high: @high,
    step: @step,
    has_zero: @zeros > 0,
    has_unit: @units > 0,
    is_all_powers: @powers == items.size,
    neighbors: Outcomes {
      less: @rises > 0,
      equal: @rises + @falls < items.size - 1,
      greater: @falls > 0,
    },
    do_ends_differ: items[0] != items[items.size - 1],
  }
}

fn Census.find_span(edit self, items: [Int]) {
  proved require @follows(items), items.size > 0
  claim @follows(items), @step_shown_by is not none

  span = @tree.span(items)
  (@low, @at_low, @high, @at_high) = (span.low, span.at_low, span.high, span.at_high)
  (@step, @step_shown_by) = (span.step, items.size)
}

// A few passes are cheaper than a tree, which adds to the cost of each later write.
const passes_before_tree = 8

// After those, only this many items are tried before the tree is asked. They usually show the step.
const short_search = 16

// The real step is a multiple of the one that's kept, so the search can stop when it reaches that.
// A write to an item after those that showed it leaves it known.
fn Census.find_step(edit self, items: [Int]) {
  proved require @follows(items), @at_low > 0, @at_high > 0
  claim @follows(items), @step_shown_by is not none

  most = if @searched < passes_before_tree * items.size { items.size } else { short_search }
  var step = distance(@low, @high), count: Size = 0
  while count < items.size and step != @step and step != 0 {
    invariant every modulus: u64 { divides(modulus, step) == @shows(items, count, modulus) }

    if count == most { return @find_span(items) }
    step = common_step(step, distance(@low, items[count]))
    count += 1
  }

  (@step, @step_shown_by) = (step, count)
  @searched += count
}
