// An array's extremes and step, which can be found again after a write without a pass over it.
import ./digest { is_step_of }
import ./remainders { common_step, distance }
import ./scans

// `step` is the greatest common divisor of the items' differences.
pub data Span { low: Int, at_low: Int, high: Int, at_high: Int, step: u64 }

pub spec fn Span.describes(self, items: [Int]) -> Bool {
  opaque
  (every item in items { @low <= item <= @high })
    and @at_low == items.count(each => each == @low)
    and @at_high == items.count(each => each == @high)
    and (items.is_empty() or (@at_low > 0 and @at_high > 0 and is_step_of(@step, items, @low)))
}

// This many items usually give the step, and then the rest only have to be checked against it.
const items_for_step = 4

pub fn Span.of(items: [Int]) -> Span {
  claim result.describes(items)

  scans.Extremes { low, high } = scans.extremes(items)

  var step = distance(low, high)
  for item in items.first_items(items_for_step) { step = common_step(step, distance(low, item)) }

  Span {
    low,
    at_low: scans.count_between(items, low, low),
    high,
    at_high: scans.count_between(items, high, high),
    step: scans.step_with(step, items, low, high),
  }
}

fn Span.joined(self, other: Span) -> Span {
  (low, high) = (min(@low, other.low), max(@high, other.high))
  Span {
    low,
    at_low: Int(@low == low) * @at_low + Int(other.low == low) * other.at_low,
    high,
    at_high: Int(@high == high) * @at_high + Int(other.high == high) * other.at_high,
    step: common_step(common_step(@step, other.step), distance(@low, other.low)),
  }
}

proof fn halves_join(first: Span, second: Span, items: [Int], middle: Int) {
  require 0 < middle < items.size
  require first.describes(items[..middle]), second.describes(items[middle..])
  claim if first.joined(second) returns span { span.describes(items) }
}

// The span of some items, and of each half of them, and so on. It starts out knowing none.
pub type SpanTree { whole: Span? = none, halves: List<SpanTree> = [] }

// This many items are scanned, and not halved again.
const largest_leaf = 128

pub spec fn SpanTree.follows(self, items: [Int]) -> Bool {
  middle = items.size / 2
  (if @whole is some(span) { span.describes(items) } else { true })
    and (@halves.is_empty()
      or (@halves.size == 2
        and @halves[0].follows(items[..middle])
        and @halves[1].follows(items[middle..])))
}

pub fn SpanTree.new() -> SpanTree { SpanTree {} }

// Call this just before `items[at]` is written.
pub fn SpanTree.forget(edit self, items: [Int], at: Size, value: ProofOnly<Int>) {
  proved require at < items.size, @follows(items)
  claim @follows(items.with_item_at(at, value))

  @whole = none
  if @halves.is_empty() { return }
  middle = items.size / 2
  if at < middle {
    @halves[0].forget(items[..middle], at, value)
  } else {
    @halves[1].forget(items[middle..], at - middle, value)
  }
}

// It scans only the leaves that have been written since it was last asked.
pub fn SpanTree.span(edit self, items: [Int]) -> Span {
  proved require @follows(items)
  claim @follows(items), result.describes(items)

  if @whole is some(known) { return known }
  span = if items.size <= largest_leaf {
    Span.of(items)
  } else {
    if @halves.is_empty() { @halves = [SpanTree(), SpanTree()] }
    middle = items.size / 2
    (first, second) = (@halves[0].span(items[..middle]), @halves[1].span(items[middle..]))
    proof halves_join(first, second, items, middle)
    first.joined(second)
  }

  @whole = span
  span
}
