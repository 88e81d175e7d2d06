// Which ways a comparison has come out so far.
import ./program { Comparison }

pub data Outcomes { less: Bool = false, equal: Bool = false, greater: Bool = false }

pub inline fn Outcomes.add(edit self, other: Outcomes) {
  @less |= other.less
  @equal |= other.equal
  @greater |= other.greater
}

// The outcomes with the two sides swapped.
pub fn Outcomes.flipped(self) -> Outcomes { Outcomes { ..self, less: @greater, greater: @less } }

// Whether the comparison has held every time.
pub fn Outcomes.always(self, comparison: Comparison) -> Bool {
  (not @less or comparison.holds(0, 1))
    and (not @equal or comparison.holds(0, 0))
    and (not @greater or comparison.holds(1, 0))
}
