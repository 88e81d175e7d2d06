// Lays out what the commands print.
import ./machine { Event, Fault }
import ./observation { Layout }

pub fn outcome(test_name: Str, fault: Fault?) -> Text {
  some(found) = fault else return "{test_name} passes\n"
  "{test_name} fails at line {found.line}: {found.reason}\n"
}

pub fn event(seen: Event, layout: Layout) -> Text {
  values = layout.describe(seen.observation, seen.point)
  "line {seen.line}: {seen.point.name} {layout.signature.name}({values})\n"
}
