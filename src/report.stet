// Lays out what the commands print.
import ./machine { Event, Fault }
import ./observation { Layout, Point }
import ./training { Summary, Training }

pub fn outcome(test_name: Str, fault: Fault?) -> Text {
  some(found) = fault else return "{test_name} passes\n"
  "{test_name} fails at line {found.line}: {found.reason}\n"
}

pub fn event(seen: Event, layout: Layout) -> Text {
  values = layout.describe(seen.observation, seen.point)
  "line {seen.line}: {seen.point.name} {layout.signature.name}({values})\n"
}

pub fn training(learned: Training) -> Text {
  var sections = learned.summaries.map(function => summary(function))
  if not learned.failures.is_empty() {
    lines = learned.failures.map(test => "  {outcome(test.name, test.fault)}")
    sections.push("Left out of training:\n{lines.join("")}")
  }

  sections.join("\n")
}

fn summary(function: Summary) -> Text {
  layout = function.layout
  var text = "{layout.signature.text()}: {function.calls.with_noun("call")}\n"
  width = "{function.calls}".size
  for point in Point.all {
    findings = function.findings.filter(finding => finding.fact.point(layout) == point)
    if not findings.is_empty() { text.add("  on {point.name}\n") }
    for finding in findings {
      text.add("    {"{finding.support}".pad_start(width)}  {finding.fact.text(layout)}\n")
    }
  }

  text
}
