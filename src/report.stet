// Lays out what the commands print.
import ./breaches { Explanation }
import ./facts { Finding }
import ./machine { Event, Fault }
import ./observation { Layout, Point }
import ./summary { Summary }
import ./training { Training }

pub fn outcome(test_name: Str, fault: Fault?) -> Text {
  some(found) = fault else return "{test_name} passes\n"
  "{test_name} fails at line {found.line}: {found.reason}\n"
}

pub fn event<E>(seen: Event, layout: Layout, add: fn(Str) fails E) {
  add("line {seen.line}: {seen.point.name} {layout.signature.name}(")
  layout.describe(seen.observation, seen.point, none, add)
  add(")\n")
}

pub fn training(learned: Training) -> Text {
  var sections = learned.summaries.map(function => function_text(function))
  if not learned.failures.is_empty() {
    lines = learned.failures.map(test => "  {outcome(test.name, test.fault)}")
    sections.push("Left out of training:\n{lines.join("")}")
  }

  sections.join("\n")
}

fn function_text(function: Summary) -> Text {
  layout = function.layout
  var text = "{layout.signature.text()}: {function.calls.with_noun("call")}\n"
  width = "{function.calls}".size
  for point in Point.all {
    findings = function.findings_at(point)
    if not findings.is_empty() { text.add("  on {point.name}\n") }
    for finding in findings { text.add(fact_line(finding, point, layout, width)) }
  }

  for way in function.ways_out {
    text.add("  on exit at line {way.line}: {way.calls.with_noun("call")}\n")
    for finding in way.findings { text.add(fact_line(finding, :exit, layout, width)) }
  }

  text
}

fn fact_line(finding: Finding, point: Point, layout: Layout, width: Size) -> Text {
  "    {"{finding.support}".pad_start(width)}  {finding.fact.text_at(point, layout)}\n"
}

pub fn explanation(test_name: Str, found: Explanation, summaries: [Summary]) -> Text {
  var text = outcome(test_name, found.fault)
  if found.breaches.is_empty() { text.add("  It breaks none of the facts.\n") }
  for breach in found.breaches {
    layout = summaries[breach.function].layout
    Finding { fact, support } = breach.finding
    heading: Text = match breach.way_line {
      some(line) => "on exit at line {line}: {fact.text_at(:exit, layout)}"
      none => "on {fact.point(layout).name}: {fact.text(layout)}"
    }

    text.add("  {layout.signature.name}, {heading}\n")
    text.add("    support {support}, broken by {breach.count.with_noun("call")}, ")
    text.add("first at line {breach.first_line}: {breach.first_values}\n")
  }

  text
}
