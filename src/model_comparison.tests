// Compares what the commands print with the plain model, on made-up programs.
import random
import ./assembler
import ./breaches
import ./helpers { assembled, looping_test, unindexed, with_line_feeds }
import ./machine { Limits }
import ./made_up { Arrangement, Body, Pattern, Plan }
import ./plain_machine
import ./plain_model { Call, Line, Names }
import ./program { Program, Routine }
import ./report
import ./settings { Settings }
import ./summary { Summary }
import ./training { Training }

data Visit { function: Size, is_exit: Bool, way: Int?, call: Call }

const limits = Limits { steps: 100_000 }

// Also returns whether the test passed.
fn visits_in(program: Program, test: Routine, names: [Names]) -> (List<Visit>, Bool) {
  var visits = List<Visit>()
  fault = plain_machine.run(program, test, limits, seen => {
    call = names[seen.function].call(seen.observation.words, seen.observation.arrays)
    visits.push(Visit {
      function: seen.function,
      is_exit: seen.point is :exit,
      way: seen.way_line,
      call,
    })
  })

  (visits, fault is none)
}

// What's printed for one function. Its ways out go by their lines.
data Printed { facts: Map<Line, Int> = Map(), ways: Map<Int, PrintedWay> = Map() }
data PrintedWay { calls: Text, facts: Map<Line, Int> = Map() }

fn printed_facts(summary: Summary) -> Printed {
  text = report.training(Training { summaries: [summary], failures: [] })
  var printed = Printed {}, is_exit = false, way: Int? = none
  for line in text.lines() {
    if line.starts_with("  on exit") { is_exit = true }
    if line.strip_prefix("  on exit at line ")?.cut_text(": ") is some((digits, some(calls))) {
      number = digits.to_int() else panic("a line is a number")
      expect number > (way else 0)
      printed.ways.put(number, PrintedWay { calls })
      way = number
    }

    if line.starts_with("    ") and line.trim().cut_text("  ") is (support, some(fact)) {
      edit facts = if way is some(number) { printed.ways[number].facts } else { printed.facts }
      expect not facts.has(Line { is_exit, text: fact })
      facts.put(Line { is_exit, text: fact }, support.to_int() else panic("a support is a number"))
    }
  }

  printed
}

// Semicolons may separate lines.
fn check_program(text: Str, min_support: Int) {
  source = with_line_feeds(text)
  without = checked_report(source, min_support, is_indexed: false)
  if not source.contains("[]") { return }

  // The option only adds facts about places, and a heading for any that are alone at their point.
  indexed = checked_report(source, min_support, is_indexed: true)
  expect other_lines(indexed) == other_lines(without)
}

fn other_lines(printed: Str) -> List<Str> {
  printed.lines().filter(line => {
    is_place = line.contains("] == ") and not line.contains("[*]")
    not is_place and line != "  on entry" and line != "  on exit"
  })
}

// Returns what `infer` prints.
fn checked_report(source: Str, min_support: Int, is_indexed: Bool) -> Text {
  program = assembler.assemble(source)
  learned = training.train(program, program.tests, limits, Settings { min_support, is_indexed })
  printed = learned.summaries.map(each => printed_facts(each))
  names = program.functions.map(function => Names(function.signature))

  var exits = List.filled(names.size, List<Visit>())
  for test in program.tests {
    (visits, has_passed) = visits_in(program, test, names)
    if has_passed {
      for visit in visits {
        if visit.is_exit { exits[visit.function].push(visit) }
      }
    } else {
      found = breaches.explain(program, test, limits, breaches.checklists_of(learned.summaries))
      check_explanation(report.explanation("t", found, learned.summaries), program, visits, printed)
    }
  }

  for function, lines in plain_model.ways_out(source) {
    calls = exits[function].map(visit => visit.call)
    expect learned.summaries[function].calls == calls.size
    expect printed[function].facts
      == plain_model.expected_facts(names[function], calls, min_support, is_indexed: is_indexed)
    expect printed[function].ways
      == expected_ways(names[function], lines, exits[function], min_support, is_indexed)
  }

  report.training(learned)
}

fn expected_ways(
  names: Names,
  lines: [Int],
  exits: [Visit],
  min_support: Int,
  is_indexed: Bool,
) -> Map<Int, PrintedWay> {
  calls = lines.map(line => exits.filter(visit => visit.way == line).map(visit => visit.call))
  expect calls.sum(each => each.size) == exits.size

  var ways = Map<Int, PrintedWay>()
  if lines.size < 2 or exits.is_empty() { return ways }
  for at, facts in plain_model.expected_under_ways(names, calls, min_support, is_indexed) {
    ways.put(lines[at], PrintedWay { calls: calls[at].size.with_noun("call"), facts })
  }

  ways
}

fn check_explanation(text: Str, program: Program, visits: [Visit], printed: [Printed]) {
  var broken = Map<Text, Int>()
  for Visit { function, is_exit, way, call } in visits {
    name = program.functions[function].signature.name
    for line, _ in printed[function].facts {
      if line.is_exit == is_exit and not line.judge(call).0 {
        broken.increment("  {name}, on {if is_exit { "exit" } else { "entry" }}: {line.text}")
      }
    }

    if way is some(number) and printed[function].ways.get(number) is some(taken) {
      for line, _ in taken.facts {
        if not line.judge(call).0 {
          broken.increment("  {name}, on exit at line {number}: {line.text}")
        }
      }
    }
  }

  lines = text.lines()
  expect lines.filter(line => line.contains(", on ")).join("\n") == broken.keys().join("\n")
  for heading, count in broken {
    at = lines.find_where(line => line == heading) else panic("{heading} wasn't shown")
    expect lines[at + 1].contains("broken by {count.with_commas()} call")
  }
}

fn check_against_model(plan: Plan) { check_program(made_up.source_from(plan), plan.min_support) }

test "infer and explain agree with the plain model" (plan: Plan) { check_against_model(plan) }

test "they agree for every body and pair of patterns" {
  set_time_limit(120s)
  for body in Body.all {
    for first in Pattern.all {
      for second in Pattern.all {
        seed = u32(Int(body) * 81 + Int(first) * 9 + Int(second))
        check_against_model(Plan {
          seed,
          call_count: 24,
          min_support: 1 + seed % 4,
          patterns: [first, second, Pattern.all[(seed / 5) % 9]],
          arrangement: Arrangement.all[(seed / 2) % 3],
          body,
          has_outlier: seed % 7 == 0,
        })
      }
    }
  }
}

// These have up to four words and two arrays in each function, in several functions and tests.
test "they agree for any signature" (seed: Int, support: u8) {
  check_program(made_up.source(seed, max_rounds: 16), 1 + support % 3)
}

test "they agree on which item a value is" (seed: Int, support: u8) {
  check_program(made_up.source_with_places(seed), 1 + support % 5)
}

test "the programs that are made up for that often have such facts, at each point" {
  settings = Settings { min_support: 3, is_indexed: true }
  var counts = Map<Text, Int>()
  for seed in 0..100 {
    program = assembler.assemble(made_up.source_with_places(seed))
    function = training.train(program, program.tests, limits, settings).summaries[0]
    under_ways = function.ways_out.flat_map(way => way.findings)
    for (name, findings) in [
      ("entry", function.findings_at(:entry)),
      ("exit", function.findings_at(:exit)),
      ("way", under_ways),
    ] {
      if findings.any(finding => finding.fact is :item_at(_, _, _)) { counts.increment(name) }
    }
  }

  expect counts.size == 3 and counts.all((_, count) => count >= 10)
}

test "they agree on which equations are printed" {
  (low, high) = each((0, 1), (0, 2), (-50, 50), (1 << 40, 1 << 41))
  formulas = each(
    "c = a + b;d = c * -3;d = d + 7",
    "c = a * 6;a = a * 4;d = b - a",
    "c = a;b = 5;d = 0 - a",
    "c = a * 0x1000000;d = c * b",
  )
  draws = "a = random({low}, {high});b = random({low}, {high})"
  calls = "f(xs, a, b, ys, c);f(xs, d, n, xs, c);g(d, c, b, a)"
  source = "func f(xs[], a, b, ys[], c) -> r;r = c + 1;return r;end;func g(d, c, b, a);end;"
    + looping_test("t", 40, "{draws};{formulas};n = i % 3;xs = array(n);ys = [c, d];{calls}")
  check_program(source, each(1, 5, 6, 7))
}

test "they agree on the simplest of rival equations, in any order and on any cores" (seed: Int) {
  var rng = random.new(seed)
  (source, min_support) = (made_up.source_with_rivals(edit rng), 1 + rng.below(3))
  check_program(source, min_support)

  program = assembler.assemble(source)
  var shuffled = copy program.tests
  rng.shuffle(edit shuffled)
  settings = unindexed(min_support)
  expect report.training(training.train(program, shuffled, limits, settings, workers: 3))
    == report.training(training.train(program, program.tests, limits, settings))
}

// Three numbers by three make nine cases, of which it takes three to fit the equation.
test "they agree on an equation that has just enough cases, or one too few" {
  source = "func f(a, b) -> r;r = a + b;return r;end;"
    + looping_test("t", 9, "a = i % 3;b = i / 3;f(a, b)")
  check_program(source, each(6, 7))
}

// The first way out has nine cases and the second has eight, which are among those nine.
test "they agree when each way out has its own cases of an equation" {
  sign = each("+", "-")
  source =
    "func f(a, b, c) -> r;if c > 0 goto on;r = a + b;return r;on:;r = a {sign} b;return r;end;"
      + looping_test("t", 17, "a = i % 3;b = i / 3;b = b % 3;c = i / 9;f(a, b, c)")
  check_program(source, each(5, 6, 7))
}

// Three learners share the tests, and a miss in just the last one may be of a key that's there.
test "they agree on when a value is not in an array" {
  on_hit = each("", "xs[at] = 50;")
  on_miss = each("", "xs[0] = key;", "xs[0] = 60;")
  (keys, last_keys) = each(("0, 5", "0, 5"), ("0, 5", "7, 9"), ("3, 3", "3, 3"))
  other = each("xs", "ys")
  var source =
    "func f(xs[], ys[], key, same);at = size(xs);next:;if at > 1 goto on;{on_miss}return;"
      + "on:;at = at - 1;x = xs[at];if x != key goto next;{on_hit}end;"
  for at, range in [keys, keys, last_keys] {
    draws = "a = random(0, 5);b = random(0, 5);key = random({range})"
    call = "xs = [8, a, b];ys = [b, a];f(xs, {other}, key, key)"
    source.add(looping_test("t{at}", 20, "{draws};{call}"))
  }

  check_program(source, 5)
  program = assembled(source)
  expect report.training(training.train(program, program.tests, limits, unindexed(5), workers: 3))
    == report.training(training.train(program, program.tests, limits, unindexed(5)))
}

test "they agree on arrays that are equal, rearranged or passed twice" {
  arguments = each("xs, ys, zs", "xs, xs, ys", "zs, ys, xs", "ys, zs, ys")
  own = each("a", "b", "c")
  arrays = "xs = [i, j, 4];ys = [4, j, i];zs = [j, i, 4]"
  source = "func f(n, a[], b[], c[]);p = {own}[0];q = {own}[2];{own}[0] = q;{own}[2] = p;end;"
    + looping_test("t", 12, "j = random(0, 9);{arrays};f(j, {arguments})")
  check_program(source, 5)
}
