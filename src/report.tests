// Compares what the commands print with the plain model, on made-up programs.
import random { Rng }
import ./assembler
import ./helpers { assembled, looping_test, with_line_feeds }
import ./machine { Limits }
import ./made_up
import ./plain_machine
import ./plain_model { Call, Line, Names }
import ./program { Program, Routine }

// How the values of one argument are drawn. `copied` and `scaled` follow the argument before it.
type Pattern = constant | tiny | byte | negative | aligned | power | extreme | copied | scaled
type Arrangement = shuffled | rising | falling

table Body   | code: Str {
  identity   | "return a"
  sum        | "r = a + b;return r"
  affine     | "r = a * -3;r = r - b;r = r + 7;return r"
  product    | "r = a * b;return r"
  counted    | "r = size(xs);r = r * 8;return r"
  first_item | "n = size(xs);if n == 0 goto out;a = xs[0];out:;return a"
  swap       | "n = size(xs);if n < 2 goto out;a = xs[0];b = xs[1];xs[0] = b;xs[1] = a;out:;return b"
  overwrite  | "n = size(xs);if n == 0 goto out;xs[0] = b;out:;return 0"
  distance   | "if a < b goto less;r = a - b;return r;less:;r = b - a;return r"
  search     | "r = size(xs);next:;if r > 0 goto on;return -1;on:;r = r - 1;x = xs[r];if x != b goto next;return r"
  raise      | "n = size(xs);if n > 0 goto on;return 0;on:;r = xs[0];if r < b goto put;return a;put:;xs[0] = b;return r"
}

data Plan {
  seed: u32,
  call_count: Int where 0 <= it <= 40,
  min_support: Int where 1 <= it <= 5,
  patterns: [Pattern; 3],
  arrangement: Arrangement,
  body: Body,
  has_outlier: Bool,
}

fn draw(edit rng: Rng, pattern: Pattern, previous: Int) -> Int {
  match pattern {
    :constant => 4
    :tiny => rng.between(-2, 3)
    :byte => rng.between(0, 200)
    :negative => rng.between(-9, -1)
    :aligned => 8 * rng.between(-6, 6) + 3
    :power => 1 << rng.between(0, 8)
    :extreme => Int.max_value() +% rng.between(-4, 4)
    :copied => previous
    :scaled => previous *% 2 +% 1
  }
}

// Returns a test's lines, with semicolons between them.
fn calls_text(edit rng: Rng, plan: Plan, count: Int, outlier: Int?) -> Text {
  var text = ""
  for index in 0..count {
    var patterns = plan.patterns
    if index == outlier {
      patterns[rng.below(3)] = Pattern.all[rng.below(Pattern.all.size)]
    }

    a = draw(edit rng, patterns[0], index)
    b = draw(edit rng, patterns[1], a)
    var xs = List.filled_by(rng.below(4), _ => draw(edit rng, patterns[2], b))
    if plan.arrangement is not :shuffled and index != outlier { xs.sort() }
    if plan.arrangement is :falling { xs.reverse() }
    text.add("xs = {xs};f({a}, {b}, xs);")
  }

  text
}

fn made_up_program(plan: Plan) -> Text {
  var rng = random.new(plan.seed)
  outlier: Int? = if plan.has_outlier { rng.below(plan.call_count + 1) } else { none }
  good = calls_text(edit rng, plan, plan.call_count, outlier)
  bad = calls_text(edit rng, plan, 3, 1)
  tests = "test bad;{bad}assert 0 == 1;end;test good;{good}end"
  "func f(a, b, xs[]) -> r;{plan.body.code};end;{tests}"
}

data Visit { function: Size, is_exit: Bool, way: Int?, call: Call }

const limits = Limits { steps: 100_000 }

// Also returns whether the test passed.
fn visits_in(program: Program, test: Routine, names: [Names]) -> (List<Visit>, Bool) {
  var visits = List<Visit>()
  fault = plain_machine.run(program, test, limits, seen => {
    call = names[seen.function].call(seen.observation.words, seen.observation.arrays)
    visits.push(Visit {
      function: seen.function,
      is_exit: seen.point is :exit,
      way: seen.way_line,
      call,
    })
  })

  (visits, fault is none)
}

// What's printed for one function. Its ways out go by their lines.
data Printed { facts: Map<Line, Int> = Map(), ways: Map<Int, PrintedWay> = Map() }
data PrintedWay { calls: Text, facts: Map<Line, Int> = Map() }

fn printed_facts(text: Str) -> Printed {
  var printed = Printed {}, is_exit = false, way: Int? = none
  for line in text.lines() {
    if line.starts_with("  on exit") { is_exit = true }
    if line.strip_prefix("  on exit at line ")?.cut_text(": ") is some((digits, some(calls))) {
      number = digits.to_int() else panic("a line is a number")
      expect number > (way else 0)
      printed.ways.put(number, PrintedWay { calls })
      way = number
    }

    if line.starts_with("    ") and line.trim().cut_text("  ") is (support, some(fact)) {
      edit facts = if way is some(number) { printed.ways[number].facts } else { printed.facts }
      expect not facts.has(Line { is_exit, text: fact })
      facts.put(Line { is_exit, text: fact }, support.to_int() else panic("a support is a number"))
    }
  }

  printed
}

// Semicolons may separate lines.
fn check_program(text: Str, min_support: Int) {
  source = with_line_feeds(text)
  without = checked_report(source, min_support, is_indexed: false)
  if not source.contains("[]") { return }

  // The option only adds facts about places, and a heading for any that are alone at their point.
  indexed = checked_report(source, min_support, is_indexed: true)
  expect other_lines(indexed) == other_lines(without)
}

fn other_lines(report: Str) -> List<Str> {
  report.lines().filter(line => {
    is_place = line.contains("] == ") and not line.contains("[*]")
    not is_place and line != "  on entry" and line != "  on exit"
  })
}

// Returns what `infer` prints.
fn checked_report(source: Str, min_support: Int, is_indexed: Bool) -> Text {
  program = assembler.assemble(source)
  learned = training.train(program, program.tests, limits, min_support, is_indexed: is_indexed)
  printed = learned.summaries.map(each => printed_facts(summary(each)))
  names = program.functions.map(function => Names(function.signature))

  var exits = List.filled(names.size, List<Visit>())
  for test in program.tests {
    (visits, has_passed) = visits_in(program, test, names)
    if has_passed {
      for visit in visits {
        if visit.is_exit { exits[visit.function].push(visit) }
      }
    } else {
      found = breaches.explain(program, test, limits, breaches.checklists_of(learned.summaries))
      check_explanation(explanation("t", found, learned.summaries), program, visits, printed)
    }
  }

  for function, lines in plain_model.ways_out(source) {
    calls = exits[function].map(visit => visit.call)
    expect learned.summaries[function].calls == calls.size
    expect printed[function].facts
      == plain_model.expected_facts(names[function], calls, min_support, is_indexed: is_indexed)
    expect printed[function].ways
      == expected_ways(names[function], lines, exits[function], min_support, is_indexed)
  }

  training(learned)
}

fn expected_ways(
  names: Names,
  lines: [Int],
  exits: [Visit],
  min_support: Int,
  is_indexed: Bool,
) -> Map<Int, PrintedWay> {
  calls = lines.map(line => exits.filter(visit => visit.way == line).map(visit => visit.call))
  expect calls.sum(each => each.size) == exits.size

  var ways = Map<Int, PrintedWay>()
  if lines.size < 2 or exits.is_empty() { return ways }
  for at, facts in plain_model.expected_under_ways(names, calls, min_support, is_indexed) {
    ways.put(lines[at], PrintedWay { calls: calls[at].size.with_noun("call"), facts })
  }

  ways
}

fn check_explanation(text: Str, program: Program, visits: [Visit], printed: [Printed]) {
  var broken = Map<Text, Int>()
  for Visit { function, is_exit, way, call } in visits {
    name = program.functions[function].signature.name
    for line, _ in printed[function].facts {
      if line.is_exit == is_exit and not line.judge(call).0 {
        broken.increment("  {name}, on {if is_exit { "exit" } else { "entry" }}: {line.text}")
      }
    }

    if way is some(number) and printed[function].ways.get(number) is some(taken) {
      for line, _ in taken.facts {
        if not line.judge(call).0 {
          broken.increment("  {name}, on exit at line {number}: {line.text}")
        }
      }
    }
  }

  lines = text.lines()
  expect lines.filter(line => line.contains(", on ")).join("\n") == broken.keys().join("\n")
  for heading, count in broken {
    at = lines.find_where(line => line == heading) else panic("{heading} wasn't shown")
    expect lines[at + 1].contains("broken by {count.with_commas()} call")
  }
}

fn check_against_model(plan: Plan) { check_program(made_up_program(plan), plan.min_support) }

test "infer and explain agree with the plain model" (plan: Plan) { check_against_model(plan) }

test "they agree for every body and pair of patterns" {
  set_time_limit(120s)
  for body in Body.all {
    for first in Pattern.all {
      for second in Pattern.all {
        seed = u32(Int(body) * 81 + Int(first) * 9 + Int(second))
        check_against_model(Plan {
          seed,
          call_count: 24,
          min_support: 1 + seed % 4,
          patterns: [first, second, Pattern.all[(seed / 5) % 9]],
          arrangement: Arrangement.all[(seed / 2) % 3],
          body,
          has_outlier: seed % 7 == 0,
        })
      }
    }
  }
}

// These have up to four words and two arrays in each function, in several functions and tests.
test "they agree for any signature" (seed: Int, support: u8) {
  check_program(made_up.source(seed, max_rounds: 16), 1 + support % 3)
}

test "they agree on which item a value is" (seed: Int, support: u8) {
  check_program(made_up.source_with_places(seed), 1 + support % 5)
}

test "the programs that are made up for that often have such facts, at each point" {
  var counts = Map<Text, Int>()
  for seed in 0..100 {
    program = assembler.assemble(made_up.source_with_places(seed))
    function = training.train(program, program.tests, limits, 3, is_indexed: true).summaries[0]
    under_ways = function.ways_out.flat_map(way => way.findings)
    for (name, findings) in [
      ("entry", function.findings_at(:entry)),
      ("exit", function.findings_at(:exit)),
      ("way", under_ways),
    ] {
      if findings.any(finding => finding.fact is :item_at(_, _, _)) { counts.increment(name) }
    }
  }

  expect counts.size == 3 and counts.all((_, count) => count >= 10)
}

test "they agree on which equations are printed" {
  (low, high) = each((0, 1), (0, 2), (-50, 50), (1 << 40, 1 << 41))
  formulas = each(
    "c = a + b;d = c * -3;d = d + 7",
    "c = a * 6;a = a * 4;d = b - a",
    "c = a;b = 5;d = 0 - a",
    "c = a * 0x1000000;d = c * b",
  )
  draws = "a = random({low}, {high});b = random({low}, {high})"
  calls = "f(xs, a, b, ys, c);f(xs, d, n, xs, c);g(d, c, b, a)"
  source = "func f(xs[], a, b, ys[], c) -> r;r = c + 1;return r;end;func g(d, c, b, a);end;"
    + looping_test("t", 40, "{draws};{formulas};n = i % 3;xs = array(n);ys = [c, d];{calls}")
  check_program(source, each(1, 5, 6, 7))
}

// How an argument gets its values. A setting keeps one for a whole test.
type Habit = constant | setting | free | huge | follower

// A small sum of up to four earlier arguments, which may be just a copy of one.
fn follower_text(edit rng: Rng, word: Int) -> Text {
  var text = "w{word} = {[0, 0, 1, -1, 10][rng.below(5)]};"
  for _ in 0..min(word, 1 + rng.below(4)) {
    factor = [1, 1, 1, -1, -1, 2, -3, 8][rng.below(8)]
    text.add("part = w{rng.below(word)} * {factor};w{word} = w{word} + part;")
  }

  text
}

// Each test makes a few calls, with settings of its own, so that many equations fit by chance.
fn program_with_rivals(edit rng: Rng) -> Text {
  habits = List.filled_by(
    3 + rng.below(5),
    _ => Habit.all[[0, 1, 1, 1, 2, 2, 2, 3, 4, 4, 4][rng.below(11)]],
  )
  followers = List.filled_by(habits.size, word => follower_text(edit rng, word))
  (range, call_count) = ([2, 5, 40][rng.below(3)], 1 + rng.below(6))
  call = "f({List.filled_by(habits.size, word => "w{word}").join(", ")});"

  body = if rng.chance(0.3) { "if w1 < w2 goto on;return;on:;" } else { "" }
  var source = "func {call}{body}end;"
  for test in 0..2 + rng.below(3) {
    source.add("test t{test};i = 0;again:;")
    for word, habit in habits {
      source.add(match habit {
        :constant => "w{word} = 7;"
        :setting => "w{word} = {rng.between(-range, range)};"
        :free => "w{word} = random({-range}, {range});"
        :huge => "w{word} = random({Int.min_value()}, {Int.max_value()});"
        :follower => followers[word]
      })
    }

    source.add("{call}i = i + 1;if i < {call_count} goto again;end;")
  }

  with_line_feeds(source)
}

test "they agree on the simplest of rival equations, in any order and on any cores" (seed: Int) {
  var rng = random.new(seed)
  (source, min_support) = (program_with_rivals(edit rng), 1 + rng.below(3))
  check_program(source, min_support)

  program = assembler.assemble(source)
  var shuffled = copy program.tests
  rng.shuffle(edit shuffled)
  expect training(training.train(program, shuffled, limits, min_support, workers: 3))
    == training(training.train(program, program.tests, limits, min_support))
}

// Three numbers by three make nine cases, of which it takes three to fit the equation.
test "they agree on an equation that has just enough cases, or one too few" {
  source = "func f(a, b) -> r;r = a + b;return r;end;"
    + looping_test("t", 9, "a = i % 3;b = i / 3;f(a, b)")
  check_program(source, each(6, 7))
}

// The first way out has nine cases and the second has eight, which are among those nine.
test "they agree when each way out has its own cases of an equation" {
  sign = each("+", "-")
  source =
    "func f(a, b, c) -> r;if c > 0 goto on;r = a + b;return r;on:;r = a {sign} b;return r;end;"
      + looping_test("t", 17, "a = i % 3;b = i / 3;b = b % 3;c = i / 9;f(a, b, c)")
  check_program(source, each(5, 6, 7))
}

// Three learners share the tests, and a miss in just the last one may be of a key that's there.
test "they agree on when a value is not in an array" {
  on_hit = each("", "xs[at] = 50;")
  on_miss = each("", "xs[0] = key;", "xs[0] = 60;")
  (keys, last_keys) = each(("0, 5", "0, 5"), ("0, 5", "7, 9"), ("3, 3", "3, 3"))
  other = each("xs", "ys")
  var source =
    "func f(xs[], ys[], key, same);at = size(xs);next:;if at > 1 goto on;{on_miss}return;"
      + "on:;at = at - 1;x = xs[at];if x != key goto next;{on_hit}end;"
  for at, range in [keys, keys, last_keys] {
    draws = "a = random(0, 5);b = random(0, 5);key = random({range})"
    call = "xs = [8, a, b];ys = [b, a];f(xs, {other}, key, key)"
    source.add(looping_test("t{at}", 20, "{draws};{call}"))
  }

  check_program(source, 5)
  program = assembled(source)
  expect training(training.train(program, program.tests, limits, 5, workers: 3))
    == training(training.train(program, program.tests, limits, 5))
}

test "they agree on arrays that are equal, rearranged or passed twice" {
  arguments = each("xs, ys, zs", "xs, xs, ys", "zs, ys, xs", "ys, zs, ys")
  own = each("a", "b", "c")
  arrays = "xs = [i, j, 4];ys = [4, j, i];zs = [j, i, 4]"
  source = "func f(n, a[], b[], c[]);p = {own}[0];q = {own}[2];{own}[0] = q;{own}[2] = p;end;"
    + looping_test("t", 12, "j = random(0, 9);{arrays};f(j, {arguments})")
  check_program(source, 5)
}
