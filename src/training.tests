import ./assembler
import ./helpers { assembled, looping_test, unindexed }
import ./made_up
import ./plain_training
import ./report
import ./settings { MinSupport }

// Returns the facts about f that start with `prefix`, after a test has run `step` for each i below
// 40. Semicolons separate lines.
fn learned(function: Str, step: Str, prefix: Str = "") -> List<Text> {
  program = assembled("{function};end;{looping_test("t", 40, step)}")
  training = train(program, program.tests, Limits {}, unindexed(5))
  expect training.failures.is_empty()
  summary = training.summaries[0]
  summary.findings
    .map(finding => finding.fact.text(summary.layout))
    .filter(text => text.starts_with(prefix))
}

test "facts about equal values are printed once, for the first of them" {
  expect learned("func f(a, b, c) -> r;return b", "f(i, i, i)")
    == ["a >= 0", "b == a", "c == a", "r == a"]
}

test "values that were equal until the last call keep the facts that they shared" {
  expect learned("func f(a, b)", "b = i / 39;b = b + i;f(i, b)") == ["a >= 0", "b >= 0", "b >= a"]
}

test "a result is a multiple of an argument" {
  function = "func f(n, unit) -> r;r = n / unit;r = r * unit;return r"
  expect learned(function, "unit = i % 7;unit = unit + 1;f(i, unit)", "r ")
    == ["r >= 0", "r <= n", "r mod unit == 0"]
}

test "an array's items are compared with words" {
  expect learned("func f(n, xs[])", "xs = [i, i];f(i, xs)", "xs").has("xs[*] == n")
  expect learned("func f(n, xs[])", "xs = [i, 0];f(i, xs)", "xs").has("xs[*] <= n")
}

test "a linear relation is found, but not one that holds only by wrapping" {
  function = "func f(n) -> r;r = n + 1;return r"
  expect learned(function, "f(i)", "r ==") == ["r == n + 1"]
  expect learned(function, "n = i + {Int.max_value() - 39};f(n)", "r ==").is_empty()
}

test "a line through a few points is withheld, however often they come" {
  function = "func f(n, other) -> r;r = n * n;return r"
  expect learned(function, "n = i % 2;n = n + 1;f(n, i)", "r ==").is_empty()
}

test "an array that's left alone is only said to be that" {
  expect learned("func f(xs[])", "j = i + 1;xs = [i, j];f(xs)")
    == ["size(xs) == 2", "xs[*] >= 0", "xs is sorted, with no repeats", "xs == old(xs)"]
}

test "an array that's changed has facts of its own" {
  swap = "func f(xs[]) -> r;r = xs[0];last = xs[1];xs[0] = last;xs[1] = r;return r"
  found = learned(swap, "j = i + 1;xs = [i, j];f(xs)")
  expect found.has("xs is a permutation of old(xs)") and found.has("r is in old(xs)")
  expect found.has("xs is sorted in reverse, with no repeats")
  expect not found.has("xs == old(xs)")
}

fn check_against_plain(program: Program, min_support: MinSupport, limits: Limits) {
  for is_indexed in [false, true] {
    settings = Settings { min_support, is_indexed }
    expected = plain_training.train(program, program.tests, limits, settings)
    for workers in [1, 3] {
      learned = train(program, program.tests, limits, settings, workers)
      expect report.training(learned) == report.training(expected)
    }
  }
}

const layout_example: [u8] = embed "../examples/layout.asm"
const search_example: [u8] = embed "../examples/search.asm"

test "it agrees with plain training on the examples" {
  for example in [layout_example, search_example] {
    check_against_plain(assembler.assemble(try example.utf8()), each(1, 5), Limits {})
  }
}

test "it agrees with plain training on made-up programs" (seed: Int, support: u8) {
  program = made_up.program(seed, max_rounds: if support < 128 { 30 } else { 600 })
  check_against_plain(program, 1 + support % 5, Limits { steps: 100_000 })
}

fn check_source(source: Str, min_support: MinSupport = 5) {
  check_against_plain(assembled(source), min_support, Limits {})
}

test "a long test that fails is forgotten, by a learner that has other tests before and after it" {
  call = "xs = [i, x];f(x, xs)"
  good = "x = random(1, 9);x = x * 4;{call}"
  tests = List.filled_by(7, at => {
    if at % 3 == 1 {
      looping_test("t{at}", 600, "x = 0 - i;{call}", "assert 0 == 1")
    } else {
      looping_test("t{at}", 300, good)
    }
  })

  check_source("func f(n, xs[]);end;{tests.join("")}")
}

test "an equation among words with few numbers has its cases counted in a second run" {
  // There are nine cases if b is drawn, and seven if it follows a pattern. Eight are needed.
  (b, is_printed) = each(("b = random(0, 2)", true), ("b = a * i;b = b % 3", false))
  function = "func f(a, b) -> r;r = a + b;return r"
  expect learned(function, "a = random(0, 2);{b};f(a, b)", "r ==").is_empty() != is_printed
}

test "permutations are kept when groups of arrays split, and when learners are merged" {
  swap = "func f(xs[], ys[], n);if n < 9 goto out;a = ys[0];b = ys[1];ys[0] = b;ys[1] = a;out:;end;"
  tests = List.filled_by(3, at => {
    looping_test("t{at}", 8 + 6 * at, "j = i + 1;xs = [i, j];ys = [j, i];f(xs, ys, i);f(xs, xs, i)")
  })

  check_source("{swap}{tests.join("")}")
}

test "a test can have many busy loops, and one that's too long to plan" {
  loops = List.filled_by(
    20,
    at => "i = 0;l{at}:;f(i);i = i + {at + 1};if i < {200 * (at + 1)} goto l{at};",
  )
  check_source(
    "func f(n);end;test many;{loops.join("")}end;{looping_test("long", 50, "f(i);".repeat(1001))}"
  )
}

test "it agrees with plain training on programs that use places" (seed: Int, support: u8) {
  check_source(made_up.source_with_places(seed), 1 + support % 5)
}
