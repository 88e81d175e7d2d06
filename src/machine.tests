import ./helpers { assembled }
import ./made_up
import ./plain_machine

const functions = """
  func factorial(n) -> product
    if n > 1 goto recurse
    return 1
  recurse:
    less = n - 1
    rest = factorial(less)
    product = n * rest
    return product
  end
  func copy_first(from[], to[])
    scratch = array(100)
    first = from[0]
    to[1] = first
  end
  func forgetful() -> nothing
  end
  func forever()
    forever()
  end
  """

const small = Limits { steps: 1_000_000, memory: 1000 }

// Runs a test whose lines are separated by semicolons. The first is line 2.
fn outcome(body: Str, limits: Limits = small) -> Text {
  program = assembled("test t;{body};end;{functions}")
  fault = run(program, program.tests[0], limits, _ => {}) else return "passed"
  "{fault.line}: {fault.reason}"
}

const lowest = Int.min_value()
const highest = Int.max_value()

test "arithmetic wraps, and division rounds toward zero" {
  (formula, answer) = each(
    ("7 + -9", -2),
    ("7 - 9", -2),
    ("7 * -3", -21),
    ("-7 / 2", -3),
    ("-7 % 2", -1),
    ("6 & 3", 2),
    ("6 | 3", 7),
    ("6 ^ 3", 5),
    ("3 << 2", 12),
    ("-7 >> 1", -4),
    ("{highest} + 1", lowest),
    ("{lowest} - 1", highest),
    ("{highest} * 2", -2),
    ("{lowest} / -1", lowest),
    ("{lowest} % -1", 0),
    ("3 << 63", lowest),
  )
  expect outcome("x = {formula}; assert x != x") == "3: assertion failed: {answer} != {answer}"
}

test "each comparison" {
  (symbol, truths) =
    each(("==", "-+-"), ("!=", "+-+"), ("<", "+--"), ("<=", "++-"), (">", "--+"), (">=", "-++"))
  for left in 0..3 {
    expect (outcome("assert {left} {symbol} 1") == "passed") == (truths[left] == '+')
  }
}

test "a call has its own registers, and shares the caller's arrays" {
  expect outcome("n = 20; x = factorial(n); assert x == 2432902008176640000; assert n == 20")
    == "passed"
  expect outcome("a = [7, 0]; copy_first(a, a); x = a[1]; assert x == 7") == "passed"
}

test "a register that was jumped over is 0, or an empty array" {
  expect outcome("goto on; x = 5; a = [1]; on:; n = size(a); assert n == 0; assert x == 0")
    == "passed"
}

test "memory is given back when an array is replaced, and when a call returns" {
  body = "i = 0; again:; a = array(150); copy_first(a, a); i = i + 1; if i < 50 goto again"
  expect outcome(body, Limits { ..small, memory: 1160 }) == "passed"
}

test "watching arrays costs memory, but no steps" {
  // The test's frame is 14 words, and its two instructions are a step each.
  expect outcome("a = []", Limits { steps: 16, memory: 14 + 64 }) == "passed"
  expect outcome("a = []", Limits { memory: 14 + 63 }) == "2: out of memory (see --max-memory)"
}

test "a random number is in its range" (a: Int, b: Int) {
  (low, high) = (min(a, b), max(a, b))
  expect outcome("x = random({low}, {high}); assert x >= {low}; assert x <= {high}") == "passed"
}

test "a test draws the same numbers each time" {
  body = "x = random({lowest}, {highest}); assert x != x"
  expect outcome(body) == outcome(body)
}

test "a crash fails the test at its line" {
  expect outcome(each("x = 1 / 0", "x = 1 % 0")) == "2: division by zero"
  expect outcome("x = 1 << 64") == "2: a shift by 64"
  expect outcome("x = 1 >> -1") == "2: a shift by -1"
  expect outcome("a = [1]; x = a[1]") == "3: index 1 is outside an array of size 1"
  expect outcome("a = [1]; a[-1] = 0") == "3: index -1 is outside an array of size 1"
  expect outcome("a = array(-1)") == "2: an array can't have size -1"
  expect outcome("x = random(2, 1)") == "2: there's no number from 2 to 1"
  expect outcome("forgetful()") == "19: 'forgetful' ended without a result"
}

test "a test that would never end runs into a limit" {
  expect outcome("again:; goto again") == "3: out of steps (see --max-steps)"
  expect outcome("again:; a = array(900); goto again") == "3: out of steps (see --max-steps)"
  expect outcome("forever()") == "21: out of memory (see --max-memory)"
  expect outcome("a = array({highest})") == "2: out of memory (see --max-memory)"
  expect outcome("x = 1", Limits { memory: 1 }) == "2: out of memory (see --max-memory)"
}

test "the watcher sees each call's entry and exit, with the arguments as they came in" {
  program = assembled("test t;x = factorial(2);a = [7, 0];copy_first(a, a);end;{functions}")
  var seen = List<Text>()
  fault = run(program, program.tests[0], small, event => {
    values = "{event.observation.words} {event.observation.arrays}"
    seen.push("{event.line} {event.point.name} {event.function} {values}")
  })

  expect fault is none
  expect seen == [
    "2 entry 0 [2] []",
    "11 entry 0 [1] []",
    "11 exit 0 [1, 1] []",
    "2 exit 0 [2, 2] []",
    "4 entry 1 [2, 2] [[7, 0], [7, 0]]",
    "4 exit 1 [2, 2] [[7, 0], [7, 0], [7, 7], [7, 7]]",
  ]
}

fn event_text(event: Event) -> Text {
  values = "{event.observation.words} {event.observation.arrays}"
  "{event.line} {event.point.name} {event.function} {event.way_line else 0} {values}"
}

fn check_against_plain(seed: Int, limits: Limits) {
  program = made_up.program(seed, max_rounds: 20)
  for test in program.tests {
    var seen = List<Text>(), expected = List<Text>()
    fault = run(program, test, limits, event => seen.push(event_text(event)))
    expect fault
      == plain_machine.run(program, test, limits, event => expected.push(event_text(event)))
    expect seen == expected
    check_batches(program, test, limits)
  }
}

// The batches have the calls that the plain machine makes, in any order, each under its own way
// out.
fn check_batches(program: Program, test: Routine, limits: Limits) {
  var seen = List<(Size, Int, List<Int>)>(), expected = List<(Size, Int, List<Int>)>()
  fault = run_in_batches(program, test, limits, news => {
    :calls(way, batch) = news else return
    taken = program.ways_out[way]
    for call in 0..batch.calls { seen.push((taken.function, taken.line, batch.row(call))) }
  })

  expected_fault = plain_machine.run(
    program,
    test,
    limits,
    event => if event.way_line is some(line) {
      expected.push((event.function, line, copy event.observation.words))
    },
  )

  expect fault == expected_fault
  if fault is none { expect seen.sorted() == expected.sorted() }
}

test "it agrees with the plain machine" (seed: Int) {
  check_against_plain(seed, Limits { steps: 50_000 })
}

test "long loops, which run in lanes, make the plain machine's calls" (seed: Int, steps: u16) {
  program = made_up.program(seed, max_rounds: 500)
  for test in program.tests {
    check_batches(program, test, Limits { steps: 1 + 2 * Int(steps) })
  }
}

test "it runs into a limit just where the plain machine does" (seed: Int, steps: u16, memory: u16) {
  check_against_plain(seed, Limits { steps: steps % 2000, memory: 1 + memory % 700 })
}
