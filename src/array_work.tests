// Holds the work of a call to what it writes, however large its arrays are.
import ./breaches
import ./helpers { assembled, counted_loop, unindexed, work_of }
import ./machine { Limits }
import ./training

const size = 16_001
const limits = Limits { steps: Int.max_value() }

// The first rounds of calls may still go through all the items.
const first_rounds = 400
const later_rounds = 400

fn work_to_infer(source: Str) -> Int {
  program = assembled(source)
  work_of(() => {
    expect training.train(program, program.tests, limits, unindexed(5)).failures.is_empty()
  })
}

// `work` is given a number of rounds.
fn work_of_a_round<E>(work: fn(Int) -> Int fails E) -> Int {
  (work(first_rounds + later_rounds) - work(first_rounds)) / later_rounds
}

// Each sets x from the time t.
table Numbers    | code: Str {
  zeros          | "x = 0"
  rising         | "x = t"
  falling        | "x = 0 - t"
  aligned        | "x = t * 1000"
  stairs         | "x = t / 100"
  swinging       | "x = t & 1;x = x * t"
  rarely_odd     | "x = t % 8000;x = x / 7999;y = t * 2;x = x + y"
  few_with_a_gap | "x = t % 3;x = x * x;x = x * 10"
  few_powers     | "x = t % 3;x = 1 << x"
  repeating      | "x = t % 16000"
  scattered      | "x = t * 7919;x = x % 16000"
  drawn          | "x = random(-9000000000000000000, 9000000000000000000)"
}

// Each sets `at` from the number of the call.
table Place | code: Str {
  first     | "at = 0"
  middle    | "at = 7999"
  in_turn   | "at = i"
  anywhere  | "at = random(0, 16000)"
}

test "a call that writes one item takes no pass over its array, whatever the numbers" (
  held: Numbers,
  given: Numbers,
  place: Place,
  has_two_ways_out: Bool,
) {
  early = if has_two_ways_out { "if at >= 0 goto on;return;on:;" } else { "" }
  function = "func put(a[], at, x);{early}a[at] = x;end;"
  fill = counted_loop(size, "t = i;{held.code};a[i] = x", "fill")
  call = "t = i + {size};{given.code};{place.code};put(a, at, x)"
  work = work_of_a_round(calls => {
    work_to_infer("{function}test t;a = array({size});{fill}{counted_loop(calls, call)}end")
  })

  expect work < size
}

// What a call does to two arrays that start as permutations of each other.
table Change    | code: Str {
  nothing       | ""
  swap_in_one   | "p = a[at];q = a[to];a[at] = q;a[to] = p;"
  swap_in_both  | "p = a[at];q = a[to];a[at] = q;a[to] = p;p = b[at];q = b[to];b[at] = q;b[to] = p;"
  count_in_both | "p = a[0];p = p + 1;a[0] = p;b[0] = p;"
}

// The test's arrays have `count` items, and what's at `at` in a and d starts at `to` in b and c.
fn permuting_test(name: Str, held: Numbers, count: Int, calls: Int, call: Str) -> Text {
  places = "at = i % {count};to = at * 7919;to = to % {count}"
  stores = "a[at] = x;b[to] = x;c[to] = x;d[at] = x"
  fill = counted_loop(count, "t = i;{held.code};{places};{stores}", "fill")
  again = counted_loop(calls, "{places};{call}")
  arrays = ["a", "b", "c", "d"].map(array => "{array} = array({count});").join("")
  "test {name};{arrays}{fill}{again}end;"
}

test "arrays that are permutations of each other aren't sorted in each call" (
  held: Numbers,
  change: Change,
) {
  // Those would be equal, which is another fact, and README.md says what that costs.
  if held is :zeros { return }
  function = "func f(a[], b[], at, to);{change.code}end;"
  work = work_of_a_round(calls => {
    work_to_infer(
      function + permuting_test("t", held, size, calls, "f(a, b, at, to);f(c, d, to, at)")
    )
  })

  // The test runner counts a step for each item in `==`, even where the two lists are one and it
  // takes no time. A round has up to eight of those, and eight writes that may each take what one
  // does above. One sort takes over 100 steps an item.
  expect work < 16 * size
}

// The work to explain the second test by the first one's facts, or all but their permutations.
fn work_to_explain(source: Str, has_permutations: Bool) -> Int {
  program = assembled(source)
  var summaries = training.train(program, program.tests[..1], limits, unindexed(5)).summaries
  expect summaries[0].findings.any(finding => finding.fact is :permutation(_, _))
  summaries[0].findings.retain(
    finding => has_permutations or finding.fact is not :permutation(_, _)
  )

  work_of(() => {
    checklists = breaches.checklists_of(summaries)
    expect breaches.explain(program, program.tests[1], limits, checklists).fault is none
  })
}

test "facts about permutations at most double the work to explain" (held: Numbers, change: Change) {
  // A short array of those has just one number, so there'd be no such fact.
  if held is :zeros | :stairs { return }
  call = "f(a, b, at, to);f(c, d, to, at)"
  known = "func f(a[], b[], at, to);{change.code}end;{permuting_test("small", held, 50, 50, call)}"
  work = [true, false].map(has_permutations => work_of_a_round(calls => {
    work_to_explain(known + permuting_test("big", held, 200, calls, call), has_permutations)
  }))

  expect work[0] <= 2 * work[1]
}
