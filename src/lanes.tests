import ./helpers { assembled }

// Runs the loop `again: BODY; i = i + 1; if i < 1000 goto again` in lanes, with i and x at 0.
// Returns what those two come to, and how many calls took one way out. That's f's unless it's
// given.
fn run_in_lanes(body: Str, steps_left: Int = 1_000_000, way: Size = 0) -> (Int, Int, Int) {
  functions =
    "func f(n);end;func g(n);if n >= 100 goto on;return;on:;if n < 300 goto out;return;out:;end"
  source = "{functions};test t;i = 0;x = 0;again:;{body};i = i + 1;if i < 1000 goto again;end"
  program = assembled(source)
  test = program.tests[0]
  var tried = Loop(loop_plan.of(program, test, 2) else panic("it's a small loop"))
  var frame = copy test.frame
  var progress = Progress { rng: Generator(1), steps_left }
  var batches = Batches()
  _ = tried.run(edit frame, edit progress, [], edit batches, (_, edit _) => {})

  // The constant 0 has the first register.
  (frame[1], frame[2], batches.of(way, 1).calls)
}

test "it runs all but the round that leaves the loop" {
  expect run_in_lanes("f(i)") == (999, 0, 999)
  expect run_in_lanes("x = x - 3;f(x)") == (999, -2997, 999)
  expect run_in_lanes("y = random(0, i);f(y)") == (999, 0, 999)
}

test "lanes leave a function by different ways out" {
  (way, calls) = each((1, 100), (2, 699), (3, 200))
  expect run_in_lanes("g(i)", way: way) == (999, 0, calls)
}

test "a sum or an xor needn't have a stride" {
  expect run_in_lanes("x = x + i") == (999, 999 * 998 / 2, 0)
  expect run_in_lanes("x = x ^ i") == (999, 999, 0)
}

test "it stops when most lanes would be idle" {
  expect run_in_lanes("if i != 5 goto on;y = 0;more:;y = y + 1;if y < 99 goto more;on:")
    == (64, 0, 0)
}

test "a register keeps what the last round to set it left there" {
  expect run_in_lanes("y = i % 100;if y != 7 goto on;x = i;f(x);on:") == (999, 907, 10)
}

test "lanes go round an inner loop different numbers of times" {
  expect run_in_lanes("y = i & 3;more:;f(y);y = y - 1;if y >= 0 goto more") == (999, 0, 2496)
}

test "it stops before a round that traps, and forgets the calls from there on" {
  trap = each(
    "assert i != 500",
    "y = i - 500;y = 1 / y",
    "y = i / 500;y = y * 64;y = 1 << y",
    "y = random(i, 499)",
  )
  expect run_in_lanes("f(i);{trap}") == (500, 0, 500)
}

test "it leaves to the machine a loop whose rounds depend on each other" {
  expect run_in_lanes("x = x * 3;x = x + 1;f(x)") == (0, 0, 0)
}

test "it gives up on an endless inner loop, and doesn't overdraw the steps" {
  expect run_in_lanes("f(i);spin:;goto spin") == (0, 0, 0)
  expect run_in_lanes("x = i", steps_left: 3 * 128 - 1) == (64, 63, 0)
}
