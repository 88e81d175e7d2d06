// Holds each command's work in proportion to the size of the program.
import server/scenarios { run_command }
import ./commands { write_source }
import ./helpers { work_of }
import ./main { with_tool }

// The work that a command does, as the test runner counts it. The program has `count` copies of
// each part of `shape` that's between two bars, and each copy has its number in place of N.
fn work_on(command: Str, shape: Str, count: Int) -> Int {
  var source = ""
  for at, part in shape.split('|').list() {
    for number in 0..(if at % 2 == 0 { 1 } else { count }) {
      source.add(part.replace("N", "{number}"))
    }
  }

  write_source(source)
  work_of(() => { expect run_command("{command} f.asm").exit_code < 2 })
}

fn check_growth(command: Str, shape: Str) {
  with_tool(() => {
    expect work_on(command, shape, 1000) <= 12 * work_on(command, shape, 100)
  })
}

const busy_example: [u8] = embed "../examples/busy.asm"

test "--indexed at most doubles the work on the busy example" with scenarios {
  set_time_limit(120s)
  source = try busy_example.utf8()
  with_tool(() => {
    expect work_on("infer --indexed", source, 1) <= 2 * work_on("infer", source, 1)
  })
}

test "ten times the failing tests take about ten times the work to explain" with scenarios {
  good = "test goodN;fN(1);fN(2);fN(3);fN(4);fN(5);end;"
  check_growth("explain", "|func fN(x) -> r;return x;end;{good}test badN;fN(0);assert 0 == 1;end;|")
}

test "ten times the functions and tests take about ten times the work to run" with scenarios {
  check_growth(each("test", "infer"), "|func fN(x);end;test tN;fN(1);end;|")
}

test "ten times the ways out take about ten times the work" with scenarios {
  // A call's steps have to stay the same, so it takes one of the first two, and they add no numbers
  // to its frame.
  function = "func f(x, xs[]);|if x != 0 goto onN;return;onN:;x = x - 1;|end;"
  tests = "|test tN;x = N % 2;xs = [x];f(x, xs);assert x == 0;end;|"
  check_growth(each("test", "infer", "explain"), function + tests)
}

test "every command's work keeps in proportion, however a program grows" with scenarios {
  set_time_limit(120s)
  loop_on_f = "i = 0;againN:;fN(i);i = i + 1;if i != 100 goto againN;"
  shape = each(
    "|func fN(x);end;test tN;fN(N);assert N == 0;end;|",
    "|func fN(x);end;test tN;{loop_on_f}end;|",
    // Planning a loop looks up to 1,000 instructions ahead, so both sizes have that many to see.
    "|func fN(x);end;|test t;|{loop_on_f}|{"i = 0;".repeat(1000)}assert 0 == 1;end",
    "|func fN(xs[]);xs[0] = N;end;test tN;xs = [1, 2];fN(xs);x = 1 / N;end;|",
    "func f(x);end;|test goodN;f(N);end;test badN;f(-1);assert 0 == 1;end;|",
    "func f(xs[]);end;test t;|xN = N;aN = [xN];f(aN);goto onN;onN:;|assert 0 == 1;end",
    // An equation whose cases take a second run to count.
    "func f(a, b, c);end;test t;f(0, 0, 0);f(1, 0, 1);f(2, 0, 2);f(0, 1, 1);f(0, 2, 2);f(1, 1, 2);"
      + "f(2, 2, 4);f(1, 2, 3);end;|func gN();end;test tN;gN();end;|",
  )
  check_growth(each("test", "infer", "explain"), shape)
}
