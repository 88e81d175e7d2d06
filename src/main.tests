// These tests run the real main on a simulated machine.
import runtime
import server/scenarios { CommandResult, run_command, start_command, write_file }

const search_example: [u8] = embed "../examples/search.asm"
const layout_example: [u8] = embed "../examples/layout.asm"

fn with_tool(scene: fn()) {
  scenarios.run(main, autostart: false, () => {
    write_file("search.asm", search_example)
    write_file("layout.asm", layout_example)
    scene()
  })
}

const search_failure = "finds_a_new_price fails at line 68: assertion failed: -1 == 0\n"

test "test says which tests pass" with scenarios {
  with_tool(() => {
    expect run_command("test layout.asm") == CommandResult {
      stdout: "blocks_have_room passes\ndraws_a_tile passes\nsums_packets passes\n",
    }

    expect run_command("test search.asm")
      == CommandResult { exit_code: 1, stdout: "finds_what_is_there passes\n{search_failure}" }
  })
}

test "the limits can be changed" with scenarios {
  with_tool(() => {
    write_file("big.asm", "test t\na = array(100)\nend")
    expect run_command("test big.asm").stdout == "t passes\n"
    expect run_command("test big.asm --max-steps 50").stdout
      == "t fails at line 2: out of steps (see --max-steps)\n"
    expect run_command("test big.asm --max-memory 50").stdout
      == "t fails at line 2: out of memory (see --max-memory)\n"
  })
}

test "bad input exits with 2" with scenarios {
  with_tool(() => {
    write_file("bad.asm", "test t\n  x = y\nend")
    expect run_command("test bad.asm")
      == CommandResult { exit_code: 2, stderr: "likely: line 2: 'y' isn't set above this line\n" }
    expect run_command("test x")
      == CommandResult { exit_code: 2, stderr: "likely: \"x\": no such file or folder\n" }
    expect run_command("test layout.asm --max-steps 0").exit_code == 2
    expect run_command("--help").stdout.contains("usage")
  })
}

test "output that can't be written exits with 3" with scenarios {
  with_tool(() => {
    process = start_command(
      each(
        "test layout.asm",
        "infer layout.asm",
        "explain layout.asm",
        "trace layout.asm draws_a_tile",
        "--help",
        "infer --help",
      )
    )
    process.close_output()
    expect process.wait_for_exit(1m) == 3
  })
}

test "trace prints the values at each entry and exit" with scenarios {
  with_tool(() => {
    stdout = """
      line 67: entry find(key = 35, items = [35, 20, 30, 40])
      line 67: exit find(key = 35, index = -1, old(items) = [35, 20, 30, 40], items = [35, 20, 30, 40])
      {search_failure}
      """
    expect run_command("trace search.asm finds_a_new_price")
      == CommandResult { exit_code: 1, stdout }
    expect run_command("trace search.asm x")
      == CommandResult { exit_code: 2, stderr: "likely: there's no test 'x'\n" }
  })
}

test "a trace that takes several writes has each line once, in order" with scenarios {
  with_tool(() => {
    source = "func f(n);end;test t;i = 0;again:;f(i);i = i + 1;if i < 3000 goto again;end"
    write_file("long.asm", source.replace(";", "\n"))
    calls = List.filled_by(3000, n => "line 6: entry f(n = {n})\nline 6: exit f(n = {n})\n")
    expect run_command("trace long.asm t") == CommandResult { stdout: "{calls.join("")}t passes\n" }
  })
}

test "infer prints each function's facts, and names the tests that it left out" with scenarios {
  with_tool(() => {
    write_file(
      "few.asm",
      """
        func f(n)
        end
        func unused()
        end
        test good
          f(3)
          f(3)
        end
        test bad
          f(4)
          assert 1 == 2
        end
        """,
    )
    rest = """

      unused(): 0 calls

      Left out of training:
        bad fails at line 11: assertion failed: 1 == 2

      """
    expect run_command("infer few.asm")
      == CommandResult { exit_code: 1, stdout: "f(n): 2 calls\n{rest}" }
    expect run_command("infer few.asm --min-support 2").stdout
      == "f(n): 2 calls\n  on entry\n    2  n == 3\n{rest}"
  })
}

test "a weaker bound is printed in place of one that's withheld" with scenarios {
  with_tool(() => {
    write_file("f.asm", "func f(n)\nend\ntest t\nf(3)\nf(3)\nf(6)\nend")
    expect run_command("infer f.asm --min-support 2").stdout
      == "f(n): 3 calls\n  on entry\n    2  n >= 3\n"
    expect run_command("infer f.asm --min-support 3").stdout
      == "f(n): 3 calls\n  on entry\n    3  n >= 1\n"
  })
}

test "explain shows the facts that a failing test breaks, in the order that it broke them"
    with scenarios {
  with_tool(() => {
    stdout = """
      {search_failure}  find, on entry: items is sorted
          support 191, broken by 1 call, first at line 67: key = 35, items = [35, 20, 30, 40]
        find, on exit: index >= 0
          support 200, broken by 1 call, first at line 67: key = 35, index = -1, old(items) = [35, 20, 30, 40], items = [35, 20, 30, 40]

      """
    expect run_command("explain search.asm") == CommandResult { exit_code: 1, stdout }
    expect run_command("explain layout.asm") == CommandResult { stdout: "No test fails.\n" }
    expect run_command("explain layout.asm x").exit_code == 2
  })
}

const held_out = """
  func f(n, xs[])
    x = 1 / n
  end
  test usual
    xs = array(22)
    f(1, xs)
  end
  test unusual
    xs = array(22)
    f(2, xs)
    f(3, xs)
  end
  test crashes
    xs = array(22)
    f(0, xs)
  end
  test unrelated
    assert 0 == 1
  end
  """

test "explain checks a call that never returns, and a passing test that's named" with scenarios {
  with_tool(() => {
    write_file("f.asm", held_out)
    xs = "xs = {List.filled(20, 0)} and 2 more"
    expect run_command("explain f.asm --min-support 1").stdout == """
      crashes fails at line 2: division by zero
        f, on entry: n >= 1
          support 3, broken by 1 call, first at line 15: n = 0, {xs}
      unrelated fails at line 18: assertion failed: 0 == 1
        It breaks none of the facts.

      """
    stdout = """
      unusual passes
        f, on entry: n == 1
          support 1, broken by 2 calls, first at line 10: n = 2, {xs}

      """
    expect run_command("explain f.asm unusual --min-support 1") == CommandResult { stdout }
  })
}

// The work that a command does, as the test runner counts it. The program has `count` copies of
// each part of `shape` that's between two bars, and each copy has its number in place of N.
fn work_on(command: Str, shape: Str, count: Int) -> Int {
  var source = ""
  for at, part in shape.replace(";", "\n").split('|').list() {
    for number in 0..(if at % 2 == 0 { 1 } else { count }) {
      source.add(part.replace("N", "{number}"))
    }
  }

  write_file("many.asm", source)
  before = runtime.read(:test_steps) else panic("a test counts its steps")
  expect run_command("{command} many.asm").exit_code < 2
  (runtime.read(:test_steps) else panic("a test counts its steps")) - before
}

fn check_growth(command: Str, shape: Str) {
  with_tool(() => {
    expect work_on(command, shape, 1000) <= 12 * work_on(command, shape, 100)
  })
}

test "ten times the failing tests take about ten times the work to explain" with scenarios {
  good = "test goodN;fN(1);fN(2);fN(3);fN(4);fN(5);end;"
  check_growth("explain", "|func fN(x) -> r;return x;end;{good}test badN;fN(0);assert 0 == 1;end;|")
}

test "ten times the functions and tests take about ten times the work to run" with scenarios {
  check_growth(each("test", "infer"), "|func fN(x);end;test tN;fN(1);end;|")
}

test "every command's work keeps in proportion, however a program grows" with scenarios {
  set_time_limit(120s)
  loop_on_f = "i = 0;againN:;fN(i);i = i + 1;if i != 100 goto againN;"
  shape = each(
    "|func fN(x);end;test tN;fN(N);assert N == 0;end;|",
    "|func fN(x);end;test tN;{loop_on_f}end;|",
    // Planning a loop looks up to 1,000 instructions ahead, so both sizes have that many to see.
    "|func fN(x);end;|test t;|{loop_on_f}|{"i = 0;".repeat(1000)}assert 0 == 1;end",
    "|func fN(xs[]);xs[0] = N;end;test tN;xs = [1, 2];fN(xs);x = 1 / N;end;|",
    "func f(x);end;|test goodN;f(N);end;test badN;f(-1);assert 0 == 1;end;|",
    "func f(xs[]);end;test t;|xN = N;aN = [xN];f(aN);goto onN;onN:;|assert 0 == 1;end",
    // An equation whose cases take a second run to count.
    "func f(a, b, c);end;test t;f(0, 0, 0);f(1, 0, 1);f(2, 0, 2);f(0, 1, 1);f(0, 2, 2);f(1, 1, 2);"
      + "f(2, 2, 4);f(1, 2, 3);end;|func gN();end;test tN;gN();end;|",
  )
  check_growth(each("test", "infer", "explain"), shape)
}
