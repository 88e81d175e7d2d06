// These tests run the real main on a simulated machine.
import server/scenarios { CommandResult, run_command, start_command, write_file }
import ./commands { check_command, write_source }
import ./helpers { counted_loop, looping_test, work_of }

const search_example: [u8] = embed "../examples/search.asm"
const layout_example: [u8] = embed "../examples/layout.asm"

pub fn with_tool(scene: fn()) {
  scenarios.run(main, autostart: false, () => {
    write_file("search.asm", search_example)
    write_file("layout.asm", layout_example)
    scene()
  })
}

const search_failure = "finds_a_new_price fails at line 68: assertion failed: -1 == 0\n"

test "test says which tests pass" with scenarios {
  with_tool(() => {
    expect run_command("test layout.asm") == CommandResult {
      stdout: "blocks_have_room passes\ndraws_a_tile passes\nsums_packets passes\n",
    }

    expect run_command("test search.asm")
      == CommandResult { exit_code: 1, stdout: "finds_what_is_there passes\n{search_failure}" }
  })
}

test "the limits can be changed" with scenarios {
  with_tool(() => {
    write_file("big.asm", "test t\na = array(100)\nend")
    expect run_command("test big.asm").stdout == "t passes\n"
    expect run_command("test big.asm --max-steps 50").stdout
      == "t fails at line 2: out of steps (see --max-steps)\n"
    expect run_command("test big.asm --max-memory 50").stdout
      == "t fails at line 2: out of memory (see --max-memory)\n"
  })
}

test "bad input exits with 2" with scenarios {
  with_tool(() => {
    write_file("bad.asm", "test t\n  x = y\nend")
    expect run_command("test bad.asm")
      == CommandResult { exit_code: 2, stderr: "likely: line 2: 'y' isn't set above this line\n" }
    expect run_command("test x")
      == CommandResult { exit_code: 2, stderr: "likely: \"x\": no such file or folder\n" }
    expect run_command("test layout.asm --max-steps 0").exit_code == 2
    expect run_command("--help").stdout.contains("usage")
  })
}

test "output that can't be written exits with 3" with scenarios {
  with_tool(() => {
    process = start_command(
      each(
        "test layout.asm",
        "infer layout.asm",
        "explain layout.asm",
        "trace layout.asm draws_a_tile",
        "--help",
        "infer --help",
      )
    )
    process.close_output()
    expect process.wait_for_exit(1m) == 3
  })
}

test "trace prints the values at each entry and exit" with scenarios {
  with_tool(() => {
    stdout = """
      line 67: entry find(key = 35, items = [35, 20, 30, 40])
      line 67: exit find(key = 35, index = -1, old(items) = [35, 20, 30, 40], items = [35, 20, 30, 40])
      {search_failure}
      """
    expect run_command("trace search.asm finds_a_new_price")
      == CommandResult { exit_code: 1, stdout }
    expect run_command("trace search.asm x")
      == CommandResult { exit_code: 2, stderr: "likely: there's no test 'x'\n" }
  })
}

test "a trace that takes several writes has each line once, in order" with scenarios {
  source = "func f(n);end;{looping_test("t", 3000, "f(i)")}"
  calls = List.filled_by(3000, n => "line 6: entry f(n = {n})\nline 6: exit f(n = {n})\n")
  check_command("trace f.asm t", source, CommandResult { stdout: "{calls.join("")}t passes\n" })
}

test "trace prints every item, however many pieces that takes" with scenarios {
  (size, item) = (each(22, 256, 257, 4000), -9_000_000_000_000_000_000)
  fill = counted_loop(size, "items[i] = {item}")
  source = "func look(items[]);end;test big;items = array({size});{fill}look(items);end"
  items = List.filled(size, item)
  stdout = """
    line 10: entry look(items = {items})
    line 10: exit look(old(items) = {items}, items = {items})
    big passes

    """
  check_command("trace f.asm big", source, CommandResult { stdout })
}

test "infer prints each function's facts, and names the tests that it left out" with scenarios {
  with_tool(() => {
    write_file(
      "few.asm",
      """
        func f(n)
        end
        func unused()
        end
        test good
          f(3)
          f(3)
        end
        test bad
          f(4)
          assert 1 == 2
        end
        """,
    )
    rest = """

      unused(): 0 calls

      Left out of training:
        bad fails at line 11: assertion failed: 1 == 2

      """
    expect run_command("infer few.asm")
      == CommandResult { exit_code: 1, stdout: "f(n): 2 calls\n{rest}" }
    expect run_command("infer few.asm --min-support 2").stdout
      == "f(n): 2 calls\n  on entry\n    2  n == 3\n{rest}"
  })
}

test "a weaker bound is printed in place of one that's withheld" with scenarios {
  with_tool(() => {
    write_file("f.asm", "func f(n)\nend\ntest t\nf(3)\nf(3)\nf(6)\nend")
    expect run_command("infer f.asm --min-support 2").stdout
      == "f(n): 3 calls\n  on entry\n    2  n >= 3\n"
    expect run_command("infer f.asm --min-support 3").stdout
      == "f(n): 3 calls\n  on entry\n    3  n >= 1\n"
  })
}

test "explain shows the facts that a failing test breaks, in the order that it broke them"
    with scenarios {
  with_tool(() => {
    stdout = """
      {search_failure}  find, on entry: items is sorted
          support 191, broken by 1 call, first at line 67: key = 35, items = [35, 20, 30, 40]
        find, on exit: index >= 0
          support 200, broken by 1 call, first at line 67: key = 35, index = -1, old(items) = [35, 20, 30, 40], items = [35, 20, 30, 40]
        find, on exit at line 43: never taken
          support 200, broken by 1 call, first at line 67: key = 35, index = -1, old(items) = [35, 20, 30, 40], items = [35, 20, 30, 40]

      """
    expect run_command("explain search.asm") == CommandResult { exit_code: 1, stdout }
    expect run_command("explain layout.asm") == CommandResult { stdout: "No test fails.\n" }
    expect run_command("explain layout.asm x").exit_code == 2
  })
}

const held_out = """
  func f(n, xs[])
    x = 1 / n
  end
  test usual
    xs = array(22)
    f(1, xs)
  end
  test unusual
    xs = array(22)
    f(2, xs)
    f(3, xs)
  end
  test crashes
    xs = array(22)
    f(0, xs)
  end
  test unrelated
    assert 0 == 1
  end
  """

test "explain checks a call that never returns, and a passing test that's named" with scenarios {
  with_tool(() => {
    write_file("f.asm", held_out)
    xs = "xs = {List.filled(20, 0)} and 2 more"
    expect run_command("explain f.asm --min-support 1").stdout == """
      crashes fails at line 2: division by zero
        f, on entry: n >= 1
          support 3, broken by 1 call, first at line 15: n = 0, {xs}
      unrelated fails at line 18: assertion failed: 0 == 1
        It breaks none of the facts.

      """
    stdout = """
      unusual passes
        f, on entry: n == 1
          support 1, broken by 2 calls, first at line 10: n = 2, {xs}

      """
    expect run_command("explain f.asm unusual --min-support 1") == CommandResult { stdout }
  })
}

const two_buffers = """
  func left(base, limit, at) -> r
    r = limit - at
    return r
  end
  test small
    at = 100
  again:
    left(100, 170, at)
    at = at + 1
    if at < 150 goto again
  end
  test large
    at = 400
  again:
    left(400, 1000, at)
    at = at + 1
    if at < 450 goto again
  end
  """

test "two buffers don't hide a simple equation behind an odd one" with scenarios {
  with_tool(() => {
    write_file("left.asm", two_buffers)
    stdout = """
      left(base, limit, at) -> r: 100 calls
        on entry
           50  base >= 100
           50  base <= 400
           50  limit >= 170
           50  limit <= 1000
          100  limit > base
          100  at >= 1
          100  at >= base
          100  at < limit
        on exit
          100  r >= 1
          100  r == limit - at
          100  r < limit

      """
    expect run_command("infer left.asm") == CommandResult { stdout }
  })
}

test "explain doesn't blame an odd equation on a correct call" with scenarios {
  with_tool(() => {
    third = "test third\nr = left(200, 300, 250)\nassert r == 50\nend"
    write_file("left.asm", "{two_buffers}\n{third}")
    expect run_command("explain left.asm third")
      == CommandResult { stdout: "third passes\n  It breaks none of the facts.\n" }
  })
}

test "unrelated arguments don't hide an equation" with scenarios {
  with_tool(() => {
    write_file(
      "next.asm",
      """
        func next(a, b, c, d, e, f, last) -> r
          r = last + 1
          return r
        end
        test varied
          next(3, -8, 14, -1, 9, -20, 6)
          next(-12, 5, -7, 18, -2, 11, -15)
          next(20, 13, 0, -16, -9, 4, 2)
          next(-5, -19, 8, 7, 17, 0, -4)
          next(0, 16, -13, -6, 1, 19, 12)
          next(11, 0, 21, 0, -14, -3, -10)
          next(-17, -2, -4, 10, 0, 8, 23)
        end
        """,
    )
    stdout = """
      next(a, b, c, d, e, f, last) -> r: 7 calls
        on exit
          7  r == last + 1
          7  r > last

      """
    expect run_command("infer next.asm") == CommandResult { stdout }
  })
}

test "a tie goes to the constant that's nearest 0, and then to the earliest values" with scenarios {
  with_tool(() => {
    write_file(
      "ties.asm",
      """
        func left(base, limit, at) -> r
          r = limit - at
          return r
        end
        test buffers
          left(1, 101, 1)
          left(7, 107, 102)
          left(30, 130, 71)
          left(12, 112, 19)
          left(64, 164, 130)
          left(3, 103, 21)
          left(51, 151, 150)
          left(20, 120, 50)
        end
        func middle(low, high) -> mid
          mid = low + high
          mid = mid / 2
          return mid
        end
        test ranges
          middle(-9, 1)
          middle(-4, 6)
          middle(0, 10)
          middle(3, 13)
          middle(8, 18)
          middle(15, 25)
          middle(21, 31)
        end
        """,
    )
    stdout = """
      left(base, limit, at) -> r: 8 calls
        on entry
          8  base >= 1
          8  limit >= 1
          8  limit == base + 100
          8  limit > base
          8  at >= 1
          8  at >= base
          8  at < limit
        on exit
          8  r >= 1
          8  r == limit - at
          8  r < limit

      middle(low, high) -> mid: 7 calls
        on entry
          7  high >= 1
          7  high == low + 10
          7  high > low
        on exit
          7  mid == low + 5
          7  mid > low
          7  mid < high

      """
    expect run_command("infer ties.asm") == CommandResult { stdout }
  })
}

test "explain checks the simplest equation, which may have three values" with scenarios {
  with_tool(() => {
    write_file(
      "room.asm",
      """
        func room(id, buffer[], count, pad) -> r
          used = count * 8
          r = size(buffer)
          r = r - used
          r = r - pad
          if pad < 3 goto done
          r = r + 1
        done:
          return r
        end
        test short
          buffer = array(20)
          count = 0
        again:
          pad = count % 3
          room(3, buffer, count, pad)
          count = count + 1
          if count < 8 goto again
        end
        test long
          buffer = array(45)
          count = 0
        again:
          pad = count % 3
          room(10, buffer, count, pad)
          count = count + 1
          if count < 8 goto again
        end
        test wide_pad
          buffer = array(20)
          r = room(3, buffer, 1, 3)
          assert r == 9
        end
        """,
    )
    zeros = List.filled(20, 0)
    stdout = """
      wide_pad fails at line 32: assertion failed: 10 == 9
        room, on entry: pad < id
          support 16, broken by 1 call, first at line 31: id = 3, count = 1, pad = 3, buffer = {zeros}
        room, on entry: pad <= count
          support 16, broken by 1 call, first at line 31: id = 3, count = 1, pad = 3, buffer = {zeros}
        room, on exit: r == size(buffer) - 8*count - pad
          support 16, broken by 1 call, first at line 31: id = 3, count = 1, pad = 3, r = 10, old(buffer) = {zeros}, buffer = {zeros}

      """
    expect run_command("explain room.asm") == CommandResult { exit_code: 1, stdout }
  })
}

test "an argument gets its simplest equation too, or none if that's withheld" with scenarios {
  with_tool(() => {
    write_file(
      "check.asm",
      """
        func check(offset, at, base, limit)
        end
        test small
          offset = 0
        again:
          at = offset + 100
          check(offset, at, 100, 170)
          offset = offset + 1
          if offset < 50 goto again
        end
        test large
          offset = 0
        again:
          at = offset + 400
          check(offset, at, 400, 1000)
          offset = offset + 1
          if offset < 50 goto again
        end
        """,
    )
    stdout = """
      check(offset, at, base, limit): 100 calls
        on entry
          100  offset >= 0
          100  at >= 1
          100  at > offset
           50  base >= 100
           50  base <= 400
          100  base == -offset + at
          100  base > offset
          100  base <= at
           50  limit >= 170
           50  limit <= 1000
          100  limit > offset
          100  limit > at
          100  limit > base

      """
    expect run_command("infer check.asm") == CommandResult { stdout }
  })
}

test "an equation can still have more than three values" with scenarios {
  with_tool(() => {
    write_file(
      "total.asm",
      """
        func total(a, b, c, d, e) -> sum
          sum = a + b
          sum = sum + c
          sum = sum + d
          sum = sum + e
          return sum
        end
        test varied
          total(9, -14, 17, -8, 20)
          total(14, 30, 23, 17, 11)
          total(29, 3, -29, 23, -1)
          total(19, 30, -15, 11, -27)
          total(27, -20, -23, -7, 0)
          total(25, -15, -6, 4, -24)
          total(6, -15, -30, 16, -17)
          total(-4, -13, -19, 28, 25)
          total(19, -6, -20, 18, 21)
          total(-26, -22, 9, 9, -2)
          total(-22, -22, -30, 25, -30)
          total(-17, 19, -17, -20, 25)
        end
        """,
    )
    stdout = """
      total(a, b, c, d, e) -> sum: 12 calls
        on exit
          12  sum == a + b + c + d + e

      """
    expect run_command("infer total.asm") == CommandResult { stdout }
  })
}

// The work that a command does, as the test runner counts it. The program has `count` copies of
// each part of `shape` that's between two bars, and each copy has its number in place of N.
fn work_on(command: Str, shape: Str, count: Int) -> Int {
  var source = ""
  for at, part in shape.split('|').list() {
    for number in 0..(if at % 2 == 0 { 1 } else { count }) {
      source.add(part.replace("N", "{number}"))
    }
  }

  write_source(source)
  work_of(() => { expect run_command("{command} f.asm").exit_code < 2 })
}

fn check_growth(command: Str, shape: Str) {
  with_tool(() => {
    expect work_on(command, shape, 1000) <= 12 * work_on(command, shape, 100)
  })
}

const busy_example: [u8] = embed "../examples/busy.asm"

test "--indexed at most doubles the work on the busy example" with scenarios {
  set_time_limit(120s)
  source = try busy_example.utf8()
  with_tool(() => {
    expect work_on("infer --indexed", source, 1) <= 2 * work_on("infer", source, 1)
  })
}

test "ten times the failing tests take about ten times the work to explain" with scenarios {
  good = "test goodN;fN(1);fN(2);fN(3);fN(4);fN(5);end;"
  check_growth("explain", "|func fN(x) -> r;return x;end;{good}test badN;fN(0);assert 0 == 1;end;|")
}

test "ten times the functions and tests take about ten times the work to run" with scenarios {
  check_growth(each("test", "infer"), "|func fN(x);end;test tN;fN(1);end;|")
}

test "ten times the ways out take about ten times the work" with scenarios {
  // A call's steps have to stay the same, so it takes one of the first two, and they add no numbers
  // to its frame.
  function = "func f(x, xs[]);|if x != 0 goto onN;return;onN:;x = x - 1;|end;"
  tests = "|test tN;x = N % 2;xs = [x];f(x, xs);assert x == 0;end;|"
  check_growth(each("test", "infer", "explain"), function + tests)
}

test "every command's work keeps in proportion, however a program grows" with scenarios {
  set_time_limit(120s)
  loop_on_f = "i = 0;againN:;fN(i);i = i + 1;if i != 100 goto againN;"
  shape = each(
    "|func fN(x);end;test tN;fN(N);assert N == 0;end;|",
    "|func fN(x);end;test tN;{loop_on_f}end;|",
    // Planning a loop looks up to 1,000 instructions ahead, so both sizes have that many to see.
    "|func fN(x);end;|test t;|{loop_on_f}|{"i = 0;".repeat(1000)}assert 0 == 1;end",
    "|func fN(xs[]);xs[0] = N;end;test tN;xs = [1, 2];fN(xs);x = 1 / N;end;|",
    "func f(x);end;|test goodN;f(N);end;test badN;f(-1);assert 0 == 1;end;|",
    "func f(xs[]);end;test t;|xN = N;aN = [xN];f(aN);goto onN;onN:;|assert 0 == 1;end",
    // An equation whose cases take a second run to count.
    "func f(a, b, c);end;test t;f(0, 0, 0);f(1, 0, 1);f(2, 0, 2);f(0, 1, 1);f(0, 2, 2);f(1, 1, 2);"
      + "f(2, 2, 4);f(1, 2, 3);end;|func gN();end;test tN;gN();end;|",
  )
  check_growth(each("test", "infer", "explain"), shape)
}

type CountedOutput { bytes: Int = 0 }

CountedOutput is Stdout {
  fn write_unbuffered(edit self, data: [u8], _more_ms: Int) -> Stdout.write_unbuffered {
    @bytes += data.size
    :done
  }

  fn write(edit self, data: [u8]) { @bytes += data.size }
  fn flush(edit self) -> Stdout.flush { :done }
}

// Does what `trace` does to the test t, but only counts the bytes that it prints.
pub fn trace_size(program: Program, limits: Limits) -> Int {
  var output = CountedOutput {}
  with Stdout = edit output { _ = trace_test(program, "t", limits) }
  output.bytes
}
