// Tests of the command line, which run the real main on a simulated machine.
import server/scenarios { CommandResult, run_command, start_command, write_file }
import ./commands { check_command, run_on }
import ./helpers { counted_loop, looping_test }

const search_example: [u8] = embed "../examples/search.asm"
const round_up_example: [u8] = embed "../examples/round_up.asm"
const readme: [u8] = embed "../README.md"
const layout_example: [u8] = embed "../examples/layout.asm"

pub fn with_tool(scene: fn()) {
  scenarios.run(main, autostart: false, () => {
    write_file("search.asm", search_example)
    write_file("layout.asm", layout_example)
    scene()
  })
}

const search_failure = "finds_a_new_price fails at line 68: assertion failed: -1 == 0\n"

fn as_code_block(text: Str) -> Text {
  text.lines().map(line => if line.is_empty() { "\n" } else { "    {line}\n" }).join("")
}

test "the example in README.md runs as it's shown" with scenarios {
  source = try round_up_example.utf8()
  expect readme.contains(as_code_block(source))
  with_tool(
    () => for command in ["infer", "explain"] {
      ended = run_on("{command} f.asm", source)
      shown = as_code_block("$ ./likely {command} examples/round_up.asm\n{ended.stdout}")
      expect ended.exit_code == 1 and readme.contains("\n\n{shown}\n")
    }
  )
}

test "test says which tests pass" with scenarios {
  with_tool(() => {
    expect run_command("test layout.asm") == CommandResult {
      stdout: "blocks_have_room passes\ndraws_a_tile passes\nsums_packets passes\n",
    }

    expect run_command("test search.asm")
      == CommandResult { exit_code: 1, stdout: "finds_what_is_there passes\n{search_failure}" }
  })
}

test "the limits can be changed" with scenarios {
  with_tool(() => {
    write_file("big.asm", "test t\na = array(100)\nend")
    expect run_command("test big.asm").stdout == "t passes\n"
    expect run_command("test big.asm --max-steps 50").stdout
      == "t fails at line 2: out of steps (see --max-steps)\n"
    expect run_command("test big.asm --max-memory 50").stdout
      == "t fails at line 2: out of memory (see --max-memory)\n"
  })
}

test "bad input exits with 2" with scenarios {
  with_tool(() => {
    write_file("bad.asm", "test t\n  x = y\nend")
    expect run_command("test bad.asm")
      == CommandResult { exit_code: 2, stderr: "likely: line 2: 'y' isn't set above this line\n" }
    expect run_command("test x")
      == CommandResult { exit_code: 2, stderr: "likely: \"x\": no such file or folder\n" }
    expect run_command("test layout.asm --max-steps 0").exit_code == 2
    expect run_command("--help").stdout.contains("usage")
  })
}

test "output that can't be written exits with 3" with scenarios {
  with_tool(() => {
    process = start_command(
      each(
        "test layout.asm",
        "infer layout.asm",
        "explain layout.asm",
        "trace layout.asm draws_a_tile",
        "--help",
        "infer --help",
      )
    )
    process.close_output()
    expect process.wait_for_exit(1m) == 3
  })
}

test "trace prints the values at each entry and exit" with scenarios {
  with_tool(() => {
    stdout = """
      line 67: entry find(key = 35, items = [35, 20, 30, 40])
      line 67: exit find(key = 35, index = -1, old(items) = [35, 20, 30, 40], items = [35, 20, 30, 40])
      {search_failure}
      """
    expect run_command("trace search.asm finds_a_new_price")
      == CommandResult { exit_code: 1, stdout }
    expect run_command("trace search.asm x")
      == CommandResult { exit_code: 2, stderr: "likely: there's no test 'x'\n" }
  })
}

test "a trace that takes several writes has each line once, in order" with scenarios {
  source = "func f(n);end;{looping_test("t", 3000, "f(i)")}"
  calls = List.filled_by(3000, n => "line 6: entry f(n = {n})\nline 6: exit f(n = {n})\n")
  check_command("trace f.asm t", source, CommandResult { stdout: "{calls.join("")}t passes\n" })
}

test "trace prints every item, however many pieces that takes" with scenarios {
  (size, item) = (each(22, 256, 257, 4000), -9_000_000_000_000_000_000)
  fill = counted_loop(size, "items[i] = {item}")
  source = "func look(items[]);end;test big;items = array({size});{fill}look(items);end"
  items = List.filled(size, item)
  stdout = """
    line 10: entry look(items = {items})
    line 10: exit look(old(items) = {items}, items = {items})
    big passes

    """
  check_command("trace f.asm big", source, CommandResult { stdout })
}

test "infer prints each function's facts, and names the tests that it left out" with scenarios {
  with_tool(() => {
    write_file(
      "few.asm",
      """
        func f(n)
        end
        func unused()
        end
        test good
          f(3)
          f(3)
        end
        test bad
          f(4)
          assert 1 == 2
        end
        """,
    )
    rest = """

      unused(): 0 calls

      Left out of training:
        bad fails at line 11: assertion failed: 1 == 2

      """
    expect run_command("infer few.asm")
      == CommandResult { exit_code: 1, stdout: "f(n): 2 calls\n{rest}" }
    expect run_command("infer few.asm --min-support 2").stdout
      == "f(n): 2 calls\n  on entry\n    2  n == 3\n{rest}"
  })
}

test "a weaker bound is printed in place of one that's withheld" with scenarios {
  with_tool(() => {
    write_file("f.asm", "func f(n)\nend\ntest t\nf(3)\nf(3)\nf(6)\nend")
    expect run_command("infer f.asm --min-support 2").stdout
      == "f(n): 3 calls\n  on entry\n    2  n >= 3\n"
    expect run_command("infer f.asm --min-support 3").stdout
      == "f(n): 3 calls\n  on entry\n    3  n >= 1\n"
  })
}

test "explain shows the facts that a failing test breaks, in the order that it broke them"
    with scenarios {
  with_tool(() => {
    stdout = """
      {search_failure}  find, on entry: items is sorted
          support 191, broken by 1 call, first at line 67: key = 35, items = [35, 20, 30, 40]
        find, on exit: index >= 0
          support 200, broken by 1 call, first at line 67: key = 35, index = -1, old(items) = [35, 20, 30, 40], items = [35, 20, 30, 40]
        find, on exit at line 43: never taken
          support 200, broken by 1 call, first at line 67: key = 35, index = -1, old(items) = [35, 20, 30, 40], items = [35, 20, 30, 40]

      """
    expect run_command("explain search.asm") == CommandResult { exit_code: 1, stdout }
    expect run_command("explain layout.asm") == CommandResult { stdout: "No test fails.\n" }
    expect run_command("explain layout.asm x").exit_code == 2
  })
}

const held_out = """
  func f(n, xs[])
    x = 1 / n
  end
  test usual
    xs = array(22)
    f(1, xs)
  end
  test unusual
    xs = array(22)
    f(2, xs)
    f(3, xs)
  end
  test crashes
    xs = array(22)
    f(0, xs)
  end
  test unrelated
    assert 0 == 1
  end
  """

test "explain checks a call that never returns, and a passing test that's named" with scenarios {
  with_tool(() => {
    write_file("f.asm", held_out)
    xs = "xs = {List.filled(20, 0)} and 2 more"
    expect run_command("explain f.asm --min-support 1").stdout == """
      crashes fails at line 2: division by zero
        f, on entry: n >= 1
          support 3, broken by 1 call, first at line 15: n = 0, {xs}
      unrelated fails at line 18: assertion failed: 0 == 1
        It breaks none of the facts.

      """
    stdout = """
      unusual passes
        f, on entry: n == 1
          support 1, broken by 2 calls, first at line 10: n = 2, {xs}

      """
    expect run_command("explain f.asm unusual --min-support 1") == CommandResult { stdout }
  })
}

test "infer finds signs, widths and powers of two" with scenarios {
  source = """
    func mask(size_class, debt) -> bits
      bits = size_class - 1
      return bits
    end
    test classes
      mask(1, -3)
      mask(4, -90)
      mask(16, -7)
      mask(256, -41)
      mask(64, -2)
      mask(2, -18)
      mask(8, -55)
    end
    func low_byte(x) -> byte
      byte = x & 0xff
      return byte
    end
    test bytes
      low_byte(-2)
      low_byte(130)
      low_byte(-300)
      low_byte(700)
      low_byte(5)
      low_byte(-100)
      low_byte(1224)
    end
    """
  stdout = """
    mask(size_class, debt) -> bits: 7 calls
      on entry
        7  size_class >= 1
        7  size_class is a power of two
        7  debt <= -1
        7  debt < size_class
      on exit
        7  bits >= 0
        7  bits == size_class - 1
        7  bits < size_class
        7  bits > debt

    low_byte(x) -> byte: 7 calls
      on exit
        7  byte >= 1
        6  byte <= 255

    """
  check_command("infer f.asm", source, CommandResult { stdout })
}

test "infer finds an order that a call reverses, and arrays that are equal" with scenarios {
  source = """
    func flip(a[], copy[])
      first = a[0]
      last = a[2]
      a[0] = last
      a[2] = first
    end
    test flips
      i = 0
    again:
      x = i * 12
      y = x + 4
      z = i * 20
      z = z + 8
      a = [x, y, z]
      b = [x, y, z]
      flip(a, b)
      i = i + 1
      if i < 6 goto again
    end
    """
  stdout = """
    flip(a[], copy[]): 6 calls
      on entry
        6  size(a) == 3
        6  size(copy) == 3
        6  a[*] >= 0
        6  a[*] mod 4 == 0
        6  a is sorted, with no repeats
        6  copy == a
      on exit
        6  a[*] >= 0
        6  a[*] mod 4 == 0
        6  a is sorted in reverse, with no repeats
        6  a is a permutation of old(a)
        6  copy == old(a)

    """
  check_command("infer f.asm", source, CommandResult { stdout })
}

test "test gives the line and the reason for each kind of crash" with scenarios {
  source = """
    func down(n)
      down(n)
    end
    func forgets(n) -> r
    end
    test shifts
      x = 1 << 64
    end
    test strays
      a = [4, 5]
      a[2] = 6
    end
    test no_result
      forgets(1)
    end
    test spins
    again:
      goto again
    end
    test recurses
      down(1)
    end
    test skips
      goto on
      x = 5
      a = [1]
    on:
      n = size(a)
      assert n == x
    end
    """
  stdout = """
    shifts fails at line 7: a shift by 64
    strays fails at line 11: index 2 is outside an array of size 2
    no_result fails at line 5: 'forgets' ended without a result
    spins fails at line 18: out of steps (see --max-steps)
    recurses fails at line 2: out of memory (see --max-memory)
    skips passes

    """
  check_command("test f.asm --max-steps 100000 --max-memory 1000", source, CommandResult {
    exit_code: 1,
    stdout,
  })
}

test "trace shows an array that has two names, and stops at a crash" with scenarios {
  source = """
    func put(to[], at, x)
      to[at] = x
    end
    func move(from[], to[], at) -> x
      x = from[0]
      put(to, at, x)
      return x
    end
    test twice
      a = [7, 0]
      move(a, a, 1)
      move(a, a, 2)
    end
    """
  stdout = """
    line 11: entry move(at = 1, from = [7, 0], to = [7, 0])
    line 6: entry put(at = 1, x = 7, to = [7, 0])
    line 6: exit put(at = 1, x = 7, old(to) = [7, 0], to = [7, 7])
    line 11: exit move(at = 1, x = 7, old(from) = [7, 0], old(to) = [7, 0], from = [7, 7], to = [7, 7])
    line 12: entry move(at = 2, from = [7, 7], to = [7, 7])
    line 6: entry put(at = 2, x = 7, to = [7, 7])
    twice fails at line 2: index 2 is outside an array of size 2

    """
  check_command("trace f.asm twice", source, CommandResult { exit_code: 1, stdout })
}

test "explain shows a fact that wrapping breaks, but only in a test that's named" with scenarios {
  source = """
    func next(n) -> r
      r = n + 1
      return r
    end
    test small
      next(-7)
      next(0)
      next(3)
      next(12)
      next(-30)
      next(45)
      next(8)
    end
    test largest
      r = next(0x7fffffffffffffff)
      assert r < 0
    end
    """
  stdout = """
    largest passes
      next, on exit: r == n + 1
        support 7, broken by 1 call, first at line 15: n = 9223372036854775807, r = -9223372036854775808
      next, on exit: r > n
        support 7, broken by 1 call, first at line 15: n = 9223372036854775807, r = -9223372036854775808

    """
  with_tool(() => {
    expect run_on("explain f.asm largest", source) == CommandResult { stdout }
    expect run_on("explain f.asm", source) == CommandResult { stdout: "No test fails.\n" }
    expect run_on("explain f.asm larger", source)
      == CommandResult { exit_code: 2, stderr: "likely: there's no test 'larger'\n" }
  })
}

type CountedOutput { bytes: Int = 0 }

CountedOutput is Stdout {
  fn write_unbuffered(edit self, data: [u8], _more_ms: Int) -> Stdout.write_unbuffered {
    @bytes += data.size
    :done
  }

  fn write(edit self, data: [u8]) { @bytes += data.size }
  fn flush(edit self) -> Stdout.flush { :done }
}

// Does what `trace` does to the test t, but only counts the bytes that it prints.
pub fn trace_size(program: Program, limits: Limits) -> Int {
  var output = CountedOutput {}
  with Stdout = edit output { _ = trace_test(program, "t", limits) }
  output.bytes
}
