// These tests run the real main on a simulated machine.
import server/scenarios { CommandResult, run_command, start_command, write_file }

const search_example: [u8] = embed "../examples/search.asm"
const layout_example: [u8] = embed "../examples/layout.asm"

fn with_tool(scene: fn()) {
  scenarios.run(main, autostart: false, () => {
    write_file("search.asm", search_example)
    write_file("layout.asm", layout_example)
    scene()
  })
}

const search_failure = "finds_a_new_price fails at line 68: assertion failed: -1 == 0\n"

test "test says which tests pass" with scenarios {
  with_tool(() => {
    expect run_command("test layout.asm") == CommandResult {
      stdout: "blocks_have_room passes\ndraws_a_tile passes\nsums_packets passes\n",
    }

    expect run_command("test search.asm")
      == CommandResult { exit_code: 1, stdout: "finds_what_is_there passes\n{search_failure}" }
  })
}

test "the limits can be changed" with scenarios {
  with_tool(() => {
    write_file("big.asm", "test t\na = array(100)\nend")
    expect run_command("test big.asm").stdout == "t passes\n"
    expect run_command("test big.asm --max-steps 50").stdout
      == "t fails at line 2: out of steps (see --max-steps)\n"
    expect run_command("test big.asm --max-memory 50").stdout
      == "t fails at line 2: out of memory (see --max-memory)\n"
  })
}

test "bad input exits with 2" with scenarios {
  with_tool(() => {
    write_file("bad.asm", "test t\n  x = y\nend")
    expect run_command("test bad.asm")
      == CommandResult { exit_code: 2, stderr: "likely: line 2: 'y' isn't set above this line\n" }
    expect run_command("test x")
      == CommandResult { exit_code: 2, stderr: "likely: \"x\": no such file or folder\n" }
    expect run_command("test layout.asm --max-steps 0").exit_code == 2
    expect run_command("--help").stdout.contains("usage")
  })
}

test "output that can't be written exits with 3" with scenarios {
  with_tool(() => {
    process = start_command("test layout.asm")
    process.close_output()
    expect process.wait_for_exit(1m) == 3
  })
}

test "trace prints the values at each entry and exit" with scenarios {
  with_tool(() => {
    stdout = """
      line 67: entry find(key = 35, items = [35, 20, 30, 40])
      line 67: exit find(key = 35, index = -1, old(items) = [35, 20, 30, 40], items = [35, 20, 30, 40])
      {search_failure}
      """
    expect run_command("trace search.asm finds_a_new_price")
      == CommandResult { exit_code: 1, stdout }
    expect run_command("trace search.asm x")
      == CommandResult { exit_code: 2, stderr: "likely: there's no test 'x'\n" }
  })
}

test "infer prints each function's facts, and names the tests that it left out" with scenarios {
  with_tool(() => {
    write_file(
      "few.asm",
      """
        func f(n)
        end
        func unused()
        end
        test good
          f(3)
          f(3)
        end
        test bad
          f(4)
          assert 1 == 2
        end
        """,
    )
    rest = """

      unused(): 0 calls

      Left out of training:
        bad fails at line 11: assertion failed: 1 == 2

      """
    expect run_command("infer few.asm")
      == CommandResult { exit_code: 1, stdout: "f(n): 2 calls\n{rest}" }
    expect run_command("infer few.asm --min-support 2").stdout
      == "f(n): 2 calls\n  on entry\n    2  n == 3\n{rest}"
  })
}

test "a weaker bound is printed in place of one that's withheld" with scenarios {
  with_tool(() => {
    write_file("f.asm", "func f(n)\nend\ntest t\nf(3)\nf(3)\nf(6)\nend")
    expect run_command("infer f.asm --min-support 2").stdout
      == "f(n): 3 calls\n  on entry\n    2  n >= 3\n"
    expect run_command("infer f.asm --min-support 3").stdout
      == "f(n): 3 calls\n  on entry\n    3  n >= 1\n"
  })
}
