// Tests of the three line endings, which run the real main on a simulated machine.
import random
import server/scenarios { CommandResult }
import ./commands { run_on }
import ./made_up
import ./main

test "a comment ends at a bare carriage return" with scenarios {
  source = "# Two checks\rtest good\r  assert 1 == 1\rend\r\rtest bad\r  assert 1 == 2\rend\r"
  stdout = "good passes\nbad fails at line 7: assertion failed: 1 == 2\n"
  main.with_tool(() => {
    expect run_on("test f.asm", source) == CommandResult { exit_code: 1, stdout }
    expect run_on("infer f.asm", "# A typo\rtest t\r  x = 1 2\rend\r")
      == CommandResult { exit_code: 2, stderr: "likely: line 3: expected the end of the line\n" }
  })
}

test "a file may mix its line endings" with scenarios {
  source = "func half(n) -> h\r\n  h = n / 2\r\n  return h\r\nend\r\r\n"
    + "test evens\n  half(2) # the least\r  half(6)\n  half(10)\n  half(12)\n  half(20)\nend\n\r"
    + "test negative\n  h = half(-4) # below zero\r  assert h == 2\nend\n"
  stdout = """
    negative fails at line 16: assertion failed: -2 == 2
      half, on entry: n >= 1
        support 5, broken by 1 call, first at line 15: n = -4
      half, on exit: h >= 1
        support 5, broken by 1 call, first at line 15: n = -4, h = -2
      half, on exit: h < n
        support 5, broken by 1 call, first at line 15: n = -4, h = -2

    """
  main.with_tool(() => {
    expect run_on("explain f.asm", source) == CommandResult { exit_code: 1, stdout }
  })
}

const endings: List<Text> = ["\r", "\r\n", "\n"]

test "every command gives the same answer, whichever way each line ends" (seed: Int)
    with scenarios {
  var rng = random.new(seed), lines = List<Text>()
  for line in made_up.source(seed, max_rounds: 8).lines() {
    lines.push(if rng.chance(0.2) { "{line} # why" } else { line })
    while rng.chance(0.2) { lines.push(["", " ", "# why"][rng.below(3)]) }
  }

  if rng.chance(0.2) { lines.insert(rng.below(lines.size), "x = 1 2") }
  var mixed = ""
  for line in lines {
    // A line feed straight after a carriage return would be part of that ending.
    choices = if line.is_empty() and mixed.ends_with("\r") { 2 } else { 3 }
    mixed.add(line + endings[rng.below(choices)])
  }

  main.with_tool(
    () => for command in ["test f.asm", "infer f.asm", "explain f.asm", "trace f.asm t0"] {
      limited = "{command} --max-steps 5000"  // A generated test may loop forever.
      expect run_on(limited, mixed) == run_on(limited, lines.join("\n"))
    }
  )
}
