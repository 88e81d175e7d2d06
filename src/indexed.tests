// Tests of `--indexed`, which run the real main on a simulated machine.
import server/scenarios { CommandResult, run_command }
import ./commands { check_command, run_on }
import ./helpers { looping_test }
import ./main

test "a search returns the place where its key is" with scenarios {
  source = """
    func find(items[], key) -> index
      index = size(items)
    next:
      if index == 0 goto missing
      index = index - 1
      item = items[index]
      if item != key goto next
      return index
    missing:
      return -1
    end
    test hits
      a = [4, -9, 2]
      find(a, -9)
      a = [7, 1]
      find(a, 7)
      a = [-3, 8, 0, 5]
      find(a, 5)
      a = [6, -2, 11]
      find(a, 11)
      a = [0, -5, 3, 9, -1]
      find(a, 0)
      a = [12, 3, -4]
      find(a, 3)
    end
    """
  stdout = """
    find(items[], key) -> index: 6 calls
      on entry
        6  size(items) >= 1
        6  key is in items
      on exit
        6  index >= 0
        6  index < size(items)
        6  old(items)[index] == key
        6  items == old(items)
      on exit at line 8: 6 calls
      on exit at line 10: 0 calls
        6  never taken

    """
  check_command("infer f.asm --indexed", source, CommandResult { stdout })
}

test "explain reports a wrong index, but only with the option" with scenarios {
  source = """
    func find(items[], key) -> index
      index = size(items)
    next:
      if index == 0 goto missing
      index = index - 1
      item = items[index]
      if item != key goto next
      if key != 77 goto fine
      index = index - 1
    fine:
      return index
    missing:
      return -1
    end
    test hits
      a = [4, -9, 2]
      find(a, -9)
      a = [7, 1]
      find(a, 7)
      a = [-3, 8, 0, 5]
      find(a, 5)
      a = [6, -2, 11]
      find(a, 11)
      a = [0, -5, 3, 9, -1]
      find(a, 0)
      a = [12, 3, -4]
      find(a, 3)
    end
    test finds_77
      a = [5, -7, 77]
      index = find(a, 77)
      assert index == 2
    end
    """
  (command, stdout) = each(
    (
      "explain f.asm --indexed",
      """
        finds_77 fails at line 32: assertion failed: 1 == 2
          find, on exit: old(items)[index] == key
            support 6, broken by 1 call, first at line 31: key = 77, index = 1, old(items) = [5, -7, 77], items = [5, -7, 77]

        """,
    ),
    (
      "explain f.asm",
      """
        finds_77 fails at line 32: assertion failed: 1 == 2
          It breaks none of the facts.

        """,
    ),
  )
  check_command(command, source, CommandResult { exit_code: 1, stdout })
}

test "an array is indexed as it came in and as it left, given enough support" with scenarios {
  source = """
    func replace(cells[], at, new) -> was
      was = cells[at]
      cells[at] = new
      return was
    end
    test replaces
      a = [4, -9, 2]
      replace(a, 1, 6)
      a = [7, 1]
      replace(a, 0, -3)
      a = [-3, 8, 0, 5]
      replace(a, 3, 0)
      a = [6, -2, 11]
      replace(a, 2, 14)
      a = [0, -5, 3, 9, -1]
      replace(a, 0, 2)
      a = [12, 3, -4]
      replace(a, 2, -7)
    end
    """
  (command, stdout) = each(
    (
      "infer f.asm --indexed",
      """
        replace(cells[], at, new) -> was: 6 calls
          on entry
            6  size(cells) >= 1
            6  at >= 0
            6  at < size(cells)
          on exit
            6  was is in old(cells)
            6  old(cells)[at] == was
            6  new is in cells
            6  cells[at] == new

        """,
    ),
    (
      "infer f.asm --indexed --min-support 7",
      """
        replace(cells[], at, new) -> was: 6 calls

        """,
    ),
  )
  check_command(command, source, CommandResult { stdout })
}

test "a way out has its own facts about places" with scenarios {
  source = """
    func raise(best[], at, score)
      held = best[at]
      if score > held goto higher
      return
    higher:
      best[at] = score
    end
    test scores
      a = [4, -9, 2]
      raise(a, 1, 6)
      a = [7, 1]
      raise(a, 0, 9)
      a = [-3, 8, 0, 5]
      raise(a, 0, -1)
      a = [6, -2, 11]
      raise(a, 2, 14)
      a = [0, -5, 3, 9, -1]
      raise(a, 4, 0)
      a = [4, -9, 2]
      raise(a, 2, -6)
      a = [7, 1]
      raise(a, 0, 3)
      a = [-3, 8, 0, 5]
      raise(a, 1, 8)
      a = [6, -2, 11]
      raise(a, 1, -4)
      a = [0, -5, 3, 9, -1]
      raise(a, 3, 0)
    end
    """
  stdout = """
    raise(best[], at, score): 10 calls
      on entry
        10  size(best) >= 1
        10  at >= 0
        10  at < size(best)
      on exit at line 4: 5 calls
         5  best == old(best)
      on exit at line 7: 5 calls
         5  score is in best
         5  best[at] == score

    """
  check_command("infer f.asm --indexed", source, CommandResult { stdout })
}

test "an index or a value is left out if it's constant, or equal to an earlier one" with scenarios {
  source = """
    func check(slots[], at, twin, id, copy)
    end
    func first(slots[], at) -> item
      item = slots[at]
      return item
    end
    test checks
      a = [4, -9, 4]
      check(a, 0, 2, 4, 4)
      first(a, 0)
      a = [1, 7, 1]
      check(a, 2, 0, 1, 1)
      first(a, 0)
      a = [-3, 8, 0, 8]
      check(a, 3, 1, 8, 8)
      first(a, 0)
      a = [6, -2, -2]
      check(a, 1, 2, -2, -2)
      first(a, 0)
      a = [0, -5, 3, 9, 0]
      check(a, 4, 0, 0, 0)
      first(a, 0)
      a = [12, 3]
      check(a, 1, 1, 3, 3)
      first(a, 0)
    end
    """
  stdout = """
    check(slots[], at, twin, id, copy): 6 calls
      on entry
        6  size(slots) >= 1
        6  at >= 0
        6  at < size(slots)
        6  twin >= 0
        6  twin < size(slots)
        6  copy == id
        6  id is in slots
        6  slots[at] == id
        6  slots[twin] == id
      on exit
        6  slots == old(slots)

    first(slots[], at) -> item: 6 calls
      on entry
        6  size(slots) >= 1
        6  at == 0
      on exit
        6  item is in old(slots)
        6  slots == old(slots)

    """
  check_command("infer f.asm --indexed", source, CommandResult { stdout })
}

test "explain checks a place on entry" with scenarios {
  source = """
    func check(slots[], at, twin, id, copy)
    end
    test checks
      a = [4, -9, 4]
      check(a, 0, 2, 4, 4)
      a = [1, 7, 1]
      check(a, 2, 0, 1, 1)
      a = [-3, 8, 0, 8]
      check(a, 3, 1, 8, 8)
      a = [6, -2, -2]
      check(a, 1, 2, -2, -2)
      a = [0, -5, 3, 9, 0]
      check(a, 4, 0, 0, 0)
      a = [12, 3]
      check(a, 1, 1, 3, 3)
    end
    test stale
      a = [4, -9, 4]
      check(a, 1, 2, 4, 4)
      assert 1 == 2
    end
    """
  stdout = """
    stale fails at line 20: assertion failed: 1 == 2
      check, on entry: slots[at] == id
        support 6, broken by 1 call, first at line 19: at = 1, twin = 2, id = 4, copy = 4, slots = [4, -9, 4]

    """
  check_command("explain f.asm --indexed", source, CommandResult { exit_code: 1, stdout })
}

test "test and trace ignore the option, and the help describes it" with scenarios {
  main.with_tool(() => {
    for command in ["test search.asm", "trace search.asm finds_a_new_price"] {
      expect run_command("{command} --indexed") == run_command(command)
    }

    expect run_command("--help").stdout
      .lines()
      .any(line => line.contains("--indexed") and line.contains("a[i] == x"))
  })
}

// Returns the headings and the facts about places. Semicolons separate lines.
fn place_lines(command: Str, source: Str) -> List<Text> {
  run_on("{command} f.asm --indexed", source).stdout
    .lines()
    .filter(line => line.starts_with("  on ") or line.contains("] == "))
    .map(line => "{line.trim()}")
}

const find_and_hits =
  "func find(items[], key) -> index;index = size(items);next:;if index == 0 goto missing;"
    + "index = index - 1;item = items[index];if item != key goto next;return index;"
    + "missing:;return -1;end;"
    + looping_test(
      "hits",
      6,
      "at = i % 3;j = i + 9;k = i - 9;a = [j, k, i];key = a[at];find(a, key)",
    )

test "a search that missed in training has the fact only under the way out of its hits"
    with scenarios {
  main.with_tool(() => {
    expect place_lines("infer", "{find_and_hits}test misses;a = [1, 2];find(a, 5);end") == [
      "on entry",
      "on exit",
      "on exit at line 8: 6 calls",
      "6  old(items)[index] == key",
      "on exit at line 10: 1 call",
    ]
  })
}

test "one index outside the array is a counterexample, in training and to explain" with scenarios {
  outside = each("-1", "3", "{Int.min_value()}", "{Int.max_value()}")
  source = "func f(xs[], at, x);end;"
    + looping_test("good", 6, "at = i % 3;x = i + 10;xs = [7, 7, 7];xs[at] = x;f(xs, at, x)")
    + "test odd;xs = [12, 12, 12];f(xs, {outside}, 12);"
  main.with_tool(() => {
    expect place_lines("infer", "{source}end") == ["on entry", "on exit"]
    failing = "{source}assert 0 == 1;end"
    expect place_lines("infer", failing) == ["on entry", "6  xs[at] == x", "on exit"]
    expect place_lines("explain", failing) == ["f, on entry: xs[at] == x"]
  })
}

test "a size can be the index or the value, but no value is both" with scenarios {
  round = "n = i % 2;ys = array(n);at = i % 3;at = at + 2;"
    + "xs = [9, 9, 2, 3, 4, 9];xs[n] = at;f(xs, ys, at);g(xs, ys, at)"
  source = "func f(xs[], ys[], at);end;{looping_test("t", 6, round)}"
    + "func g(xs[], ys[], at);n = size(ys);xs[n] = 9;xs[at] = n;end"
  main.with_tool(() => {
    expect place_lines("infer", source)
        .filter(line => not line.starts_with("on ") and not line.contains("[*]"))
      == ["6  xs[size(ys)] == at", "6  xs[size(ys)] == at", "6  xs[at] == size(ys)"]
  })
}
