// Tests of ways out, which run the real main on a simulated machine.
import server/scenarios { CommandResult }
import ./commands { check_command }

test "an error result doesn't hide what the other way out gives" with scenarios {
  source = """
    func alloc(top, bytes) -> address
      address = bytes + 15
      address = address & -16
      address = address + top
      if address <= 1024 goto fits
      return -1
    fits:
      # the block ends here
      return address
    end
    test fits
      alloc(0, 1)
      alloc(16, 40)
      alloc(64, 17)
      alloc(160, 100)
      alloc(320, 16)
      alloc(480, 300)
      alloc(800, 33)
      alloc(992, 20)
    end
    test full
      alloc(1024, 3)
      alloc(1008, 18)
      alloc(512, 600)
      alloc(896, 131)
      alloc(48, 1000)
    end
    """
  stdout = """
    alloc(top, bytes) -> address: 13 calls
      on entry
        13  top >= 0
        13  top mod 16 == 0
        13  bytes >= 1
      on exit
         5  address >= -1
         5  address != 0
      on exit at line 6: 5 calls
         5  top >= 1
         5  address == -1
      on exit at line 9: 8 calls
         8  address >= 1
         8  address mod 16 == 0
         8  address > top
         8  address > bytes

    """
  check_command("infer f.asm", source, CommandResult { stdout })
}

test "a way out that only a failing test takes is never taken" with scenarios {
  source = """
    func fee(weight) -> cost
      if weight > 1000 goto refuse
      if weight > 100 goto heavy
      if weight > 12 goto middle
      return 0
    middle:
      return 70
    heavy:
      spare = weight - 500
      cost = 9000 / spare
      return cost
    refuse:
      return -1
    end
    func unused(x) -> r
      if x < 0 goto low
      return 1
    low:
      return 0
    end
    test parcels
      fee(12)
      fee(12)
      fee(12)
      fee(12)
      fee(12)
      fee(13)
      fee(20)
      fee(45)
      fee(88)
      fee(100)
      fee(200)
      fee(800)
    end
    test too_heavy
      fee(300)
      cost = fee(2000)
      assert cost > 0
    end
    """
  stdout = """
    fee(weight) -> cost: 12 calls
      on entry
         5  weight >= 12
      on exit
         5  cost <= 70
      on exit at line 5: 5 calls
         5  weight == 12
         5  cost == 0
      on exit at line 7: 5 calls
         5  cost == 70
      on exit at line 11: 2 calls
      on exit at line 13: 0 calls
        12  never taken

    unused(x) -> r: 0 calls

    Left out of training:
      too_heavy fails at line 38: assertion failed: -1 > 0

    """
  check_command("infer f.asm", source, CommandResult { exit_code: 1, stdout })
}

test "an end can be a way out, and a heading needs no facts" with scenarios {
  source = """
    func put(stack[], count, x)
      room = size(stack)
      if count < room goto store
      return
    store:
      stack[count] = x
    end
    func note(x)
      return
      # nothing reaches the end
    end
    func skip(x)
      if x > 0 goto done
      return
    done:
    end
    test puts
      a = [3, -1]
      put(a, 0, 7)
      a = [0, 5, -2]
      put(a, 1, -6)
      a = [8]
      put(a, 0, 2)
      a = [-4, 9, 1, 0]
      put(a, 3, -3)
      a = [2, -8, 6]
      put(a, 2, 0)
      a = [3, -1]
      put(a, 2, 5)
      a = [0, 5, -2]
      put(a, 3, -7)
      a = [8]
      put(a, 1, 8)
      a = [-4, 9, 1, 0]
      put(a, 4, 0)
      a = [1, -5, 4, 2, -9]
      put(a, 5, 3)
      note(1)
      skip(1)
      skip(2)
    end
    """
  stdout = """
    put(stack[], count, x): 10 calls
      on entry
        10  size(stack) >= 1
        10  count >= 0
        10  count <= size(stack)
      on exit at line 4: 5 calls
         5  count == size(stack)
         5  stack == old(stack)
      on exit at line 7: 5 calls
         5  count < size(stack)
         5  x is in stack

    note(x): 1 call

    skip(x): 2 calls
      on exit at line 14: 0 calls
      on exit at line 16: 2 calls

    """
  check_command("infer f.asm", source, CommandResult { stdout })
}

test "a busy loop's calls each count under their own way out" with scenarios {
  source = """
    func larger(a, b) -> r
      if a < b goto second
      return a
    second:
      return b
    end
    test sweeps
      a = -1500
    again:
      b = a * 37
      b = b % 1009
      larger(a, b)
      a = a + 1
      if a < 1500 goto again
    end
    """
  stdout = """
    larger(a, b) -> r: 3,000 calls
      on exit
        3000  r >= a
        3000  r >= b
      on exit at line 3: 1,500 calls
        1500  b <= a
        1500  r == a
      on exit at line 5: 1,500 calls
        1500  b > a
        1500  r == b

    """
  check_command("infer f.asm", source, CommandResult { stdout })
}

test "a recursive call counts under its own way out, which may have a stronger bound"
    with scenarios {
  source = """
    func depth(n) -> d
      if n > 0 goto deeper
      return 0
    deeper:
      m = n - 1
      d = depth(m)
      d = d + 2
      return d
    end
    test counts
      depth(5)
      depth(-4)
      depth(-1)
    end
    """
  stdout = """
    depth(n) -> d: 8 calls
      on exit
        8  d >= 0
        8  d mod 2 == 0
        8  d >= n
      on exit at line 3: 3 calls
        3  n <= 0
        3  d == 0
      on exit at line 8: 5 calls
        5  n >= 1
        5  d >= 1
        5  d == 2*n
        5  d > n
        4  d mod n == 0

    """
  check_command("infer f.asm --min-support 3", source, CommandResult { stdout })
}

test "explain checks the whole function, and then just the way out that was taken" with scenarios {
  source = """
    func fee(weight) -> cost
      if weight > 1000 goto refuse
      if weight > 100 goto heavy
      if weight > 12 goto middle
      return 0
    middle:
      return 70
    heavy:
      spare = weight - 500
      cost = 9000 / spare
      return cost
    refuse:
      return -1
    end
    test parcels
      fee(12)
      fee(12)
      fee(12)
      fee(12)
      fee(12)
      fee(13)
      fee(20)
      fee(45)
      fee(88)
      fee(100)
      fee(200)
      fee(800)
    end
    test too_heavy
      fee(1001)
      cost = fee(2000)
      assert cost > 0
    end
    test crashes
      fee(500)
    end
    test too_light
      cost = fee(3)
      assert cost > 0
    end
    """
  stdout = """
    too_heavy fails at line 32: assertion failed: -1 > 0
      fee, on exit at line 13: never taken
        support 12, broken by 2 calls, first at line 30: weight = 1001, cost = -1
    crashes fails at line 10: division by zero
      It breaks none of the facts.
    too_light fails at line 39: assertion failed: 0 > 0
      fee, on entry: weight >= 12
        support 5, broken by 1 call, first at line 38: weight = 3
      fee, on exit at line 5: weight == 12
        support 5, broken by 1 call, first at line 38: weight = 3, cost = 0

    """
  check_command("explain f.asm", source, CommandResult { exit_code: 1, stdout })
}

test "the same fact under two ways out is broken apart" with scenarios {
  source = "func f(n);if n == 1 goto one;if n == 2 goto two;return;one:;return;two:;end;"
    + "test good;f(0);end;test odd;f(2);f(1);f(2);end"
  stdout = """
    odd passes
      f, on entry: n == 0
        support 1, broken by 3 calls, first at line 13: n = 2
      f, on exit at line 8: never taken
        support 1, broken by 2 calls, first at line 13: n = 2
      f, on exit at line 6: never taken
        support 1, broken by 1 call, first at line 14: n = 1

    """
  check_command("explain f.asm odd --min-support 1", source, CommandResult { stdout })
}

test "a key that's in the array at one way out is not in it at another" with scenarios {
  source = """
    func find(items[], key) -> index
      index = size(items)
    next:
      if index == 0 goto missing
      index = index - 1
      item = items[index]
      if item != key goto next
      return index
    missing:
      return -1
    end
    test hits
      a = [4, -9, 2]
      find(a, -9)
      a = [7, 1]
      find(a, 1)
      a = [-3, 8, 0, 5]
      find(a, 5)
      a = [6, -2, 11]
      find(a, 11)
      a = [0, -5, 3, 9, -1]
      find(a, 3)
    end
    test misses
      a = [4, -9, 2]
      find(a, 3)
      a = []
      find(a, 0)
      a = [7, 1]
      find(a, -4)
      a = [-3, 8, 0, 5]
      find(a, 12)
      a = [6]
      find(a, 2)
      a = [2, 10, -6]
      find(a, -1)
    end
    """
  stdout = """
    find(items[], key) -> index: 11 calls
      on exit
         6  index >= -1
         8  index != 0
        11  index < size(items)
        10  items == old(items)
      on exit at line 8: 5 calls
         5  size(items) >= 1
         5  key is in old(items)
         5  index >= 1
      on exit at line 10: 6 calls
         5  key is not in old(items)
         6  index == -1

    """
  check_command("infer f.asm", source, CommandResult { stdout })
}

test "explain shows a key that was missed" with scenarios {
  source = """
    func find(items[], key) -> index
      index = size(items)
    next:
      if index <= 1 goto missing
      index = index - 1
      item = items[index]
      if item != key goto next
      return index
    missing:
      return -1
    end
    test hits
      a = [4, -9, 2]
      find(a, -9)
      a = [7, 1]
      find(a, 1)
      a = [-3, 8, 0, 5]
      find(a, 5)
      a = [6, -2, 11]
      find(a, 11)
      a = [0, -5, 3, 9, -1]
      find(a, 3)
    end
    test misses
      a = [4, -9, 2]
      find(a, 3)
      a = []
      find(a, 0)
      a = [7, 1]
      find(a, -4)
      a = [-3, 8, 0, 5]
      find(a, 12)
      a = [6]
      find(a, 2)
      a = [2, 10, -6]
      find(a, -1)
    end
    test finds_the_first
      a = [5, -7, 9]
      index = find(a, 5)
      assert index == 0
    end
    """
  stdout = """
    finds_the_first fails at line 41: assertion failed: -1 == 0
      find, on exit at line 10: key is not in old(items)
        support 5, broken by 1 call, first at line 40: key = 5, index = -1, old(items) = [5, -7, 9], items = [5, -7, 9]

    """
  check_command("explain f.asm", source, CommandResult { exit_code: 1, stdout })
}

test "a way out's equation needs enough cases of its own" with scenarios {
  source = """
    func step(a, b, down) -> r
      if down > 0 goto back
      r = a + b
      return r
    back:
      r = a - b
      return r
    end
    test grid
      i = 0
    again:
      a = i % 3
      b = i / 3
      b = b % 3
      down = i / 9
      step(a, b, down)
      i = i + 1
      if i < 17 goto again
      step(0, 0, 1)
    end
    """
  stdout = """
    step(a, b, down) -> r: 18 calls
      on entry
        18  a >= 0
        18  b >= 0
        18  down >= 0
         9  down <= 1
      on exit at line 4: 9 calls
         9  down == 0
         9  r >= 0
         9  r == a + b
         9  r >= a
         9  r >= b
      on exit at line 7: 9 calls
         9  down == 1
         9  r <= a

    """
  check_command("infer f.asm --min-support 6", source, CommandResult { stdout })
}
