// Tests of which equation is printed, which run the real main on a simulated machine.
import server/scenarios { CommandResult }
import ./commands { check_command }

const two_buffers = """
  func left(base, limit, at) -> r
    r = limit - at
    return r
  end
  test small
    at = 100
  again:
    left(100, 170, at)
    at = at + 1
    if at < 150 goto again
  end
  test large
    at = 400
  again:
    left(400, 1000, at)
    at = at + 1
    if at < 450 goto again
  end
  """

test "two buffers don't hide a simple equation behind an odd one" with scenarios {
  stdout = """
    left(base, limit, at) -> r: 100 calls
      on entry
         50  base >= 100
         50  base <= 400
         50  limit >= 170
         50  limit <= 1000
        100  limit > base
        100  at >= 1
        100  at >= base
        100  at < limit
      on exit
        100  r >= 1
        100  r == limit - at
        100  r < limit

    """
  check_command("infer f.asm", two_buffers, CommandResult { stdout })
}

test "explain doesn't blame an odd equation on a correct call" with scenarios {
  third = "test third\nr = left(200, 300, 250)\nassert r == 50\nend"
  stdout = "third passes\n  It breaks none of the facts.\n"
  check_command("explain f.asm third", "{two_buffers}\n{third}", CommandResult { stdout })
}

test "unrelated arguments don't hide an equation" with scenarios {
  source = """
    func next(a, b, c, d, e, f, last) -> r
      r = last + 1
      return r
    end
    test varied
      next(3, -8, 14, -1, 9, -20, 6)
      next(-12, 5, -7, 18, -2, 11, -15)
      next(20, 13, 0, -16, -9, 4, 2)
      next(-5, -19, 8, 7, 17, 0, -4)
      next(0, 16, -13, -6, 1, 19, 12)
      next(11, 0, 21, 0, -14, -3, -10)
      next(-17, -2, -4, 10, 0, 8, 23)
    end
    """
  stdout = """
    next(a, b, c, d, e, f, last) -> r: 7 calls
      on exit
        7  r == last + 1
        7  r > last

    """
  check_command("infer f.asm", source, CommandResult { stdout })
}

test "a tie goes to the constant that's nearest 0, and then to the earliest values" with scenarios {
  source = """
    func left(base, limit, at) -> r
      r = limit - at
      return r
    end
    test buffers
      left(1, 101, 1)
      left(7, 107, 102)
      left(30, 130, 71)
      left(12, 112, 19)
      left(64, 164, 130)
      left(3, 103, 21)
      left(51, 151, 150)
      left(20, 120, 50)
    end
    func middle(low, high) -> mid
      mid = low + high
      mid = mid / 2
      return mid
    end
    test ranges
      middle(-9, 1)
      middle(-4, 6)
      middle(0, 10)
      middle(3, 13)
      middle(8, 18)
      middle(15, 25)
      middle(21, 31)
    end
    """
  stdout = """
    left(base, limit, at) -> r: 8 calls
      on entry
        8  base >= 1
        8  limit >= 1
        8  limit == base + 100
        8  limit > base
        8  at >= 1
        8  at >= base
        8  at < limit
      on exit
        8  r >= 1
        8  r == limit - at
        8  r < limit

    middle(low, high) -> mid: 7 calls
      on entry
        7  high >= 1
        7  high == low + 10
        7  high > low
      on exit
        7  mid == low + 5
        7  mid > low
        7  mid < high

    """
  check_command("infer f.asm", source, CommandResult { stdout })
}

test "explain checks the simplest equation, which may have three values" with scenarios {
  source = """
    func room(id, buffer[], count, pad) -> r
      used = count * 8
      r = size(buffer)
      r = r - used
      r = r - pad
      if pad < 3 goto done
      r = r + 1
    done:
      return r
    end
    test short
      buffer = array(20)
      count = 0
    again:
      pad = count % 3
      room(3, buffer, count, pad)
      count = count + 1
      if count < 8 goto again
    end
    test long
      buffer = array(45)
      count = 0
    again:
      pad = count % 3
      room(10, buffer, count, pad)
      count = count + 1
      if count < 8 goto again
    end
    test wide_pad
      buffer = array(20)
      r = room(3, buffer, 1, 3)
      assert r == 9
    end
    """
  zeros = List.filled(20, 0)
  stdout = """
    wide_pad fails at line 32: assertion failed: 10 == 9
      room, on entry: pad < id
        support 16, broken by 1 call, first at line 31: id = 3, count = 1, pad = 3, buffer = {zeros}
      room, on entry: pad <= count
        support 16, broken by 1 call, first at line 31: id = 3, count = 1, pad = 3, buffer = {zeros}
      room, on exit: r == size(buffer) - 8*count - pad
        support 16, broken by 1 call, first at line 31: id = 3, count = 1, pad = 3, r = 10, old(buffer) = {zeros}, buffer = {zeros}

    """
  check_command("explain f.asm", source, CommandResult { exit_code: 1, stdout })
}

test "an argument gets its simplest equation too, or none if that's withheld" with scenarios {
  source = """
    func check(offset, at, base, limit)
    end
    test small
      offset = 0
    again:
      at = offset + 100
      check(offset, at, 100, 170)
      offset = offset + 1
      if offset < 50 goto again
    end
    test large
      offset = 0
    again:
      at = offset + 400
      check(offset, at, 400, 1000)
      offset = offset + 1
      if offset < 50 goto again
    end
    """
  stdout = """
    check(offset, at, base, limit): 100 calls
      on entry
        100  offset >= 0
        100  at >= 1
        100  at > offset
         50  base >= 100
         50  base <= 400
        100  base == -offset + at
        100  base > offset
        100  base <= at
         50  limit >= 170
         50  limit <= 1000
        100  limit > offset
        100  limit > at
        100  limit > base

    """
  check_command("infer f.asm", source, CommandResult { stdout })
}

test "an equation can still have more than three values" with scenarios {
  source = """
    func total(a, b, c, d, e) -> sum
      sum = a + b
      sum = sum + c
      sum = sum + d
      sum = sum + e
      return sum
    end
    test varied
      total(9, -14, 17, -8, 20)
      total(14, 30, 23, 17, 11)
      total(29, 3, -29, 23, -1)
      total(19, 30, -15, 11, -27)
      total(27, -20, -23, -7, 0)
      total(25, -15, -6, 4, -24)
      total(6, -15, -30, 16, -17)
      total(-4, -13, -19, 28, 25)
      total(19, -6, -20, 18, 21)
      total(-26, -22, 9, 9, -2)
      total(-22, -22, -30, 25, -30)
      total(-17, 19, -17, -20, 25)
    end
    """
  stdout = """
    total(a, b, c, d, e) -> sum: 12 calls
      on exit
        12  sum == a + b + c + d + e

    """
  check_command("infer f.asm", source, CommandResult { stdout })
}
