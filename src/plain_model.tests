// A slow, plain finder for the function f(a, b, xs[]) -> r, written from README.md. It keeps every
// call, works on the facts as they're printed, and shares no code with the real finder.
import big { Integer }

pub data Call { a: Int, b: Int, before: List<Int>, after: List<Int>, r: Int }

// A printed fact, and whether it's under "on exit".
pub data Line { is_exit: Bool, text: Text }

fn values(name: Str, is_exit: Bool, call: Call) -> List<Int> {
  match name.trim_suffix("[*]") {
    "a" => [call.a]
    "b" => [call.b]
    "r" => [call.r]
    "size(xs)" => [call.before.size]
    "old(xs)" => call.before
    "xs" => if is_exit { call.after } else { call.before }
    else => [name.to_int() else panic("unknown name {name}")]
  }
}

fn compares(x: Int, symbol: Str, y: Int) -> Bool {
  (x < y and ["<", "<=", "!="].has(symbol))
    or (x == y and ["==", "<=", ">="].has(symbol))
    or (x > y and [">", ">=", "!="].has(symbol))
}

// Adds up one side of an equation, such as "-2*a + b - 7".
fn total(side: Str, call: Call) -> Integer {
  var sum = Integer.from_int(0)
  for term in side.replace(" - ", " + -").split_text(" + ") {
    var product = Integer.from_int(if term.starts_with("-") { -1 } else { 1 })
    for factor in term.trim_prefix("-").split('*') {
      number = Integer.parse_decimal(factor) else Integer.from_int(values(factor, true, call)[0])
      product = product.mul(number)
    }

    sum = sum.add(product)
  }

  sum
}

pub fn Line.is_linear(self) -> Bool {
  @text.contains(" + ")
    or @text.contains(" - ")
    or @text.replace("[*]", "").contains("*")
    or ["a", "b", "size(xs)"].any(name => @text.ends_with("== -{name}"))
}

// Returns whether the fact holds in the call, and whether the call would be evidence for it.
pub fn Line.judge(self, call: Call) -> (Bool, Bool) {
  if @is_linear() {
    sides = @text.split_text(" == ").list()
    return (total(sides[0], call) == total(sides[1], call), true)
  }

  words = @text.words().list()
  xs = values(words[0], @is_exit, call)
  is_seen = not xs.is_empty()
  match words {
    [_, "is", "a", "power", ..] => (xs.all(x => x > 0 and x.count_ones() == 1), is_seen)
    [_, "is", "a", "permutation", ..] => (xs.sorted() == call.before.sorted(), xs != call.before)
    [_, "is", "in", array] => (values(array, @is_exit, call).has(xs[0]), true)
    [_, "is", ..] => {
      expected = if @text.contains("reverse") { xs.sorted().reversed() } else { xs.sorted() }
      may_repeat = not @text.contains("no repeats")
      (xs == expected and (may_repeat or Set.of(xs).size == xs.size), Set.of(xs).size > 1)
    }
    [_, "mod", divisor, _, remainder] => {
      m = values(divisor, @is_exit, call)[0]
      holds = m > 0 and xs.all(x => "{x.floor_mod(m)}" == remainder)
      (holds, if divisor.to_int() is none { m > 1 and xs != [0] and xs != [m] } else { is_seen })
    }
    ["xs", "==", "old(xs)"] => (xs == call.before, is_seen)
    [_, symbol, right] => {
      y = values(right, @is_exit, call)[0]
      is_evidence = match "{symbol} {right}" {
        ">= 0" | ">= 1" | "<= 0" | "<= -1" => is_seen
        "<= 255" | "<= 65535" | "<= 4294967295" => xs.any(x => x >= (y + 1) / 2)
        "!= 0" => xs.has(1) or xs.has(-1)
        else => if right.to_int() is none { is_seen } else { xs.has(y) }
      }

      (xs.all(x => compares(x, symbol, y)), is_evidence)
    }
    else => panic("unknown fact {@text}")
  }
}

// Returns none if the fact is false or should be withheld.
pub fn Line.support(self, calls: [Call], min_support: Int) -> Int? {
  if calls.any(call => not @judge(call).0) { return none }

  words = @text.words().list()
  support = calls.count(call => @judge(call).1)
  if support >= min_support and @spare_cases(words, calls) >= min_support { support } else { none }
}

// How many different cases there are beyond those that it takes to fit the fact.
fn Line.spare_cases(self, words: [Str], calls: [Call]) -> Int {
  if @is_linear() {
    names = words
      .map(word => word.trim_prefix("-").split('*').last() else "")
      .filter(name => ["a", "b", "size(xs)", "r"].has(name))
    cases = calls.map(call => names.flat_map(name => values(name, true, call)))
    return Set.of(cases).size - names.size
  }

  count = Set.of(calls.flat_map(call => values(words[0], @is_exit, call))).size
  if @text.ends_with("power of two") { return count }
  if words[1] == "mod" and words[2].to_int() is not none { count - 2 } else { Int.max_value() }
}

data Finder { calls: [Call], min_support: Int, found: Map<Line, Int> = Map() }

// Prints the first of these facts that holds and has enough support, so list the strongest first.
fn Finder.offer(edit self, is_exit: Bool, texts: [Text]) {
  for text in texts {
    line = Line { is_exit, text }
    if line.support(@calls, @min_support) is some(support) { return @found.put(line, support) }
  }
}

fn Finder.history(self, name: Str, is_exit: Bool) -> List<Int> {
  @calls.flat_map(call => values(name, is_exit, call))
}

// Returns whether the value varies.
fn Finder.describe(edit self, name: Str, is_exit: Bool) -> Bool {
  seen = @history(name, is_exit)
  (some(low), some(high)) = (seen.min(), seen.max()) else return false
  if low == high {
    @offer(is_exit, ["{name} == {low}"])
    return false
  }

  floors = [low, 1, 0].sorted().reversed().filter(limit => name != "size(xs)" or limit > 0)
  @offer(is_exit, floors.map(limit => "{name} >= {limit}"))
  ceilings = [high, -1, 0, 255, 65535, 4294967295].sorted()
  @offer(is_exit, ceilings.map(limit => "{name} <= {limit}"))
  if low < 0 < high { @offer(is_exit, ["{name} != 0"]) }
  @offer(is_exit, ["{name} is a power of two"])

  var step = Integer.from_int(0).magnitude
  for x in seen { step = step.gcd(Integer.from_int(x).sub_int(low).magnitude) }
  if step.to_integer().to_int() is some(m) and m > 1 {
    @offer(is_exit, ["{name} mod {m} == {low.floor_mod(m)}"])
  }

  true
}

fn Finder.compare(edit self, left: Str, right: Str, is_exit: Bool) {
  is_items = left.ends_with("[*]")
  for symbol in ["<", ">"] {
    equal: List<Text> = if is_items { ["{left} == {right}"] } else { [] }
    @offer(is_exit, equal + ["{left} {symbol} {right}", "{left} {symbol}= {right}"])
  }
}

// Returns every fact that should be printed, apart from the linear ones, with its support.
pub fn expected_facts(calls: [Call], min_support: Int) -> Map<Line, Int> {
  var finder = Finder { calls, min_support }, leaders = List<Text>()
  for name in ["a", "b", "size(xs)", "r"] {
    is_exit = name == "r"
    seen = finder.history(name, is_exit)
    if leaders.first_where(other => finder.history(other, false) == seen) is some(leader) {
      finder.offer(is_exit, ["{name} == {leader}"])
    } else if finder.describe(name, is_exit) {
      for other in leaders {
        finder.compare(name, other, is_exit)
        finder.offer(is_exit, ["{name} mod {other} == 0"])
        finder.offer(is_exit, ["{other} mod {name} == 0"])
      }

      leaders.push(name)
    }
  }

  for is_after in [false, true] {
    if is_after and calls.all(call => call.after == call.before) {
      finder.offer(true, ["xs == old(xs)"])
    } else if finder.describe("xs[*]", is_after) {
      for word in leaders {
        is_exit = is_after or word == "r"
        array = if is_exit and not is_after { "old(xs)" } else { "xs" }
        finder.compare("{array}[*]", word, is_exit)
        finder.offer(is_exit, ["{word} is in {array}"])
      }

      for order in ["sorted", "sorted in reverse"] {
        finder.offer(is_after, ["xs is {order}, with no repeats", "xs is {order}"])
      }

      if is_after { finder.offer(true, ["xs is a permutation of old(xs)"]) }
    }
  }

  finder.found
}
