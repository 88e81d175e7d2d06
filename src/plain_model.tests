// A slow, plain finder for any function, written from README.md. It keeps every call, works on the
// facts as they're printed, and shares no code with the real finder.
import big { Integer }
import ./program { Signature }

// One function's values, by the names that they have on exit.
pub data Names { words: List<Text>, result: Text?, arrays: List<Text> }

pub fn Names.new(signature: Signature) -> Names {
  var words = List<Text>(), passed = List<Text>()
  for parameter in signature.parameters {
    words.push(if parameter.kind is :array { "size({parameter.name})" } else { parameter.name })
    if parameter.kind is :array { passed.push(parameter.name) }
  }

  if signature.result_name is some(name) { words.push(name) }
  olds: List<Text> = passed.map(name => "old({name})")
  Names { words, result: signature.result_name, arrays: olds + passed }
}

// A word has one value. At an entry, those that come later are missing.
pub type Call = Map<Text, List<Int>>

pub fn Names.call(self, words: [Int], arrays: [List<Int>]) -> Call {
  var call = Map<Text, List<Int>>()
  for at, word in words { call.put(@words[at], [word]) }
  for at, items in arrays { call.put(@arrays[at], items) }
  call
}

// A printed fact, and whether it's under "on exit".
pub data Line { is_exit: Bool, text: Text }

fn values(printed: Str, is_exit: Bool, call: Call) -> List<Int> {
  if printed.to_int() is some(number) { return [number] }
  name = printed.trim_suffix("[*]")

  // "a[i]" has no value if there's no such place, and then it isn't equal to any word.
  if name.trim_suffix("]").cut('[') is (array, some(index)) {
    item = values(array, is_exit, call).get(values(index, is_exit, call)[0]) else return []
    return [item]
  }

  if not is_exit and call.get("old({name})") is some(items) { return items }
  call.get(name) else panic("unknown name {name}")
}

fn compares(x: Int, symbol: Str, y: Int) -> Bool {
  (x < y and ["<", "<=", "!="].has(symbol))
    or (x == y and ["==", "<=", ">="].has(symbol))
    or (x > y and [">", ">=", "!="].has(symbol))
}

// Adds up one side of an equation, such as "-2*a + b - 7".
fn total(side: Str, call: Call) -> Integer {
  var sum = Integer.from_int(0)
  for term in side.replace(" - ", " + -").split_text(" + ") {
    var product = Integer.from_int(if term.starts_with("-") { -1 } else { 1 })
    for factor in term.trim_prefix("-").split('*') {
      number = Integer.parse_decimal(factor) else Integer.from_int(values(factor, true, call)[0])
      product = product.mul(number)
    }

    sum = sum.add(product)
  }

  sum
}

fn Line.is_linear(self) -> Bool {
  @text.contains(" + ")
    or @text.contains(" - ")
    or @text.replace("[*]", "").contains("*")
    or (@text.cut_text(" == -").1 is some(rest) and not rest[0].is_digit())
}

// Returns whether the fact holds in the call, and whether the call would be evidence for it.
pub fn Line.judge(self, call: Call) -> (Bool, Bool) {
  if @text == "never taken" { return (false, true) }
  if @is_linear() {
    sides = @text.split_text(" == ").list()
    return (total(sides[0], call) == total(sides[1], call), true)
  }

  words = @text.words().list()
  xs = values(words[0], @is_exit, call)
  is_seen = not xs.is_empty()
  match words {
    [_, "is", "a", "power", ..] => (xs.all(x => x > 0 and x.count_ones() == 1), is_seen)
    [_, "is", "a", "permutation", "of", array] => {
      ys = values(array, @is_exit, call)
      (xs.sorted() == ys.sorted(), xs != ys)
    }
    [_, "is", "in", array] => (values(array, @is_exit, call).has(xs[0]), true)
    [_, "is", "not", "in", array] => {
      ys = values(array, @is_exit, call)
      (not ys.has(xs[0]), not ys.is_empty())
    }
    [_, "is", ..] => {
      expected = if @text.contains("reverse") { xs.sorted().reversed() } else { xs.sorted() }
      may_repeat = not @text.contains("no repeats")
      (xs == expected and (may_repeat or Set.of(xs).size == xs.size), Set.of(xs).size > 1)
    }
    [_, "mod", divisor, _, remainder] => {
      m = values(divisor, @is_exit, call)[0]
      holds = m > 0 and xs.all(x => "{x.floor_mod(m)}" == remainder)
      (holds, if divisor.to_int() is none { m > 1 and xs != [0] and xs != [m] } else { is_seen })
    }
    [left, "==", right] if not left.ends_with("[*]") =>
      (xs == values(right, @is_exit, call), is_seen)
    [_, symbol, right] => {
      y = values(right, @is_exit, call)[0]
      is_evidence = match "{symbol} {right}" {
        ">= 0" | ">= 1" | "<= 0" | "<= -1" => is_seen
        "<= 255" | "<= 65535" | "<= 4294967295" => xs.any(x => x >= (y + 1) / 2)
        "!= 0" => xs.has(1) or xs.has(-1)
        else => if right.to_int() is none { is_seen } else { xs.has(y) }
      }

      (xs.all(x => compares(x, symbol, y)), is_evidence)
    }
    else => panic("unknown fact {@text}")
  }
}

// Returns none if the fact is false or should be withheld.
fn Line.support(self, calls: [Call], min_support: Int) -> Int? {
  if calls.any(call => not @judge(call).0) { return none }

  words = @text.words().list()
  support = calls.count(call => @judge(call).1)
  if support >= min_support and @spare_cases(words, calls) >= min_support { support } else { none }
}

// How many different cases there are beyond those that it takes to fit the fact.
fn Line.spare_cases(self, words: [Str], calls: [Call]) -> Int {
  if @is_linear() {
    names = words
      .map(word => word.trim_prefix("-").split('*').last() else "")
      .filter(name => calls[0].has(name))
    cases = calls.map(call => names.flat_map(name => values(name, true, call)))
    return Set.of(cases).size - names.size
  }

  count = Set.of(calls.flat_map(call => values(words[0], @is_exit, call))).size
  if @text.ends_with("power of two") { return count }
  if words[1] == "mod" and words[2].to_int() is not none { count - 2 } else { Int.max_value() }
}

data Finder {
  calls: [Call],
  min_support: Int,
  is_way_out: Bool,
  is_indexed: Bool,
  found: Map<Line, Int> = Map(),
}

// Prints the first of these facts that holds and has enough support, so list the strongest first.
fn Finder.offer(edit self, is_exit: Bool, texts: [Text]) {
  for text in texts {
    line = Line { is_exit, text }
    if line.support(@calls, @min_support) is some(support) { return @found.put(line, support) }
  }
}

fn Finder.history(self, name: Str, is_exit: Bool) -> List<Int> {
  @calls.flat_map(call => values(name, is_exit, call))
}

// Returns whether the value varies.
fn Finder.describe(edit self, name: Str, is_exit: Bool) -> Bool {
  seen = @history(name, is_exit)
  (some(low), some(high)) = (seen.min(), seen.max()) else return false
  if low == high {
    @offer(is_exit, ["{name} == {low}"])
    return false
  }

  floors =
    [low, 1, 0].sorted().reversed().filter(limit => not name.starts_with("size(") or limit > 0)
  @offer(is_exit, floors.map(limit => "{name} >= {limit}"))
  ceilings = [high, -1, 0, 255, 65535, 4294967295].sorted()
  @offer(is_exit, ceilings.map(limit => "{name} <= {limit}"))
  if low < 0 < high { @offer(is_exit, ["{name} != 0"]) }
  @offer(is_exit, ["{name} is a power of two"])

  var step = Integer.from_int(0).magnitude
  for x in seen { step = step.gcd(Integer.from_int(x).sub_int(low).magnitude) }
  if step.to_integer().to_int() is some(m) and m > 1 {
    @offer(is_exit, ["{name} mod {m} == {low.floor_mod(m)}"])
  }

  true
}

fn Finder.compare(edit self, left: Str, right: Str, is_exit: Bool) {
  is_items = left.ends_with("[*]")
  for symbol in ["<", ">"] {
    equal: List<Text> = if is_items { ["{left} == {right}"] } else { [] }
    @offer(is_exit, equal + ["{left} {symbol} {right}", "{left} {symbol}= {right}"])
  }
}

// A sum of multiples of 1 and of the words, and what it comes to in each call.
data Sum { multiples: List<Integer>, totals: List<Integer> }

// Takes away a multiple of `other`, so that the total is 0 in the first call where its own isn't.
fn Sum.reduce(edit self, other: Sum) {
  call = other.totals.find_where(each => not each.is_zero()) else panic("it isn't always 0")
  (scale, amount) = (other.totals[call], copy @totals[call])
  for at, edit each in @multiples { each = each.mul(scale).sub(other.multiples[at].mul(amount)) }
  for at, edit each in @totals { each = each.mul(scale).sub(other.totals[at].mul(amount)) }
}

// Says that these multiples of the columns add up to 0. The first column is "1", and the last is
// the word that it gives. It's in lowest terms, and the last multiple is positive.
data Solution { columns: List<Text>, multiples: List<Integer> }

// By Gaussian elimination, the equation for each word that the free words before it determine.
fn solutions(words: [Text], calls: [Call]) -> Map<Text, Solution> {
  var free = List<Sum>(), found = Map<Text, Solution>(), columns: List<Text> = ["1"]
  columns.extend(words)
  for place, name in columns {
    var sum = Sum {
      multiples: List.filled_by(columns.size, at => Integer.from_int(Int(at == place))),
      totals: calls.map(call => Integer.from_int(values(name, true, call)[0])),
    }

    for other in free { sum.reduce(other) }
    if sum.totals.any(each => not each.is_zero()) {
      free.push(sum)
    } else {
      multiples = lowest_terms(sum.multiples[..=place])
      found.put(name, Solution { columns: columns[..=place], multiples })
    }
  }

  found
}

fn lowest_terms(multiples: [Integer]) -> List<Integer> {
  last = multiples.size - 1
  var common = multiples[last].magnitude
  for multiple in multiples { common = common.gcd(multiple.magnitude) }
  divisor = common.to_integer().mul_int(multiples[last].sign())
  multiples.filter_map(multiple => multiple.div_rem_floor(divisor)?.quotient)
}

// The equations that give a word from up to three of the earlier ones, among which none held.
fn short_solutions(name: Text, earlier: [Text], calls: [Call]) -> List<Solution> {
  var choices: List<List<Text>> = [[]]
  for word in earlier {
    choices.append(choices.filter(choice => choice.size < 3).map(choice => choice + [word]))
  }

  choices.filter_map(choice => {
    found = solutions(choice + [name], calls)
    if found.size == 1 { found.get(name) } else { none }
  })
}

// The simplest has the least key. A number is compared by how many digits it has, and then by
// those.
fn Solution.key(self, words: [Text]) -> (Int, Text, Int, Text, List<Int>) {
  var total = Integer.from_int(0), places = List<Int>()
  for at in 1..@columns.size {
    total = total.add(@multiples[at].abs())
    if not @multiples[at].is_zero() {
      places.push(words.find(@columns[at]) else panic("a column is a word"))
    }
  }

  (weight, constant) = (total.decimal(), @multiples[0].abs().decimal())
  (weight.size, weight, constant.size, constant, places)
}

// Returns none if the numbers are too large to print.
fn Solution.text(self) -> Text? {
  if @multiples[1..].any(each => each.to_int() is none) { return none }

  last = @multiples.size - 1
  var parts = List<Text>()
  for at in 1..last {
    if not @multiples[at].is_zero() { parts.push(product_text(@multiples[at].neg(), @columns[at])) }
  }

  constant = try @multiples[0].neg().to_i128()
  if constant != 0 { parts.push("{constant}") }
  "{product_text(@multiples[last], @columns[last])} == {parts.join(" + ").replace("+ -", "- ")}"
}

fn product_text(multiple: Integer, name: Str) -> Text {
  match multiple.to_int() {
    some(1) => name
    some(-1) => "-{name}"
    else => "{multiple}*{name}"
  }
}

// Returns the words that vary, and aren't always equal to an earlier one.
fn Finder.describe_words(edit self, names: Names) -> List<Text> {
  var leaders = List<Text>()
  fitted = solutions(names.words, @calls)
  for name in names.words {
    (is_exit, seen) = (name == names.result, @history(name, true))
    if leaders.first_where(other => @history(other, true) == seen) is some(leader) {
      @offer(is_exit, ["{name} == {leader}"])
    } else if @describe(name, is_exit) {
      if fitted.get(name) is some(earliest) {
        candidates = short_solutions(name, leaders, @calls) + [earliest]
        simplest = candidates.min_by(each => each.key(names.words))
        if simplest?.text() is some(equation) { @offer(is_exit, [equation]) }
      }

      for other in leaders {
        @compare(name, other, is_exit)
        @offer(is_exit, ["{name} mod {other} == 0"])
        @offer(is_exit, ["{other} mod {name} == 0"])
      }

      leaders.push(name)
    }
  }

  leaders
}

// On entry, an array goes by its plain name.
fn array_name(name: Str, is_exit: Bool) -> Str {
  if is_exit { name } else { name.trim_prefix("old(").trim_suffix(")") }
}

fn Finder.describe_arrays(edit self, names: Names, words: [Text]) {
  var leaders = List<Text>()
  for array in names.arrays {
    is_after = not array.starts_with("old(")
    name = array_name(array, is_after)
    equal = leaders.find_where(other => @calls.all(call => call[other] == call[array]))
    if equal is some(at) {
      @offer(is_after, ["{name} == {array_name(leaders[at], is_after)}"])
      continue
    }

    if @describe("{name}[*]", is_after) {
      for word in words {
        is_exit = is_after or word == names.result
        @compare("{array_name(array, is_exit)}[*]", word, is_exit)
        @offer(is_exit, ["{word} is in {array_name(array, is_exit)}"])
        if @is_way_out {
          @offer(is_exit, ["{word} is not in {array_name(array, is_exit)}"])
        }

        for index in words {
          if not @is_indexed or index == word { continue }
          is_late = is_exit or index == names.result
          @offer(is_late, ["{array_name(array, is_late)}[{index}] == {word}"])
        }
      }

      for order in ["sorted", "sorted in reverse"] {
        @offer(is_after, ["{name} is {order}, with no repeats", "{name} is {order}"])
      }

      for other in leaders {
        @offer(is_after, ["{name} is a permutation of {array_name(other, is_after)}"])
      }
    }

    leaders.push(array)
  }
}

// Returns every fact that should be printed, with its support.
pub fn expected_facts(
  names: Names,
  calls: [Call],
  min_support: Int,
  is_way_out: Bool = false,
  is_indexed: Bool = false,
) -> Map<Line, Int> {
  var finder = Finder { calls, min_support, is_way_out, is_indexed }
  if not calls.is_empty() { finder.describe_arrays(names, finder.describe_words(names)) }
  finder.found
}

// The lines of each function's ways out, going by the text alone.
pub fn ways_out(source: Str) -> List<List<Int>> {
  var found = List<List<Int>>(), header = "", previous = ""
  for at, line in source.lines() {
    code = line.cut('#').0
    first = code.words().first() else continue
    if first == "func" or first == "test" { header = code }
    if first == "func" { found.push([]) }
    is_open_end =
      first == "end" and not header.contains("->") and previous != "return" and previous != "goto"
    if header.starts_with("func") and (first == "return" or is_open_end) {
      found[found.size - 1].push(at + 1)
    }

    previous = first
  }

  found
}

// The same fact, with the names that its arrays have on exit. Only its ends can be arrays.
fn Line.on_exit(self, names: Names) -> Line {
  if @is_exit { return self }
  var words: List<Text> = @text.words().map(word => "{word}")
  for at in [0, words.size - 1] {
    name: Text = words[at].cut('[').0
    if names.arrays.has("old({name})") { words[at] = "old({name}){words[at].trim_prefix(name)}" }
  }

  Line { is_exit: true, text: words.join(" ") }
}

// Some of a function's calls can only give a weaker bound than all of them if it's by a number.
fn Line.implies(self, other: Line) -> Bool {
  if self == other { return true }
  ([x, side, own], [y, other_side, others]) =
    (@text.words().list(), other.text.words().list()) else return false
  (some(tight), some(loose)) = (own.to_int(), others.to_int()) else return false
  x == y and side == other_side and ["<=", ">="].has(side) and compares(tight, side, loose)
}

// Returns what should be printed under each way out, given the calls that took each.
pub fn expected_under_ways(
  names: Names,
  ways: [List<Call>],
  min_support: Int,
  is_indexed: Bool,
) -> List<Map<Line, Int>> {
  all = ways.flat_map(calls => calls)
  whole = expected_facts(names, all, min_support, is_indexed: is_indexed)
    .keys()
    .map(line => line.on_exit(names))
  found = ways.map(calls => {
    var shown = Map<Line, Int>()
    for line, support in expected_facts(
      names,
      calls,
      min_support,
      is_way_out: true,
      is_indexed: is_indexed,
    ) {
      own = line.on_exit(names)
      if not whole.any(other => other.implies(own)) { shown.put(own, support) }
    }

    if calls.is_empty() and all.size >= min_support {
      shown.put(Line { is_exit: true, text: "never taken" }, all.size)
    }

    shown
  })

  List.filled_by(ways.size, way => {
    others = found[..way] + found[way + 1..]
    var shown = copy found[way]
    shown.retain((line, _) => {
      opposite = Line { ..line, text: line.text.replace(" is not in ", " is in ") }
      opposite == line or others.any(other => other.has(opposite))
    })

    shown
  })
}
