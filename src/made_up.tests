// Makes up programs, on which the fast code is compared with the plain. They favor what real ones
// seldom have: equal and extreme values, one array under two names, recursion and crashes.
import random { Rng }
import ./assembler
import ./helpers { with_line_feeds }
import ./program { Comparison, Operator, Program }

const numbers: List<Int> = [
  0,
  0,
  1,
  1,
  2,
  3,
  4,
  8,
  16,
  -1,
  -7,
  200,
  255,
  40_000,
  3_000_000_000,
  Int.max_value(),
  Int.min_value(),
]

data Callee { name: Text, words: Int, arrays: Int, has_result: Bool }

// Writes one function or test.
data Writer {
  rng: Rng,
  callees: List<Callee>,
  risk: F64,  // the chance of leaving out the guard on an instruction that could crash
  words: List<Text> = [],
  arrays: List<Text> = [],
  names: Int = 0,
  text: Text = "",
}

fn Writer.pick(edit self, choices: [Text]) -> Text {
  @rng.choice(choices) else panic("there's a choice")
}

fn Writer.number(edit self) -> Int {
  numbers[@rng.below(if @rng.chance(0.8) { 11 } else { 17 })]
}

fn Writer.operand(edit self) -> Text {
  if @words.is_empty() or @rng.chance(0.25) { "{@number()}" } else { @pick(copy @words) }
}

fn Writer.fresh(edit self, prefix: Str) -> Text {
  @names += 1
  "{prefix}{@names}"
}

fn Writer.line(edit self, text: Str) { @text.add("{text}\n") }

// Sets a new register or an old one, but never a loop's counter.
fn Writer.set(edit self, formula: Str) -> Text {
  reusable = @words.filter(name => not name.starts_with("i"))
  name = if reusable.is_empty() or @rng.chance(0.75) { @fresh("x") } else { @pick(reusable) }
  @line("{name} = {formula}")
  _ = @words.push_unique(name)
  name
}

fn Writer.condition(edit self) -> Text {
  "{@operand()} {Comparison.all[@rng.below(6)].symbol} {@operand()}"
}

fn Writer.compute(edit self) {
  operator = Operator.all[@rng.below(if @rng.chance(0.5) { 3 } else { 10 })]
  var right = @operand()
  if not @rng.chance(@risk) {
    if operator is :divide | :remainder { right = @set("{right} | {1 << @rng.below(4)}") }
    if operator is :shift_left | :shift_right { right = @set("{right} & 7") }
  }

  _ = @set("{@operand()} {operator.symbol} {right}")
}

fn Writer.draw(edit self) {
  (a, b) = (@number(), @number())
  if @rng.chance(@risk) {
    _ = @set("random({@operand()}, {@operand()})")
  } else if @rng.chance(0.2) {
    _ = @set("random(0, {@set("{@operand()} & 31")})")
  } else {
    _ = @set("random({min(a, b)}, {max(a, b)})")
  }
}

fn Writer.new_array(edit self) {
  name = @fresh("a")
  if @rng.chance(0.4) {
    @line("{name} = array({[0, 1, 5, 40][@rng.below(4)]})")
  } else {
    @line("{name} = [{List.filled_by(@rng.below(5), _ => @operand()).join(", ")}]")
  }

  @arrays.push(name)
}

fn Writer.use_array(edit self) {
  if @arrays.is_empty() { return }
  (array, skip, i, j) = (@pick(copy @arrays), @fresh("skip"), @fresh("at"), @fresh("at"))
  @line("n = size({array})\nif n == 0 goto {skip}")
  for index in [i, j] {
    @line("{index} = {@operand()}")
    if not @rng.chance(@risk) { @line("{index} = {index} & 63\n{index} = {index} % n") }
  }

  match @rng.below(3) {
    0 => _ = @set("{array}[{i}]")
    1 => @line("{array}[{i}] = {@operand()}")
    else => @line("p = {array}[{i}]\nq = {array}[{j}]\n{array}[{i}] = q\n{array}[{j}] = p")
  }

  @line("{skip}:")
}

fn Writer.call(edit self) {
  callee = @rng.choice(@callees) else return
  if callee.arrays > 0 and @arrays.is_empty() { @new_array() }
  arguments = List.filled_by(callee.words, _ => @operand())
    + List.filled_by(callee.arrays, _ => @pick(copy @arrays))
  text: Text = "{callee.name}({arguments.join(", ")})"
  if callee.has_result and @rng.chance(0.7) { _ = @set(text) } else { @line(text) }
}

fn Writer.branch(edit self, depth: Int) {
  (other, done) = (@fresh("other"), @fresh("done"))
  @line("if {@condition()} goto {other}")
  @statements(1 + @rng.below(2), depth + 1)
  @line("goto {done}\n{other}:")
  @statements(@rng.below(2), depth + 1)
  @line("{done}:")
}

fn Writer.repeat(edit self, count: Str, depth: Int) {
  (counter, again, done) = (@fresh("i"), @fresh("again"), @fresh("done"))
  is_tested_first = @rng.chance(0.3)
  @line("{counter} = 0\n{again}:")
  @words.push(counter)
  if is_tested_first { @line("if {counter} >= {count} goto {done}") }
  @statements(2 + @rng.below(5), depth + 1)
  @line("{counter} = {counter} + 1")
  @line(if is_tested_first { "goto {again}" } else { "if {counter} < {count} goto {again}" })
  @line("{done}:")
}

fn Writer.statements(edit self, count: Int, depth: Int) {
  for _ in 0..count {
    match @rng.below(20) {
      0..=4 => @compute()
      5..=7 => @draw()
      8..=12 => @call()
      13 => _ = @set(@operand())
      14..=16 => @use_array()
      17 => if depth < 2 { @branch(depth) }
      18 => if depth < 2 { @repeat(@set("{@operand()} & 3"), depth) }
      else => if @rng.chance(@risk) { @line("assert {@condition()}") }
    }
  }
}

fn Writer.return_sometimes(edit self, has_result: Bool) {
  stay = @fresh("stay")
  @line("if {@condition()} goto {stay}")
  @statements(@rng.below(2), 2)
  @line(if has_result { "return {@operand()}" } else { "return" })
  @line("{stay}:")
}

fn function_text(edit rng: Rng, callee: Callee, callees: [Callee], risk: F64) -> Text {
  words = List.filled_by(callee.words, at => "w{at}")
  arrays = List.filled_by(callee.arrays, at => "v{at}")
  var writer = Writer { rng: random.new(rng.next()), callees, risk, words, arrays }
  parameters = (words + arrays.map(name => "{name}[]")).join(", ")
  writer.line("func {callee.name}({parameters}){if callee.has_result { " -> r" } else { "" }}")
  writer.statements(rng.below(4), 1)
  for _ in 0..[0, 0, 1, 1, 3][rng.below(5)] { writer.return_sometimes(callee.has_result) }
  if rng.chance(0.1) {
    writer.line("deeper = random(0, 2)\nif deeper > 0 goto stop")
    writer.line("{callee.name}({(words + arrays).join(", ")})\nstop:")
  }

  if callee.has_result and not rng.chance(risk) { writer.line("return {writer.operand()}") }
  if not callee.has_result and rng.chance(0.3) { writer.line("return") }
  "{writer.text}end\n"
}

// Each test is mostly one loop, of up to `max_rounds` rounds.
pub fn source(seed: Int, max_rounds: Int) -> Text {
  var rng = random.new(seed), callees = List<Callee>(), text = ""
  (risk, max_arrays) = ([0.0, 0.0, 0.1][rng.below(3)], [0, 0, 1, 2][rng.below(4)])
  for index in 0..1 + rng.below(3) {
    (words, arrays) = (rng.below(5), rng.below(max_arrays + 1))
    callee = Callee { name: "f{index}", words, arrays, has_result: rng.chance(0.8) }
    text.add(function_text(edit rng, callee, callees, risk))
    callees.push(callee)
  }

  for index in 0..1 + rng.below(4) {
    var writer = Writer { rng: random.new(rng.next()), callees, risk }
    writer.line("test t{index}")
    for _ in 0..rng.below(max_arrays + 2) { writer.new_array() }
    writer.statements(rng.below(3), 2)
    writer.repeat("{rng.below(max_rounds)}", 0)

    // This shows what the loop left in the registers.
    writer.statements(rng.below(3), 2)
    if rng.chance(0.2) { writer.line("assert {writer.condition()}") }
    text.add("{writer.text}end\n")
  }

  text
}

pub fn program(seed: Int, max_rounds: Int) -> Program {
  assembler.assemble(source(seed, max_rounds))
}

// A program in which `a[i] == x` often holds, or does until a late call or under one way out. Each
// test has its own habits, so words and arrays that are equal in one may not be in the next.
pub fn source_with_places(seed: Int) -> Text {
  var rng = random.new(seed)
  search =
    "r = size(xs);next:;if r > 0 goto on;return -1;on:;r = r - 1;p = xs[r];if p != x goto next;"
  guard = "n = size(xs);if i < 0 goto out;if i < n goto inside;out:;return y;inside:;r = xs[i];"
  swap = "p = xs[0];xs[0] = r;xs[i] = p;"
  bodies: List<Text> = [
    "r = j;",
    search,
    "{search}xs[r] = y;",
    guard,
    "{guard}xs[i] = y;",
    guard + swap.repeat(1 + 6 * rng.below(2)),
  ]
  var text = "func f(i, xs[], x, j, ys[], y) -> r;{bodies[rng.below(bodies.size)]}return r;end;"
  for test in 0..1 + rng.below(4) {
    var writer = Writer {
      rng: random.new(if rng.chance(0.6) { seed } else { rng.next() }),
      callees: [],
      risk: 0.0,
    }

    writer.line(
      "test t{test};round = 0;again:;n = {writer.pick(["3", "random(2, 4)"])};xs = array(n)"
    )
    writer.line("p = random(0, 4);xs[0] = p;p = random(-1, 4);xs[1] = p;ys = [p, 2, p]")
    writer.line("i = {writer.pick(["random(0, 1)", "round % n", "round % n", "1"])};x = xs[i]")
    writer.line(
      "j = {writer.pick(["i", "random(0, 2)", "round & 2"])};y = {writer.pick(["x", "ys[j]", "p", "n"])}"
    )
    slip = writer.pick(["i = -1", "i = n", "x = 9", "y = 9", "j = 0", "xs = array(0)"])
    writer.line("if round != {rng.below(30)} goto call;{slip};call:")
    writer.line("f(i, xs, x, j, {writer.pick(["xs", "ys"])}, y);round = round + 1")
    writer.line("if round < {1 + rng.below(10)} goto again;assert 0 != {rng.below(5)};end")
    text.add(writer.text)
  }

  with_line_feeds(text)
}

// How the values of one argument are drawn. `copied` and `scaled` follow the argument before it.
pub type Pattern = constant | tiny | byte | negative | aligned | power | extreme | copied | scaled
pub type Arrangement = shuffled | rising | falling

pub table Body | code: Str {
  identity     | "return a"
  sum          | "r = a + b;return r"
  affine       | "r = a * -3;r = r - b;r = r + 7;return r"
  product      | "r = a * b;return r"
  counted      | "r = size(xs);r = r * 8;return r"
  first_item   | "n = size(xs);if n == 0 goto out;a = xs[0];out:;return a"
  swap         | "n = size(xs);if n < 2 goto out;a = xs[0];b = xs[1];xs[0] = b;xs[1] = a;out:;return b"
  overwrite    | "n = size(xs);if n == 0 goto out;xs[0] = b;out:;return 0"
  distance     | "if a < b goto less;r = a - b;return r;less:;r = b - a;return r"
  search       | "r = size(xs);next:;if r > 0 goto on;return -1;on:;r = r - 1;x = xs[r];if x != b goto next;return r"
  raise        | "n = size(xs);if n > 0 goto on;return 0;on:;r = xs[0];if r < b goto put;return a;put:;xs[0] = b;return r"
}

// A program with one function, a test that passes and one that fails.
pub data Plan {
  seed: u32,
  call_count: Int where 0 <= it <= 40,
  min_support: Int where 1 <= it <= 5,
  patterns: [Pattern; 3],
  arrangement: Arrangement,
  body: Body,
  has_outlier: Bool,
}

fn draw_value(edit rng: Rng, pattern: Pattern, previous: Int) -> Int {
  match pattern {
    :constant => 4
    :tiny => rng.between(-2, 3)
    :byte => rng.between(0, 200)
    :negative => rng.between(-9, -1)
    :aligned => 8 * rng.between(-6, 6) + 3
    :power => 1 << rng.between(0, 8)
    :extreme => Int.max_value() +% rng.between(-4, 4)
    :copied => previous
    :scaled => previous *% 2 +% 1
  }
}

// Returns a test's lines, with semicolons between them.
fn calls_text(edit rng: Rng, plan: Plan, count: Int, outlier: Int?) -> Text {
  var text = ""
  for index in 0..count {
    var patterns = plan.patterns
    if index == outlier {
      patterns[rng.below(3)] = Pattern.all[rng.below(Pattern.all.size)]
    }

    a = draw_value(edit rng, patterns[0], index)
    b = draw_value(edit rng, patterns[1], a)
    var xs = List.filled_by(rng.below(4), _ => draw_value(edit rng, patterns[2], b))
    if plan.arrangement is not :shuffled and index != outlier { xs.sort() }
    if plan.arrangement is :falling { xs.reverse() }
    text.add("xs = {xs};f({a}, {b}, xs);")
  }

  text
}

pub fn source_from(plan: Plan) -> Text {
  var rng = random.new(plan.seed)
  outlier: Int? = if plan.has_outlier { rng.below(plan.call_count + 1) } else { none }
  good = calls_text(edit rng, plan, plan.call_count, outlier)
  bad = calls_text(edit rng, plan, 3, 1)
  tests = "test bad;{bad}assert 0 == 1;end;test good;{good}end"
  with_line_feeds("func f(a, b, xs[]) -> r;{plan.body.code};end;{tests}")
}

// How an argument gets its values. A setting keeps one for a whole test.
type Habit = constant | setting | free | huge | follower

// A small sum of up to four earlier arguments, which may be just a copy of one.
fn follower_text(edit rng: Rng, word: Int) -> Text {
  var text = "w{word} = {[0, 0, 1, -1, 10][rng.below(5)]};"
  for _ in 0..min(word, 1 + rng.below(4)) {
    factor = [1, 1, 1, -1, -1, 2, -3, 8][rng.below(8)]
    text.add("part = w{rng.below(word)} * {factor};w{word} = w{word} + part;")
  }

  text
}

// Each test makes a few calls, with settings of its own, so that many equations fit by chance.
pub fn source_with_rivals(edit rng: Rng) -> Text {
  habits = List.filled_by(
    3 + rng.below(5),
    _ => Habit.all[[0, 1, 1, 1, 2, 2, 2, 3, 4, 4, 4][rng.below(11)]],
  )
  followers = List.filled_by(habits.size, word => follower_text(edit rng, word))
  (range, call_count) = ([2, 5, 40][rng.below(3)], 1 + rng.below(6))
  call = "f({List.filled_by(habits.size, word => "w{word}").join(", ")});"

  body = if rng.chance(0.3) { "if w1 < w2 goto on;return;on:;" } else { "" }
  var source = "func {call}{body}end;"
  for test in 0..2 + rng.below(3) {
    source.add("test t{test};i = 0;again:;")
    for word, habit in habits {
      source.add(match habit {
        :constant => "w{word} = 7;"
        :setting => "w{word} = {rng.between(-range, range)};"
        :free => "w{word} = random({-range}, {range});"
        :huge => "w{word} = random({Int.min_value()}, {Int.max_value()});"
        :follower => followers[word]
      })
    }

    source.add("{call}i = i + 1;if i < {call_count} goto again;end;")
  }

  with_line_feeds(source)
}
