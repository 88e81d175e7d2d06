// Compares what the commands print with the plain model, on made-up programs.
import random { Rng }
import ./assembler
import ./machine { Limits }
import ./plain_model { Call, Line }
import ./program { Program }

// How the values of one argument are drawn. `copied` and `scaled` follow the argument before it.
type Pattern = constant | tiny | byte | negative | aligned | power | extreme | copied | scaled
type Arrangement = shuffled | rising | falling

table Body   | code: Str {
  identity   | "return a"
  sum        | "r = a + b;return r"
  affine     | "r = a * -3;r = r - b;r = r + 7;return r"
  product    | "r = a * b;return r"
  counted    | "r = size(xs);r = r * 8;return r"
  first_item | "n = size(xs);if n == 0 goto out;a = xs[0];out:;return a"
  swap       | "n = size(xs);if n < 2 goto out;a = xs[0];b = xs[1];xs[0] = b;xs[1] = a;out:;return b"
  overwrite  | "n = size(xs);if n == 0 goto out;xs[0] = b;out:;return 0"
}

data Plan {
  seed: u32,
  call_count: Int where 0 <= it <= 40,
  min_support: Int where 1 <= it <= 5,
  patterns: [Pattern; 3],
  arrangement: Arrangement,
  body: Body,
  has_outlier: Bool,
}

fn draw(edit rng: Rng, pattern: Pattern, previous: Int) -> Int {
  match pattern {
    :constant => 4
    :tiny => rng.between(-2, 3)
    :byte => rng.between(0, 200)
    :negative => rng.between(-9, -1)
    :aligned => 8 * rng.between(-6, 6) + 3
    :power => 1 << rng.between(0, 8)
    :extreme => Int.max_value() +% rng.between(-4, 4)
    :copied => previous
    :scaled => previous *% 2 +% 1
  }
}

// Returns a test's lines, with semicolons between them.
fn calls_text(edit rng: Rng, plan: Plan, count: Int, outlier: Int?) -> Text {
  var text = ""
  for index in 0..count {
    var patterns = plan.patterns
    if index == outlier {
      patterns[rng.below(3)] = Pattern.all[rng.below(Pattern.all.size)]
    }

    a = draw(edit rng, patterns[0], index)
    b = draw(edit rng, patterns[1], a)
    var xs = List.filled_by(rng.below(4), _ => draw(edit rng, patterns[2], b))
    if plan.arrangement is not :shuffled and index != outlier { xs.sort() }
    if plan.arrangement is :falling { xs.reverse() }
    text.add("xs = {xs};f({a}, {b}, xs);")
  }

  text
}

fn made_up_program(plan: Plan) -> Program {
  var rng = random.new(plan.seed)
  outlier: Int? = if plan.has_outlier { rng.below(plan.call_count + 1) } else { none }
  good = calls_text(edit rng, plan, plan.call_count, outlier)
  bad = calls_text(edit rng, plan, 3, 1)
  tests = "test bad;{bad}assert 0 == 1;end;test good;{good}end"
  assembler.assemble("func f(a, b, xs[]) -> r;{plan.body.code};end;{tests}".replace(";", "\n"))
}

fn calls_in(program: Program, test: Size) -> List<Call> {
  var calls = List<Call>()
  _ = machine.run(program, program.tests[test], Limits {}, seen => {
    if seen.point is :exit {
      (words, arrays) = (seen.observation.words, seen.observation.arrays)
      calls.push(Call {
        a: words[0],
        b: words[1],
        before: arrays[0],
        after: arrays[1],
        r: words[3],
      })
    }
  })

  calls
}

fn printed_facts(text: Str) -> Map<Line, Int> {
  var printed = Map<Line, Int>(), is_exit = false
  for line in text.lines() {
    if line == "  on exit" { is_exit = true }
    if line.starts_with("    ") and line.trim().cut_text("  ") is (support, some(fact)) {
      expect not printed.has(Line { is_exit, text: fact })
      printed.put(
        Line { is_exit, text: fact },
        support.to_int() else panic("a support is a number"),
      )
    }
  }

  printed
}

fn check_against_model(plan: Plan) {
  program = made_up_program(plan)
  learned = training.train(program, program.tests, Limits {}, plan.min_support)
  printed = printed_facts(training(learned))

  calls = calls_in(program, 1)
  for line, support in printed { expect line.support(calls, plan.min_support) == support }
  var simple = copy printed
  simple.retain((line, _) => not line.is_linear())
  expect simple == plain_model.expected_facts(calls, plan.min_support)

  var broken = Map<Text, Int>()
  for line, _ in printed {
    count = calls_in(program, 0).count(call => not line.judge(call).0)
    if count > 0 {
      broken.put("  f, on {if line.is_exit { "exit" } else { "entry" }}: {line.text}", count)
    }
  }

  found = breaches.explain(program, program.tests[0], Limits {}, learned.summaries)
  lines = explanation("bad", found, learned.summaries).lines()
  expect lines.count(line => line.starts_with("  f, on ")) == broken.size
  for heading, count in broken {
    at = lines.find_where(line => line == heading) else panic("{heading} wasn't shown")
    expect lines[at + 1].contains("broken by {count} call")
  }
}

test "infer and explain agree with the plain model" (plan: Plan) { check_against_model(plan) }

test "they agree for every body and pair of patterns" {
  set_time_limit(120s)
  for body in Body.all {
    for first in Pattern.all {
      for second in Pattern.all {
        seed = u32(Int(body) * 81 + Int(first) * 9 + Int(second))
        check_against_model(Plan {
          seed,
          call_count: 24,
          min_support: 1 + seed % 4,
          patterns: [first, second, Pattern.all[(seed / 5) % 9]],
          arrangement: Arrangement.all[(seed / 2) % 3],
          body,
          has_outlier: seed % 7 == 0,
        })
      }
    }
  }
}
