import ./helpers { assembled }

const functions =
  "func twice(n) -> r;r = n + n;return r;end;func spin();spin();end;func take(xs[]);end"

// Plans the loop at the label `again`. Semicolons separate lines.
fn planned(before: Str, body: Str) -> Plan? {
  source = "test t;{before};again:;{body};end;{functions}"
  program = assembled(source)
  of(program, program.tests[0], before.split(';').count())
}

test "a register is fixed, variable or a sum" {
  plan = try planned("i = 0;sum = 0", "sum = sum - i;i = i + 1;if i < 9 goto again")
  expect [plan.fixed, plan.variables, plan.sums].map(each => each.map(binding => binding.register))
    == [[3, 4], [1], [2]]
}

test "a call on words is copied in, and takes the steps and memory that it does on the machine" {
  plan = try planned("i = 0", "twice(i);goto again")
  expect plan.exits == [Exit { way: 0, width: 2 }] and plan.memory == 13
  expect plan.steps.first_where(step => step.action is :record(_, _))?.cost == 14
}

test "recursion, stores and calls on arrays are left to the machine" {
  plan = try planned("xs = [1]", "{each("spin()", "xs[0] = 1", "take(xs)")};goto again")
  expect plan.steps[0].action == :stop
}

expect planned("i = 0", "{"i = i + 1;".repeat(1000)}goto again") is none
