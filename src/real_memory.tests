// Holds the memory that a run really takes to the limit that it's given.
import tasks
import ./breaches
import ./helpers { assembled, counted_loop, unindexed }
import ./machine { Fault, Limits }
import ./main
import ./training

const limits = Limits { memory: 100_000 }

// The machine has a few stacks, each of which doubles as it grows and keeps its largest size.
const most_bytes = 4 * 8 * limits.memory

// Does what `explain` does, on a heap of `most_bytes`, and returns why the program's one test
// fails, if it does. Semicolons separate lines.
fn fault_of(source: Str) -> Fault? {
  program = assembled(source)
  tasks.isolated(tasks.Limits { memory: most_bytes }, () => {
    learned = training.train(program, program.tests, limits, unindexed(5))
    breaches.explain(
      program,
      program.tests[0],
      limits,
      breaches.checklists_of(learned.summaries),
    ).fault
  })
}

// Joins a piece of source for each number below `count`.
fn several(count: Int, piece: fn(Int) -> Text, between: Str = "") -> Text {
  List.filled_by(count, piece).join(between)
}

test "endless recursion keeps to the limit, when each call has arrays of its own" {
  arrays = several(20, at => "a{at} = [1];touch(a{at});")
  source = "func touch(a[]);a[0] = 5;end;func down();{arrays}down();end;test t;down();end"
  expect fault_of(source) is some(fault) and fault.is_out_of_memory()
}

test "an array keeps nothing from a deep recursion that has returned" {
  down = "func down(a[], n);if n == 0 goto out;n = n - 1;down(a, n);out:;end"
  expect fault_of("{down};test t;{several(20, at => "a{at} = [1];down(a{at}, 2000);")}end") is none
}

test "explain keeps no copy of a large array after its call" {
  calls = several(12, large => {
    "f({several(12, at => if at == large { "large" } else { "empty" }, ", ")});"
  })

  function = "func f({several(12, at => "a{at}[]", ", ")});end"
  expect fault_of("{function};test t;empty = [];large = array(30000);{calls}end") is none
}

// Once i is 200, each round has an inner loop, and 64 rounds in lanes make 12,800 calls.
fn nested_loop(name: Str) -> Text {
  inner = "j = 0;{name}_inner:;{name}(i, j, 1);j = j + 1;if j < 200 goto {name}_inner"
  "i = 0;{name}:;if i < 200 goto {name}_on;{inner};{name}_on:;i = i + 1;if i < 270 goto {name};"
}

test "busy loops don't each keep room for their calls" {
  functions = several(24, at => "func f{at}(a, b, c);end;")
  expect fault_of("{functions}test t;{several(24, at => nested_loop("f{at}"))}end") is none
}

test "a busy loop doesn't keep room for each way out that it has finished with" {
  returns = several(16, at => "if k != {at} goto on{at};return;on{at}:;")
  inner = "j = 0;inner:;f(k, j, 1);j = j + 1;if j < 200 goto inner"
  outer =
    "i = -200;outer:;if i < 0 goto on;k = i / 128;{inner};on:;i = i + 1;if i < 2100 goto outer"
  expect fault_of("func f(k, b, c);{returns}end;test t;{outer};end") is none
}

type Few = Int where 0 <= it <= 12

table Length | items: Int {
  empty      | 0
  single     | 1
  short      | 16
  long       | 300
  large      | 30_000
}

table Depth | calls: Int {
  shallow   | 1
  middling  | 40
  deep      | 1000
  endless   | -1
}

// A function that calls itself, and how a test uses it.
data Recursion {
  depth: Depth,
  words: Few,   // extra arguments
  passed: Few,  // arrays that are handed down, of which one has `length` and the rest one item
  own: Few,     // arrays that each call makes, and passes to another function
  length: Length,
  own_length: Length,
  writes: Few,  // to each array, in each call
  times: Few,   // that the test starts it, each time with other arrays
}

type Stage = recursion(Recursion) | busy_loops(Few)
type Stages = List<Stage> where it.size <= 5

fn Recursion.functions(self, name: Str) -> Text {
  parameters = several(@words, at => ", w{at}") + several(@passed, at => ", a{at}[]")
  writes = several(@passed, at => "write(a{at}, {@writes});")
  own = several(@own, at => "b{at} = array({@own_length.items});write(b{at}, {@writes});")
  again = "n = n - 1;{name}(n{parameters.replace("[]", "")})"
  "func {name}(n{parameters});{writes}{own}if n == 0 goto out;{again};out:;end;"
}

fn Recursion.calls(self, name: Str) -> Text {
  starts = several(@times, time => {
    arrays = List.filled_by(@passed, at => {
      if at == time % @passed { "{name}_main" } else { "{name}_{time}_{at}" }
    })

    made = arrays.filter(array => not array.ends_with("main")).map(array => "{array} = [0];")
    arguments = ", 0".repeat(@words) + arrays.map(array => ", {array}").join("")
    "{made.join("")}{name}({@depth.calls}{arguments});"
  })

  "{name}_main = array({@length.items});{starts}"
}

const write = "func write(a[], n);s = size(a);again:;if n == 0 goto out;if s == 0 goto out;"
  + "x = a[0];x = x + 1;a[0] = x;n = n - 1;goto again;out:;end;"

test "a run keeps to the limit, whatever it has done and given back" (stages: Stages) {
  var functions = copy write, body = ""
  for at, stage in stages {
    match stage {
      :recursion(recursion) => {
        functions.add(recursion.functions("f{at}"))
        body.add(recursion.calls("f{at}"))
      }
      :busy_loops(count) => {
        functions.add(several(count, each => "func f{at}_{each}(a, b, c);end;"))
        body.add(several(count, each => nested_loop("f{at}_{each}")))
      }
    }
  }

  expect fault_of("{functions}test t;{body}end")?.is_out_of_memory() else true
}

// One array is passed `count` times, in a call that takes nearly all the memory.
fn check_trace(count: Int, item: Int) {
  size = 90_000 / (2 * count + 1)
  function = "func f({several(count, at => "a{at}[]", ", ")});end"
  fill = "a = array({size});{counted_loop(size, "a[i] = {item}")}"
  source = "{function};test t;{fill}f({several(count, _ => "a", ", ")});end"
  program = assembled(source)
  printed =
    tasks.isolated(tasks.Limits { memory: most_bytes }, () => main.trace_size(program, limits))
  expect printed > 3 * count * size * "{item}, ".size
}

test "trace keeps to the limit on a large array of long numbers" {
  check_trace(1, -9_000_000_000_000_000_000)
}

test "trace keeps to the limit, however its longest line is made up" (more: Few, item: Int) {
  check_trace(1 + more * more, item)
}
