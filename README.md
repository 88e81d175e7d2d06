# likely

`likely` runs a program's tests on an invented machine, watches the values at each function's entry
and exit, and prints the simple facts that held in every call. When a test fails, it shows which of
those facts the test broke. The facts are only likely: they're as good as the tests.

    stet build -o likely
    ./likely infer examples/layout.asm

Part of what that prints is below. The number beside a fact is its support.

    block_size(bytes) -> total: 300 calls
      on entry
        300  bytes >= 1
      on exit
        300  total >= 1
        300  total mod 16 == 8
        300  total > bytes

In another example a test fails, and `./likely explain examples/search.asm` begins with the cause:

    finds_a_new_price fails at line 68: assertion failed: -1 == 0
      find, on entry: items is sorted
        support 191, broken by 1 call, first at line 67: key = 35, items = [35, 20, 30, 40]

| Command | What it does |
|-|-|
| `infer FILE` | Prints the facts, learned from the tests that pass. |
| `explain FILE [TEST]` | Shows the facts that each failing test breaks, in the order it broke them. A test that you name is left out of training, so it can be one that passes. |
| `test FILE` | Says which tests pass. |
| `trace FILE TEST` | Prints the values at every entry and exit. |

`--min-support N` (5) sets how often a fact has to be seen. `--max-steps N` (a billion) and
`--max-memory N` (2^25 words) limit each test, and the second also limits all that run at once.
`--indexed` has `infer` and `explain` also look for `a[i] == x`, and the other commands ignore it.
The exit code is 1 if a test that's reported on fails, 2 for a bad command line or program, and 3 if
the output couldn't be written. A `--max-memory` above what the computer has lets one test end the whole
command, with exit code 102.

A step is one instruction, or one word of memory that a test takes. A call costs steps for two copies of
each array that it's passed, since that's what soon ends an endless loop over a large one. So one call
for each of an array's 25,000 items is already past the default. The cure is a larger `--max-steps`.

## The facts
`x` and `y` are arguments, results or `size(a)`. `a[*]` means every item of an array, and can stand
for `x` in the first seven rows. On exit, `old(a)` is the array as it came in, and an argument is the
value that was passed. All arithmetic in a fact is on whole numbers, and never wraps.

| Fact | A call supports it if |
|-|-|
| `x == 7`, or a sign: `x >= 0`, `x >= 1`, `x <= 0`, `x <= -1` | always |
| `x <= 255`, `x <= 65535`, `x <= 4294967295` | x is in the top half of that range |
| `x >= 12`, `x <= 40`: the least or greatest value seen | x reaches the limit |
| `x != 0`, where x has had both signs | x is 1 or -1 |
| `x mod 16 == 8` | always (fitted from 2 values) |
| `x is a power of two` | always (fitted from 0 values) |
| `x == y`, `x < y`, `x <= y`, `x > y`, `x >= y` | always |
| `x mod y == 0`, where y is positive | y isn't 1, and x isn't 0 or y |
| `2*z == 3*x - y + 1`, with any number of variables | always (fitted from as many cases as it has variables) |
| `a is sorted`, perhaps `in reverse`, perhaps `with no repeats` | a has two different items |
| `x is in a`, `a == old(a)`, `a == b` | always |
| `a[i] == x`, only with `--indexed` | always, by having x at that place |
| `a is a permutation of old(a)`, or of `b` | the two differ |
| `x is not in a`, only under a way out | a isn't empty |
| `never taken`, only under a way out | always, for each call of the function |

An empty array supports nothing. A fact is withheld if its support is below `--min-support`. A fitted
one also needs that many different cases beyond those it's fitted from, since any two points lie on a
line. Of the bounds that are left on one side of a value, only the strongest is printed. Values that
were always equal form a group, and other facts name only its first member.

### Which item a value is
With `--indexed`, a search is seen to return the place of its key, and `explain` reports one that doesn't:

        6  old(items)[index] == key

- `i` and `x` are two different arguments, results or sizes. As with `x is in a`, neither is a
  constant, `a`'s items weren't all one number, and none of the three always equalled an earlier one.
- The fact is on entry if all three are known there. It goes where `x is in a` would, and after it.
  Several for one `a` and `x` come in the order of `i`.
- A call breaks it by having another number at that place, or no such place. So a search that returned
  -1 in training doesn't get it for the whole function, but does under a way out that only hits take.
- The option adds just these facts, and takes no line away.

### Which equation is printed
The calls often fit several equations. A value gets at most one, in terms of the values before it, and
it names none that never changed.

1. The candidates held in every call. One uses the earliest values that will do, however many. The
   others each use one, two or three earlier values, among which no linear equation held.
2. In lowest whole terms, the one whose coefficients add up to the least is chosen. That ignores signs,
   and counts the value's own coefficient but not the constant. So `r == limit - at` comes to 3, and
   beats `30*r == 83*base - 30*at - 3200`, which comes to 143.
3. A tie goes to the constant that's nearest 0, and then to the equation whose first value comes
   earliest, then its second, and so on.
4. If the chosen one has too few calls or different cases, or numbers too large to print, the value
   gets no equation. `explain` checks just the ones that are printed.

An odd equation can still win when the one that you intended needs more than three earlier values, or
ones that the calls never varied apart, or when its own coefficients are larger. More varied calls are
the cure.

### Ways out
Each `return` is a way out of its function. So is the `end` of a function with no result, unless the
line before it is a `return` or a plain `goto`. If a function has two or more, and was called, each gets
a heading after the whole function's facts. Here an allocator returns -1 when it's full:

      on exit at line 6: 5 calls
         5  top >= 1
         5  address == -1
      on exit at line 9: 8 calls
         8  address >= 1
         8  address mod 16 == 0

- A way out has the facts that its calls would give if they were the only ones. Those about arguments
  say when it's taken. An array as it came in is always `old(a)` there.
- A fact that's printed for the whole function is left out, and so is a bound that one of the whole
  function's bounds on that value implies. A stronger bound is shown.
- `x is not in a` is printed only if `x is in a`, in just those words, is printed under another way out.
- A way out with no calls is `never taken`, if the function had at least `--min-support` of them.
- `explain` checks a call that returns against the whole function's facts, and then against those of
  the way out that it took. A call that never returns is checked only on entry.

Branches that share one `return` aren't told apart. To see each one's facts, give it its own.

## The machine
A file has functions and tests, with one instruction on each line. `#` starts a comment. A line ends
at a line feed, a carriage return, or a carriage return and then a line feed, and a file may mix them.

    func last(items[], fallback) -> item   # `[]` marks an array, and `-> item` names the result
      at = size(items)
      if at == 0 goto empty
      at = at - 1
      item = items[at]
      return item
    empty:
      return fallback
    end

    test takes_the_last
      items = [4, 5, 6]
      item = last(items, 0)
      assert item == 6
    end

| Instruction | Notes |
|-|-|
| `x = p`, `x = p + q` | p and q are registers or numbers, such as `-5` or `0xff`. There are also `- * / % & \| ^ << >>`. |
| `x = random(p, q)` | From p to q. The numbers depend only on the test's name. |
| `a = array(p)`, `a = [p, q]` | A new array, of p zeros or of those items. |
| `x = a[p]`, `a[p] = q`, `x = size(a)` | Indexes start at 0. |
| `name:`, `goto name`, `if p < q goto name` | There are also `<= == != >= >`. |
| `f(p, a)`, `x = f(p, a)`, `return`, `return p` | Words are passed by value, and arrays by reference. |
| `assert p == q` | Fails the test unless the comparison holds. |

A word is a signed 64-bit number. The machine's arithmetic wraps, `/` and `%` round toward zero, and
`>>` keeps the sign. Each call has its own registers, and a register has to be set on a line above
any that reads it. A test also fails if it divides by zero, shifts by less than 0 or more than 63,
goes outside an array, or runs out of steps or memory.

## How it works
As many tests run at a time as there are cores, and `STET_CORES=1` runs one at a time. They share
`--max-memory` equally, and one that runs out of its share is run again alone, with all of it
(src/agenda.stet). Other tests run once. No trace is kept.

- **Tallies** (src/word_tally.stet, src/array_tally.stet) group equal values, drop a candidate when a
  call breaks it and count the support of the rest. Words are checked 256 calls at a time. Each core
  has its own tallies, which forget a test that fails, and are merged at the end (src/learner.stet).
- **Ways out** each have a tally, so a call is tallied once, and a function's tally is their merge.
  src/ways_out.stet chooses what's printed under each.
- **Arrays** (src/arrays.stet) log their writes and keep a digest of their items, so a call usually
  costs time for what it writes, and not for the size of its arrays. When a write takes away the least
  or greatest item, or the one that set the modulus, a tree finds the new one (src/spans.stet).
- **Multisets** (src/multiset.stet) count each number in an array. They say whether `x` is in it, whether
  it has any new number, and whether it's a permutation of another. An array gets one only when going
  through its items for those answers has cost as much as making it will.
- **Places** (src/places.stet) keep the first `x` that was always at each `a[i]`, and which words were
  equal to it. So `--indexed` costs a call time for each array and word, and not for each pair of words.
- **Busy loops** (src/lanes.stet) run 64 rounds side by side in vectors, along with the functions on
  words that they call. The machine runs one round at a time where that doesn't work, as when a round
  writes to an array, passes one to a function, or depends on the last by more than a counter or a sum.
- **Equations** are fitted from the earliest values as calls arrive (src/linear_fit.stet). At the end,
  the few calls that shaped the fit are searched for simpler ones (src/simplest.stet).
- **A second run** is needed only to count an equation's different cases, when each of its words has
  been just a few numbers (src/second_run.stet).

examples/busy.asm makes three million calls on words and 80,000 on arrays. On four cores with AVX-512,
`infer` and `explain` each take about 20 ms and 3.6 MB on it, of which 2 MB is the program's own code.
`--indexed` adds a few percent to that time.
`explain` and `trace` run the test that they show one call at a time, and copy its arrays in each.

## What's proved, and what's tested
The machine reports each call, and the finder tallies it. The proofs go from those tallied calls to the
facts that `infer` goes on to print and `explain` to check. They hold for any calls, on any number of
cores, but don't rule out a panic. src/rules.stet, src/summary.stet and src/ways_out.stet state the rules, and `train` in
src/training.stet claims them.

Proved:
- **Every fact held in every call that was tallied,** in whole numbers that never wrap. Under a way out,
  that's every call that was tallied there, and one that's `never taken` had none.
- **A fact's support is the real count,** by the table above, and is at least `--min-support`. A
  remainder or a power of two also had enough different numbers.
- **A fact that's looked for is dropped only for a counterexample.** If it always held and was seen often
  enough, it's among the facts, or a stronger bound on the same value is. This doesn't cover linear
  equations or `never taken`. `is_due` in src/rules.stet lists the facts that can be looked for.
- **The calls of a function's ways out add up to its own,** and the whole function's facts are about
  just those calls.
- A way out has each fact that its calls alone would give, unless the whole function has that fact or a
  stronger bound. The exception is `x is not in a`, which is left out if no way out has `x is in a`.
- Among the facts for a whole function, or for one way out, no bound comes with a stronger one of the
  same form: not `x >= 0` with `x >= 1`, `x <= y` with `x < y`, or `sorted` with `sorted, with no repeats`.
- These rules cover `a[i] == x` too, and there's no such fact without `--indexed`.
- The calls of a test that fails are forgotten. Combining two cores' tallies keeps each call, once.
- The shortcuts for watching an array give the answers that copies of its items would. That covers its
  log, digest, tree and multiset. How much time they save is only tested.
- The tests that run at once are never allowed more than `--max-memory` in all. That the machine keeps
  each to its share is only tested.
- Of the facts that `explain` checks against a call, it picks out exactly those that are false.

Only tested:
- **That the calls which are tallied are just those that the passing tests made, each under the way out
  that it took.** That's the assembler, which finds the ways out, the machine with its busy loops and
  batches, and handing each test to a learner and each learner to the merge. On generated programs, the
  machine is compared with one that runs an instruction at a time and copies its arrays
  (src/plain_machine.tests), and training with a version that puts every call through a proved sieve
  (src/plain_training.tests).
- **The rest of what's printed.** On generated programs, `infer` and `explain` are compared with a plain
  finder that keeps every call and shares no code with the real one (src/plain_model.tests). That covers:
  - That an equation which held is printed, that it's the simplest, and that it had enough different cases.
  - That `a[i] == x` is looked for whenever `--indexed` is given, and `x is not in a` just under ways
    out. The proofs take the kinds of fact to look for from the code itself (`Scope.allows`).
  - That `never taken` is printed when it's due.
  - That needless facts are left out: a way out doesn't repeat the whole function's, a constant or a
    group's later member is in no other fact, and two values are compared just one way round.
  - That `--indexed` changes no other fact.
  - Which calls and facts `explain` checks, and how many calls it says broke each fact.
  - The wording and the order of the lines.
- That a test which crashes, loops or recurses forever fails alone, and that the output is the same on
  any number of cores. That the facts are the same in any order of the tests.
- That every command gives the same answer with any mix of line endings (src/line_endings.tests).
- That a call which writes one item takes no pass over its array, and that two permutations aren't sorted
  in each call, by `infer` or by `explain` (src/array_work.tests, test/large_arrays.sh).
- That a generated run or trace fits in a heap of four times its memory limit (src/real_memory.tests), and
  that each command's work grows in proportion to a program's functions, ways out, tests and loops
  (src/work_growth.tests). That `--indexed` at most doubles the work on examples/busy.asm.

Checked as it runs, with a panic if it's false: a test that passed passes again in a second run, a
test's calls are forgotten just when the machine says that it failed, a watched call's arrays have
up-to-date digests, and an equation's common factor divides it exactly.

## Known limits
The process's peak memory is measured by hand. The default limit is 256 MB. Eight tests that each
recurse forever, rewriting an array of 1,000 items, peak at about 310 MB on 1, 4 or 16 cores. A
test that fills each of the machine's stacks in turn takes 720 MB. The worst that's known is 930 MB, if it
then fills its memory with arrays that are searched. `trace` on 11 million long numbers takes 254 MB.

The limits don't count the tallies, whose time grows steeply with a function's unrelated arguments.
With random 64-bit ones, fitting equations takes 0.5 s for 80 of them and 20 s for 160. Choosing among
equations is slowest when there are fewer different calls than arguments, and grows with the fourth
power of the arguments. With 20 calls, it takes 50 ms for 40 of them, 0.4 s for 80, 5 s for 160 and a
minute for 300. If those are just four calls repeated, it takes 0.3 s for 40 and 11 s for 100.

Each way out that's taken pays those costs for itself, and has its own batch of calls. A function with
200 returns and a million calls takes 0.1 to 0.7 s with up to 20 arguments. With 40 unrelated ones, it
takes 1.4 s if they're small, and 5 s if they're random 64-bit words.

These are slow too:
- **Many calls that share a few large arguments.** With ten keys of 16 words, each used in ten million
  calls, `infer` takes three minutes, against 6 s with a new key in each call.
- **A very large `--min-support`.** At a million, ten times the tests can take 100 times as long: 10 s
  for 10,000 tests of 300 calls.
- **`explain` on an endless loop,** which it follows one call at a time until the steps run out. That
  takes 10 to 20 s for each such test, unless you lower `--max-steps`.
- **Two large arrays that are equal, or nearly so.** They're compared in each call that's passed both.
  Two that stay permutations of each other as both are given new numbers are sorted again now and then.
