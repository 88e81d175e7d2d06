# likely

`likely` helps you understand code that nobody documented. It runs a program's tests, watches the
values that go into and come out of each function, and prints the simple facts that held in every call.
When a test fails, it shows which of those facts the test broke, which often points to the cause.

The programs are written in a small assembly language, for an invented machine. The facts are only
likely: they were true in your tests, and better tests give better facts.

- [A first example](#a-first-example)
- [Commands and options](#commands-and-options)
- [Writing a program](#writing-a-program)
- [The facts](#the-facts)
- [What's proved, and what's only tested](#whats-proved-and-whats-only-tested)
- [Known limits](#known-limits)
- [How it works](#how-it-works)

## A first example
Build the command with Stet, from the top of this project:

    stet build -o likely

The file examples/round_up.asm has one function and two tests. The second test fails.

    # Rounds a size up to a whole number of 16-byte blocks.
    func round_up(bytes) -> total
      total = bytes + 15
      total = total & -16
      return total
    end

    test usual_sizes
      bytes = 1
    again:
      round_up(bytes)
      bytes = bytes + 1
      if bytes <= 100 goto again
    end

    test largest_size
      total = round_up(0x7fffffffffffffff)
      assert total > 0
    end

`infer` learns from the tests that pass, which is called *training*, and prints what it found:

    $ ./likely infer examples/round_up.asm
    round_up(bytes) -> total: 100 calls
      on entry
        100  bytes >= 1
      on exit
         16  total >= 16
        100  total mod 16 == 0
        100  total >= bytes

    Left out of training:
      largest_size fails at line 18: assertion failed: -9223372036854775808 > 0

The facts *on entry* are about the arguments, and those *on exit* involve what the function gave back.
The number beside a fact is its *support*, which is how many calls were evidence for it. All 100 calls
kept `total >= 16`, but only the 16 that returned exactly 16 show that the limit is there. A fact with a
support of less than 5 isn't printed, since it may be luck.

`explain` runs the failing test against those facts:

    $ ./likely explain examples/round_up.asm
    largest_size fails at line 18: assertion failed: -9223372036854775808 > 0
      round_up, on exit: total >= 16
        support 16, broken by 1 call, first at line 17: bytes = 9223372036854775807, total = -9223372036854775808
      round_up, on exit: total >= bytes
        support 100, broken by 1 call, first at line 17: bytes = 9223372036854775807, total = -9223372036854775808

The total came out smaller than the size, so the addition must have overflowed. For a longer example,
with arrays, try both commands on examples/search.asm.

## Commands and options
| Command | What it does |
|-|-|
| `infer FILE` | Prints the facts, learned from the tests that pass. A test that fails teaches nothing, not even by the calls that it made before it failed. |
| `explain FILE [TEST]` | Shows the facts that each failing test breaks, in the order it broke them. A test that you name is left out of training, so it can be one that passes. |
| `test FILE` | Says which tests pass. |
| `trace FILE TEST` | Prints the values at every entry and exit in one test. |

| Option | Default | What it does |
|-|-|-|
| `--min-support N` | 5 | Sets how much support a fact needs. |
| `--indexed` | off | Has `infer` and `explain` also look for `a[i] == x`. The other commands ignore it. |
| `--max-steps N` | a billion | Fails a test that takes more steps. |
| `--max-memory N` | 2^25 words, or 256 MB | Fails a test that needs more 64-bit words of memory. It also limits all the tests that run at once. |

A *step* is one instruction, or one word of memory that a test takes. A call costs steps for two copies
of each array that it's passed, since that's what soon ends an endless loop over a large one. So one call
for each of an array's 25,000 items is already past the default. The cure is a larger `--max-steps`.

Training runs as many tests at a time as there are cores. Set `STET_CORES=1` to run one at a time.

| Exit code | When |
|-|-|
| 0 | Every test that the command reports on passed. |
| 1 | One of those tests failed, as in both commands above. |
| 2 | The command line or the program has a mistake. |
| 3 | The output couldn't be written. |
| 102 | The computer ran out of memory. One test can cause that if `--max-memory` is above what it has. |

## Writing a program
A file has functions and tests, with one instruction on each line. `#` starts a comment. A line ends
at a line feed, a carriage return, or a carriage return and then a line feed, and a file may mix them.

    func last(items[], fallback) -> item   # `[]` marks an array, and `-> item` names the result
      at = size(items)
      if at == 0 goto empty
      at = at - 1
      item = items[at]
      return item
    empty:
      return fallback
    end

    test takes_the_last
      items = [4, 5, 6]
      item = last(items, 0)
      assert item == 6
    end

| Instruction | Notes |
|-|-|
| `x = p`, `x = p + q` | p and q are registers or numbers, such as `-5` or `0xff`. There are also `- * / % & \| ^ << >>`. |
| `x = random(p, q)` | From p to q. The numbers depend only on the test's name. |
| `a = array(p)`, `a = [p, q]` | A new array, of p zeros or of those items. |
| `x = a[p]`, `a[p] = q`, `x = size(a)` | Indexes start at 0. |
| `name:`, `goto name`, `if p < q goto name` | There are also `<= == != >= >`. |
| `f(p, a)`, `x = f(p, a)`, `return`, `return p` | Words are passed by value, and arrays by reference. |
| `assert p == q` | Fails the test unless the comparison holds. |

A *word* is a signed 64-bit number, and a *register* is a variable that holds a word or an array. The
machine's arithmetic wraps, `/` and `%` round toward zero, and `>>` keeps the sign. Each call has its own
registers, and a register has to be set on a line above any that reads it. A test also fails if it
divides by zero, shifts by less than 0 or more than 63, goes outside an array, or runs out of steps or
memory.

## The facts
This table has every kind of fact that's looked for. In it, `a` and `b` are arrays, and `x`, `y`, `z` and
`i` are *values*: arguments, results or `size(a)`. `a[*]` means every item of an array, and can stand for
`x` in the first seven rows. On exit, `old(a)` is the array as it came in, and an argument is the value
that was passed. All arithmetic in a fact is on whole numbers, and never wraps.

| Fact | A call supports it if |
|-|-|
| `x == 7`, or a sign: `x >= 0`, `x >= 1`, `x <= 0`, `x <= -1` | always |
| `x <= 255`, `x <= 65535`, `x <= 4294967295` | x is in the top half of that range |
| `x >= 12`, `x <= 40`: the least or greatest value seen | x reaches the limit |
| `x != 0`, where x has had both signs | x is 1 or -1 |
| `x mod 16 == 8` | always (fitted from 2 cases) |
| `x is a power of two` | always (fitted from 0 cases) |
| `x == y`, `x < y`, `x <= y`, `x > y`, `x >= y` | always |
| `x mod y == 0`, where y is positive | y isn't 1, and x isn't 0 or y |
| `2*z == 3*x - y + 1`, with any number of variables | always (fitted from as many cases as it has variables) |
| `a is sorted`, perhaps `in reverse`, perhaps `with no repeats` | a has two different items |
| `x is in a`, `a == old(a)`, `a == b` | always |
| `a[i] == x`, only with `--indexed` | always, by having x at that place |
| `a is a permutation of old(a)`, or of `b` | the two differ |
| `x is not in a`, only under a [way out](#ways-out) | a isn't empty |
| `never taken`, only under a way out | always, for each call of the function |

A fact that held in every call is still left out in these cases:
- **Its support is below `--min-support`.** An empty array supports nothing.
- **It's fitted, and had too few different cases.** Any two points lie on a line, and any two numbers
  share a remainder, so such a fact can always be *fitted* to a few calls. A *case* is the numbers that
  its variables had in a call. It needs `--min-support` different ones beyond those it's fitted from.
- **A stronger bound is printed.** Of the bounds that are left on one side of a value, only the
  strongest is shown. That's why the first example has `total >= 16`, and not `total >= 1` too.
- **It would repeat another.** Values that were always equal form a *group*, and other facts name only
  its first member.

NOTES.md has the finer rules.

### Ways out
A function often behaves differently at each `return`, so each is a *way out* with facts of its own. So
is the `end` of a function with no result, unless the line before it is a `return` or a plain `goto`. If a
function has two or more, and was called, each gets a heading after the whole function's facts, such as
`on exit at line 6: 5 calls`. If an allocator returns -1 when it's full, that way out can have
`address == -1`, while the other has `address mod 16 == 0`.

- A way out has the facts that its calls would give if they were the only ones. Those about arguments
  say when it's taken. An array as it came in is always `old(a)` there.
- A fact that's printed for the whole function is left out, and so is a bound that one of the whole
  function's bounds on that value implies. A stronger bound is shown.
- `x is not in a` is printed only if `x is in a`, in just those words, is printed under another way out.
- A way out with no calls is `never taken`, if the function had at least `--min-support` of them.
- `explain` checks a call that returns against the whole function's facts, and then against those of
  the way out that it took. A call that never returns is checked only on entry.

Branches that share one `return` aren't told apart. To see each one's facts, give it its own.

### Which item a value is
With `--indexed`, `likely` also looks for `a[i] == x`. A function `find(items[], key) -> index` then gets
the fact `old(items)[index] == key`, and `explain` reports a call that returns the wrong place.

- `i` and `x` are two different arguments, results or sizes. As with `x is in a`, neither is a
  constant, `a`'s items weren't all one number, and none of the three always equalled an earlier one.
- The fact is on entry if all three are known there. It goes where `x is in a` would, and after it.
  Several for one `a` and `x` come in the order of `i`.
- A call breaks it by having another number at that place, or no such place. So a search that returned
  -1 in training doesn't get it for the whole function, but does under a way out that only hits take.
- The option adds just these facts, and takes no line away.

### Which equation is printed
The calls often fit several equations. A value gets at most one, in terms of the values before it, and
it names none that never changed.

1. The candidates are equations that held in every call. One uses the earliest values that will do,
   however many. The others each use one, two or three earlier values, among which no linear equation held.
2. In lowest whole terms, the one whose coefficients add up to the least is chosen. That ignores signs,
   and counts the value's own coefficient but not the constant. So `r == limit - at` comes to 3, and
   beats `30*r == 83*base - 30*at - 3200`, which comes to 143.
3. A tie goes to the constant that's nearest 0, and then to the equation whose first value comes
   earliest, then its second, and so on.
4. If the chosen one has too few calls or different cases, or numbers too large to print, the value
   gets no equation. `explain` checks just the ones that are printed.

An odd equation can still win when the one that you intended needs more than three earlier values, or
ones that the calls never varied apart, or when its own coefficients are larger. More varied calls are
the cure.

## What's proved, and what's only tested
`likely` doesn't keep the calls that it sees. The machine reports each one to a *tally*, which is a running
record of the facts that are still possible and of their support. The proofs start from the calls that
were tallied, and end at the facts that `infer` goes on to print and `explain` to check. So running your
program and wording the output are only tested. The proofs hold for any calls, on any number of cores, but
don't rule out a *panic*, in which `likely` stops on an internal error.

`stet prove --thorough` checks the proofs, and `stet test --thorough --scripts` runs the tests.

### Proved
- **Every fact held in every call that was tallied,** in whole numbers that never wrap. Under a way out,
  that's every call that was tallied there, and one that's `never taken` had none.
- **A fact's support is the real count,** by the table of facts, and is at least `--min-support`. A
  remainder or a power of two also had enough different numbers.
- **A fact that's looked for is dropped only for a counterexample.** If it always held and was seen often
  enough, it's among the facts, or a stronger bound on the same value is. This doesn't cover linear
  equations or `never taken`. `is_due` in src/rules.stet lists the facts that can be looked for.
- **The calls of a function's ways out add up to its own,** and the whole function's facts are about
  just those calls.
- A way out has each fact that its calls alone would give, unless the whole function has that fact or a
  stronger bound. The exception is `x is not in a`, which is left out if no way out has `x is in a`.
- Among the facts for a whole function, or for one way out, no bound comes with a stronger one of the
  same form: not `x >= 0` with `x >= 1`, `x <= y` with `x < y`, or `sorted` with `sorted, with no repeats`.
- These rules cover `a[i] == x` too, and there's no such fact without `--indexed`.
- The calls of a test that fails are forgotten. Combining two cores' tallies keeps each call, once.
- The shortcuts for watching a large array, which [How it works](#how-it-works) describes, give the answers
  that copies of its items would. How much time they save is only tested.
- The tests that run at once are never allowed more than `--max-memory` in all. That the machine keeps
  each to its share is only tested.
- Of the facts that `explain` checks against a call, it picks out exactly those that are false.

src/rules.stet, src/summary.stet and src/ways_out.stet state the rules about facts, and `train` in
src/training.stet claims them.

### Only tested
- **The calls that are tallied are just those that the passing tests made, each under the way out that
  it took.** That depends on reading the program, running it, and sharing its tests among the cores. On
  generated programs, the machine is compared with a plain one that runs an instruction at a time and
  copies its arrays (src/plain_machine.tests). Training is compared with a plain version that checks
  each fact that it proposes against every call (src/plain_training.tests).
- **The rest of what's printed is right.** On generated programs, src/model_comparison.tests compares
  `infer` and `explain` with a plain finder that keeps every call and shares no code with the real one
  (src/plain_model.tests). It checks these things:
  - An equation that held is printed, it's the simplest, and it had enough different cases.
  - `a[i] == x` is looked for whenever `--indexed` is given, and `x is not in a` just under ways out.
    The proofs take the kinds of fact to look for from the code itself (`Scope.allows`).
  - `never taken` is printed when it's due.
  - Needless facts are left out. A way out doesn't repeat the whole function's, a constant or a group's
    later member is in no other fact, and two values are compared just one way round.
  - `--indexed` changes no other fact.
  - `explain` checks the right calls against the right facts, and counts the calls that broke each.
  - The lines have the right wording and order.
- A test that crashes, loops or recurses forever fails alone.
- The output is the same on any number of cores, and the facts are the same in any order of the tests.
- Every command gives the same answer with any mix of line endings (src/line_endings.tests).
- A call that writes one item takes no pass over its array, and two permutations aren't sorted in each
  call, by `infer` or by `explain` (src/array_work.tests, test/large_arrays.sh).
- A generated run or trace fits in a heap of four times its memory limit (src/real_memory.tests).
- Each command's work grows in proportion to a program's functions, ways out, tests and loops, and
  `--indexed` at most doubles the work on examples/busy.asm (src/work_growth.tests).

### Checked as it runs
`likely` panics if one of these is ever false:
- A test that passed passes again if it's run a second time.
- A test's calls are forgotten just when the machine says that it failed.
- What it knows about a call's arrays is up to date when it looks at them.
- An equation's common factor divides it exactly.

## Known limits
Most programs take very little. examples/busy.asm makes three million calls on words and 80,000 on
arrays. On four cores with AVX-512, `infer` and `explain` each take about 20 ms and 3.6 MB on it, of which
2 MB is `likely`'s own code. `--indexed` adds a few percent to that time.

### Memory
`likely` can really take a few times `--max-memory`. These peaks were measured by hand, at the default
limit of 256 MB:
- Eight tests that each recurse forever, rewriting an array of 1,000 items, take about 310 MB on 1, 4 or
  16 cores.
- A test that fills each of the machine's stacks in turn takes 720 MB. The worst that's known is 930 MB,
  if it then fills its memory with arrays that are searched.
- `trace` on 11 million long numbers takes 254 MB.

### Time
`--max-steps` and `--max-memory` don't count the tallies, whose time grows steeply with a function's
unrelated arguments. With random 64-bit ones, fitting equations takes 0.5 s for 80 of them and 20 s
for 160.

Choosing among equations is slowest when there are fewer different calls than arguments, and grows with
the fourth power of the arguments. With 20 calls, it takes 50 ms for 40 of them, 0.4 s for 80, 5 s for 160
and a minute for 300. If those are just four calls repeated, it takes 0.3 s for 40 and 11 s for 100.

Each way out that's taken pays those costs for itself. A function with 200 returns and a million calls
takes 0.1 to 0.7 s with up to 20 arguments. With 40 unrelated ones, it takes 1.4 s if they're small, and
5 s if they're random 64-bit words.

These are slow too:
- **Many calls that share a few large arguments.** With ten keys of 16 words, each used in ten million
  calls, `infer` takes three minutes, against 6 s with a new key in each call.
- **A very large `--min-support`.** At a million, ten times the tests can take 100 times as long: 10 s
  for 10,000 tests of 300 calls.
- **`explain` on an endless loop,** which it follows one call at a time until the steps run out. That
  takes 10 to 20 s for each such test, unless you lower `--max-steps`.
- **Two large arrays that are equal, or nearly so.** They're compared in each call that's passed both.
  Two that stay permutations of each other as both are given new numbers are sorted again now and then.

## How it works
This section is for someone who wants to change `likely`. src/main.stet is the command line, and `train`
in src/training.stet does the main job, in these steps:

1. **The tests are shared among the cores** (src/agenda.stet). They share `--max-memory` equally, and one
   that runs out of its share is run again alone, with all of it.
2. **The machine runs each test** (src/machine.stet). It reports the words of its calls in batches of 256,
   and their arrays one call at a time. No trace is kept.
3. **Each way out has a tally** (src/word_tally.stet, src/array_tally.stet), which groups equal values,
   drops a possible fact when a call breaks it, and counts the support of the rest. Each core has its own
   tallies, which forget a test that fails, and are merged at the end (src/learner.stet). A whole
   function's tally is the merge of its ways out's, so a call is tallied once.
4. **Each tally becomes a draft** of what will be printed (src/draft.stet). Equations are fitted from the
   earliest values as calls arrive (src/linear_fit.stet), and the few calls that shaped the fit are now
   searched for simpler ones (src/simplest.stet).
5. **The tests run a second time, if they have to** (src/second_run.stet). That's only to count an
   equation's different cases, when each of its words has been just a few numbers.
6. **A function's drafts become its summary** (src/function_draft.stet). src/ways_out.stet chooses what
   goes under each way out, and src/report.stet lays it all out.

`explain` (src/breaches.stet) and `trace` run the test that they show one call at a time, and copy its
arrays in each. Training avoids that, and has these shortcuts:

- **An array logs its writes** (src/arrays.stet) and keeps a *digest* of its items, such as the least and
  the greatest (src/digest.stet). So a call usually costs time for what it writes, and not for the size of
  its arrays. When a write takes away the least or greatest item, or the one that set the modulus, a tree
  finds the new one (src/spans.stet). The tallies ask about arrays through src/arrays/views.stet.
- **A multiset counts each number in an array** (src/multiset.stet). It says whether `x` is in it, whether
  it has any new number, and whether it's a permutation of another. An array gets one only when going
  through its items for those answers has cost as much as making it will (src/arrays/budget.stet).
- **`--indexed` keeps just the first `x`** that was always at each `a[i]`, and which words were equal to it
  (src/places.stet). So a call costs time for each array and word, and not for each pair of words.
- **A busy loop runs 64 rounds side by side** in vectors, along with the functions on words that it calls
  (src/lanes.stet). The machine runs one round at a time where that doesn't work, as when a round writes
  to an array, passes one to a function, or depends on the last by more than a counter or a sum.

The tests share the helpers in src/helpers.tests and src/commands.tests, and src/made_up.tests generates
their programs. The spec functions, src/sieve.stet and the plain models in src/plain_*.tests look like
copies of the code that they check. Keep them apart, or one slip would change both.
