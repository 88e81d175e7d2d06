# Notes

## Rules that must always hold
Comments in src/ cite these by number.

1. **Facts are true.** Every fact that I'm shown was true in every call of that function by a passing
   test. Under a way out, that's every such call that left there, and none left by one that's
   `never taken`. Every check is exact: no fact is kept or dropped because a number wrapped around or
   was rounded, or by a check that's only almost always right, such as a hash or a sum.
2. **Facts have enough support.** I'm never shown a fact that was seen too few times, or an equation
   that had too few different cases. The support beside a fact is its real count.
3. **Bounds are the strongest.** I'm never shown a bound beside a stronger one on the same value, and a
   bound is only left out for a stronger one that I am shown. A way out's stronger bound doesn't
   displace the whole function's.
4. **Nothing is lost.** A candidate is dropped only for a real counterexample. Among a value's
   equations, rule 5 chooses.
5. **Equations are the simplest.** I'm never shown an equation for a value that has a simpler
   candidate, and the simplest is always shown unless a rule for withholding applies. README.md says
   which is simplest.
6. **Ways out divide the calls.** Each training call counts for its whole function, and under exactly
   one way out, its own, so the headings add up to the function's calls.
7. **A way out adds only what's new.** It has the facts that its calls alone would give, less those
   that are printed for the whole function, and the bounds that one of the whole function's printed
   bounds on that value implies. `x is not in a` is printed only under a way out, and only if
   `x is in a` is printed under another.
8. **`--indexed` only adds `a[i] == x`,** and takes away none of `infer`'s lines. That fact is true of a
   call only if `a` has a place `i`, and `x` is there. It's looked for only with the option, between two
   different values, and by the rules of `x is in a` for constants and groups.
9. **Explanations are complete.** For a failing run, I'm shown every printed fact that it breaks, and
   no other. A way out's facts are broken only by a call that left there.
10. **The answer is repeatable.** A program gives the same output and exit code on any number of cores,
    and whichever of the three line endings it uses. I get the same equations in any order of the tests.
11. **A bad test fails alone.** One that crashes, loops or recurses forever fails, and the command
    carries on. The tests that are running are never charged more than `--max-memory` in all. Under
    every command, the memory that a run really takes stays within a few times that, apart from the
    program and its tallies. For `trace`, that's four times.
12. **Work keeps in proportion.** Ten times the functions or tests take about ten times the work, unless
    `--min-support` is very large. With `--indexed`, examples/busy.asm takes at most twice as long.

## Other rules that a user would notice
Which facts are printed:
- A value that never changed is printed as a constant, and isn't compared with other values. An array
  whose items were all one number gets no facts about its order or its contents beyond that.
- An array that was always equal to an earlier one is only said to be that, even if it's constant.
- A fact that mentions only arguments is printed on entry, and isn't repeated on exit. Under a way out,
  such facts come first.
- `size(a) >= 0` is never printed.
- Only the largest modulus that fits a value is printed, and none if that's 2^63 or more. A `mod` in
  a fact is never negative, unlike the machine's `%`.
- For equations, the values come in the order of the parameters, with the result last. An equation is
  too large to print if it needs a coefficient of more than 64 bits or a constant of more than 128.
- A bound is left out only for one other bound on the same value. One that follows from several facts
  together, or from an equation, is still printed.
- `explain` shows the first 20 items of an array, and `trace` shows them all.

The machine:
- Under every command, a call is charged memory for its registers and for two copies of each array
  that it's passed, whether or not those copies are made. It's also charged 64 words for each array of
  its own and 16 for each that it's passed, which cost no steps.
- A file with no tests isn't an error: `test` prints nothing, and exits with 0.
- A hexadecimal number gives a word's 64 bits, and can't have a minus sign.
- A register whose assignment was jumped over holds 0, or an empty array.
- A function can't replace or return an array, and reaching its `end` without its result fails the test.

Speed:
- A function with 40 unrelated arguments and 20 calls takes a second at most.
- A ring buffer of 500,000 items that's filled three times, an item to a call, takes about a second at
  most under `test` or `infer`, whatever its numbers. So does a bump allocator with a million words.
- `infer` takes a few seconds at most on 100,000 calls that read a table of that size and its inverse.
- Having learned `a is a permutation of old(a)` at most doubles the time to explain a shuffle.
