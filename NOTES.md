# Notes

## Open questions about the spec
- **What does it mean to have "seen" a fact?** Every surviving fact held in every call, so counting
  calls alone would print `x <= 937` because 937 happened to be the largest value. Here a call
  supports a fact only if it put the fact to the test, as README.md lists for each kind.
- **Which runs are training runs?** Here they are the tests that pass. A test that fails teaches
  nothing, not even by the calls that it made before it failed.
- **How few is too few?** Fewer than 5, unless `--min-support` says otherwise.

## Rules that must always hold
1. Every fact that I'm shown was true in every call of that function by a passing test.
2. No fact is true only because a number wrapped around or was rounded.
3. I'm never shown a fact that was seen too few times, and the support beside a fact is its real count.
4. I'm never shown a bound beside a stronger one on the same value, and a bound is only left out for
   a stronger one that I am shown.
5. A candidate is dropped only for a real counterexample.
6. For a failing run, I'm shown every printed fact that it breaks, and no other.
7. A program that crashes, loops or recurses forever fails its own test, and the command carries on.
