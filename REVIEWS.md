# Reviews

## 2027-01-07, after `--indexed`
Two bugs, one in time and one in memory. Both show in a release build too. I found no wrong answer.

I compared about 50,000 generated programs with a separate machine and checker in Python, on 1, 2 and 4
cores. They had busy loops, several ways out, one array passed twice, extreme words and failing tests.
Every printed fact was true and had the right support, each `a[i] == x` that was due was printed,
`--indexed` changed no other fact, and `explain` gave just the broken facts, with the right counts and
order. By hand, I tried odd text and numbers, the ends of each option's range, a file cut short, a link,
a pipe, a full disk, endless loops and very large arrays.

### Bug 1: `infer` takes minutes when one array is a permutation of another

    func rank(order[], ranks[], at) -> r
      r = ranks[at]
      return r
    end
    test inverse
      order = array(100003)
      ranks = array(100003)
      i = 0
    fill:
      j = i * 7919
      j = j % 100003
      order[i] = j
      ranks[j] = i
      i = i + 1
      if i < 100003 goto fill
    check:
      i = i - 1
      rank(order, ranks, i)
      if i > 0 goto check
    end

- **Run:** `likely infer FILE --max-steps 100000000000`
- **Right:** a few seconds. No call writes anything, and README.md says that a call usually costs time
  for what it writes. `test` takes 0.05 s. With `order[1] = 0` above `check:`, `infer` takes 1.3 s, so
  this isn't the search of unsorted arrays that the owner has accepted.
- **Seen:** 222 s. With the default limit it takes 7 s, and the test runs out of steps.

### Bug 2: `trace` takes five and a half times `--max-memory`

    func look(items[])
    end
    test big
      items = array(11000000)
      i = 0
    fill:
      items[i] = -9000000000000000000
      i = i + 1
      if i < 11000000 goto fill
      look(items)
    end

- **Run:** `likely trace FILE big > out`
- **Right:** within a few times the limit of 256 MB, by rule 8 in NOTES.md. The project's tests take
  that as four times, and README.md gave 690 MB as the worst. `explain FILE big` peaks at 254 MB.
- **Seen:** a peak of 1,408 MB. It scales: 1,300,000 items with `--max-memory 4000000` (31 MB) take 171 MB.

### For the owner to decide
README.md or NOTES.md allows each of these, but they could hurt a user.

- **One miss in training can hide a wrong index.** Take a `find` whose hits and misses share one
  `return`, and train it on six hits and a miss. When it then returns the wrong place, `explain --indexed`
  says "It breaks none of the facts", which is the ticket's own complaint. Without the miss, it reports
  `old(items)[index] == key`. This is the open question in NOTES.md.
- **A modest, correct test runs out of steps.** Calling `get(a, i)` once for each of 25,000 items is about
  125,000 instructions, but fails at the default billion steps, since each call is charged for two
  copies of the array. So it's left out of training. Only NOTES.md explains that charge.
- **`explain` is slow on tests that loop forever.** A bubble sort that swaps equal items takes 10 s to
  explain on four items. Twelve such tests take 57 s, where `infer` takes 11 s.
- **A `--max-memory` above the computer's lets one test end the command,** with a stack trace and exit
  code 102, which README.md doesn't list. The later tests aren't run.
- **Wide functions with few different calls are slow,** as README.md says: 10 s for 100 random arguments
  and four calls, each made five times.
