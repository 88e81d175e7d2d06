# Reviews

Of the bugs below, 1, 2, 3 and 5 have been fixed, and so have bare carriage returns. The owner has settled
the other points, and README.md gives those that stay as they are.

## 2027-01-07, after `--indexed`
Two bugs, one in time and one in memory. Both show in a release build too. I found no wrong answer.

I compared about 50,000 generated programs with a separate machine and checker in Python, on 1, 2 and 4
cores. They had busy loops, several ways out, one array passed twice, extreme words and failing tests.
Every printed fact was true and had the right support, each `a[i] == x` that was due was printed,
`--indexed` changed no other fact, and `explain` gave just the broken facts, with the right counts and
order. By hand, I tried odd text and numbers, the ends of each option's range, a file cut short, a link,
a pipe, a full disk, endless loops and very large arrays.

### Bug 1: `infer` takes minutes when one array is a permutation of another

    func rank(order[], ranks[], at) -> r
      r = ranks[at]
      return r
    end
    test inverse
      order = array(100003)
      ranks = array(100003)
      i = 0
    fill:
      j = i * 7919
      j = j % 100003
      order[i] = j
      ranks[j] = i
      i = i + 1
      if i < 100003 goto fill
    check:
      i = i - 1
      rank(order, ranks, i)
      if i > 0 goto check
    end

- **Run:** `likely infer FILE --max-steps 100000000000`
- **Right:** a few seconds. No call writes anything, and README.md says that a call usually costs time
  for what it writes. `test` takes 0.05 s. With `order[1] = 0` above `check:`, `infer` takes 1.3 s, so
  this isn't the search of unsorted arrays that the owner has accepted.
- **Seen:** 222 s. With the default limit it takes 7 s, and the test runs out of steps.

### Bug 2: `trace` takes five and a half times `--max-memory`

    func look(items[])
    end
    test big
      items = array(11000000)
      i = 0
    fill:
      items[i] = -9000000000000000000
      i = i + 1
      if i < 11000000 goto fill
      look(items)
    end

- **Run:** `likely trace FILE big > out`
- **Right:** within a few times the limit of 256 MB, by rule 8 in NOTES.md. The project's tests take
  that as four times, and README.md gave 690 MB as the worst. `explain FILE big` peaks at 254 MB.
- **Seen:** a peak of 1,408 MB. It scales: 1,300,000 items with `--max-memory 4000000` (31 MB) take 171 MB.

### For the owner to decide
README.md or NOTES.md allows each of these, but they could hurt a user.

- **One miss in training can hide a wrong index.** Take a `find` whose hits and misses share one
  `return`, and train it on six hits and a miss. When it then returns the wrong place, `explain --indexed`
  says "It breaks none of the facts", which is the ticket's own complaint. Without the miss, it reports
  `old(items)[index] == key`. This is the open question in NOTES.md.
- **A modest, correct test runs out of steps.** Calling `get(a, i)` once for each of 25,000 items is about
  125,000 instructions, but fails at the default billion steps, since each call is charged for two
  copies of the array. So it's left out of training. Only NOTES.md explains that charge.
- **`explain` is slow on tests that loop forever.** A bubble sort that swaps equal items takes 10 s to
  explain on four items. Twelve such tests take 57 s, where `infer` takes 11 s.
- **A `--max-memory` above the computer's lets one test end the command,** with a stack trace and exit
  code 102, which README.md doesn't list. The later tests aren't run.
- **Wide functions with few different calls are slow,** as README.md says: 10 s for 100 random arguments
  and four calls, each made five times.

## 2027-01-07, a second look
Four more bugs, all in time, and all measured in a release build. I found no wrong answer. The code hasn't
changed since the review above, so its bugs and gaps still stand.

That review didn't check that every fact is there, or which equation is simplest. So I wrote a finder in
Python from README.md and NOTES.md, and compared it with `infer` on 32,000 generated programs, on 1 to 4
cores. Each had just the facts that were due, with the right support and under the right heading, and those
included about 32,000 equations. On 84,000 generated busy loops, `test` ended just as `trace` did, which
runs one round at a time, also when steps or memory ran out midway. By hand, I tried about 50 odd lines of
source, odd file names and options, a closed output, endless recursion, and the times of common uses of arrays.

### Bug 3: one write to a large array can cost a pass over all of it, even under `test`
A bump allocator that keeps its top in the heap's first word:

    func alloc(heap[], words) -> at
      at = heap[0]
      top = at + words
      heap[0] = top
      return at
    end
    test fills
      heap = array(1000000)
      heap[0] = 1
    again:
      words = random(1, 5)
      at = alloc(heap, words)
      if at < 999990 goto again
    end

A ring buffer of times:

    func put(ring[], at, time)
      ring[at] = time
    end
    test wraps
      ring = array(500000)
      time = 0
    again:
      at = time % 500000
      put(ring, at, time)
      time = time + 1
      if time < 1500000 goto again
    end

- **Run:** `likely test FILE --max-steps 10000000000000`, or `infer`
- **Right:** under a second. Each call writes one item, and README.md says that a call usually costs time
  for what it writes. `test` looks for no facts, so this isn't the accepted search of unsorted arrays. With
  `heap[1] = 1` above `again:`, the allocator takes 0.05 s. With random numbers in place of the times,
  the ring takes 0.2 s.
- **Seen:** 310 s for the allocator and 153 s for the ring, under either command. With the default limit,
  both tests run out of steps.

### Bug 4: `infer` takes minutes when many calls share a few large arguments
Ten keys of 16 words, each used on many blocks. Write out k0 to k15 at each `...`.

    func mix(k0, ..., k15, block) -> r
      r = block ^ k0
      return r
    end
    test keys
      key = 0
    next_key:
      k0 = random(0, 4294967295)
      ...
      k15 = random(0, 4294967295)
      i = 0
    again:
      mix(k0, ..., k15, i)
      i = i + 1
      if i < 10000000 goto again
      key = key + 1
      if key < 10 goto next_key
    end

- **Run:** `likely infer FILE --max-steps 1000000000000`
- **Right:** a few seconds. With the draws moved below `again:`, so that each call has a new key, it takes
  5.6 s, and `test` takes 0.3 s. The slow cases in README.md have 40 or more arguments, and give no
  warning that each further call is slow.
- **Seen:** 184 s. With 1,500,000 blocks, which fit the default limits, it's 28 s against 0.8 s. It also
  shows with one key of 64-bit words in each of 12 tests of a million calls: 4 s on four cores, 30 s on one.

### Bug 5: `explain` takes minutes on a shuffle that `infer` does at once

    func swap(a[], i, j)
      x = a[i]
      y = a[j]
      a[i] = y
      a[j] = x
    end
    test big
      a = array(100000)
      i = 0
    fill:
      x = random(-1000000000, 1000000000)
      a[i] = x
      i = i + 1
      if i < 100000 goto fill
    again:
      i = i - 1
      j = random(0, i)
      swap(a, i, j)
      if i > 0 goto again
    end

Add a copy of the test, named `small`, with 50 in place of each 100000.

- **Run:** `likely explain FILE big --max-steps 1000000000000`
- **Right:** seconds. `infer` takes 0.02 s. README.md says that `explain` copies the arrays in each call,
  but that's little of the time: with `x = x + 1` above `a[j] = x`, so that `a is a permutation of old(a)`
  isn't learned, it takes 7 s. Unlike bug 1, this has just one array, and `infer` is quick.
- **Seen:** 173 s. With 22,000 items, which fit the default limits, it's 9 s.

### Bug 6: with a very large `--min-support`, ten times the tests take 100 times as long
This one is minor, since it doesn't show at `--min-support 1000`.

- **Input:** `f(a, b) -> r`, which returns `a ^ b`, and 10,000 tests. Each calls it 300 times, with both
  arguments from `random(0, 1000000000)`.
- **Run:** `likely infer FILE --min-support 1000000`
- **Right:** about a second, by rule 9 in NOTES.md, since 1,000 such tests take 0.11 s.
- **Seen:** 10 s.

### For the owner to decide
- **A file whose lines end in a bare carriage return can pass without running.** If it starts with a
  comment, all of it is that comment. `test` then prints nothing and exits with 0, even though the file has
  a failing test. Nothing warns that a file has no tests.
- **`explain` is slow on an endless loop without arrays too.** A walk that steps past its limit, and calls
  a function of four words in each round, takes 18 s to explain, where `infer` takes 0.2 s.
