#!/bin/sh
# Runs the built program, $PROGRAM, on many calls that each do little to a large array.
set -eu

# Runs a command within $1 seconds of the processor's time, and compares its output with the input.
expect_within() {
  seconds=$1
  shift
  (ulimit -t "$seconds"; "$PROGRAM" "$@" --max-steps 10000000000000 > out) \
    || { echo "$*: failed, or took more than $seconds s"; exit 1; }
  diff - out
}

cat > alloc.asm <<'END'
func alloc(heap[], words) -> at
  at = heap[0]
  top = at + words
  heap[0] = top
  return at
end
test fills
  heap = array(1000000)
  heap[0] = 1
again:
  words = random(1, 5)
  at = alloc(heap, words)
  if at < 999990 goto again
end
END
echo 'fills passes' | expect_within 5 test alloc.asm
expect_within 5 infer alloc.asm <<'END'
alloc(heap[], words) -> at: 333,099 calls
  on entry
    333099  size(heap) == 1000000
    333099  words >= 1
     66905  words <= 5
    333099  heap[*] >= 0
    333099  heap is sorted in reverse
  on exit
    333099  at >= 1
    333099  old(heap)[*] <= at
    333099  at is in old(heap)
    333099  heap[*] >= 0
    333099  heap is sorted in reverse
END

cat > ring.asm <<'END'
func put(ring[], at, time)
  ring[at] = time
end
test wraps
  ring = array(500000)
  time = 0
again:
  at = time % 500000
  x = time
  put(ring, at, x)
  time = time + 1
  if time < 1500000 goto again
end
END
echo 'wraps passes' | expect_within 5 test ring.asm
expect_within 5 infer ring.asm <<'END'
put(ring[], at, time): 1,500,000 calls
  on entry
    1500000  size(ring) == 500000
    1500000  at >= 0
    1500000  time >= 0
    1500000  time >= at
    1500000  ring[*] >= 0
    1500000  ring[*] <= time
  on exit
    1500000  ring[*] >= 0
    1500000  ring[*] <= time
    1500000  time is in ring
END

# Falling and aligned times, a few numbers with a gap, and numbers that the ring already has.
for numbers in 'time * -1000' 'time \& 10' 'time % 499999'; do
  sed "s/x = time/x = $numbers/" ring.asm > other.asm
  (ulimit -t 5; "$PROGRAM" infer other.asm --max-steps 10000000000000 > out)
  grep -qx '    1500000  time is in ring' out
done

cat > rank.asm <<'END'
func rank(order[], ranks[], at) -> r
  r = ranks[at]
  return r
end
test inverse
  order = array(100003)
  ranks = array(100003)
  i = 0
fill:
  j = i * 7919
  j = j % 100003
  order[i] = j
  ranks[j] = i
  i = i + 1
  if i < 100003 goto fill
check:
  i = i - 1
  rank(order, ranks, i)
  if i > 0 goto check
end
END
expect_within 2 infer rank.asm <<'END'
rank(order[], ranks[], at) -> r: 100,003 calls
  on entry
    100003  size(order) == 100003
    100003  size(ranks) == 100003
    100003  at >= 0
    100003  order[*] >= 0
    100003  order[*] <= 100002
    100003  at is in order
    100003  ranks[*] >= 0
    100003  ranks[*] <= 100002
    100003  at is in ranks
    100003  ranks is a permutation of order
  on exit
    100003  r >= 0
    100003  r is in old(order)
    100003  r is in old(ranks)
    100003  order == old(order)
    100003  ranks == old(ranks)
END
