#!/bin/sh
# Runs the built program, $PROGRAM, on many calls that each do little to a large array.
set -eu

# Runs a command within $1 seconds of the processor's time, and compares its output with the input.
expect_within() {
  seconds=$1
  shift
  (ulimit -t "$seconds"; "$PROGRAM" "$@" --max-steps 10000000000000 > out) \
    || { echo "$*: failed, or took more than $seconds s"; exit 1; }
  diff - out
}

cat > alloc.asm <<'END'
func alloc(heap[], words) -> at
  at = heap[0]
  top = at + words
  heap[0] = top
  return at
end
test fills
  heap = array(1000000)
  heap[0] = 1
again:
  words = random(1, 5)
  at = alloc(heap, words)
  if at < 999990 goto again
end
END
echo 'fills passes' | expect_within 5 test alloc.asm
expect_within 5 infer alloc.asm <<'END'
alloc(heap[], words) -> at: 333,099 calls
  on entry
    333099  size(heap) == 1000000
    333099  words >= 1
     66905  words <= 5
    333099  heap[*] >= 0
    333099  heap is sorted in reverse
  on exit
    333099  at >= 1
    333099  old(heap)[*] <= at
    333099  at is in old(heap)
    333099  heap[*] >= 0
    333099  heap is sorted in reverse
END

cat > ring.asm <<'END'
func put(ring[], at, time)
  ring[at] = time
end
test wraps
  ring = array(500000)
  time = 0
again:
  at = time % 500000
  x = time
  put(ring, at, x)
  time = time + 1
  if time < 1500000 goto again
end
END
echo 'wraps passes' | expect_within 5 test ring.asm
expect_within 5 infer ring.asm <<'END'
put(ring[], at, time): 1,500,000 calls
  on entry
    1500000  size(ring) == 500000
    1500000  at >= 0
    1500000  time >= 0
    1500000  time >= at
    1500000  ring[*] >= 0
    1500000  ring[*] <= time
  on exit
    1500000  ring[*] >= 0
    1500000  ring[*] <= time
    1500000  time is in ring
END

# Falling and aligned times, a few numbers with a gap, and numbers that the ring already has.
for numbers in 'time * -1000' 'time \& 10' 'time % 499999'; do
  sed "s/x = time/x = $numbers/" ring.asm > other.asm
  (ulimit -t 5; "$PROGRAM" infer other.asm --max-steps 10000000000000 > out)
  grep -qx '    1500000  time is in ring' out
done

cat > rank.asm <<'END'
func rank(order[], ranks[], at) -> r
  r = ranks[at]
  return r
end
test inverse
  order = array(100003)
  ranks = array(100003)
  i = 0
fill:
  j = i * 7919
  j = j % 100003
  order[i] = j
  ranks[j] = i
  i = i + 1
  if i < 100003 goto fill
check:
  i = i - 1
  rank(order, ranks, i)
  if i > 0 goto check
end
END
expect_within 2 infer rank.asm <<'END'
rank(order[], ranks[], at) -> r: 100,003 calls
  on entry
    100003  size(order) == 100003
    100003  size(ranks) == 100003
    100003  at >= 0
    100003  order[*] >= 0
    100003  order[*] <= 100002
    100003  at is in order
    100003  ranks[*] >= 0
    100003  ranks[*] <= 100002
    100003  at is in ranks
    100003  ranks is a permutation of order
  on exit
    100003  r >= 0
    100003  r is in old(order)
    100003  r is in old(ranks)
    100003  order == old(order)
    100003  ranks == old(ranks)
END

# One call changes two items, and keeps their sum.
cat > shuffle.asm <<'END'
func swap(a[], i, j)
  x = a[i]
  y = a[j]
  if i != 12345 goto fine
  x = x + 1
  y = y - 1
fine:
  a[i] = y
  a[j] = x
end
test small
  a = array(50)
  i = 0
  x = 1
fill:
  x = x * 48271
  x = x % 2147483647
  a[i] = x
  i = i + 1
  if i < 50 goto fill
again:
  x = x * 48271
  x = x % 2147483647
  j = x % i
  i = i - 1
  swap(a, i, j)
  if i > 0 goto again
end
test big
  a = array(30000)
  i = 0
  x = 1
fill:
  x = x * 48271
  x = x % 2147483647
  a[i] = x
  i = i + 1
  if i < 30000 goto fill
again:
  x = x * 48271
  x = x % 2147483647
  j = x % i
  i = i - 1
  swap(a, i, j)
  if i > 0 goto again
end
END
first='[48271, 182605794, 1291394886, 1914720637, 2078669041, 407355683, 1105902161, 854716505, 564586691, 1596680831, 192302371, 1203428207, 1250328747, 1738531149, 1271135913, 1098894339, 1882556969, 2136927794, 1559527823, 2075782095] and 29980 more'
later='[2027377753, 841980683, 425606031, 1914720637, 1819179008, 1284844470, 1105902161, 854716505, 564586691, 1596680831, 1612128618, 1203428207, 1250328747, 1738531149, 1730627660, 2083886760, 1882556969, 2136927794, 977351356, 1277304606] and 29980 more'
expect_within 20 explain shuffle.asm big <<END
big passes
  swap, on entry: size(a) == 50
    support 50, broken by 30,000 calls, first at line 44: i = 29999, j = 22043, a = $first
  swap, on entry: a[*] <= 2136927794
    support 50, broken by 30,000 calls, first at line 44: i = 29999, j = 22043, a = $first
  swap, on exit: a[*] <= 2136927794
    support 50, broken by 30,000 calls, first at line 44: i = 29999, j = 22043, old(a) = $first, a = $first
  swap, on exit: a is a permutation of old(a)
    support 45, broken by 1 call, first at line 44: i = 12345, j = 5870, old(a) = $later, a = $later
END

# Every item of the largest array is printed. src/real_memory.tests limits the memory for that.
cat > look.asm <<'END'
func look(items[])
end
test big
  items = array(11000000)
  i = 0
fill:
  items[i] = -9000000000000000000
  i = i + 1
  if i < 11000000 goto fill
  look(items)
end
END
"$PROGRAM" trace look.asm big | cksum > out
echo '2206277890 726000085' | diff - out
