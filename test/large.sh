#!/bin/sh
# Runs the built program, $PROGRAM, on many calls, large arrays, wide functions and many returns.
set -eu

expect_fact() {
  grep -qxE " *$1" out || { echo "expected '$1', but got: $(head -40 out)"; exit 1; }
}

cat > calls.asm <<'END'
func pixel(row, column) -> offset
  offset = row * 640
  offset = offset + column
  return offset
end
test many
  count = 0
again:
  row = random(0, 479)
  column = random(0, 639)
  pixel(row, column)
  count = count + 1
  if count < 10000000 goto again
end
END
"$PROGRAM" infer calls.asm > out
expect_fact '10000000  offset == 640\*row \+ column'
expect_fact '[0-9]+  column <= 639'

cat > arrays.asm <<'END'
func swap_with_first(items[], at)
  first = items[0]
  other = items[at]
  items[0] = other
  items[at] = first
end
test million
  items = array(1000000)
  at = 0
fill:
  item = at * 8
  items[at] = item
  at = at + 1
  if at < 1000000 goto fill
  at = 1
again:
  swap_with_first(items, at)
  at = at + 1
  if at <= 10 goto again
end
END
"$PROGRAM" infer arrays.asm > out
expect_fact '10  items\[\*\] mod 8 == 0'
expect_fact '10  items is a permutation of old\(items\)'

# An item of the array as it came in is read from the log, and the array isn't copied for it.
# It has just two numbers, so that `x is in a` takes no search, with or without the option.
cat > replace.asm <<'END'
func replace(cells[], at, new) -> was
  was = cells[at]
  cells[at] = new
  return was
end
test million
  cells = array(1000000)
  at = 0
fill:
  item = at % 2
  cells[at] = item
  at = at + 1
  if at < 1000000 goto fill
again:
  at = at - 1
  new = random(0, 1)
  replace(cells, at, new)
  if at > 500000 goto again
end
END
(ulimit -t 5; "$PROGRAM" infer replace.asm --indexed --max-steps 2000000000000 > out)
expect_fact '500000  old\(cells\)\[at\] == was'
expect_fact '500000  cells\[at\] == new'

# A thousand equal arguments are one group, so they don't make half a million facts.
{
  echo "func wide($(seq -s, -f 'p%g' 1 1000))"
  printf 'end\ntest equal\ni = 0\nagain:\n'
  echo "wide($(seq -s, 1 1000 | sed 's/[0-9][0-9]*/i/g'))"
  printf 'i = i + 1\nif i < 5000 goto again\nend\n'
} > wide.asm
"$PROGRAM" infer wide.asm > out
expect_fact '5000  p1000 == p1'
[ "$(wc -l < out)" = 1002 ]

# Here each of them is at each one's place, and a call still doesn't check a million pairs.
{
  echo "func wide(a[], at, $(seq -s, -f 'p%g' 1 1000))"
  printf 'end\ntest equal\na = [0, 1, 2, 0, 1, 2]\ni = 0\nagain:\nat = i %% 6\nx = i %% 3\n'
  echo "wide(a, at, $(seq -s, 1 1000 | sed 's/[0-9][0-9]*/x/g'))"
  printf 'i = i + 1\nif i < 5000 goto again\nend\n'
} > wide.asm
(ulimit -t 2; "$PROGRAM" infer wide.asm --indexed > out)
expect_fact '5000  a\[at\] == p1'
[ "$(grep -c '\] == ' out)" = 1 ]

# Writes a function of $1 unrelated 64-bit arguments, and a test that makes $2 calls of it.
write_unrelated() {
  arguments=$(seq -s, -f 'p%g' 1 "$1")
  printf 'func last(%s) -> r\nr = p%s ^ -1\nreturn r\nend\n' "$arguments" "$1"
  printf 'test unrelated\ni = 0\nagain:\n'
  seq -f 'p%g = random(-9223372036854775808, 9223372036854775807)' 1 "$1"
  printf 'last(%s)\ni = i + 1\nif i < %s goto again\nend\n' "$arguments" "$2"
}

# Choosing among equations takes a second at most for 40 arguments and 20 calls. This limits the
# processor's time, which a busy machine doesn't add to.
write_unrelated 40 20 > unrelated.asm
(ulimit -t 1; "$PROGRAM" infer unrelated.asm > out)
expect_fact '20  r == -p40 - 1'
[ "$(grep -c ' == ' out)" = 1 ]

# In four calls, any three arguments give any other. That's too few calls to be worth a search.
write_unrelated 100 4 > unrelated.asm
(ulimit -t 1; "$PROGRAM" infer unrelated.asm > out)
[ "$(wc -l < out)" = 1 ]

# A function with 200 returns and a million calls takes two seconds at most. Each way out has an
# equation whose cases take a second run to count. With an array, the calls can't run in lanes.
for array in '' ', items'; do
  {
    echo "func pick(k, x, y${array:+$array[]}) -> r"
    echo 'r = x + y'
    for k in $(seq 1 200); do
      printf 'if k != %s goto not%s\nr = r + %s\nreturn r\nnot%s:\n' "$k" "$k" "$k" "$k"
    done
    printf 'end\ntest many\nitems = [5, -3, 999, 7]\ni = 0\nagain:\nk = i %% 200\nk = k + 1\n'
    printf 'x = random(0, 2)\ny = random(0, 2)\npick(k, x, y%s)\n' "$array"
    printf 'i = i + 1\nif i < 1000000 goto again\nend\n'
  } > returns.asm
  (ulimit -t 2; "$PROGRAM" infer returns.asm > out)
  [ "$(grep -c '^  on exit at line [0-9]*: 5,000 calls$' out)" = 200 ]
  [ "$(grep -c ' 5000  r == x + y + [0-9]*$' out)" = 200 ]
  expect_fact '1000000  r == k \+ x \+ y'
done

# The default limit on steps ends a test that loops forever.
printf 'test spins\nagain:\ngoto again\nend\n' > spin.asm
if "$PROGRAM" infer spin.asm > out; then exit 1; fi
expect_fact 'spins fails at line 3: out of steps.*'
