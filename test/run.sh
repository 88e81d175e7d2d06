#!/bin/sh
# Tests the output and exit codes of the built program, $PROGRAM. It runs in an empty folder.
set -eu
examples=$(dirname "$0")/../examples

# Runs a command, saves what it prints in the files out and err, and checks its exit code.
expect_exit() {
  expected_code=$1
  shift
  code=0
  "$@" > out 2> err || code=$?
  if [ "$code" != "$expected_code" ]; then
    echo "$*: expected exit code $expected_code, but got $code: $(cat err)"
    exit 1
  fi
}

expect_text() {
  grep -qF -- "$2" "$1" || { echo "expected '$2' in $1, but got: $(cat "$1")"; exit 1; }
}

expect_exit 0 "$PROGRAM" test "$examples/layout.asm"
expect_text out 'draws_a_tile passes'

expect_exit 2 "$PROGRAM" test missing
expect_text err 'no such file or folder'

# With the default limits, endless recursion fails its own test and no other.
cat > endless.asm <<'END'
func down(items[])
  down(items)
end
test recurses
  items = array(1000)
  down(items)
end
test ends
end
END
expect_exit 1 "$PROGRAM" test endless.asm
expect_text out 'recurses fails at line 2: out of memory'
expect_text out 'ends passes'

# On eight cores each test first gets 2,500 words, which is too few for `needs_most`.
cat >> endless.asm <<'END'
func keep(items[])
end
test needs_most
  items = array(6000)
  keep(items)
end
END
for at in 1 2 3 4 5 6; do printf 'test endless%s\na = [1]\ndown(a)\nend\n' $at; done >> endless.asm
for cores in 1 8; do
  expect_exit 1 env STET_CORES=$cores "$PROGRAM" infer endless.asm --max-memory 20000
  expect_text out 'keep(items[]): 1 call'
  expect_text out 'endless6 fails at line 2: out of memory'
  mv out out$cores
done
diff out1 out8
