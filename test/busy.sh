#!/bin/sh
# Runs the built program, $PROGRAM, on the load that it's tuned on. busy.expected was printed by the
# first, plain version of the command, apart from the lines about ways out, which came later.
set -eu
here=$(dirname "$0")

# The tests run at the same time, and how they're shared among the cores mustn't matter.
for cores in 1 2 4 8; do
  : > out
  for command in infer explain; do
    code=0
    STET_CORES=$cores "$PROGRAM" $command "$here/../examples/busy.asm" >> out || code=$?
    [ $code = 1 ] || { echo "$command: expected exit code 1, but got $code"; exit 1; }
  done

  diff "$here/busy.expected" out
done

# With --indexed there are two more facts, and the failing test breaks one.
awk '
  /^    20000  items == old/ { print "    20000  old(items)[index] == key" }
  /^  find, on exit at line 123/ { print "  find, on exit: old(items)[index] == key"; print last }
  { print; last = $0 }
  /key is in table$/ { print "    20000  table[slot] == key" }
' "$here/busy.expected" > indexed.expected
for cores in 1 8; do
  for command in infer explain; do
    STET_CORES=$cores "$PROGRAM" $command "$here/../examples/busy.asm" --indexed || [ $? = 1 ]
  done > out

  diff indexed.expected out
done
