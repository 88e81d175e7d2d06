#!/bin/sh
# Runs the built program, $PROGRAM, on the load that it's tuned on. busy.expected was printed by the
# first, plain version of the command, apart from the lines about ways out, which came later.
set -eu
here=$(dirname "$0")

# The tests run at the same time, and how they're shared among the cores mustn't matter.
for cores in 1 2 4 8; do
  : > out
  for command in infer explain; do
    code=0
    STET_CORES=$cores "$PROGRAM" $command "$here/../examples/busy.asm" >> out || code=$?
    [ $code = 1 ] || { echo "$command: expected exit code 1, but got $code"; exit 1; }
  done

  diff "$here/busy.expected" out
done
