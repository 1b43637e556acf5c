#!/bin/sh
# Judges traces in which stores stay buffered for a long time. Each takes a fraction of a second, and
# the time limit is there to catch anything quadratic.
set -eu
here=$(dirname "$0")
status=0

# Checks that the trace is judged in time, and gets the whole graph's ordering.
judge() {
  model=$1
  shift
  awk "$@" -f "$here/wait.awk" > trace
  { cat trace; echo 'init unused 0'; } | "$PROGRAM" --model "$model" > expected
  timeout 10 "$PROGRAM" --model "$model" trace > out && cmp expected out \
    || { echo "$model $*: exit code $?"; status=1; }
}

# Among thousands of buffered stores, some share any small table's bin with a busy address.
for seed in 0 1 2; do
  judge queued -v cores=128 -v depth=64 -v seed=$seed -v polls=$((seed % 2))
done

# A large power of two is the worst stride for some hashes, and a Fibonacci number for others.
for stride in 8 16777216 14930352; do
  judge queued -v cores=2 -v depth=1 -v stride=$stride -v polls=1
  judge banked -v cores=1 -v own=1 -v stride=$stride
done

exit $status
