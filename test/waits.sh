#!/bin/sh
# Judges traces in which stores stay buffered for a long time. Each takes a fraction of a second, and
# the time limit is there to catch anything quadratic.
set -eu
here=$(dirname "$0")

awk -v cores=128 -v depth=64 -f "$here/wait.awk" > trace
timeout 10 "$PROGRAM" --model queued trace > out || { echo "exit code $?"; exit 1; }
grep -q '^valid' out
