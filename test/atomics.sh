#!/bin/sh
# Judges two million events, of which one in twenty is an atomic. The time limit is many times what a
# run takes, and is there to catch anything quadratic.
set -eu
here=$(dirname "$0")
. "$here/helpers.sh"

simulate() {
  awk -v events=2000000 -v cores=8 -v addresses=64 -v atomics=0.05 "$@" -f "$here/simulate.awk"
}

simulate > trace
expect 0 'valid: *' --model queued trace
awk -f "$here/check_ordering.awk" out trace

simulate -v losses=5 > faulty
expect 1 'broken: 2 accesses form a cycle' --model loose faulty
grep -q 'by atomicity' out

# An atomic that read its own result is the cycle, even after those lost updates.
{ cat faulty; echo 'c0 atomic last 1 1'; } > own
expect 1 'broken: 1 access forms a cycle' --model queued own
