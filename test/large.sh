#!/bin/sh
# Judges two million events from simulated cores, as they are and with faults. The time limit is
# many times what a run takes, and is there to catch anything quadratic.
set -eu
here=$(dirname "$0")
. "$here/helpers.sh"

awk -v events=2000000 -v cores=8 -v addresses=64 -f "$here/simulate.awk" > trace

expect 0 'valid: *' --model queued trace
awk -f "$here/check_ordering.awk" out trace
expect 0 'valid: *' --quiet --model banked trace
expect 0 'valid: *' --quiet --model loose trace
expect 1 'broken: 4 accesses form a cycle' --model strict trace

# One stale load at the very end puts nearly all of the trace on some cycle.
{ cat trace; echo 'c0 load 0x8 0'; } > faulty
expect 1 'broken: 2 accesses form a cycle' --model queued faulty

# A flag that's seen without its data, with all of the trace in between.
{
  printf '%s\n' 'c0 store data 1'
  cat trace
  printf '%s\n' 'c0 store flag 1' 'c1 load flag 1' 'c1 fence' 'c1 load data 0'
} > faulty
expect 1 'broken: 4 accesses form a cycle' --model loose < faulty

{ cat trace; echo 'c0 load 0x8 2000001'; } > faulty
expect 1 'broken: 1 load returned a value that nobody wrote' --model loose faulty

# A million cores in a ring have no cycle but the whole of it.
awk 'BEGIN { n = 1000000; for (i = 0; i < n; i++) printf "%d store %d 1\n%d fence\n%d load %d 0\n", i, i, i, i, (i + 1) % n }' > ring
expect 1 'broken: 2,000,000 accesses form a cycle' --quiet --model loose ring

# One address has two million stores, whose order is on one line.
awk 'BEGIN { n = 2000000; for (i = 1; i <= n; i++) print "c0 store x", i; printf "order x"; for (i = 1; i <= n; i++) printf " %d", i; print "" }' > long
expect 0 'valid: an ordering of 2,000,000 accesses *' --quiet --model loose long

# 64 cores are all in long cycles, and at the very end one of them misses its own store.
awk 'BEGIN {
  for (r = 1; r <= 2000; r++) for (k = 0; k < 64; k++)
    printf "c%d store a%d %d\nc%d load a%d %d\norder a%d %d\n", k, k, r, k, (k + 1) % 64, (r > 2 ? r - 2 : 0), k, r
  print "c0 load a0 1999"
}' > rounds
expect 1 'broken: 2 accesses form a cycle' --model strict rounds
grep -q '^line 383809: ' out
grep -q '^line 384001: ' out
