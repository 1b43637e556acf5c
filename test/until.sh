#!/bin/sh
# Judges a million events up to several lines. The time limit is many times what a run takes, and is
# there to catch anything quadratic.
set -eu
here=$(dirname "$0")
. "$here/helpers.sh"

simulate() {
  awk -v events=1000000 -v cores=8 -v addresses=64 -v atomics=0.05 "$@" -f "$here/simulate.awk"
}

# A replay judges these without the option, and the whole graph with it.
simulate > trace
simulate -v slips=60 > slipped
for file in trace slipped; do
  last=$(($(wc -l < $file)))
  expect '[01]' '*' --model queued $file
  sed "1s/^valid/valid up to line $last/" out > whole
  expect "$code" '*' --model queued --until $last $file
  cmp whole out
done

# A stale load is hidden by a later lost update, and both by a garbage load at the end.
awk '$1 == "order" && NR < 600000 { address = $2; value = $3 }
  NR == 700000 { print "c0 load", address, value }
  NR == 900000 { print "c0 atomic n 0 1"; print "c1 atomic n 0 2" }
  { print }
  END { print "order n 1 2"; print "c0 load n 3" }' trace > faulty
expect 1 'broken: 1 load returned a value that nobody wrote' --model queued faulty
expect 1 'broken: 2 accesses form a cycle' --model queued --until 900002 faulty
grep -q 'by atomicity' out
expect 1 'broken: * accesses form a cycle' --model queued --until 700000 faulty
grep -q '^line 700000: ' out

# Just before it, the ordering plays out against the lines so far and their stores' `order` lines.
cat faulty | expect 0 'valid up to line 699999: *' --model queued --until 699999
awk 'NR < 700000 { print; if ($2 == "store" || $2 == "atomic") is_judged[$NF] = 1; next }
  $1 == "order" && $2 != "n" && $3 in is_judged' faulty > judged
awk -f "$here/check_ordering.awk" out judged
