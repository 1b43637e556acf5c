#!/bin/sh
# Checks that a replay on all cores prints just what the whole graph does, for traces of many blocks.
set -eu
here=$(dirname "$0")

simulate() {
  awk -v events=300000 -v cores=16 -v value_format=0x%x "$@" -f "$here/simulate.awk"
}

# Judges a trace as a file and through a pipe, and checks the start of its verdict. An address that's
# a word is too much for a replay, so one that's never used makes the graph judge the same trace.
same() {
  verdict=$1 trace=$2
  shift 2
  { cat "$trace"; echo 'init unused 0'; } > for_graph
  { timeout 60 "$PROGRAM" "$@" for_graph || echo "exit code $?"; } > expected 2>&1
  { timeout 60 "$PROGRAM" "$@" "$trace" || echo "exit code $?"; } > from_file 2>&1
  { cat "$trace" | timeout 60 "$PROGRAM" "$@" || echo "exit code $?"; } > from_pipe 2>&1
  head -n 1 expected | grep -q "^$verdict" || { echo "$trace $*: $(head -n 1 expected)"; exit 1; }
  cmp expected from_file
  cmp expected from_pipe
}

simulate -v addresses=16 > crowded
simulate -v addresses=50000 > sparse
for model in queued banked loose load-load,store-store; do
  same valid crowded --model $model
  same valid sparse --model $model
done

# A named pipe is a stream, and an ordering that couldn't be written mustn't look like one that was.
mkfifo named
cat crowded > named &
timeout 60 "$PROGRAM" --quiet --model queued named | grep -q '^valid'
wait
if [ -w /dev/full ]; then
  code=0
  "$PROGRAM" --model queued crowded > /dev/full 2> err || code=$?
  [ "$code" = 3 ]
fi

# The answer is the same on one core.
if command -v taskset > /dev/null; then
  core=$(taskset -cp $$ | sed 's/.*: *//; s/[-,].*//')
  for model in queued strict; do
    "$PROGRAM" --model $model crowded > on_all || [ $model = strict ]
    taskset -c "$core" "$PROGRAM" --model $model crowded > on_one || [ $model = strict ]
    [ -s on_one ]
    cmp on_all on_one
  done
fi

same broken crowded --model strict
same broken crowded --model queued --no-forwarding

# Stores that drain out of order make cycles only if some core notices.
simulate -v addresses=16 -v slips=60 > noticed
simulate -v addresses=50000 -v slips=5 > unnoticed
same broken noticed --model queued
same broken noticed --model queued --quiet
same valid unnoticed --model queued
same valid unnoticed --model queued --quiet

# One event in twenty is an atomic. Where addresses are sparse, a lost update often returns a 0.
for addresses in 16 50000; do
  simulate -v addresses=$addresses -v atomics=0.05 > atomics
  simulate -v addresses=$addresses -v atomics=0.05 -v losses=10 > lost
  for model in queued loose; do
    same valid atomics --model $model
    same 'broken: 2 accesses' lost --model $model
  done
done

simulate -v addresses=16 -v atomics=0.05 -v slips=60 > noticed
simulate -v addresses=50000 -v atomics=0.05 -v slips=5 > unnoticed
same broken noticed --model queued
same valid unnoticed --model queued --quiet

# One store stays buffered for the whole trace.
{ echo 'idle store 0x8 0xffffffffffffffff'; cat crowded; echo 'order 0x8 0xffffffffffffffff'; } > idle
same valid idle --model queued

# A load in the middle returns a value from a few blocks before.
awk '$1 == "order" && NR < 150000 { address = $2; value = $3 }
  NR == 200000 { print "c0 load", address, value }
  { print }' crowded > stale
same broken stale --model queued

# Long cycles use up the search, and then two cores miss their own stores.
{
  cat sparse
  awk 'BEGIN {
    for (r = 1; r <= 150; r++) for (k = 0; k < 64; k++) {
      printf "c%d store 0x%x 0x%x\norder 0x%x 0x%x\n", k, 8 * k + 1, r, 8 * k + 1, r
      if (r > 2) printf "c%d fence\nc%d load 0x%x 0x%x\n", k, k, 8 * ((k + 1) % 64) + 1, r - 2
    }
    print "c1 load 0x9 0x95\nc0 load 0x1 0x95"
  }'
} > rounds
same 'broken: 2 accesses' rounds --model queued

# Only loads that run out of order explain these, so mending fails, and the graph has the last word.
{
  cat crowded
  printf '%s\n' 'a store 0x1000 0x1' 'order 0x1000 0x1' 'a store 0x1000 0x2' 'order 0x1000 0x2' \
    'a fence' 'a store 0x1008 0x1' 'order 0x1008 0x1' 'b load 0x1008 0x1' 'b load 0x1000 0x1'
} > reordered
same valid reordered --model loose --quiet
same broken reordered --model banked --quiet

# A crash cuts the trace within a line, in the first block or a later one, or just at a block's end.
for size in 20480 262144 262145 3000000 $(($(wc -c < crowded) - 1)); do
  head -c $size crowded > cut
  [ -n "$(tail -c 1 cut)" ] || printf c >> cut
  echo "memjudge: line $(($(wc -l < cut) + 1)): this line has no line break, so the trace may have been truncated" > expected
  echo 'exit code 2' >> expected
  { timeout 60 "$PROGRAM" --model queued cut || echo "exit code $?"; } 2>&1 | cmp expected -
  { cat cut | timeout 60 "$PROGRAM" --model strict || echo "exit code $?"; } 2>&1 | cmp expected -
done

awk 'BEGIN { for (i = 0; i < 100000; i++) print "c" i % 16, "fence" }' > fences
same 'memjudge: the trace has no loads or stores$' fences --model queued

# A value from the start is stored again at the end.
{ cat sparse; awk '$1 == "order" { print "c0 store", $2, $3; print; exit }' sparse; } > repeated
same 'memjudge: .* twice' repeated --model queued --quiet
