#!/bin/sh
# Changes a real file while it's judged, however it was given.
set -eu

# It takes Linux to see how far the judge has read.
[ -r /proc/$$/io ] || exit 0

{ echo '# A run.'; yes 'c0 load 0x10 0x0' | head -n 3060000; } > original

named() { exec "$PROGRAM" "$@" trace; }
redirected() { exec "$PROGRAM" "$@" < trace; }
writable() { exec "$PROGRAM" "$@" <> trace; }
partly_read() { exec < trace; read -r _; exec "$PROGRAM" "$@"; }

grow() { echo 'c0 load 0x10 0x7' >> trace; }
overwrite() { printf '# A run.\nc0 load 0x10 0x7\n' 1<> trace; }
rename() { mv trace other; }
replace() { echo 'c0 load 0x10 0x7' > other; mv other trace; }

bytes_read() { sed -n 's/^rchar: //p' /proc/$judge/io; }

# Makes the change once the judge has read a megabyte. Until then it only runs in short turns, so that
# it can't finish while this script waits for a core.
judge_during() {
  cp original trace
  touch -t 202001010000 trace
  $1 --quiet --model strict --until 1000000000 > out 2>&1 &
  judge=$!
  while kill -STOP $judge && [ "$(bytes_read)" -lt 1000000 ]; do
    kill -CONT $judge
    sleep 0.005
  done
  $2
  kill -CONT $judge
  code=0
  wait $judge || code=$?
}

expect() {
  case "$code $(cat out)" in
    $1) ;;
    *) echo "$way: expected $1, but got $code $(cat out)"; exit 1 ;;
  esac
}

for way in named redirected writable partly_read; do
  for change in grow overwrite; do
    judge_during $way $change
    expect '2 memjudge: "*": the file changed while it was being judged'
  done

  for move in rename replace; do
    judge_during $way $move
    expect '0 valid up to line *'
  done
done

# The ordering can't fit in a pipe, so this change comes after the verdict and before the end.
way='after the verdict'
cp original trace
{ code=0; "$PROGRAM" --model strict trace 2> out || code=$?; echo $code > code; } \
  | { read -r _; grow; cat > /dev/null; }
code=$(cat code)
expect '3 memjudge: *changed*'
