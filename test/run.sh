#!/bin/sh
# Tries the built program, $PROGRAM, on published quotients of real size and on each exit code.
set -e

# Takes the exit code, a line's start that must be in the output, and the program's arguments.
expect() {
  expected_code=$1
  expected_text=$2
  shift 2
  code=0
  "$PROGRAM" "$@" > out 2>&1 || code=$?
  if [ "$code" != "$expected_code" ] || ! grep -q "^$expected_text" out; then
    echo "$*: expected exit code $expected_code and '$expected_text', but got $code:"
    head -n 20 out
    exit 1
  fi
}

# The whole quotient of Kayles. Its heaps that lose are 1, 4, 9, 12 and 20.
expect 0 'Finished: 40 classes' 0.77 --heap 27 --counters 88
losing_heaps=$(awk '
  $2 == "loss" && NF == 3 { loses[$1] = 1 }
  $1 == "class" && $2 != "outcome" { for (i = 2; i <= NF; i++) if (++heap && loses[$i]) printf "%d ", heap }
' out)
[ "$losing_heaps" = '1 4 9 12 20 ' ] || { echo "Kayles loses at $losing_heaps"; exit 1; }

expect 0 'Finished: 24 classes' 0.07 --heap 24             # Dawson's Kayles
expect 0 'Finished: 34 classes' 0.3... --heap 16           # Nim
expect 0 'Finished: 6 classes' 0.3... --heap 2 --counters 65535  # the most counters
expect 1 'Not finished' 0.31011                            # a game with no finite quotient
expect 2 'misere: these limits hold over' 0.77 --heap 65535 --counters 65535

if [ -w /dev/full ]; then
  code=0
  "$PROGRAM" 0.77 --heap 2 > /dev/full 2> out || code=$?
  [ "$code" = 3 ] || { echo "lost output gave exit code $code"; exit 1; }
fi
