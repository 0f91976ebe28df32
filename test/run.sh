#!/bin/sh
# Tries the built program, $PROGRAM, on published quotients of real size and on each exit code.
set -e

# Takes the exit code, a line's start that must be in the output, and the program's arguments.
expect() {
  expected_code=$1
  expected_text=$2
  shift 2
  code=0
  "$PROGRAM" "$@" > out 2>&1 || code=$?
  if [ "$code" != "$expected_code" ] || ! grep -q "^$expected_text" out; then
    echo "$*: expected exit code $expected_code and '$expected_text', but got $code:"
    head -n 20 out
    exit 1
  fi
}

# Takes the arguments, and reads all that an unfinished run should print from standard input.
expect_unfinished() {
  expect 1 'Not finished' "$@" < /dev/null
  diff - out || { echo "$*: the output is wrong"; exit 1; }
}

# Puts the two lines that end "Not finished" as the first version worded them, so that its checksums
# still cover every line.
in_first_wording() {
  sed -e '/^A table may take many more counters than that, and some games have no finite table\.$/d' \
    -e 's/^Try a larger --counters or a smaller --heap\.$/& Some games have no finite table./'
}

# Takes a checksum, and the arguments. Each is of what the first version printed, which solved every
# position by itself and kept every signature.
expect_sum() {
  expected_sum=$1
  shift
  sum=$("$PROGRAM" "$@" | in_first_wording | cksum)
  [ "$sum" = "$expected_sum" ] || { echo "$*: the output has changed"; exit 1; }
}

# The whole quotient of Kayles. Its heaps that lose are 1, 4, 9, 12 and 20.
expect 0 'Finished: 40 classes' 0.77 --heap 27 --counters 88
losing_heaps=$(awk '
  $2 == "loss" && NF == 3 { loses[$1] = 1 }
  $1 == "class" && $2 != "outcome" { for (i = 2; i <= NF; i++) if (++heap && loses[$i]) printf "%d ", heap }
' out)
[ "$losing_heaps" = '1 4 9 12 20 ' ] || { echo "Kayles loses at $losing_heaps"; exit 1; }

expect 0 'Finished: 24 classes' 0.07 --heap 24             # Dawson's Kayles
expect 0 'Finished: 34 classes' 0.3... --heap 16           # Nim
expect 0 'Finished: 6 classes' 0.3... --heap 2 --counters 65535  # the most counters
expect 1 'Not finished' 0.31011                            # a game with no finite quotient
expect 2 'misere: these limits hold over' 0.77 --heap 132 --counters 65535
expect 2 'misere: --heap must be 1 to 132' 0.77 --heap 65535 --counters 65535
expect 0 'Finished: 2 classes' 0.3 --heap 132 --counters 132     # the largest heap
expect 0 'Finished: 6 classes' 0.31 --heap 3 --counters 13500    # nearly 2^36 positions

# With heaps of up to 5, the most counters allowed are 989.
expect_unfinished 0.31011 --heap 5 --counters 988 <<'END'
Whoever makes the last move loses. A move can:
  take a whole heap of 1, 2, 4 or 5
  take 1 from a heap, and leave the rest as one heap

Not finished, for positions with no heap above 5 and at most 988 counters in all.
The last draft had 4,716 classes, but it was wrong about 5(x114)+4(x103)+2, which is a loss.
The next has to try 5(x114)+4+1 beside companions of up to 414 counters, which takes 989 in all.
A table may take many more counters than that, and some games have no finite table.
Try a larger --counters or a smaller --heap.
END
expect_unfinished 0.31011 --heap 5 --counters 989 <<'END'
Whoever makes the last move loses. A move can:
  take a whole heap of 1, 2, 4 or 5
  take 1 from a heap, and leave the rest as one heap

Not finished, for positions with no heap above 5 and at most 989 counters in all.
The last draft had 4,716 classes, but it was wrong about 5(x114)+4(x103)+2, which is a loss.
The next has to try 5(x114)+4+2 beside companions of up to 414 counters, which takes 990 in all.
A table may take many more counters than that, and some games have no finite table.
Try a smaller --heap, since this one can't have that many counters.
END

# Positions at the edge of the largest limits.
expect 0 '  Turn 2 into 1, leaving 2(x32766)+1+1.' 0.3... --heap 2 --counters 65535 \
  --position 2x32767+1
expect 0 '  Adding nothing makes 1(x65535) a loss and 2 a win.' 0.3... --heap 2 \
  --counters 65535 --position 1x65535 --versus 2
expect 1 '  Without a table, it is not compared with 1(x110).' 0.71443 --counters 110 \
  --position 33x3+11 --versus 1x110

# If heaps can only be split, one of n counters lasts for n - 1 moves, whatever they are.
expect 0 'Position 132 is a loss' --split 0 --position 132 --counters 132
expect 0 '  Turn 131 into 66+65, leaving 66+65+1.' --split 0 --position 131+1 --counters 132

# The longest lists of losses. The first count is by Bouton's rule, and the others by that parity.
expect 0 'Losses with up to 6 heaps of up to 23: 15,703.' 0.3... --heap 23 --counters 138 --losses 6
expect 0 'Losses with up to 6 heaps of up to 23: 237,237.' --split 0 --heap 23 --counters 138 \
  --losses 6
[ "$(sed '1,/^Losses/d' out | sort -u | wc -l)" -eq 237237 ] || { echo 'a loss is missing'; exit 1; }
expect 0 'Losses with up to 1 heap of up to 132: 66.' --split 0 --heap 132 --counters 132 --losses 1

expect_sum '3918949783 15341' 0.77 --heap 27 --counters 88
expect_sum '2721319010 522' 0.07 --heap 30 --counters 100
expect_sum '522997207 423' --split 0 --unequal --heap 20 --counters 100
expect_sum '460756013 571' 4.361 --heap 12 --counters 105
expect_sum '72010421 2517516' 4.323 --heap 12               # 678 classes
expect_sum '1737821630 535' 0.71443 --heap 33 --counters 110  # so wild that it starts again

# This sum is from the last version that put a whole table in memory before printing it.
expect_sum '3393190805 424587944' 4.32702610 --heap 8 --counters 200  # 7,616 classes

survey=$(for a in 0 1 2 3 4 5 6 7; do
  for b in 0 1 2 3 4 5 6 7; do "$PROGRAM" "0.$a$b" --heap 15 || true; done
done | in_first_wording | cksum)
[ "$survey" = '3606154830 156826' ] || { echo 'the survey has changed'; exit 1; }

for argument in 0.77 --help -h; do
  code=0
  "$PROGRAM" "$argument" >&- 2> out || code=$?
  [ "$code" = 3 ] || { echo "$argument: a closed output gave exit code $code"; exit 1; }
done

if [ -w /dev/full ]; then
  for arguments in '0.77 --heap 2' --help -h; do
    code=0
    "$PROGRAM" $arguments > /dev/full 2> out || code=$?
    [ "$code" = 3 ] || { echo "$arguments: lost output gave exit code $code"; exit 1; }
  done
fi

# The reader leaves in the middle of the grids.
{ "$PROGRAM" 4.323 --heap 12 2> out || echo $? > code; } | head -c 500000 > /dev/null
[ "$(cat code)" = 3 ] || { echo 'output that was lost partway gave the wrong exit code'; exit 1; }
