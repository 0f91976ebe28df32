#!/bin/sh
# Tries the built program, $PROGRAM, from an empty folder.
set -e

"$PROGRAM" 0.77 > out
grep -q 'take 1 or 2 from a heap, and split the rest into two heaps' out
