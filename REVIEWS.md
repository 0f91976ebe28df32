# Reviews

## 2027-01-09, at 5590c1f: no bug found

### What was tried
- **6,500 generated games against a separate brute force,** given by codes, `--take`, `--split` and
  `--unequal`, with heaps of up to 36. About 1,900 ended "Not finished". Winners, winning moves,
  smallest companions and lists of losses all agreed, order included. So did the grids, read back from
  the output. Where the limits were too large for the brute force, only smaller positions were compared.
- **16 large unfinished runs,** whose answers have no audit, such as `4.37120 --heap 45 --counters 105`
  and `0.77 --heap 132 --counters 132`. About 2,000 positions, most at the edge of the limits, agreed
  with the answers for all of their moves, and 8,000 small ones agreed with the brute force.
- **About 260,000 runs in search of a panic or a stall.** They include every octal game with heaps of
  up to 3, 4 and 5 at the most counters allowed. None panicked. With the default `--counters`, only
  one random game in 120,000 took over 3 s. Sixteen runs at large limits were stopped, at 25 s, 60 s
  or 4 GB. Four of those were run again, and each ended in about a minute.
- **Whether a default table changes with more counters.** For the codes 0.000 to 0.777 with heaps of
  up to 7 and 15, all 875 finished tables kept their number of classes at 200 and 110 counters.
- **About 60 odd command lines:** empty, signed and huge numbers, broken codes and positions, and
  repeated options. Each was read sensibly or refused with exit code 2.

### For the owner to decide
None of these breaks SPEC.md, README.md or NOTES.md.

1. **Should a huge table be printed without warning?** NOTES.md says that there's no cap. Plain
   `4.3270262` prints 80 MB and takes 600 MB of memory. `4.32702610 --heap 8 --counters 200` prints
   425 MB and takes 3.3 GB. `4.3230152001 --heap 10 --counters 200` has 13,198 classes, so its grids
   would take about 10 GB (not run). Nothing is printed until the end, so a student whose machine runs
   out of memory doesn't even learn the number of classes.
2. **Should a long run be announced?** README.md's very wild game isn't the worst.
   `4.325... --heap 25 --counters 107` took 65 s and 1.7 GB, where that game, with about as many
   positions, took 12 s here. Nearly all of the time is solving.
3. **Should advice stop at what can be done?** `0.77 --position 100+100` is told to raise `--counters`
   to 200, which is then refused as over 2^36 positions. `0.77 --heap 132 --losses 6` is told 792, with
   the same end. `0.31011 --heap 5 --counters 989` suggests a larger `--counters`, but 990 is refused.
4. **Should `--losses` raise the default `--counters` by itself?** `0.77 --heap 14 --losses 6` is
   refused until the student adds `--counters 84`. This bears on the open question in NOTES.md.

## 2027-01-09, at 07a1a64: one small bug, and no wrong answer about a game

### Bug
1. **Lost help exits with 101, not 3.**
   - Input: `tmp/main --help > /dev/full`, which stands for a full disk. `tmp/main -h >&-` does the same.
   - Right answer: exit code 3. README.md gives "3 if output was lost", and gives 101 only for a failed
     audit. `tmp/main 0.77 > /dev/full` does exit with 3.
   - What it did: it printed "The program couldn't write its standard output." and exited with 101.

### What was tried
This review looked where the one above didn't.
- **20 large unfinished runs against a separate solver that solves every position,** from 18 million
  to 1.3 billion each, with heaps of up to 64. In at least eight, the program's solver starts again to
  save memory. The winners and winning moves of 40,000 positions, many at the edge of the limits, all
  agreed, and so did each run's longest list of losses. A 21st was dropped, as the separate solver was
  too slow.
- **The words around the answers, in 34,000 generated games.** The rules, read back from their wording,
  gave exactly the game's moves. The counts of positions and companions were right, and so were the
  sums in "Not finished", and the true outcomes of 12,000 positions that a draft "was wrong about".
- **45,000 runs with heaps of 6 to 70 and large limits,** up to the most counters for heaps of 6 to 12.
  None panicked. Ten were stopped at 20 s or 4 GB, and seven of those were run again. Each ended,
  within README.md's 5 minutes and 12 GB. The worst was `4.32510 --heap 12 --counters 185`, at 155 s
  and 11 GB.
- **Whether a default table holds with about a billion positions,** for codes of three digits, or four
  with heaps of up to 7. All 9,694 with heaps of up to 7, 12 or 20 kept their number of classes. Of 982
  with heaps of up to 25 or 30, 13 became "Not finished" (see 2 below).
- **About 35 more command lines:** shortened options, `--` and `=`, bytes that aren't UTF-8, other ways
  to write numbers, a bad option that's then replaced, and full or closed output and error streams.

### For the owner to decide
None of these breaks SPEC.md, README.md or NOTES.md.

1. **Should "Not finished" say that its number is only the next step?** `0.77 --heap 27` has 74 counters,
   and says that the next draft "takes 75 in all". With 75 it says 76, and with 80 it says 81, and so
   on until Kayles finishes at 88. A student who follows the number makes 14 more runs, or decides that
   there's no table.
2. **Should a default table warn when it holds only two of its largest heaps?** `0.206 --heap 30` is
   finished at 73 counters. Its grids make 26+26+26 a win, but that's a loss, as `--counters 78` shows.
   `0.115 --heap 25` is wrong about 25+25+25+1 in the same way. The limits are printed, and `--position`
   refuses these, but a student who uses the grids has to add up the counters to notice.
3. **Should a refusal name a `--heap` that wasn't given?** `0.77 --counters 5 --position 2+2` is told
   "--heap is above --counters". The position fits, and the message doesn't say that the default is 7.
