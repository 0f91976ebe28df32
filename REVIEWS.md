# Reviews

## 2027-01-09, at 5590c1f: no bug found

### What was tried
- **6,500 generated games against a separate brute force,** given by codes, `--take`, `--split` and
  `--unequal`, with heaps of up to 36. About 1,900 ended "Not finished". Winners, winning moves,
  smallest companions and lists of losses all agreed, order included. So did the grids, read back from
  the output. Where the limits were too large for the brute force, only smaller positions were compared.
- **16 large unfinished runs,** whose answers have no audit, such as `4.37120 --heap 45 --counters 105`
  and `0.77 --heap 132 --counters 132`. About 2,000 positions, most at the edge of the limits, agreed
  with the answers for all of their moves, and 8,000 small ones agreed with the brute force.
- **About 260,000 runs in search of a panic or a stall.** They include every octal game with heaps of
  up to 3, 4 and 5 at the most counters allowed. None panicked. With the default `--counters`, only
  one random game in 120,000 took over 3 s. Sixteen runs at large limits were stopped, at 25 s, 60 s
  or 4 GB. Four of those were run again, and each ended in about a minute.
- **Whether a default table changes with more counters.** For the codes 0.000 to 0.777 with heaps of
  up to 7 and 15, all 875 finished tables kept their number of classes at 200 and 110 counters.
- **About 60 odd command lines:** empty, signed and huge numbers, broken codes and positions, and
  repeated options. Each was read sensibly or refused with exit code 2.

### For the owner to decide
None of these breaks SPEC.md, README.md or NOTES.md.

1. **Should a huge table be printed without warning?** NOTES.md says that there's no cap. Plain
   `4.3270262` prints 80 MB and takes 600 MB of memory. `4.32702610 --heap 8 --counters 200` prints
   425 MB and takes 3.3 GB. `4.3230152001 --heap 10 --counters 200` has 13,198 classes, so its grids
   would take about 10 GB (not run). Nothing is printed until the end, so a student whose machine runs
   out of memory doesn't even learn the number of classes.
2. **Should a long run be announced?** README.md's very wild game isn't the worst.
   `4.325... --heap 25 --counters 107` took 65 s and 1.7 GB, where that game, with about as many
   positions, took 12 s here. Nearly all of the time is solving.
3. **Should advice stop at what can be done?** `0.77 --position 100+100` is told to raise `--counters`
   to 200, which is then refused as over 2^36 positions. `0.77 --heap 132 --losses 6` is told 792, with
   the same end. `0.31011 --heap 5 --counters 989` suggests a larger `--counters`, but 990 is refused.
4. **Should `--losses` raise the default `--counters` by itself?** `0.77 --heap 14 --losses 6` is
   refused until the student adds `--counters 84`. This bears on the open question in NOTES.md.
