# Notes

## Open questions about the spec
- **Does the last counter lose, or the last move?** SPEC.md says both, and they differ when counters
  are left that no move can take. The last move loses here, as in the title and in the literature, so
  a player who can't move has won.
- **How are collections bounded?** By the largest heap and by the counters in all. No move leads out
  of those limits, whereas a split would lead out of a limit on the number of heaps.
- **How small is a "small" table?** There's no cap. The search stops at the first table that passes
  its checks, and a few games give thousands of classes: `4.375 --counters 160` prints 50 MB.
- **Does "Not finished" have to mean that there's no table?** Here it only means that the search ran
  out of room. `0.3... --heap 2 --counters 9` gives up, though Nim's six classes pass every check
  within those limits. Going on would mean testing some collections beside fewer companions.
- **Should a run that won't fit in memory be refused?** Only the positions are limited, since most
  games need very little for them. A wild game with large heaps can take more than 15 GB, without
  warning.
- **Does each position need a bit of its own?** SPEC.md has collections ranked and solved into a bit
  array. They are, but positions that are the same game share a bit, and equal blocks of bits are
  stored once. Both are exact, so "direct solving" is taken to allow them.

## Rules that must always hold
1. The table never tells me that I win a position within its limits when I lose it, or the reverse.
2. The table says what its limits are, and claims nothing beyond them.
3. For any two classes I'm given a companion that makes one a win and the other a loss.
4. I'm never shown an inconsistent table as finished: I get the same class in whatever order I
   combine my heaps.
5. The game that's solved is the one that I gave, with all of its moves and no others.
6. Two signatures count as equal only if every bit agrees, and they're compared by whole words.

## Other rules that a user would notice
- The companions are all collections of up to some number of counters, with no heap above `--heap`.
  That number starts at 0, and goes up by one until a table passes its checks.
- The search gives up as soon as a collection that it has to test doesn't fit within `--counters`
  beside every companion. It then prints why, and no part of a table.
- The mistake that it then prints is the last draft's first in dictionary order, largest heaps first,
  unless that draft repeats the mistake of the one before it.
- If a table agrees with the solver but not with the rules, which takes a bug, the command panics.
  It doesn't search on, or report that as "Not finished".
- Classes are named A, B and so on, in the order of their examples. An example is the member with the
  fewest counters, and in a tie the one with the smaller largest heap.
- The companions that are printed are a few of those tested, enough to tell all the classes apart.
- Without `--counters`, the limit is the most, up to 120, that gives at most 50 million positions. If
  that's below `--heap`, the command asks for `--counters`.
- `--heap` can't be above `--counters`, which can't be above 65,535. Limits that hold more than 2^36
  positions are refused, so no `--heap` above 132 can be solved.
- A code, `--take` and `--split` add up. `--unequal` applies to every split, and needs one.
- The rules are put in words only as far as they matter for heaps within `--heap`.
- More than three equal heaps are written as in `5(x4)`.
- A grid that's wider than 100 columns is printed in several parts.
