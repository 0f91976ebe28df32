# Notes

## Open questions about the spec
- **May `--heap` be lowered for a position that's asked beside a list?** The ticket says that a list's
  largest heap is never lowered, and we take that to hold here too. So `--position 2x1000 --losses 1`
  is told that no limits can hold it, though `--heap 2 --counters 2000` is accepted, with a shorter list.

## Rules that must always hold
1. The table never tells me that I win a position within its limits when I lose it, or the reverse.
2. The table says what its limits are, and claims nothing beyond them.
3. For any two classes I'm given a companion that makes one a win and the other a loss.
4. I'm never shown an inconsistent table as finished: I get the same class in whatever order I
   combine my heaps.
5. The game that's solved is the one that I gave, with all of its moves and no others.
6. Two signatures count as equal only if every bit agrees, and they're compared by whole words.
7. I'm told the true winner of my position, and the moves listed are exactly the legal ones that
   leave my opponent a loss.
8. A companion that I'm given really makes one a win and the other a loss.
9. No answer rests on a position outside the stated limits.
10. Each position in a list of losses is truly a loss for the player to move, and is listed once.
11. No loss that the list's heading covers is missing.
12. If I'm told what to raise or lower the limits to, the same command with those numbers is accepted.
13. I'm only told that no limits can hold my question when that's so.

## Other rules that a user would notice
- The last move loses, even if counters are left that no move can take. A player who can't move has
  won.
- Collections are bounded by the largest heap and by the counters in all, so no move leads out of
  the limits.
- Positions that are the same game share a bit, and equal blocks of bits are stored once. That counts
  as direct solving.
- There's no cap on a table's size, and no run is refused for the memory that it would take.
- The companions are all collections of up to some number of counters, with no heap above `--heap`.
  That number starts at 0, and goes up by one until a table passes its checks.
- The search gives up as soon as a collection that it has to test doesn't fit within `--counters`
  beside every companion. It then prints why, and no part of a table, though there may be one.
- The mistake that it then prints is the last draft's first in dictionary order, largest heaps first,
  unless that draft repeats the mistake of the one before it.
- If a table agrees with the solver but not with the rules, which takes a bug, the command panics.
  It doesn't search on, or report that as "Not finished".
- Classes are named A, B and so on, in the order of their examples. An example is the member with the
  fewest counters, then the smaller largest heap, then the smaller next heap, and so on.
- The companions that are printed are a few of those tested, enough to tell all the classes apart.
- Without `--counters`, the limit is the most, up to 120, that gives at most 50 million positions. If
  that's below `--heap`, the command asks for `--counters`.
- `--heap` can't be above `--counters`, which can't be above 65,535. Limits that hold more than 2^36
  positions are refused. A heap above 132, by any option, is refused with a message that gives 132.
- A code, `--take` and `--split` add up. `--unequal` applies to every split, and needs one.
- The rules are put in words only as far as they matter for heaps within `--heap`.
- More than three equal heaps are written as in `5(x4)`.
- A grid that's wider than 100 columns is printed in several parts.
- The count in `5x4` is 1 or more. A position in any other form than README.md's is refused, and the
  message names its option.
- Winning moves on larger heaps come first, and then those that leave the larger parts: `8`, `7+1`,
  `7`, `6+2`, `nothing`.
- The smallest companion is chosen as an example is. It needn't be one that the grid would list.
  The `--position` is named first, whichever wins.
- A second `--versus` is a bad command line. A second `--heap` or `--losses` replaces the first.
- `--losses` changes neither limit's default. Its largest heap is that of the limits, which a
  `--position` or a `--versus` can set.
- Advice keeps the largest heap if it can. Otherwise it lowers `--heap` to the largest in the positions.
  If `--counters` has to change, up or down, the advice is the fewest that hold the question and the heap.
- If the question is within the limits, but they hold too many positions, no number is advised.
- A finished run is written in several pieces, so a reader that leaves early, as `head` does, can make
  even a short one exit with 3.
