# Notes

## Open questions about the spec
There are none.

## Rules that must always hold
1. The game that's solved is the one that I gave, with all of its moves and no others.
2. I'm told the true winner of every position within the limits, whether by the table or by an answer.
3. The table says what its limits are, and no claim or answer rests on a position beyond them.
4. For any two classes I'm given a companion, and any companion that I'm given really makes one a win
   and the other a loss.
5. I'm never shown an inconsistent table as finished: I get the same class in whatever order I
   combine my heaps.
6. Two signatures count as equal only if every bit agrees, and they're compared by whole words.
7. The moves listed for my position are exactly the legal ones that leave my opponent a loss.
8. A list of losses has exactly the losses that its heading covers, and has each of them once.
9. If I'm told what to raise or lower the limits to, the same command with those numbers is accepted.
   I'm only told that no limits can hold my question when that's so.

## Other rules that a user would notice
### The game
- The last move loses, even if counters are left that no move can take.
- A code, `--take` and `--split` add up. `--unequal` applies to every split, and needs one.
- The rules are put in words only as far as they matter for heaps within `--heap`.

### The command line
- `--counters` can't be above 65,535. A heap above 132, by any option, is refused with a message that
  gives 132.
- If `--heap` is above the default for `--counters`, the command asks for `--counters`.
- The count in `5x4` is 1 or more. A position in any other form than README.md's is refused, and the
  message names its option.
- A second `--heap` or `--losses` replaces the first.
- Advice keeps the largest heap if it can, and otherwise lowers `--heap` to the largest in the positions.
  With `--losses` it never does, even for a position's sake. So `--position 2x1000 --losses 1` is told
  that no limits can hold it, though `--heap 2 --counters 2000` is accepted, with a shorter list.
- If `--counters` has to change, up or down, the advice is the fewest that hold the question and the heap.
- If the question is within the limits, but they hold too many positions, no number is advised.

### The search
- Positions that are the same game share a bit, and that counts as direct solving.
- There's no cap on a table's size, and no run is refused for the memory that it would take.
- The companions are all collections of up to some number of counters, with no heap above `--heap`.
  That number starts at 0, and goes up by one until a table passes its checks. Only a few of them are
  printed, which are enough to tell all the classes apart.
- The search gives up as soon as a collection that it has to test doesn't fit within `--counters`
  beside every companion. It then prints why, and no part of a table.
- The mistake that it then prints is the last draft's first in dictionary order, largest heaps first,
  unless that draft repeats the mistake of the one before it.

### The output
- The smallest collection is the one with the fewest counters, then the smaller largest heap, then the
  smaller next heap, and so on. That picks each class's example, and the order of the names A, B and so
  on. It also picks the companion for `--versus`, which needn't be one that the grid would list.
- A comparison names the `--position` first, whichever wins.
- Winning moves on larger heaps come first, and then those that leave the larger parts: `8`, `7+1`,
  `7`, `6+2`, `nothing`.
- More than three equal heaps are written as in `5(x4)`.
- A grid that's wider than 100 columns is printed in several parts.
- A finished run is written in several pieces, so a reader that leaves early, as `head` does, can make
  even a short one exit with 3.
