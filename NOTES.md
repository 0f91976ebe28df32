# Notes

## Open questions about the spec
- **Does the last counter lose, or the last move?** SPEC.md says both, and they differ when counters
  are left that no move can take. The last move loses here, as in the title and in the literature, so
  a player who can't move has won.
- **How are collections bounded?** By the largest heap and by the counters in all. No move leads out
  of those limits, whereas a split would lead out of a limit on the number of heaps.

## Rules that must always hold
1. The table never tells me that I win a position within its limits when I lose it, or the reverse.
2. The table says what its limits are, and claims nothing beyond them.
3. For any two classes I'm given a companion that makes one a win and the other a loss.
4. I'm never shown an inconsistent table as finished: I get the same class in whatever order I
   combine my heaps.
5. The game that's solved is the one that I gave, with all of its moves and no others.
6. Two signatures count as equal only if every bit agrees, and they're compared by whole words.
