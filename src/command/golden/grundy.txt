Whoever makes the last move loses. A move can:
  split a heap into two unequal heaps

Finished: 6 classes.
The table agrees with direct solving for all 8,547 positions
with no heap above 6 and at most 30 counters in all. Nothing is claimed beyond these limits.
Companions tested: 125, being every collection of up to 10 counters.

Classes, with the outcome for the player to move and the smallest example:
  class  outcome  example
  A      win      nothing
  B      loss     3
  C      win      5
  D      win      5+3
  E      loss     5+5
  F      win      5+5+3

To find a position's class, look up the class of each heap:
  heap   1  2  3  4  5  6
  class  A  A  B  A  C  B

Then combine those classes, two at a time and in any order:
  *  A  B  C  D  E  F
  A  A  B  C  D  E  F
  B  B  A  D  C  F  E
  C  C  D  E  F  C  D
  D  D  C  F  E  D  C
  E  E  F  C  D  E  F
  F  F  E  D  C  F  E

Any two classes differ beside one of these companions:
  beside  nothing  3     5     5+5
  A       win      loss  win   loss
  B       loss     win   win   win
  C       win      win   loss  win
  D       win      win   win   win
  E       loss     win   win   loss
  F       win      loss  win   win
