Whoever makes the last move loses. A move can:
  take a whole heap of 1 or 3
  take 3 from a heap, and leave the rest as one heap
  take 2 from a heap, and split the rest into two heaps

Finished: 6 classes.
The table agrees with direct solving for all 2,225 positions
with no heap above 5 and at most 24 counters in all. Nothing is claimed beyond these limits.
Companions tested: 60, being every collection of up to 8 counters.

Classes, with the outcome for the player to move and the smallest example:
  class  outcome  example
  A      win      nothing
  B      loss     1
  C      win      4
  D      win      4+1
  E      loss     4+4
  F      win      4+4+1

To find a position's class, look up the class of each heap:
  heap   1  2  3  4  5
  class  B  A  B  C  C

Then combine those classes, two at a time and in any order:
  *  A  B  C  D  E  F
  A  A  B  C  D  E  F
  B  B  A  D  C  F  E
  C  C  D  E  F  C  D
  D  D  C  F  E  D  C
  E  E  F  C  D  E  F
  F  F  E  D  C  F  E

Any two classes differ beside one of these companions:
  beside  nothing  1     4     4+4
  A       win      loss  win   loss
  B       loss     win   win   win
  C       win      win   loss  win
  D       win      win   win   win
  E       loss     win   win   loss
  F       win      loss  win   win
