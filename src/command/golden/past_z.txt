Whoever makes the last move loses. A move can:
  take a whole heap of 1 or 3
  take 1 to 3 from a heap, and leave the rest as one heap
  split a heap into two heaps

Finished: 28 classes.
The table agrees with direct solving for all 515 positions
with no heap above 4 and at most 18 counters in all. Nothing is claimed beyond these limits.
Companions tested: 38, being every collection of up to 7 counters.

Classes, with the outcome for the player to move and the smallest example:
  class  outcome  example
  A      win      nothing
  B      loss     1
  C      win      2
  D      win      2+1
  E      win      3
  F      loss     2+2
  G      win      3+1
  H      win      4
  I      win      2+2+1
  J      win      3+2
  K      loss     4+1
  L      win      2+2+2
  M      win      3+2+1
  N      loss     3+3
  O      win      4+2
  P      win      2+2+2+1
  Q      win      3+2+2
  R      win      3+3+1
  S      win      4+2+1
  T      win      4+3
  U      win      3+2+2+1
  V      win      4+3+1
  W      win      3+2+2+2
  X      loss     4+3+2
  Y      win      3+2+2+2+1
  Z      win      4+3+2+1
  AA     win      4+3+3
  AB     win      4+3+3+1

To find a position's class, look up the class of each heap:
  heap   1  2  3  4
  class  B  C  E  H

Then combine those classes, two at a time and in any order:
  *   A   B   C  D  E   F  G   H   I  J  K   L  M  N   O  P  Q  R   S  T   U  V   W  X  Y  Z  AA  AB
  A   A   B   C  D  E   F  G   H   I  J  K   L  M  N   O  P  Q  R   S  T   U  V   W  X  Y  Z  AA  AB
  B   B   A   D  C  G   I  E   K   F  M  H   P  J  R   S  L  U  N   O  V   Q  T   Y  Z  W  X  AB  AA
  C   C   D   F  I  J   L  M   O   P  Q  S   F  U  C   P  I  W  D   L  X   Y  Z   Q  Y  U  W  O   S
  D   D   C   I  F  M   P  J   S   L  U  O   I  Q  D   L  F  Y  C   P  Z   W  X   U  W  Q  Y  S   O
  E   E   G   J  M  N   Q  R   T   U  C  V   W  D  E   X  Y  F  G   Z  AA  I  AB  L  O  P  S  T   V
  F   F   I   L  P  Q   F  U   P   I  W  L   L  Y  F   I  P  Q  I   F  Y   U  W   W  U  Y  Q  P   L
  G   G   E   M  J  R   U  N   V   Q  D  T   Y  C  G   Z  W  I  E   X  AB  F  AA  P  S  L  O  V   T
  H   H   K   O  S  T   P  V   A   L  X  B   I  Z  AA  C  F  Y  AB  D  E   W  G   U  J  Q  M  N   R
  I   I   F   P  L  U   I  Q   L   F  Y  P   P  W  I   F  L  U  F   I  W   Q  Y   Y  Q  W  U  L   P
  J   J   M   Q  U  C   W  D   X   Y  F  Z   Q  I  J   Y  U  L  M   W  O   P  S   F  P  I  L  X   Z
  K   K   H   S  O  V   L  T   B   P  Z  A   F  X  AB  D  I  W  AA  C  G   Y  E   Q  M  U  J  R   N
  L   L   P   F  I  W   L  Y   I   P  Q  F   F  U  L   P  I  W  P   L  U   Y  Q   Q  Y  U  W  I   F
  M   M   J   U  Q  D   Y  C   Z   W  I  X   U  F  M   W  Q  P  J   Y  S   L  O   I  L  F  P  Z   X
  N   N   R   C  D  E   F  G   AA  I  J  AB  L  M  N   O  P  Q  R   S  T   U  V   W  X  Y  Z  AA  AB
  O   O   S   P  L  X   I  Z   C   F  Y  D   P  W  O   F  L  U  S   I  J   Q  M   Y  Q  W  U  C   D
  P   P   L   I  F  Y   P  W   F   L  U  I   I  Q  P   L  F  Y  L   P  Q   W  U   U  W  Q  Y  F   I
  Q   Q   U   W  Y  F   Q  I   Y   U  L  W   W  P  Q   U  Y  F  U   Q  P   I  L   L  I  P  F  Y   W
  R   R   N   D  C  G   I  E   AB  F  M  AA  P  J  R   S  L  U  N   O  V   Q  T   Y  Z  W  X  AB  AA
  S   S   O   L  P  Z   F  X   D   I  W  C   L  Y  S   I  P  Q  O   F  M   U  J   W  U  Y  Q  D   C
  T   T   V   X  Z  AA  Y  AB  E   W  O  G   U  S  T   J  Q  P  V   M  N   L  R   I  C  F  D  E   G
  U   U   Q   Y  W  I   U  F   W   Q  P  Y   Y  L  U   Q  W  I  Q   U  L   F  P   P  F  L  I  W   Y
  V   V   T   Z  X  AB  W  AA  G   Y  S  E   Q  O  V   M  U  L  T   J  R   P  N   F  D  I  C  G   E
  W   W   Y   Q  U  L   W  P   U   Y  F  Q   Q  I  W   Y  U  L  Y   W  I   P  F   F  P  I  L  U   Q
  X   X   Z   Y  W  O   U  S   J   Q  P  M   Y  L  X   Q  W  I  Z   U  C   F  D   P  F  L  I  J   M
  Y   Y   W   U  Q  P   Y  L   Q   W  I  U   U  F  Y   W  Q  P  W   Y  F   L  I   I  L  F  P  Q   U
  Z   Z   X   W  Y  S   Q  O   M   U  L  J   W  P  Z   U  Y  F  X   Q  D   I  C   L  I  P  F  M   J
  AA  AA  AB  O  S  T   P  V   N   L  X  R   I  Z  AA  C  F  Y  AB  D  E   W  G   U  J  Q  M  N   R
  AB  AB  AA  S  O  V   L  T   R   P  Z  N   F  X  AB  D  I  W  AA  C  G   Y  E   Q  M  U  J  R   N

Any two classes differ beside one of these companions:
  beside  nothing  1     2     2+1   3     2+2   3+1   4     2+2+1  3+2   4+1   2+2+2  4+2   2+2+2+1
  A       win      loss  win   win   win   loss  win   win   win    win   loss  win    win   win
  B       loss     win   win   win   win   win   win   loss  loss   win   win   win    win   win
  C       win      win   loss  win   win   win   win   win   win    win   win   loss   win   win
  D       win      win   win   loss  win   win   win   win   win    win   win   win    win   loss
  E       win      win   win   win   loss  win   win   win   win    win   win   win    loss  win
  F       loss     win   win   win   win   loss  win   win   win    win   win   win    win   win
  G       win      win   win   win   win   win   loss  win   win    win   win   win    win   win
  H       win      loss  win   win   win   win   win   win   win    loss  loss  win    win   loss
  I       win      loss  win   win   win   win   win   win   loss   win   win   win    loss  win
  J       win      win   win   win   win   win   win   loss  win    loss  win   win    win   win
  K       loss     win   win   win   win   win   win   loss  win    win   win   loss   win   win
  L       win      win   loss  win   win   win   win   win   win    win   loss  loss   win   win
  M       win      win   win   win   win   win   win   win   win    win   loss  win    win   win
  N       loss     win   win   win   win   loss  win   win   win    win   win   win    win   win
  O       win      win   win   win   loss  win   win   win   loss   win   win   win    loss  win
  P       win      win   win   loss  win   win   win   loss  win    win   win   win    win   loss
  Q       win      win   win   win   loss  win   win   win   win    win   win   win    win   win
  R       win      loss  win   win   win   win   win   win   loss   win   win   win    win   win
  S       win      win   win   win   win   loss  loss  win   win    win   win   win    win   win
  T       win      win   loss  win   win   win   win   win   win    win   win   win    win   win
  U       win      win   win   win   win   win   loss  win   win    win   win   win    win   win
  V       win      win   win   loss  win   win   win   win   win    win   win   win    win   win
  W       win      win   win   win   win   win   win   win   win    loss  win   win    win   win
  X       loss     win   win   win   win   win   win   win   win    win   win   win    win   win
  Y       win      win   win   win   win   win   win   win   win    win   win   win    win   win
  Z       win      loss  win   win   win   win   win   win   win    win   win   win    win   win
  AA      win      win   win   win   win   win   win   loss  win    loss  win   win    win   loss
  AB      win      win   win   win   win   win   win   win   win    win   loss  loss   win   win

  beside  4+2+1
  A       win
  B       win
  C       win
  D       win
  E       win
  F       loss
  G       loss
  H       win
  I       win
  J       win
  K       win
  L       win
  M       win
  N       win
  O       win
  P       win
  Q       win
  R       win
  S       loss
  T       win
  U       win
  V       win
  W       win
  X       win
  Y       win
  Z       win
  AA      win
  AB      win
