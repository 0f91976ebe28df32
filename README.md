# misere

The XOR trick solves heap games in which the last move wins. When the last move loses, you need a
multiplication table instead, called a misère quotient. Give this command a game's rules. It solves
every position within some limits, groups the collections of heaps that behave alike beside every
companion that it tests, and prints the table.

    stet build
    tmp/main --take 1- --heap 3 --counters 20     # Nim
    tmp/main --take 1,2 --split 1,2 --heap 12     # Kayles, which is also the octal code 0.77
    tmp/main --split 0 --unequal --heap 12        # Grundy's game
    tmp/main 0.77 --heap 27 --counters 88         # all 40 classes of Kayles, in about 20 s

| Argument | Meaning |
|-|-|
| `--take LIST` | A move may take this many counters from a heap. In `1,3-5,8-`, the last is 8 or more. |
| `--split LIST` | A move may take this many, even 0, and split the rest into two heaps. |
| `--unequal` | Those two heaps must differ in size. |
| `CODE` | The rules as an octal code, such as `0.123` or `4.7`. In `0.3...`, the last digit repeats. |
| `--heap N` | The largest heap, which is 7 by default. |
| `--counters N` | The most counters in a position. By default, as many as take a second or two. |

It exits with 0 for a finished table, 1 if it found none within the limits, 2 for a bad command line
and 3 if output was lost.

## Reading the output
The first example prints this, after the rules:

    Finished: 6 classes.
    The table agrees with direct solving for all 358 positions
    with no heap above 3 and at most 20 counters in all. Nothing is claimed beyond these limits.
    Companions tested: 11, being every collection of up to 4 counters.

    Classes, with the outcome for the player to move and the smallest example:
      class  outcome  example
      A      win      nothing
      B      loss     1
      C      win      2
      D      win      2+1
      E      loss     2+2
      F      win      2+2+1

    To find a position's class, look up the class of each heap:
      heap   1  2  3
      class  B  C  D

    Then combine those classes, two at a time and in any order:
      *  A  B  C  D  E  F
      A  A  B  C  D  E  F
      B  B  A  D  C  F  E
      C  C  D  E  F  C  D
      D  D  C  F  E  D  C
      E  E  F  C  D  E  F
      F  F  E  D  C  F  E

    Any two classes differ beside one of these companions:
      beside  nothing  1     2     2+2
      A       win      loss  win   loss
      B       loss     win   win   win
      C       win      win   loss  win
      D       win      win   win   win
      E       loss     win   win   loss
      F       win      loss  win   win

Heaps of 3, 2 and 1 are D, C and B. D with C is F, and F with B is E, so that position is a loss for
the player to move. C and D are both wins, but they're different classes, because a heap of 2 beside
them makes C a loss and leaves D a win.

"Finished" is only about the stated limits. With more counters, a class may turn out to be two.

## What's proved
- The moves listed for a heap are exactly those that the rules allow. Reading the rules from the
  command line is only tested.
- Two signatures compare as equal, by whole words, exactly when all of their bits are equal. Reading
  and writing 64 bits at a time gives the same as doing it bit by bit.
- The addition that settles the heaps of 1 for 64 positions at once gives the same as doing them in
  turn.

## What's checked on every run
It's proved that no table becomes a finished one without passing these checks.
- It's consistent: class A changes nothing, and neither order nor grouping affects a product.
- Any two of its classes differ beside one of the listed companions.
- It agrees with direct solving on every position within the limits, and so does each class's example
  beside each listed companion.

The first two checks are proved to test just that. The third is only tested.

## What's only tested
The ranking, the rest of the solver, finding the classes, and the printing. They're compared with
plain recursion on generated games, with Bouton's rule for Nim, and with the published sizes of the
quotients of Nim, Kayles, Dawson's Kayles and 0.123.

## Size and speed
A position takes one bit. Solving 50 million takes a second or two, and the most that's allowed, 2^36,
takes 8 GiB. That is about 45 s with heaps of up to 3, and far longer with large ones. A game with
thousands of classes spends longer on grouping them than on solving.

| File in src/ | What it has |
|-|-|
| rules.stet, collection.stet | The moves of a game, and a collection of heaps |
| ranking.stet, bit_array.stet | A number for each position, and a bit for each number |
| solver.stet | Direct solving, 64 positions at a time |
| refine.stet, quotient.stet | Signatures, grouping, and the table |
| check.stet | The checks that make a table a finished one |
| report.stet, main.stet | The output and the command line |
