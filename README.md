# misere

The XOR trick solves heap games in which the last move wins. When the last move loses, you need a
multiplication table instead, called a misère quotient. This command finds that table for a game whose
rules you give it. It solves every position within some limits, and puts two collections of heaps in
one class if they behave alike beside every companion that it tests. A companion is just some more
heaps, added to both. You can also ask who wins a position and how, or for a list of the positions that
lose.

## Finding a table
Build the command, and give it a game. This one is Nim, with no heap above 3 and at most 20 counters.

    stet build
    tmp/main --take 1- --heap 3 --counters 20

It prints this:

    Whoever makes the last move loses. A move can:
      take a whole heap of 1 to 3
      take 1 or 2 from a heap, and leave the rest as one heap

    Finished: 6 classes.
    The table agrees with direct solving for all 358 positions
    with no heap above 3 and at most 20 counters in all. Nothing is claimed beyond these limits.
    Companions tested: 11, being every collection of up to 4 counters.

    Classes, with the outcome for the player to move and the smallest example:
      class  outcome  example
      A      win      nothing
      B      loss     1
      C      win      2
      D      win      2+1
      E      loss     2+2
      F      win      2+2+1

    To find a position's class, look up the class of each heap:
      heap   1  2  3
      class  B  C  D

    Then combine those classes, two at a time and in any order:
      *  A  B  C  D  E  F
      A  A  B  C  D  E  F
      B  B  A  D  C  F  E
      C  C  D  E  F  C  D
      D  D  C  F  E  D  C
      E  E  F  C  D  E  F
      F  F  E  D  C  F  E

    Any two classes differ beside one of these companions:
      beside  nothing  1     2     2+2
      A       win      loss  win   loss
      B       loss     win   win   win
      C       win      win   loss  win
      D       win      win   win   win
      E       loss     win   win   loss
      F       win      loss  win   win

Heaps of 3, 2 and 1 are D, C and B. D with C is F, and F with B is E, so that position is a loss for
the player to move. C and D are both wins, but they're different classes, because a heap of 2 beside
them makes C a loss and leaves D a win.

## What you can trust
- **A finished table is right about every position within its limits.** Each table is checked against
  the game's rules before it's printed. It's proved that one which passes names the true winner, gives
  the same class in whatever order you combine the heaps, and has a companion that tells any two classes
  apart. Nothing is claimed beyond the limits.
- **The answers in a finished run are proved too.** You get the true winner, exactly the winning moves,
  a companion that does what it says, and every loss that a list covers.
- **In a run that's "Not finished", the winners, winning moves and losses are only tested,** against a
  slow and simple solver. So is its account of why it stopped.
- **If a refusal advises new limits, it's proved that they'll be accepted.** The defaults, the count of
  positions and the wording of the advice are only tested.
- **Reading your command line and printing the result are only tested.** So are the order of the moves
  and losses, and that an example or a companion is the smallest. Nothing proves that a run ends, or that
  it finds a table when there is one.

The part for programmers, below, says exactly what's proved and what's only tested.

## Other games and limits
    tmp/main --take 1,2 --split 1,2 --heap 12     # Kayles, which is also the octal code 0.77
    tmp/main --split 0 --unequal --heap 12        # Grundy's game
    tmp/main 0.77 --heap 27 --counters 88         # all 40 classes of Kayles
    tmp/main 0.77 --position 11+7                 # who wins this position of Kayles
    tmp/main 0.77 --losses 2                      # its losses of one or two heaps

| Argument | Meaning |
|-|-|
| `--take LIST` | A move may take this many counters from a heap. In `1,3-5,8-`, the last is 8 or more. |
| `--split LIST` | A move may take this many, even 0, and split the rest into two heaps. |
| `--unequal` | Those two heaps must differ in size. |
| `CODE` | The rules as an octal code, such as `0.123` or `4.7`. In `0.3...`, the last digit repeats. |
| `--heap N` | The largest heap, up to 132. By default it's 7 or the largest in any P or Q, whichever is more. |
| `--counters N` | The most counters in a position. By default, as many as give 50 million positions, up to 120. |
| `--position P` | In place of the grids, say who wins P and by which moves. It can be repeated. |
| `--versus Q` | Also say how each P differs from Q. It needs a `--position`, and is given once. |
| `--losses N` | In place of the grids, list the losses of up to N heaps, where N is 1 to 6. |

`--heap` and `--counters` are the limits. They can hold at most 2^36 positions, and `--heap` can't be
above `--counters`.

The command exits with 0 for a finished table, 1 if it found none within the limits, 2 for a bad command
line and 3 if output was lost.

## "Finished" and "Not finished"
"Finished" is only about the stated limits. With more counters, a class may turn out to be two.
For instance, the grids of `0.206 --heap 30` hold for 73 counters. They put 26 in class C, and three of
those in G, so they make 26+26+26 a win. But that has 78 counters, and it's a loss, as
`0.206 --heap 30 --counters 78 --position 26+26+26` shows.

"Not finished" means that the search ran out of room, and not that there's no table. The counters
that it gives are only those of its next try, and a table may take many more: `0.77 --heap 27` says
75, and finishes at 88. It suggests a larger `--counters` only if that number would be accepted.

## Asking about a position
P and Q are `nothing`, or heaps of 1 or more joined by `+` in any order. `5x4` and `5(x4)` both mean
four heaps of 5, though a shell needs quotes around the second. If one is outside the limits, you're
told each option to raise or lower, with its number, and the same command with those numbers is
accepted. If nothing would do, as for `100+100`, you're told that no limits can hold what was asked.

    tmp/main --take 1- --heap 3 --counters 20 --position 3+2+2 --position 2x9+1 --versus 2

This prints the rules and the paragraph that begins "Finished", and then each answer in turn:

    Position 3+2+2 is a win for the player to move (class D, example 2+1).
      Turn 3 into nothing, leaving 2+2.
      Turn 2 into 1, leaving 3+2+1.
      Adding 2 makes 3+2+2 a win and 2 a loss.

    Position 2(x9)+1 is a win for the player to move (class D, example 2+1).
      Turn 2 into 1, leaving 2(x8)+1+1.
      No companion within the limits separates it from 2.
      For the examples, adding 2 makes 2+1 a win and 2 a loss.

Every winning move is listed once. A loss has none, and a position with no move at all is a win.
With `--versus`, the answer says that the two are in the same class, or gives the smallest companion
that makes one a win and the other a loss while both stay within the limits. If there's no room for
one, it does that for the examples of their classes.

A run that's "Not finished" still gives each outcome and its winning moves, by direct solving, and
still exits with 1. It names no class and makes no comparison.

## Listing the losses
A game's pattern often shows in its losses.

    tmp/main --take 1- --heap 3 --losses 3

This prints the rules, the paragraph that begins "Finished", the answers for any positions, and then
every loss for the player to move that has up to 3 heaps, each from 1 to the largest heap:

    Losses with up to 3 heaps of up to 3: 5.
      1
      2+2
      3+3
      1+1+1
      3+2+1

Positions with fewer heaps come first, then those with the smaller largest heap, then the smaller next
heap, and so on. A run that's "Not finished" still gives the list, by direct solving, and still exits
with 1.

All that the heading covers has to be within the limits, so `--counters` must be at least N times the
largest heap. If it isn't, the command line is refused, with advice as for a position, except that the
list's largest heap is never lowered. Since limits can hold at most 2^36 positions, the largest heap for
N from 1 to 6 is 132, 66, 44, 33, 27 and 23.

## Size and speed
The command runs on one core. These are some of its larger runs.

| Run | Positions | Time | Memory |
|-|-|-|-|
| `0.77 --heap 27 --counters 88` | 316 million | 6 ms | 2.5 MB |
| `0.07 --heap 30 --counters 100` | 1.5 billion | 1 ms | 0.6 MB |
| `--split 0 --unequal --heap 20 --counters 100` | 928 million | 1 ms | 0.6 MB |
| `4.361 --heap 12 --counters 105` | 303 million | 45 ms | 9 MB |
| All 64 codes from 0.00 to 0.77, with `--heap 15` | 47 million each | 60 ms in all | 2.6 MB |
| `4.375 --counters 160`, which prints 2,610 classes | 192 million | 1 s | 60 MB |
| `4.32702610 --heap 8 --counters 200`, which prints 7,616 | 3.2 billion | 9 s | 460 MB |
| `4.37120 --heap 45 --counters 105` | 3.0 billion | 8 s | 700 MB |

The last is a very wild game, with few patterns to save memory by, and it takes about two bits for each
position. At the most that's allowed, 2^36 positions, it takes 5 minutes and 12 GB. Larger heaps
take more: `4.365 --heap 100 --counters 100` needs 1.1 GB, and with 132 for both it needs over 15 GB.
Nor is it the slowest game, and some take several times longer. `4.325... --heap 25 --counters 107` has
about as many positions, and takes four or five times as long, and 1.7 GB.

The rules and the "Finished" paragraph are printed as soon as a table has passed its checks. The grids
follow a part at a time, and add little memory, though those of 7,616 classes come to 425 MB of text.

The longest list of losses, for 6 heaps of up to 23, adds about 0.15 s and 60 MB.

# For programmers
To check a change, run `stet prove --thorough` and then `stet test --thorough --scripts`. NOTES.md has the
rules that must always hold.

## The files
| File in src/ | What it has |
|-|-|
| rules.stet, collection.stet, limits.stet | The moves of a game, a collection of heaps, and the limits |
| play.stet | Who wins a position, for the claims |
| simplify.stet | The heaps that equal smaller ones |
| ranks.stet, division.stet | A number for each collection, and which heaps count as small |
| outcomes.stet, blocks.stet | The bit array, and a position's place in it |
| bit_array.stet, sieve.stet, prefix_table.stet, prefix_tree.stet | Comparing, picking out and looking up bits |
| solver.stet, small_moves.stet | Direct solving, by the moves on large heaps and then on small ones |
| signatures.stet, drafts.stet | Comparing signatures, and grouping by them |
| search.stet, refine.stet, quotient.stet | The search for a table, and the table |
| check.stet, audit.stet, walk.stet, visits.stet | The checks that make a table a finished one |
| answers.stet, compare.stet | A position's winning moves, and the companion that separates two |
| losses.stet | The list of losses |
| questions.stet, defaults.stet, advice.stet | What's asked, the default limits, and what to change if they're refused |
| report.stet, main.stet | The words of the output, and the command itself, whose `run` puts them in order |
| proofs/ | The lemmas of the modules with the same names |
| x.tests | The tests of x.stet |
| command/ | The tests of the whole command by subject, with their generators |
| plain.tests, plain_search.tests, plain_answers.tests | Slow and simple versions, which call nothing of the program's |
| reader.tests, fixtures.tests | A reader of the output, and the helpers that tests share |

The script test/run.sh tries the built program at real sizes.

## How it solves so many positions
A collection's *rank* is its number in a fixed order, and its *signature* is its outcomes beside all of
the companions. Grouping by signature gives a *draft* of the table. The *walk* compares a draft with
the solved bits, and the *audit* compares a table with the rules.

- **Equal heaps are solved once.** In Kayles a heap of 4 plays just like a heap of 1, whatever is
  beside it, and two heaps of 1 cancel out. Conway's rule finds such heaps from the moves alone. That
  leaves 2.4 million of Kayles' 316 million positions to solve, and the rest share their bits.
- **Equal blocks of bits are stored once.** The rank of a position's large heaps picks a block of the
  bit array, and the rank of its small heaps picks a bit. A move on a large heap is tried for a whole
  block at once. Most games have only a few hundred different blocks.
- **Signatures are compared where they lie,** a word at a time, and only with the one other signature
  that could be equal.
- **The walk that checks a draft skips what it has covered.** If two positions have the same class
  and the same block, what can be added to them is tried only once.
- **The audit goes by classes.** It only needs to know a position's class and the classes that it can
  move to, so a few hundred such profiles usually stand for all the positions.
- **Grouping is only tried around single heaps.** It follows for their products, by Light's test.

## The proofs in full
The proofs begin once the command line has been read, and stop at the table or the answer in memory.
Reading and printing are only tested. No proof says that a run ends, or that it finds a table.

### The limits, and advice about them
- **Limits are accepted just when they hold what you asked,** `--heap` isn't above `--counters`, and they
  hold at most 2^36 positions.
- **The numbers that a refusal advises give limits that are accepted,** with any option that it doesn't
  name left as it was. They never lower a list's largest heap.
- **No limits are found only if none would be accepted,** other than any that lower a list's largest heap.

Positions are counted there by a recurrence, `count_within` in src/limits.stet. That it gives the true
count is only tested, and so are the defaults, and putting the advice in words.

### A finished table
Every table has to pass some checks before it's printed as finished. It's proved that passing them
means all of this:
- **It names the true winner of every position within the limits.** "True" means by plain recursion
  on the legal moves, as `loses` in src/play.stet defines it.
- A position gets the same class in whatever order its heaps are combined. Class A changes nothing,
  and neither order nor grouping affects a product.
- Each class's example is in that class.
- Each example beside each listed companion is within the limits, and has the outcome that the table
  gives it. For any two classes, one of those companions makes one a win and the other a loss.

None of that relies on the solver. The last check, the audit, goes back to the rules: it shows that
the table never contradicts itself over one move, and the rest follows by induction. So a slip in the
solver can't be printed as finished. If the audit ever fails, the command stops with a panic and exit
code 101, and prints no table.

### The answers in a finished run
- **You're told the true winner,** and "There is no move" just when there's none.
- **The moves listed are exactly the legal ones that leave your opponent a loss,** and each comes with
  the position that it really leaves.
- **A companion that you're given makes one position a win and the other a loss,** just as it says,
  and both stay within the limits beside it. So does one that's given "for the examples".
- **"The same class" is said just when the table gives both one class,** and then no companion within
  the limits separates them.
- **A list of losses has only true losses, and misses none** that its heading covers.

### The answers in any run
**In a run that's "Not finished", it's only tested that you're told the true winner, the right winning
moves and the right losses.** Those come straight from the solver, with no audit. This much is proved
for every run:
- No answer looks up a position outside the limits.
- Each move listed is legal, and leaves what it says.
- A list of losses has no position twice, and none with too many heaps or too large a heap.

### Parts of the solver
These parts are proved one by one. No proof joins them to say that the solver names the true winner.
- **Moves.** The moves found for a heap are exactly those that the rules allow.
- **Ranks.** Adding the same heap to two collections keeps their
  order, and never gives a rank that stands for too many counters. Adding two heaps gives the same
  rank in either order. That each collection has a rank of its own is only tested.
- **Blocks of bits.** A block reads back the bits that were stored, even if it's shared, and storing
  one changes no other. Adding small heaps to a position leads to a block with just the bits that their
  ranks pick out of the first. Picking them a word at a time gives what a plain loop would.
- **Moves on large heaps.** Trying a move for a whole block at once marks as won just the positions
  that it takes to a loss. Finding the block that the move leads to is only tested.
- **Moves on small heaps.** Solving eight ranks in one word, or reusing a solved block, gives the same
  bits as going through the positions one by one with the same moves. That those moves only lead to
  earlier ranks is checked on every run. That they're the game's moves is only tested.
- **Signatures.** Two count as equal only if they
  have the same bit at every companion's rank. Comparing by whole words finds the first bit that
  differs. That equal signatures are always matched up is only tested.

## What's only tested
- **Reading the command line, and printing.** Generated rules are given by a code, `--take` and
  `--split`, and the whole output is read back and checked by plain recursion. So are some tables with
  classes past Z, and with grids in several parts.
- **The words of a refusal.** On generated limits and questions, the advice is read back and followed.
  It has to be accepted, and to need each option that it names. For every largest heap, the last line
  of "Not finished" is tried on both sides of the most counters.
- **Lost output, and memory.** Each write of a table, an answer or the help is made to fail in turn.
  Grids of over 2,000 classes have to be printed within a few megabytes.
- **The rest of each answer.** Whole answers are compared with plain recursion on generated games,
  finished or not. That covers the order of the moves and of the losses, that no move is listed twice,
  that a companion is the smallest, that "No companion within the limits" is true, and the class
  and example in brackets.
- **Replacing heaps by equal ones, and the solver as a whole.** They're compared with plain recursion
  on small generated games, and with Bouton's rule for Nim. With heaps of up to 40 and up to 120
  counters, the rule for one move is checked at sampled positions.
- **The walk that compares a draft table with the solved bits.** It has to find a mistake that's hidden
  in any small position, in sampled ones of up to 65,535 counters, or behind a class that it has met
  before. Only its record of where it has been is proved. A position that it missed would be left to
  the audit.
- **Finding the classes, and all that "Not finished" says.** They're compared with a plain search on
  generated games, and with the published sizes of the quotients of Nim, Kayles, Dawson's Kayles and
  0.123.
- **That the audit passes every right table,** that an example is its class's smallest, and the counts
  of positions and companions.
- **Speed.** Runs with thousands of classes have to end within a fixed number of steps.

For some large limits, the output is also compared with that of an earlier version, which solved each
position by itself. That covers every line but the two that end "Not finished", which are newer.
