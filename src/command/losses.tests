// The list that --losses prints.
import server/scenarios { CommandResult, run_command }
import /src/collection { Collection }
import /src/fixtures { Between, heaps_of }
import /src/losses { HeapCount }
import /src/main { refusal, with_tool }
import /src/plain
import /src/plain_answers
import ./openings { kayles_rules, nim_heading }
import ./spelling { Spelling }

test "the losses are listed in place of the grids" with scenarios {
  with_tool(() => {
    expected = """
      {nim_heading}

      Losses with up to 3 heaps of up to 3: 5.
        1
        2+2
        3+3
        1+1+1
        3+2+1

      """
    expect run_command("--take 1- --heap 3 --counters 20 --losses 3")
      == CommandResult { stdout: expected }
  })
}

test "the list of losses goes up to the default heap" with scenarios {
  with_tool(() => {
    expected = """
      {kayles_rules}

      Finished: 12 classes.
      The table agrees with direct solving for all 30,920,877 positions
      with no heap above 7 and at most 120 counters in all. Nothing is claimed beyond these limits.
      Companions tested: 45, being every collection of up to 7 counters.

      Losses with up to 2 heaps of up to 7: 10.
        1
        4
        2+2
        3+3
        5+1
        5+4
        6+3
        6+6
        7+2
        7+7

      """
    expect run_command("0.77 --losses 2") == CommandResult { stdout: expected }
  })
}

test "the last --losses counts, and equal heaps are written as in the grids" with scenarios {
  with_tool(() => {
    expected = """
      Whoever makes the last move loses. A move can:
        take a whole heap of 1 or 2
        take 1 from a heap, and leave the rest as one heap

      Finished: 6 classes.
      The table agrees with direct solving for all 121 positions
      with no heap above 2 and at most 20 counters in all. Nothing is claimed beyond these limits.
      Companions tested: 9, being every collection of up to 4 counters.

      Losses with up to 5 heaps of up to 2: 6.
        1
        2+2
        1+1+1
        2+2+1+1
        2(x4)
        1(x5)

      """
    expect run_command("--take 1- --heap 2 --counters 20 --losses 1 --losses 5")
      == CommandResult { stdout: expected }
  })
}

test "a list with no losses is just its heading" with scenarios {
  with_tool(() => {
    expected = """
      Whoever makes the last move loses, but these heaps have no moves.

      Finished: 1 class.
      The table agrees with direct solving for all 36 positions
      with no heap above 2 and at most 10 counters in all. Nothing is claimed beyond these limits.
      Companions tested: 1, being every collection of up to 0 counters.

      Losses with up to 1 heap of up to 2: 0.

      """
    expect run_command("--split 0 --unequal --heap 2 --counters 10 --losses 1")
      == CommandResult { stdout: expected }
  })
}

test "the list of losses comes after the answers, and a position can set its largest heap"
    with scenarios {
  with_tool(() => {
    expected = """
      {kayles_rules}

      Finished: 18 classes.
      The table agrees with direct solving for all 49,748,334 positions
      with no heap above 9 and at most 101 counters in all. Nothing is claimed beyond these limits.
      Companions tested: 138, being every collection of up to 10 counters.

      Position 9+2 is a win for the player to move (class I, example 5+2).
        Turn 9 into 7, leaving 7+2.
        Turn 9 into 6+1, leaving 6+2+1.
        Turn 9 into 4+3, leaving 4+3+2.
        Turn 2 into nothing, leaving 9.
        Adding 2 makes 9+2 a win and 2 a loss.

      Losses with up to 1 heap of up to 9: 3.
        1
        4
        9

      """
    expect run_command("0.77 --losses 1 --position 9+2 --versus 2")
      == CommandResult { stdout: expected }
  })
}

test "an unfinished run still lists the losses" with scenarios {
  with_tool(() => {
    expected = """
      Whoever makes the last move loses. A move can:
        take a whole heap of 1, 2, 4 or 5
        take 1 from a heap, and leave the rest as one heap

      Not finished, for positions with no heap above 7 and at most 120 counters in all.
      The last draft had 496 classes, but it was wrong about 5(x8)+4+4+4+3+1, which is a loss.
      The next has to try 5(x17)+4+2+1 beside companions of up to 29 counters, which takes 121 in all.
      A table may take many more counters than that, and some games have no finite table.
      Try a larger --counters or a smaller --heap.

      Losses with up to 2 heaps of up to 7: 12.
        1
        3
        5
        7
        2+2
        3+3
        4+2
        4+4
        6+1
        6+3
        6+5
        7+6

      """
    expect run_command("0.31011 --losses 2") == CommandResult { exit_code: 1, stdout: expected }
  })
}

test "a list of losses may use every counter" with scenarios {
  with_tool(() => {
    expect run_command("0.3... --heap 3 --counters 6 --losses 2").stdout
      .ends_with("\n\nLosses with up to 2 heaps of up to 3: 3.\n  1\n  2+2\n  3+3\n")
  })
}

// The count was found by that rule too.
test "a long list of Nim's losses follows Bouton's rule, and its count has commas" with scenarios {
  with_tool(() => {
    list = run_command("0.3... --heap 15 --losses 6 --counters 90").stdout.cut_text("\nLosses ").1
    lines = (list else panic("there's no list")).lines()
    expect lines[0] == "with up to 6 heaps of up to 15: 3,503."
    expect Set.of(lines[1..]).size == 3503 and lines.size == 3504
    for line in lines[1..] {
      heaps = heaps_of(Collection.parse(line.trim(), 15, 90))
      expect heaps.size <= 6 and plain.loses_at_nim(heaps)
    }
  })
}

test "any list of losses is what plain recursion gives, unless it's outside the limits" (
  spelling: Spelling,
  heap: Between<1, 8>,
  counters: Between<8, 22>,
  most_heaps: HeapCount,
  compares: Bool,
) with scenarios {
  (rules_given, game) = spelling.spell()
  questions = if compares { "--position {heap} --position 1+1 --versus 1" } else { "" }
  arguments = "{rules_given} --heap {heap} --counters {counters} {questions}"
  with_tool(() => {
    if most_heaps * heap > counters {
      expect refusal("{arguments} --losses {most_heaps}") is some(message)
        and message.ends_with("--counters to {most_heaps * heap}")
      return
    }

    usual = run_command(arguments)
    list = plain_answers.loss_list(game, most_heaps, heap)
    stdout = usual.stdout.cut_text("\nClasses, ").0 + "\n{list}"
    expect run_command("{arguments} --losses {most_heaps}") == CommandResult { ..usual, stdout }
  })
}
