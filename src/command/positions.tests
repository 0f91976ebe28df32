// The answers to --position and --versus.
import sim
import server/scenarios { CommandResult, run_command }
import /src/fixtures { Between }
import /src/main { with_tool }
import /src/plain { Player }
import /src/plain_answers { Tutor }
import /src/plain_search
import ./openings { kayles_rules, nim_heading }
import ./spelling { Spelling }

test "each position is answered in turn, in place of the grids" with scenarios {
  with_tool(() => {
    expected = """
      {nim_heading}

      Position 3+3+1 is a win for the player to move (class F, example 2+2+1).
        Turn 3 into 2, leaving 3+2+1.
        Turn 1 into nothing, leaving 3+3.

      Position 3+2+1 is a loss for the player to move (class E, example 2+2).

      Position nothing is a win for the player to move (class A, example nothing).
        There is no move, so the other player made the last one.

      Position 1(x5) is a loss for the player to move (class B, example 1).

      """
    expect run_command(
      "--take 1- --heap 3 --counters 20 --position 1+3+3 --position 3+2+1 --position nothing --position 1x4+1"
    ) == CommandResult { stdout: expected }
  })
}

test "each position is compared by its class, a companion or the examples" with scenarios {
  with_tool(() => {
    expected = """
      {nim_heading}

      Position 3+2+2 is a win for the player to move (class D, example 2+1).
        Turn 3 into nothing, leaving 2+2.
        Turn 2 into 1, leaving 3+2+1.
        Adding 2 makes 3+2+2 a win and 2 a loss.

      Position 1+1 is a win for the player to move (class A, example nothing).
        Turn 1 into nothing, leaving 1.
        Adding 1 makes 1+1 a loss and 2 a win.

      Position 2+1+1 is a win for the player to move (class C, example 2).
        Turn 2 into 1, leaving 1+1+1.
        It is in the same class as 2.

      Position 3+2 is a win for the player to move (class F, example 2+2+1).
        Turn 3 into 2, leaving 2+2.
        Adding 1 makes 3+2 a loss and 2 a win.

      Position 2(x9)+1 is a win for the player to move (class D, example 2+1).
        Turn 2 into 1, leaving 2(x8)+1+1.
        No companion within the limits separates it from 2.
        For the examples, adding 2 makes 2+1 a win and 2 a loss.

      Position 3(x5)+2+2+1 is a win for the player to move (class C, example 2).
        Turn 3 into 1, leaving 3(x4)+2+2+1+1.
        Turn 2 into nothing, leaving 3(x5)+2+1.
        It is in the same class as 2.

      Position 1(x20) is a win for the player to move (class A, example nothing).
        Turn 1 into nothing, leaving 1(x19).
        No companion within the limits separates it from 2.
        For the examples, adding 1 makes nothing a loss and 2 a win.

      """
    expect run_command(
      "--take 1- --heap 3 --counters 20 --position 3+2+2 --position 1+1 --position 2+1+1 --position 3+2 --position 2(x9)+1 --position 3x5+2+2+1 --position 1x20 --versus 2"
    ) == CommandResult { stdout: expected }
  })
}

test "an unfinished run gives the moves, but no class and no comparison" with scenarios {
  with_tool(() => {
    expected = """
      Whoever makes the last move loses. A move can:
        take a whole heap of 1 or 2
        take 1 from a heap, and leave the rest as one heap

      Not finished, for positions with no heap above 2 and at most 9 counters in all.
      The last draft had 4 classes, but it was wrong about 2(x4), which is a loss.
      The next has to try 2+2+2 beside companions of up to 4 counters, which takes 10 in all.
      A table may take many more counters than that, and some games have no finite table.
      Try a larger --counters or a smaller --heap.

      Position 2(x4)+1 is a win for the player to move.
        Turn 1 into nothing, leaving 2(x4).
        Without a table, it is not compared with 2.

      Position 2+2 is a loss for the player to move.
        Without a table, it is not compared with 2.

      """
    expect run_command("0.3... --heap 2 --counters 9 --position 1+2(x4) --position 2+2 --versus 2")
      == CommandResult { exit_code: 1, stdout: expected }
  })
}

test "a position can set the largest heap, and a move can split one" with scenarios {
  with_tool(() => {
    expected = """
      {kayles_rules}

      Finished: 24 classes.
      The table agrees with direct solving for all 47,602,866 positions
      with no heap above 12 and at most 85 counters in all. Nothing is claimed beyond these limits.
      Companions tested: 2,012, being every collection of up to 19 counters.

      Position 12+9+5+5 is a loss for the player to move (class E, example 2+2).

      Position 11+7 is a win for the player to move (class K, example 5+2+2).
        Turn 11 into 10, leaving 10+7.
        Turn 11 into 6+4, leaving 7+6+4.

      """
    expect run_command("0.77 --take 1 --position 5+12+9+5 --position 11+7")
      == CommandResult { stdout: expected }
  })
}

test "a --versus can set the largest heap, and a companion can be nothing" with scenarios {
  with_tool(() => {
    expected = """
      Whoever makes the last move loses. A move can:
        split a heap into two unequal heaps

      Finished: 6 classes.
      The table agrees with direct solving for all 73,056 positions
      with no heap above 8 and at most 40 counters in all. Nothing is claimed beyond these limits.
      Companions tested: 136, being every collection of up to 10 counters.

      Position 2+2+1 is a win for the player to move (class A, example nothing).
        There is no move, so the other player made the last one.
        Adding 3 makes 2+2+1 a loss and 8 a win.

      Position 7+6 is a loss for the player to move (class B, example 3).
        Adding nothing makes 7+6 a loss and 8 a win.

      """
    expect run_command(
      "--split 0 --unequal --counters 40 --position 2+1+2 --position 6+7 --versus 8"
    ) == CommandResult { stdout: expected }
  })
}

test "the limits follow the largest heap in any position, unless they're given" with scenarios {
  (arguments, heap, counters) = each(
    ("--position 1x120", 7, 120),
    ("--position nothing --counters 7", 7, 7),
    ("--position 2 --position 24x3+2 --position 9", 24, 74),
    ("--position 9 --versus 24", 24, 74),
    ("--position 3 --heap 3", 3, 120),
    ("--position 9 --heap 24", 24, 74),
    ("--position 132 --counters 132", 132, 132),
  )
  with_tool(() => {
    expect run_command("0.3 {arguments}").stdout
      .contains("no heap above {heap} and at most {counters} counters")
  })
}

// Writes the heaps in any order, and equal ones in any of their forms.
fn typed(heaps: [Int]) -> Text {
  var parts = List<Text>()
  for equal in heaps.chunks_by(heap => heap) {
    (heap, count) = (equal[0], equal.size)
    forms: List<Text> = [
      "{heap}x{count}",
      "{heap}(x{count})",
      List.filled(count, "{heap}").join("+"),
    ]
    parts.insert(Sim.below(parts.size + 1), sim.one_of(forms))
  }

  if parts.is_empty() { "nothing" } else { parts.join("+") }
}

test "whatever is printed about any positions is what the plain versions give" (
  spelling: Spelling,
  heap: Between<1, 8>,
  counters: Between<8, 22>,
  compares: Bool,
) with scenarios {
  (rules_given, game) = spelling.spell()
  ending = plain_search.search(game, heap, counters)
  table = if ending is :finished(found, _) { found } else { none }
  var tutor = Tutor { player: Player { game }, table, heap, counters }
  all = plain.collections(heap, counters)
  versus = if compares { sim.one_of(all) } else { none }
  var questions = if versus is some(other) { "--versus {typed(other)}" } else { "" }, answers = ""
  for _ in 0..12 {
    position = sim.one_of(all)
    questions.add(" --position {typed(position)}")
    answers.add("\n{tutor.answer(position, versus)}")
  }

  arguments = "{rules_given} --heap {heap} --counters {counters}"
  with_tool(() => {
    usual = run_command(arguments)
    stdout = usual.stdout.cut_text("\nClasses, ").0 + answers
    expect run_command("{arguments} {questions}") == CommandResult { ..usual, stdout }
  })
}
