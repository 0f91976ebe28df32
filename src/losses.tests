import ./fixtures { Between, heaps_of, solved, solved_game }
import ./plain { Game, Player }
import ./refine

fn written(listed: [Collection]) -> Text { listed.map(position => "{position}").join(" ") }

test "fewer heaps come first, then the smaller largest heap, then the smaller next one" {
  expect written(positions(2, 3)) == "nothing 1 2 3 1+1 2+1 2+2 3+1 3+2 3+3"
  expect written(positions_of(3, 3))
    == "1+1+1 2+1+1 2+2+1 2+2+2 3+1+1 3+2+1 3+2+2 3+3+1 3+3+2 3+3+3"
}

test "a position with no move isn't a loss" {
  expect written(by_solving(solved("0.1", 2, 6), 3)) == "1 2+1 1+1+1 2+2+1"
  expect by_solving(solved("0.0", 2, 6), 3).is_empty()
}

test "the losses are those of plain recursion, with a table or without" (
  game: Game,
  most_heaps: HeapCount,
  wanted_heap: Between<1, 9>,
  spare: Between<0, 30>,
) {
  heap = min(wanted_heap, 20 / most_heaps)  // Plain recursion is slow with more counters.
  var player = Player { game }
  expected = player.losses(most_heaps, heap)
  outcomes = solved_game(game, heap, most_heaps * heap + spare)
  expect by_solving(outcomes, most_heaps).map(heaps_of) == expected

  refined = refine.refine(outcomes) catch _ { return }
  expect by_table(refined.finished, most_heaps).map(heaps_of) == expected
}
