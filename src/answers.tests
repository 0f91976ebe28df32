import ./fixtures { Between, collection_of, heaps_of, rules_of, solved, solved_game }
import ./plain { Game, Player }
import ./refine

test "moves on larger heaps come first, and then those that leave larger parts" {
  game = rules_of(Game.of("0.730000001"))
  turns = all_turns(game, collection_of([2, 9, 2, 9]))
  expect turns.map(turn => "{turn.heap}>{left_by(turn.move)}").join(" ")
    == "9>8 9>7+1 9>7 9>6+2 9>5+3 9>4+4 9>nothing 2>1 2>nothing"
  expect turns[3].leaves == collection_of([9, 6, 2, 2, 2])
}

test "the last counter loses, and a player with no move has won" {
  outcomes = solved("0.1", 2, 9)
  expect by_solving(outcomes, collection_of([2, 1])) is :loss
  expect by_solving(outcomes, collection_of([2, 2])) is :no_move
  expect by_solving(outcomes, Collection.empty()) is :no_move
  expect by_solving(outcomes, collection_of([1, 1])) is :win([_])
}

fn expect_true_verdict(found: Verdict, edit player: Player, heaps: [Int]) {
  expect (found is :loss) == player.loses(heaps)
  expect (found is :no_move) == player.game.options(heaps).is_empty()
  turns = if found is :win(winning) { winning } else { [] }
  expect turns.map(turn => (Int(turn.heap), heaps_of(left_by(turn.move)), heaps_of(turn.leaves)))
    == player.winning_moves(heaps)
}

test "every position's verdict is that of plain recursion, with a table or without" (
  game: Game,
  heap: Between<1, 9>,
  counters: Between<9, 18>,
) {
  outcomes = solved_game(game, heap, counters)
  positions = plain.collections(heap, counters)
  var player = Player { game }
  for heaps in positions {
    expect_true_verdict(by_solving(outcomes, collection_of(heaps)), edit player, heaps)
  }

  refined = refine.refine(outcomes) catch _ { return }
  for heaps in positions {
    expect_true_verdict(by_table(refined.finished, collection_of(heaps)), edit player, heaps)
  }
}
