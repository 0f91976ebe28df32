// Why the collection that a turn leaves can be looked up in place of the position after its move.
part of answers

proof fn turns_stay_within(game: Rules, limits: Limits, heaps: [Int], turns: [Turn]) {
  require limits.admits(heaps), every turn in turns { is_turn(game, heaps, turn) }
  claim every turn in turns { limits.admits(turn.leaves.heaps) } by {
    stays_within(game, limits, heaps, turn)
  }
}

proof fn stays_within(game: Rules, limits: Limits, heaps: [Int], turn: Turn) {
  require limits.admits(heaps), is_turn(game, heaps, turn)
  claim limits.admits(turn.leaves.heaps)
}

proof fn winning_turns_are_exact(
  finished: Finished,
  position: Collection,
  turns: [Turn],
  winning: [Turn],
) {
  spec game = finished.game
  spec heaps = position.heaps

  require finished.limits.admits(heaps), every heap in heaps { lists_all(turns, game, heap) }
  require every turn in winning {
    is_turn(game, heaps, turn) and play.loses(game, turn.leaves.heaps)
  }

  require every turn in turns {
    is_turn(game, heaps, turn) and if play.loses(game, turn.leaves.heaps) { winning.has(turn) }
  }

  claim every at in 0..heaps.size {
    every move: Move {
      lists(winning, heaps[at], move)
        == (game.is_legal(heaps[at], move) and play.loses(game, play.after(heaps, at, move)))
    }
  } by {
    prove every turn in turns + winning {
      if turn.heap == heaps[at] and turn.move == move {
        play.loses(game, turn.leaves.heaps) == play.loses(game, play.after(heaps, at, move))
      }
    } by {
      same_winner(finished, position, at, turn)
    }
  }
}

// The two lists differ only in their order and in heaps of 0, and the table ignores both.
proof fn same_winner(finished: Finished, position: Collection, at: Int, turn: Turn) {
  spec heaps = position.heaps

  require finished.limits.admits(heaps), is_turn(finished.game, heaps, turn)
  require 0 <= at < heaps.size, heaps[at] == turn.heap

  claim play.loses(finished.game, turn.leaves.heaps)
    == play.loses(finished.game, play.after(heaps, at, turn.move))

  stays_within(finished.game, finished.limits, heaps, turn)
  prove finished.limits.admits(play.after(heaps, at, turn.move))
  quotient.reordering_keeps_class(
    finished.table,
    turn.leaves.heaps,
    heaps.without(at) + parts(turn.move),
  )
  quotient.classes_multiply(finished.table, heaps.without(at), parts(turn.move))
  quotient.classes_multiply(finished.table, heaps.without(at), [
    turn.move.larger,
    turn.move.smaller,
  ])
  prove finished.table.read_class(parts(turn.move))
    == finished.table.read_class([turn.move.larger, turn.move.smaller])
  prove finished.table.read_class(heaps.without(at) + parts(turn.move))
    == finished.table.read_class(play.after(heaps, at, turn.move))
}
