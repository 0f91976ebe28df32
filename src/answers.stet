// Says who wins a position that was asked about, and by which moves.
part proofs/answers

import ./check { Finished }
import ./collection { Collection, Heap }
import ./limits { Limits }
import ./outcomes { Outcomes }
import ./play
import ./quotient
import ./rules { Move, Rules }

// A move on one heap of a position, and the whole position after it.
pub data Turn { heap: Heap, move: Move, leaves: Collection }

// How a position stands for the player to move, who has won if there's no move.
pub type Verdict = win(List<Turn>) | no_move | loss

spec fn Verdict.turns(self) -> [Turn] {
  if self is :win(turns) { turns } else { [] }
}

spec fn lists(turns: [Turn], heap: Int, move: Move) -> Bool {
  any turn in turns { turn.heap == heap and turn.move == move }
}

spec fn lists_all(turns: [Turn], game: Rules, heap: Int) -> Bool {
  every move: Move {
    if game.is_legal(heap, move) { lists(turns, heap, move) }
  }
}

// It's a legal move on one of these heaps, and leaves the others with the parts of that one.
spec fn is_turn(game: Rules, heaps: [Int], turn: Turn) -> Bool {
  heaps.has(turn.heap)
    and game.is_legal(turn.heap, turn.move)
    and is_permutation(turn.leaves.heaps + [turn.heap], heaps + parts(turn.move))
}

spec fn parts(move: Move) -> [Int] { [move.larger, move.smaller].filter(part => part > 0) }

pub fn by_table(finished: Finished, position: Collection) -> Verdict {
  spec game = finished.game
  spec heaps = position.heaps

  proved require finished.limits.admits(heaps)

  claim (result is :loss) == play.loses(game, heaps)
  claim (result is :no_move) == not play.can_move(game, heaps)

  // The moves listed are exactly the legal ones that leave a loss.
  claim every at in 0..heaps.size {
    every move: Move {
      lists(result.turns(), heaps[at], move)
        == (game.is_legal(heaps[at], move) and play.loses(game, play.after(heaps, at, move)))
    }
  }

  // Following the advice never hands the opponent a win.
  claim every turn in result.turns() {
    is_turn(game, heaps, turn) and play.loses(game, turn.leaves.heaps)
  }

  turns = all_turns(finished.game, position)
  proof turns_stay_within(finished.game, finished.limits, heaps, turns)
  winning = turns.filter(turn => table_loses(finished, turn.leaves))
  proof winning_turns_are_exact(finished, position, turns, winning)
  verdict(turns, winning)
}

pub fn by_solving(outcomes: Outcomes, position: Collection) -> Verdict {
  proved require outcomes.limits.admits(position.heaps)

  claim (result is :no_move) == not play.can_move(outcomes.game, position.heaps)
  claim every turn in result.turns() { is_turn(outcomes.game, position.heaps, turn) }

  turns = all_turns(outcomes.game, position)
  proof turns_stay_within(outcomes.game, outcomes.limits, position.heaps, turns)
  verdict(turns, turns.filter(turn => solved_as_loss(outcomes, turn.leaves)))
}

pub fn table_loses(finished: Finished, position: Collection) -> Bool {
  proved require finished.limits.admits(position.heaps)
  claim result == play.loses(finished.game, position.heaps)

  finished.table.classes[finished.table.class_of(position)].is_loss
}

pub fn solved_as_loss(outcomes: Outcomes, position: Collection) -> Bool {
  proved require outcomes.limits.admits(position.heaps)

  outcomes.is_loss(position)
}

fn verdict(turns: [Turn], take winning: List<Turn>) -> Verdict {
  if turns.is_empty() { return :no_move }
  if winning.is_empty() { :loss } else { :win(winning) }
}

// Lists each move once, with those on larger heaps first, and then those that leave larger parts.
fn all_turns(game: Rules, position: Collection) -> List<Turn> {
  claim every turn in result { is_turn(game, position.heaps, turn) }
  claim every heap in position.heaps { lists_all(result, game, heap) }

  var turns = List<Turn>()
  for at, heap in position.heaps {
    if at == 0 or position.heaps[at - 1] != heap { turns.append(turns_on(game, position, heap)) }
  }

  turns
}

fn turns_on(game: Rules, position: Collection, heap: Heap) -> List<Turn> {
  proved require position.heaps.has(heap)
  claim every turn in result { is_turn(game, position.heaps, turn) }
  claim lists_all(result, game, heap)

  moves = game.moves(heap).sorted_by(move => (-move.larger, -move.smaller))
  moves.map(move => Turn { heap, move, leaves: after(position, heap, move) })
}

fn after(position: Collection, heap: Heap, move: Move) -> Collection {
  claim is_permutation(result.heaps + [heap], position.heaps + parts(move))

  position.without(heap).plus(left_by(move))
}

// Returns the heaps that a move leaves in place of its own.
pub fn left_by(move: Move) -> Collection {
  require 0 <= move.smaller <= move.larger
  claim is_permutation(result.heaps, parts(move))

  if move.larger == 0 { return Collection.empty() }
  if move.smaller == 0 { return Collection.of([Heap(move.larger)]) }
  Collection.of([Heap(move.larger), Heap(move.smaller)])
}
