// Says who wins a position that was asked about, and by which moves.
import ./check { Finished }
import ./collection { Collection, Heap }
import ./outcomes { Outcomes }
import ./rules { Move, Rules }

// A move on one heap of a position, and the whole position after it.
pub data Turn { heap: Heap, move: Move, leaves: Collection }

// How a position stands for the player to move, who has won if there's no move.
pub type Verdict = win(List<Turn>) | no_move | loss

pub fn by_table(finished: Finished, position: Collection) -> Verdict {
  turns = all_turns(finished.game, position)
  verdict(turns, turns.filter(turn => table_loses(finished, turn.leaves)))
}

pub fn by_solving(outcomes: Outcomes, position: Collection) -> Verdict {
  turns = all_turns(outcomes.game, position)
  verdict(turns, turns.filter(turn => outcomes.is_loss(turn.leaves)))
}

fn table_loses(finished: Finished, position: Collection) -> Bool {
  finished.table.classes[finished.table.class_of(position)].is_loss
}

fn verdict(turns: [Turn], take winning: List<Turn>) -> Verdict {
  if turns.is_empty() { return :no_move }
  if winning.is_empty() { :loss } else { :win(winning) }
}

// Lists each move once, with those on larger heaps first, and then those that leave larger parts.
fn all_turns(game: Rules, position: Collection) -> List<Turn> {
  var turns = List<Turn>()
  for at, heap in position.heaps {
    if at > 0 and position.heaps[at - 1] == heap { continue }
    rest = position.without(heap)
    for move in game.moves(heap).sorted_by(move => (-move.larger, -move.smaller)) {
      turns.push(Turn { heap, move, leaves: rest.plus(left_by(move)) })
    }
  }

  turns
}

// Returns the heaps that a move leaves in place of its own.
pub fn left_by(move: Move) -> Collection {
  if move.larger == 0 { return Collection.empty() }
  if move.smaller == 0 { return Collection.of([Heap(move.larger)]) }
  Collection.of([Heap(move.larger), Heap(move.smaller)])
}
