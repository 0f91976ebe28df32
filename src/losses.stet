// Lists the positions of a few heaps that are a loss for the player to move.
import ./answers
import ./check { Finished }
import ./collection { Collection, Heap }
import ./outcomes { Outcomes }

pub type HeapCount = Int where 1 <= it <= 6

pub fn by_table(finished: Finished, most_heaps: HeapCount) -> List<Collection> {
  positions(most_heaps, finished.limits.heap)
    .filter(position => answers.table_loses(finished, position))
}

pub fn by_solving(outcomes: Outcomes, most_heaps: HeapCount) -> List<Collection> {
  positions(most_heaps, outcomes.limits.heap)
    .filter(position => answers.solved_as_loss(outcomes, position))
}

// Those with fewer heaps come first.
fn positions(most_heaps: HeapCount, largest: Heap) -> List<Collection> {
  var all = List<Collection>()
  for count in 0..most_heaps + 1 { all.append(positions_of(count, largest)) }
  all
}

// Lists those of just this many heaps, by their largest heap, then by the next, and so on.
fn positions_of(count: Size, largest: Heap) -> List<Collection> {
  if count == 0 { return [Collection.empty()] }
  var all = List<Collection>()
  for first in 1..largest + 1 {
    all.append(positions_of(count - 1, first).map(rest => rest.with_heap(first)))
  }

  all
}
