// Lists the positions of a few heaps that are a loss for the player to move.
part proofs/losses

import ./answers
import ./check { Finished }
import ./collection { Collection, Heap }
import ./outcomes { Outcomes }
import ./play
import ./quotient

pub type HeapCount = Int where 1 <= it <= 6

// What the heading of a list covers, in any order.
spec fn is_covered(heaps: [Int], most_heaps: Int, largest: Int) -> Bool {
  heaps.size <= most_heaps and every heap in heaps { 1 <= heap <= largest }
}

spec fn descends(heaps: [Int]) -> Bool {
  every j in 0..heaps.size {
    every i in 0..j { heaps[i] >= heaps[j] }
  }
}

// Each has its largest heaps first, so no position can come back in another order.
spec fn is_tidy(listed: [Collection], most_heaps: Int, largest: Int) -> Bool {
  listed.all_distinct(position => position.heaps) and every position in listed {
    is_covered(position.heaps, most_heaps, largest) and descends(position.heaps)
  }
}

spec fn lists(listed: [Collection], heaps: [Int]) -> Bool {
  any position in listed { position.heaps == heaps }
}

pub fn by_table(finished: Finished, most_heaps: HeapCount) -> List<Collection> {
  spec largest = finished.limits.heap

  proved require finished.limits.admits_any(most_heaps)

  claim every position in result { play.loses(finished.game, position.heaps) }
  claim is_tidy(result, most_heaps, largest)
  claim every heaps: List<Int> {
    if is_covered(heaps, most_heaps, largest) and play.loses(finished.game, heaps) {
      any position in result { is_permutation(position.heaps, heaps) }
    }
  } by {
    order_keeps_outcome(finished, most_heaps, heaps, largest_first(heaps))
    prove lists(result, largest_first(heaps))
  }

  all = positions(most_heaps, finished.limits.heap)
  prove every position in all { finished.limits.admits(position.heaps) }
  marked(all, all.map(position => answers.table_loses(finished, position)))
}

pub fn by_solving(outcomes: Outcomes, most_heaps: HeapCount) -> List<Collection> {
  proved require outcomes.limits.admits_any(most_heaps)
  claim is_tidy(result, most_heaps, outcomes.limits.heap)

  all = positions(most_heaps, outcomes.limits.heap)
  marked(all, all.map(position => answers.solved_as_loss(outcomes, position)))
}

// A `filter` would do, but the proof that one repeats nothing doesn't always pass.
fn marked(all: [Collection], marks: [Bool]) -> List<Collection> {
  require marks.size == all.size
  proved require all.all_distinct(position => position.heaps)

  claim result.all_distinct(position => position.heaps)
  claim every position in result {
    any at in 0..all.size { marks[at] and all[at] == position }
  }

  claim every at in 0..all.size {
    if marks[at] { result.has(all[at]) }
  }

  var kept = List<Collection>()
  for at, position in all {
    if marks[at] { kept.push(position) }
  }

  kept
}

// Those with fewer heaps come first.
fn positions(most_heaps: HeapCount, largest: Heap) -> List<Collection> {
  claim is_tidy(result, most_heaps, largest)
  claim every heaps: List<Int> {
    if is_covered(heaps, most_heaps, largest) and descends(heaps) { lists(result, heaps) }
  }

  var all = List<Collection>()
  for count in 0..most_heaps + 1 { all.append(positions_of(count, largest)) }
  all
}

// Lists those of just this many heaps, by their largest heap, then by the next, and so on.
fn positions_of(count: Size, largest: Heap) -> List<Collection> {
  claim is_tidy(result, count, largest), every position in result { position.heaps.size == count }
  claim every heaps: List<Int> {
    if heaps.size == count and is_covered(heaps, count, largest) and descends(heaps) {
      lists(result, heaps)
    }
  }

  if count == 0 { return [Collection.empty()] }
  var all = List<Collection>()
  for first in 1..largest + 1 {
    rests = positions_of(count - 1, first)
    all.append(rests.map(rest => rest.with_heap(first)))

    // Each position that begins with this heap is now listed, since the rest of it was.
    prove every heaps: List<Int> {
      if heaps.size == count
          and is_covered(heaps, count, first)
          and descends(heaps)
          and heaps[0] == first {
        lists(all, heaps)
      }
    } by {
      prove lists(rests, heaps[1..])
    }
  }

  all
}
