import sim
import ./fixtures { Between, collection_of, heaps_of, solved, solved_game }
import ./plain { Game, Player }
import ./refine

// Compares the two by trying every companion that fits, smallest first.
fn expect_true_comparison(finished: Finished, edit player: Player, first: [Int], second: [Int]) {
  (heap, counters) = (finished.limits.heap, finished.limits.counters)
  smallest = player.smallest_companion(first, second, heap, counters)
  (p, q) = (collection_of(first), collection_of(second))
  (x, y) = (example_for(finished, p), example_for(finished, q))
  found = match compare(finished, p, q) {
    :same_class => {
      expect x == y and smallest is none
      return
    }
    :separated(found) => {
      expect found.first == p and found.second == q
      found
    }
    :examples_separated(found) => {
      expect found.first == x and found.second == y and smallest is none
      found
    }
  }

  (left, right, companion) =
    (heaps_of(found.first), heaps_of(found.second), heaps_of(found.companion))
  expect player.smallest_companion(left, right, heap, counters) == companion
  expect found.first_loses == player.loses(left + companion)
}

fn example_for(finished: Finished, position: Collection) -> Collection {
  finished.table.classes[finished.table.class_of(position)].example
}

test "every two examples get their smallest companion, even if the table doesn't list it" {
  (code, heap, counters) =
    each(("0.77", 9, 45), ("4.361", 6, 21), ("4.323", 4, 18), ("4.722", 8, 28))
  finished = refine.refine(solved(code, heap, counters)).finished
  var player = Player { game: Game.of(code) }
  examples = finished.table.classes.map(class => heaps_of(class.example))
  for first in examples {
    for second in examples { expect_true_comparison(finished, edit player, first, second) }
  }
}

test "a companion may use the last counter, but no more" {
  finished = refine.refine(solved("0.3...", 3, 21)).finished
  two = collection_of([2])

  // Both are in the class of 2+1, and it takes a heap of 2 to tell that from the class of 2.
  (fits, too_full) = (Collection.parse("2x9+1", 3, 21), Collection.parse("2x9+1x3", 3, 21))
  expect compare(finished, fits, two) is :separated(found) and found.companion == two
  expect compare(finished, two, fits) is :separated(_)
  expect compare(finished, too_full, two) is :examples_separated(_)
  expect compare(finished, two, too_full) is :examples_separated(_)
}

test "any two positions are compared as by trying every companion" (
  game: Game,
  heap: Between<2, 8>,
  counters: Between<12, 22>,
) {
  refined = refine.refine(solved_game(game, heap, counters)) catch _ { return }
  positions = plain.collections(heap, counters)
  var player = Player { game }
  for _ in 0..60 {
    (first, second) = (sim.one_of(positions), sim.one_of(positions))
    expect_true_comparison(refined.finished, edit player, first, second)
  }
}
