import ./fixtures { collection_of, ranking_of, solved }
import ./plain { Game, Player }

// Returns the number of classes, and of those that are losses.
fn order_of(code: Str, heap: Int, counters: Int) -> (Int, Int) {
  classes = refine(solved(code, heap, counters)).finished.table.classes
  (classes.size, classes.count(class => class.is_loss))
}

test "Nim has the published quotients, which grow at each power of two" {
  expect order_of("0.3...", 1, 30) == (2, 1)
  expect order_of("0.3...", each(2, 3), 30) == (6, 2)
  expect order_of("0.3...", each(4, 7), 30) == (10, 2)
  expect order_of("0.3...", 8, 40) == (18, 2)
}

// These are from Plambeck's "Taming the wild in impartial combinatorial games".
test "0.123 has the published quotient of 20 classes, five of them losses" {
  expect order_of("0.123", 12, 50) == (20, 5)
}

test "a game with no moves has one class" { expect order_of("0.0", 5, 5) == (1, 0) }

test "too few counters give no table" {
  expect refine(solved("0.3...", 2, 9)) fails OutOfRoom { last_draft: some(_), .. }
}

test "a signature has the outcome beside each companion, in order" {
  outcomes = solved("0.77", 3, 75)
  bits = signature(outcomes, ranking_of(3, 70), Collection.of([3, 2]))
  for rank, heaps in plain.collections(3, 70) {
    expect bits.has(rank) == outcomes.is_loss(collection_of(heaps + [3, 2]))
  }
}

fn heaps_of(collection: Collection) -> List<Int> { collection.heaps.map(heap => Int(heap)) }

type SmallHeap = Int where 1 <= it <= 4

test "a finished table keeps its promises, by plain recursion" (game: Game, heap: SmallHeap) {
  counters = 18
  refined = refine(solved(game.code(), heap, counters)) catch OutOfRoom { .. } { return }
  table = refined.finished.table
  var player = Player { game }
  for heaps in plain.collections(heap, counters) {
    expect table.classes[table.class_of(collection_of(heaps))].is_loss == player.loses(heaps)
  }

  for a, first in table.classes {
    for b, second in table.classes[..a] {
      beside = table.classes[table.separator(a, b) else panic("no companion")].example
      expect player.loses(heaps_of(first.example.plus(beside)))
        != player.loses(heaps_of(second.example.plus(beside)))
    }
  }
}
