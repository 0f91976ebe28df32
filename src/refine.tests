import ./fixtures { Between, collection_of, heaps_of, solved, solved_game }
import ./plain_search { Ending }
import ./plain { Game, Player }

// Returns the number of classes, and of those that are losses.
fn order_of(code: Str, heap: Int, counters: Int) -> (Int, Int) {
  classes = refine(solved(code, heap, counters)).finished.table.classes
  (classes.size, classes.count(class => class.is_loss))
}

test "Nim has the published quotients, which grow at each power of two" {
  expect order_of("0.3...", 1, 30) == (2, 1)
  expect order_of("0.3...", each(2, 3), 30) == (6, 2)
  expect order_of("0.3...", each(4, 7), 30) == (10, 2)
  expect order_of("0.3...", 8, 40) == (18, 2)
}

// These are from Plambeck's "Taming the wild in impartial combinatorial games".
test "0.123 has the published quotient of 20 classes, five of them losses" {
  expect order_of("0.123", 12, 50) == (20, 5)
}

test "a game with no moves has one class" { expect order_of("0.0", 5, 5) == (1, 0) }

test "too few counters give no table" {
  expect refine(solved("0.3...", 2, 9)) fails OutOfRoom { last_draft: some(_), .. }
}

test "a finished table keeps its promises, by plain recursion" (game: Game, heap: Between<1, 4>) {
  counters = 18
  refined = refine(solved_game(game, heap, counters)) catch OutOfRoom { .. } { return }
  table = refined.finished.table
  var player = Player { game }
  for heaps in plain.collections(heap, counters) {
    expect table.classes[table.class_of(collection_of(heaps))].is_loss == player.loses(heaps)
  }

  for a, first in table.classes {
    for b, second in table.classes[..a] {
      beside = table.classes[table.separator(a, b) else panic("no companion")].example
      expect player.loses(heaps_of(first.example.plus(beside)))
        != player.loses(heaps_of(second.example.plus(beside)))
    }
  }
}

fn plain_flaw(flaw: Flaw) -> plain_search.Flaw {
  match flaw {
    :wrong_outcome(position, is_loss) => :wrong_outcome(heaps_of(position), is_loss)
    :inconsistent => :inconsistent
    :wrong_example => :wrong_example
    :untested_companion => :untested_companion
    :not_separated => :not_separated
  }
}

fn ending(game: Game, heap: Int, counters: Int) -> Ending {
  refined = refine(solved_game(game, heap, counters)) catch stop {
    last_draft = stop.last_draft.map(draft => (Int(draft.classes), plain_flaw(draft.flaw)))
    return :out_of_room(heaps_of(stop.collection), stop.companion_counters, last_draft)
  }

  table = refined.finished.table
  :finished(
    plain_search.Table {
      examples: table.classes.map(class => heaps_of(class.example)),
      of_heap: table.of_heap.map(class => Int(class)),
      products: table.products.map(row => row.map(class => Int(class))),
      companions: table.companions.map(class => Int(class)),
    },
    refined.companions.counters,
  )
}

test "any search ends as the plain one does" (
  game: Game,
  heap: Between<1, 7>,
  counters: Between<7, 18>,
) {
  expect ending(game, heap, counters) == plain_search.search(game, heap, counters)
}

test "searches of well-known games end as the plain one does" {
  (code, heap, counters) = each(
    ("0.77", 5, 26),
    ("0.77", 9, 22),
    ("0.07", 12, 22),
    ("0.06", 5, 14),
    ("0.31", 4, 20),
    ("0.35", 6, 24),
    ("0.123", 6, 26),
    ("4.361", 4, 28),
    ("4.361", 8, 20),
  )
  expect ending(Game.of(code), heap, counters) == plain_search.search(Game.of(code), heap, counters)
}

// A test fails if it takes more than 60 billion steps, on any machine.
test "a table of thousands of classes is finished in seconds" {
  expect order_of("4.375", 7, 160).0 == 2610
}
