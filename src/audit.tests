import sim
import ./collection { Collection }
import ./fixtures { Between, collection_of, rules_of, solved_game }
import ./plain { Game, Player }
import ./quotient { Class }
import ./refine

fn is_right_by_recursion(table: Table, game: Game, limits: Limits) -> Bool {
  var player = Player { game }
  plain.collections(limits.heap, limits.counters).all(heaps => {
    table.classes[table.class_of(collection_of(heaps))].is_loss == player.loses(heaps)
  })
}

// Changes an outcome or the class of a heap, which leaves the table consistent.
fn altered(table: Table) -> Table {
  var classes = table.classes, of_heap = table.of_heap
  class = Sim.below(classes.size)
  if Sim.below(2) == 0 {
    classes[class].is_loss = not classes[class].is_loss
  } else {
    of_heap[Sim.below(of_heap.size)] = class
  }

  Table { ..table, classes, of_heap }
}

test "a table passes just when plain recursion agrees with it" (
  game: Game,
  other: Game,
  heap: Between<1, 7>,
) {
  table = refine.refine(solved_game(game, heap, 50)).finished.table catch _ { return }
  expect follows_rules(table, rules_of(game), Limits { heap, counters: 50 })
  for _ in 0..8 {
    limits = Limits { heap, counters: Sim.below(14) }
    (tried, played) = if Sim.below(4) == 0 { (table, other) } else { (altered(table), game) }
    expect follows_rules(tried, rules_of(played), limits)
      == is_right_by_recursion(tried, played, limits)
  }
}

// Has a class for each number of single counters up to `most`, and takes any more for that many.
fn counting_table(most: Size) -> Table {
  Table {
    classes: List.filled_by(most + 1, n => Class {
      example: Collection.empty(),
      is_loss: n % 2 == 1,
    }),
    of_heap: [1],
    products: List.filled_by(most + 1, a => List.filled_by(most + 1, b => min(a + b, most))),
    companions: [],
  }
}

test "a mistake is found at the limit, and not beyond it" {
  most = each(2, 3, 300, 301)
  (table, game) = (counting_table(most), rules_of(Game.of("0.1")))
  expect follows_rules(table, game, Limits { heap: 1, counters: most })
  expect not follows_rules(table, game, Limits { heap: 1, counters: most + 1 })
}

test "a position with no move isn't a loss" {
  expect not follows_rules(counting_table(1), Rules {}, Limits { heap: 1, counters: 1 })
}
