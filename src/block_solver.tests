import ./fixtures { collection_of, rules_of }
import ./plain { Game, Player }

// Tries every way to divide the heaps into small and large.
fn expect_plain_outcomes(game: Game, heap: Heap, counters: Int) {
  simplified = Simplified.new(rules_of(game), heap)
  var player = Player { game }
  expected =
    plain.collections(heap, counters).map(heaps => (collection_of(heaps), player.loses(heaps)))
  for small_kinds in 0..=simplified.ranked().size {
    solved = solve_with(simplified, Limits { heap, counters }, small_kinds)
    for (position, is_loss) in expected {
      expect (small_kinds, position, solved.is_loss(position)) == (small_kinds, position, is_loss)
    }
  }
}

type SmallHeap = Int where 1 <= it <= 9

test "any game is solved as plain recursion solves it" (game: Game, heap: SmallHeap) {
  expect_plain_outcomes(game, heap, 12)
}

test "blocks of many words are solved as plain recursion solves them" {
  (code, heap, counters) = each(("4.361", 4, 44), ("0.35", 5, 34), ("0.64", 7, 26))
  expect_plain_outcomes(Game.of(code), heap, counters)
}
