import sim
import ./collection { Collection }
import ./fixtures {
  Between, RealHeap, any_full_position, collection_of, real_limits, rules_of, solved,
}
import ./plain { Game, Player }

// Tries every way to divide the heaps into small and large.
fn expect_plain_outcomes(game: Game, heap: Heap, counters: Int) {
  simplified = Simplified.new(rules_of(game), heap)
  var player = Player { game }
  expected =
    plain.collections(heap, counters).map(heaps => (collection_of(heaps), player.loses(heaps)))
  for small_kinds in 0..=simplified.ranked().size {
    found = solve_with(simplified, Limits { heap, counters }, small_kinds)
    for (position, is_loss) in expected {
      expect (small_kinds, position, found.is_loss(position)) == (small_kinds, position, is_loss)
    }
  }
}

test "any game is solved as plain recursion solves it" (game: Game, heap: Between<1, 9>) {
  expect_plain_outcomes(game, heap, 12)
}

test "blocks of many words are solved as plain recursion solves them" {
  (code, heap, counters) = each(("4.361", 4, 44), ("0.35", 5, 34), ("0.64", 7, 26))
  expect_plain_outcomes(Game.of(code), heap, counters)
}

test "a game whose blocks take too much memory is solved again with fewer small heaps" {
  (game, limits) = (Game.of("4.3712"), Limits { heap: 10, counters: 20 })
  simplified = Simplified.new(rules_of(game), limits.heap)
  sparing = solve_sparing(simplified, limits, 0)
  expect sparing.blocks.small.heaps.size < solve(rules_of(game), limits).blocks.small.heaps.size

  var player = Player { game }
  for heaps in plain.collections(limits.heap, limits.counters) {
    expect sparing.is_loss(collection_of(heaps)) == player.loses(heaps)
  }
}

test "long runs of equal heaps are solved as plain recursion solves them" {
  game = Game {
    splits_freely: each(false, true),
    digits: [each(0, 1, 2, 3), each(0, 1), 0, 0],
    repeats: false,
  }

  expect_plain_outcomes(game, 2, 131)
}

test "Nim follows Bouton's rule, which is the XOR trick unless no heap is above 1" {
  outcomes = solved("0.3...", 9, 26)
  for heaps in plain.collections(9, 26) {
    expect outcomes.is_loss(collection_of(heaps)) == plain.loses_at_nim(heaps)
  }
}

test "a player who can't move has won, even with counters left" {
  outcomes = solved("0.07", 3, 6)
  expect not outcomes.is_loss(Collection.empty()) and not outcomes.is_loss(Collection.of([1, 1, 1]))
  expect outcomes.is_loss(Collection.of([2, 1, 1]))
}

// Real sizes are too large for plain recursion, but the rule that it follows can still be checked
// at any one position. This returns the best moves.
fn expect_rule_holds(game: Game, outcomes: Outcomes, heaps: [Int]) -> List<List<Int>> {
  options = game.options(heaps)
  winning = options.filter(next => outcomes.is_loss(collection_of(next)))
  expect (heaps, outcomes.is_loss(collection_of(heaps)))
    == (heaps, not options.is_empty() and winning.is_empty())
  if winning.is_empty() { options } else { winning }
}

fn expect_sound_outcomes(game: Game, outcomes: Outcomes) {
  // This would show a heap that was replaced by something that doesn't equal it.
  for heap in 1..=outcomes.limits.heap {
    for beside in plain.collections(4, 4) { _ = expect_rule_holds(game, outcomes, beside + [heap]) }
  }

  // Few positions are losses, but a game that's played well goes through many.
  for _ in 0..10 {
    var best: List<List<Int>> = [any_full_position(outcomes.limits)]
    while not best.is_empty() { best = expect_rule_holds(game, outcomes, sim.one_of(best)) }
  }
}

test "any game is solved by its rules at a real size" (game: Game, heap: RealHeap) {
  expect_sound_outcomes(game, solve(rules_of(game), real_limits(game, heap)))
}

test "well-known games are solved by their rules at their real sizes" {
  (game, heap, counters) = each(
    (Game.of("0.77"), 27, 88),
    (Game.of("0.07"), 30, 100),
    (Game { ..Game.of("4.0"), unequal: true }, 20, 100),
    (Game.of("4.361"), 12, 105),
  )
  expect_sound_outcomes(game, solve(rules_of(game), Limits { heap, counters }))
}
