import ./fixtures { collection_of, solved, solved_game }
import ./plain { Game, Player }

fn expect_plain_outcomes(game: Game, heap: Int, counters: Int) {
  outcomes = solved_game(game, heap, counters)
  var player = Player { game }
  for heaps in plain.collections(heap, counters) {
    expect (heaps, outcomes.is_loss(collection_of(heaps))) == (heaps, player.loses(heaps))
  }
}

type SmallHeap = Int where 1 <= it <= 9

test "any game is solved as plain recursion solves it" (game: Game, heap: SmallHeap) {
  expect_plain_outcomes(game, heap, 12)
}

test "rows of more than one word are solved as plain recursion solves them" {
  game = Game {
    splits_freely: each(false, true),
    digits: [each(0, 1, 2, 3), each(0, 1), 0, 0],
    repeats: false,
  }

  expect_plain_outcomes(game, 2, 131)
}

test "Nim follows Bouton's rule, which is the XOR trick unless no heap is above 1" {
  outcomes = solved("0.3...", 9, 26)
  for heaps in plain.collections(9, 26) {
    var xor = 0
    for heap in heaps { xor ^= heap }
    expect outcomes.is_loss(collection_of(heaps)) == (xor == Int(heaps.all(heap => heap == 1)))
  }
}

test "a player who can't move has won, even with counters left" {
  outcomes = solved("0.07", 3, 6)
  expect not outcomes.is_loss(Collection.empty()) and not outcomes.is_loss(Collection.of([1, 1, 1]))
  expect outcomes.is_loss(Collection.of([2, 1, 1]))
}

test "losses alternate along each run of open positions" (open: u64, follows_loss: Bool) {
  var previous = follows_loss
  for i in 0..64 {
    previous = (open >> i) & 1 == 1 and not previous
    expect ((alternate(open, follows_loss) >> i) & 1 == 1) == previous
  }
}
