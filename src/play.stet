// Says who wins a position, by the rules of the game and nothing else. It's only for claims.
//
// A position is a list of the sizes of its heaps, in any order, where 0 stands for no heap.
import ./rules { Move, Rules }

// The last move loses. So the player to move loses if there's a move, and none leads to a loss.
pub spec fn loses(game: Rules, heaps: [Int]) -> Bool {
  decreases moves_left(heaps)

  can_move(game, heaps) and every at in 0..heaps.size {
    every move: Move {
      if game.is_legal(heaps[at], move) { not loses(game, after(heaps, at, move)) }
    }
  }
}

pub spec fn can_move(game: Rules, heaps: [Int]) -> Bool {
  any at in 0..heaps.size {
    any move: Move { game.is_legal(heaps[at], move) }
  }
}

pub spec fn after(heaps: [Int], at: Int, move: Move) -> [Int] {
  require 0 <= at < heaps.size

  heaps.without(at) + [move.larger] + [move.smaller]
}

// No game lasts longer than this, since a move takes a counter or makes one more heap.
pub spec fn moves_left(heaps: [Int]) -> Int {
  claim result >= 0

  heaps.sum(heap => max(2 * heap - 1, 0))
}

// Whoever has to take the last counter loses, and a player who finds none left has won.
pub proof fn last_counter_loses(game: Rules) {
  require game.is_legal(1, Move { larger: 0, smaller: 0 })
  claim loses(game, [1]), not loses(game, [])
}
