// Solves every position within the limits directly, by the rules of the game alone.
//
// A position is a loss for the player to move if it has a move, and none leads to a loss. We go up
// the ranks, so every move leads to a position that's already solved. A move on a heap of 2 or more
// takes each position of a row to the matching one of another row, so 64 are solved at once.
import ./bit_array { BitArray }
import ./collection { Collection }
import ./ranking { MoveRanks, Ranking, Row }
import ./rules { Rules }

pub type Outcomes {
  pub readonly ranking: Ranking,
  pub readonly losses: BitArray,  // by rank
}

pub fn Outcomes.is_loss(self, position: Collection) -> Bool { @losses.has(@ranking.rank(position)) }

pub simd fn solve(game: Rules, take ranking: Ranking) -> Outcomes {
  var ranks = MoveRanks.new(ranking)
  moves = List.filled_by(ranking.limits.heap + 1, heap => {
    game.moves(heap).map(move => ranks.bands(heap, move))
  })

  can_take_one = not moves[1].is_empty()

  var losses = BitArray.zeros(ranking.size), row = Row.first(ranking.limits)
  var movable = List<Int>()  // the row's sizes above 1 that have a move, largest first
  loop {
    var follows_loss = false
    for ones in 0..row.size() by 64 {
      length = min(row.size() - ones, 64)
      var open = bit_array.low_mask(length)

      // Small heaps come first, since their moves lead to nearby memory.
      for heap in reverse movable {
        for move in moves[heap] { open &= ~losses.word_at(ranks.after(move) + ones) }
        if open == 0 { break }
      }

      // With no move at all, the other player made the last one, and has lost.
      if movable.is_empty() {
        open &= if not can_take_one { 0 } else if ones == 0 { ~1 } else { ~0 }
      }

      lost = if can_take_one { alternate(open, follows_loss) } else { open }
      losses.set_run(row.start + ones, length, lost)
      follows_loss = lost >> 63 == 1
    }

    gained = row.advance() else break
    ranks.follow(ranking, row, gained)
    while movable.last() is some(smallest) and smallest <= gained { _ = movable.pop() }
    if not moves[gained].is_empty() { movable.push(gained) }
  }

  Outcomes { ranking, losses }
}

// Taking a heap of 1 steps one place back along a row. So of the positions that no other move wins,
// which are `open`, those that don't follow a loss are losses. This finds all 64 with one addition.
inline fn alternate(open: u64, follows_loss: Bool) -> u64 {
  claim has_bit(result, 0) == (has_bit(open, 0) and not follows_loss) by bits
  claim every i in 1..64 {
    has_bit(result, i) == (has_bit(open, i) and not has_bit(result, i - 1))
  } by bits

  even: u64 = 0x5555_5555_5555_5555
  runs = open & ~u64(Int(follows_loss))
  starts = runs & ~(runs <<% 1)

  // Adding the first bit of a run carries along it, and clears it.
  odd_runs = runs & (runs +% (starts & even))
  runs & (even ^ odd_runs)
}
