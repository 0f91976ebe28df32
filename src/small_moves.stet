// Finishes solving a block, once the moves on its large heaps have been tried. The positions that
// none of those wins are "open", and the moves on small heaps stay within the block.
import hint
import ./blocks { Block, Blocks, with_star, without_star }
import ./outcomes { Parts }
import ./prefix_tree { PrefixTree }
import ./ranks { Kind, Ranks }

pub type SmallMoves {
  // Each rank has a row of this many bits that its moves lead to, apart from the star's.
  row_size: Size,
  targets: List<u32>,
  // The blocks that have been solved, and for each the positions that no small move wins.
  solved: PrefixTree,
  unwon: List<List<u64>> = [],
}

// `options` has the results of the moves on each kind of small heap.
pub fn SmallMoves.new(small: Ranks, options: [List<Parts>]) -> SmallMoves {
  // A heap that isn't there leads to a spare bit past the end, which is never a loss.
  row_size = options.sum(results => results.size)
  var targets = List.filled(small.size() * row_size, u32(2 * small.size())), column = 0
  for kind, results in options {
    for result in results {
      for rest, rank in small.adding(Kind(kind)) {
        target = 2 * small.plus(u32(rest), result.small) + u32(Int(result.star))
        targets[Int(rank) * row_size + column] = target
      }

      column += 1
    }
  }

  SmallMoves { row_size, targets, solved: PrefixTree.new() }
}

// Pushes the block for each `width` words of open positions.
pub simd fn SmallMoves.finish(
  edit self,
  edit blocks: Blocks,
  all_open: [u64],
  width: Size,
  length: Size,
  edit found: List<Block>,
) {
  // Where two solved blocks first differ, no small move wins, so being open means losing.
  for i, guess in @solved.closest_to_each(all_open, width, length) {
    open = all_open.chunk(i, width)
    if @fits(blocks, guess, open, length) {
      found.push(guess)
    } else if @solved.closest(open, length) is some(newer) and @fits(blocks, newer, open, length) {
      found.push(newer)
    } else {
      found.push(@solve(edit blocks, open, length))
    }
  }
}

// A solved block is the answer for these open positions too, if its losses are just those of them
// that no small move wins. Going up the ranks shows that only one block can be like that.
inline fn SmallMoves.fits(self, blocks: Blocks, block: Block, open: [u64], length: Size) -> Bool {
  if block >= @unwon.size { return false }
  last = (length - 1) >> 6
  (losses, unwon) = (blocks.bits(block)[..last + 1], @unwon[block][..last + 1])
  var wrong = ((open[last] & unwon[last]) ^ losses[last]) <<% (-length & 63)
  for i in 0..last { wrong |= (open[i] & unwon[i]) ^ losses[i] }
  wrong == 0
}

// Solves a new block, going up the ranks.
fn SmallMoves.solve(edit self, edit blocks: Blocks, open: [u64], length: Size) -> Block {
  hint.no_inline()

  var losses = List.filled(open.size, u64(0)), quiet = List.filled(open.size, u64(0))

  // pairs[bit] has that bit's outcome, and above it the outcome with one more star.
  var pairs = List.filled(2 * blocks.small.size() + 1, u8(0))
  for rank in 0..length / 2 {
    var won: u8 = 0
    for target in @targets.chunk(rank, @row_size) { won |= pairs[target] }
    (word, shift) = (rank >> 5, 2 * (rank & 31))
    quiet[word] |= u64(~won & 3) << shift

    // If both are still open, taking the star wins.
    left = u8((open[word] >> shift) & 3) & ~won
    lost = if left == 3 { u8(1) } else { left }
    losses[word] |= u64(lost) << shift
    pairs[2 * rank] = lost
    pairs[2 * rank + 1] = ((lost << 1) | (lost >> 1)) & 3
  }

  block = blocks.add(losses)
  @remember(blocks, block, quiet, length)
  @remember(blocks, block ^ 1, quiet.map(word => with_star(word)), length)
  block
}

// `quiet` has the positions that no small move wins, leaving aside the star's.
fn SmallMoves.remember(edit self, blocks: Blocks, block: Block, quiet: [u64], length: Size) {
  losses = blocks.bits(block)
  if @solved.add(block, losses, length, blocks.words, blocks.starts) is not none { return }
  @unwon.grow_to(blocks.starts.size, [])
  @unwon[block] = List.filled_by(quiet.size, i => quiet[i] & ~((losses[i] & without_star) <<% 1))
}
