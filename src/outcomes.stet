// The outcome of every position within the limits, and how to find its bit.
//
// A position is first made simple. The rank of its large heaps then picks a block, and the rank of
// its small heaps, with its star, picks a bit of that block.
import ./bit_array
import ./blocks { Block, Blocks, with_star_at }
import ./collection { Collection, Heap }
import ./limits { Limits }
import ./ranks { Kind, Ranks }
import ./rules { Rules }

// A simple collection, with its heaps sorted by where they're ranked.
pub data Parts { large: List<Kind> = [], small: List<Kind> = [], star: Bool = false }

pub data Outcomes {
  game: Rules,
  limits: Limits,
  star: Heap?,
  parts: List<Parts>,  // by size, what a heap comes to
  large: Ranks,
  block_of: List<Block>,  // by the rank of the large heaps
  blocks: Blocks,
}

pub fn parts_of(by_size: [Parts], heaps: [Heap]) -> Parts {
  var all = Parts {}
  for heap in heaps {
    all.large.extend(by_size[heap].large)
    all.small.extend(by_size[heap].small)
    all.star = all.star != by_size[heap].star
  }

  all
}

// What the next two functions find, for claims.
pub spec fn Outcomes.block_for(self, parts: Parts, rank: Int) -> Int {
  start = @block_of.get(@large.added_all(parts.large, rank)) else 0
  with_star_at(@blocks.linked(start, parts.small), parts.star)
}

// Returns the block of a collection beside the large heaps of this rank.
pub inline fn Outcomes.block_beside(self, parts: Parts, rank: u32) -> Block {
  claim result == @block_for(parts, rank)

  @blocks.plus(@block_of[@large.plus(rank, parts.large)], parts.small, parts.star)
}

// Does the same for each rank from `first` on.
pub inline fn Outcomes.blocks_beside(self, parts: Parts, first: Size, edit found: [Block]) {
  claim every i in 0..found.size { found[i] == @block_for(parts, first + i) }

  @large.look_up(@block_of, first, parts.large, edit found)
  @blocks.add_to_each(edit found, parts.small, parts.star)
}

pub fn Outcomes.is_loss(self, position: Collection) -> Bool {
  @loses_beside(position, Collection.empty())
}

// Whether two collections side by side are a loss.
pub fn Outcomes.loses_beside(self, a: Collection, b: Collection) -> Bool {
  require @limits.contains(a), @limits.contains(b), a.counters() + b.counters() <= @limits.counters

  var large: u32 = 0, bit: u32 = 0
  for heaps in [a.heaps[..], b.heaps[..]] {
    for heap in heaps {
      parts = @parts[heap]
      large = @large.plus(large, parts.large)
      bit = 2 * @blocks.small.plus(bit / 2, parts.small) + ((bit & 1) ^ u32(Int(parts.star)))
    }
  }

  bit_array.is_set(@blocks.bits(@block_of[large]), bit)
}
