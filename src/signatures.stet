// Tells which collections have the same signature.
//
// A collection's signature has a bit for its outcome beside each companion, and the companions are
// all collections of up to `reach` counters. Only the simple ones matter, since the rest repeat
// them. So a signature is the start of one block for each rank of large heaps, and we compare those
// where they lie, by whole words.
//
// To find the one signature that's worth comparing with, we keep a tree of the companions that have
// told two apart. They still do when the reach grows, so the tree serves every draft.
import ./bit_array { bit_of }
import ./blocks { Block, without_star }
import ./outcomes { Outcomes, Parts }

// Stands for a collection that's been added.
pub type Id = u32

const largest_batch = 128

pub type Signatures {
  entries: List<Entry> = [],
  nodes: List<Node> = [:leaf(0, -1)],
  // These hold a batch of the blocks of two signatures.
  mine: [Block; largest_batch] = [0; largest_batch],
  theirs: [Block; largest_batch] = [0; largest_batch],
}

type Entry {
  parts: Parts,
  block: Block,   // its own, beside no large heaps
  node: u32 = 0,  // how far down the tree it's known to go
  // It has the very same blocks as its twin, beside this many ranks of large heaps.
  twin: Id = 0,
  shared: u32 = 0,
}

type Companion { large: u32, bit: u32 }

type Node =
  | branch(companion: Companion, children: [u32; 2])  // for a win beside it, and for a loss
  | leaf(first: Id, reach: i32)                       // the first to get here with that reach

// Whether the small heaps and the star that a bit stands for fit in this much room.
spec fn fits(outcomes: Outcomes, bit: Int, room: Int) -> Bool {
  if bit % 2 == 0 { return 0 <= bit < 2 * outcomes.blocks.small.fitting(room) }
  outcomes.star is some(star) and 0 <= bit < 2 * outcomes.blocks.small.fitting(room - star)
}

spec fn is_within(outcomes: Outcomes, large: Int, bit: Int, reach: Int) -> Bool {
  any counters in 0..reach + 1 {
    0 <= large < outcomes.large.fitting(counters) and fits(outcomes, bit, reach - counters)
  }
}

spec fn agree_beside(outcomes: Outcomes, a: Parts, b: Parts, large: Int, bit: Int) -> Bool {
  outcomes.blocks.bit(outcomes.block_for(a, large), bit)
    == outcomes.blocks.bit(outcomes.block_for(b, large), bit)
}

// They have the same bit beside every companion with the first few ranks of large heaps.
spec fn agree_below(outcomes: Outcomes, a: Parts, b: Parts, reach: Int, end: Int) -> Bool {
  every large in 0..end {
    every bit: Size {
      if is_within(outcomes, large, bit, reach) { agree_beside(outcomes, a, b, large, bit) }
    }
  }
}

spec fn Signatures.are_equal(self, outcomes: Outcomes, a: Id, b: Id, reach: Int) -> Bool {
  a < @entries.size
    and b < @entries.size
    and agree_below(
      outcomes,
      @entries[a].parts,
      @entries[b].parts,
      reach,
      outcomes.large.fitting(reach),
    )
}

// What it remembers about twins is true of these outcomes.
pub spec fn Signatures.is_for(self, outcomes: Outcomes) -> Bool {
  every entry in @entries {
    entry.twin < @entries.size and every large in 0..entry.shared {
      outcomes.block_for(entry.parts, large)
        == outcomes.block_for(@entries[entry.twin].parts, large)
    }
  }
}

spec fn Signatures.collections(self) -> [Parts] { @entries.map(entry => entry.parts) }

pub fn Signatures.new() -> Signatures { Signatures {} }

pub fn Signatures.add(edit self, outcomes: Outcomes, take parts: Parts) -> Id {
  proved require @is_for(outcomes)
  claim @is_for(outcomes)
  claim result == old @entries.size, @collections() == (old self).collections() + [parts]

  @entries.push(Entry { block: outcomes.block_beside(parts, 0), parts })
  Id(@entries.size - 1)
}

pub fn Signatures.is_loss(self, outcomes: Outcomes, id: Id) -> Bool {
  bit_array.is_set(outcomes.blocks.bits(@entries[id].block), 0)
}

// Returns the first collection that was looked up with this reach and has the same signature, which
// may be this one. It has to fit within the limits beside every companion, and the reach can't
// fall.
pub inline fn Signatures.first_alike(edit self, outcomes: Outcomes, id: Id, reach: Size) -> Id {
  proved require @is_for(outcomes)
  claim @is_for(outcomes), @collections() == (old self).collections()
  claim result == id or @are_equal(outcomes, id, result, reach)

  // Most collections are still alone where the last draft left them.
  at = @entries[id].node
  if @nodes[at] is :leaf(_, its_reach) and its_reach != reach {
    @nodes[at] = :leaf(id, i32(reach))
    return id
  }

  @sift(outcomes, id, reach)
}

fn Signatures.sift(edit self, outcomes: Outcomes, id: Id, reach: Size) -> Id {
  proved require @is_for(outcomes)
  claim @is_for(outcomes), @collections() == (old self).collections()
  claim result == id or @are_equal(outcomes, id, result, reach)

  var at = @entries[id].node
  entry = @entries[id]
  while @nodes[at] is :branch(companion, children) {
    at = children[Int(entry.loses(outcomes, companion))]
  }

  @entries[id].node = at
  arrival = Node.leaf(id, i32(reach))
  if @nodes[at] is :leaf(first, its_reach) and its_reach == reach {
    companion = @separator(outcomes, id, first, reach) else return first
    next = u32(@nodes.size)
    loss = u32(Int(@entries[id].loses(outcomes, companion)))
    @nodes.extend([arrival, Node.leaf(first, its_reach)])
    @nodes[at] = :branch(companion, [next + loss, next + 1 - loss])
    @entries[id].node = next
    @entries[first].node = next + 1
  } else {
    @nodes[at] = arrival
  }

  id
}

inline fn Entry.loses(self, outcomes: Outcomes, companion: Companion) -> Bool {
  block = if companion.large == 0 { @block } else { outcomes.block_beside(@parts, companion.large) }
  bit_array.is_set(outcomes.blocks.bits(block), companion.bit)
}

// Compares two signatures, and returns a companion beside which they differ.
fn Signatures.separator(
  edit self,
  outcomes: Outcomes,
  id: Id,
  other: Id,
  reach: Size,
) -> Companion? {
  require id < @entries.size, other < @entries.size, reach <= outcomes.blocks.small.counters()
  proved require @is_for(outcomes)
  spec my_parts = old @entries[id].parts
  spec their_parts = old @entries[other].parts
  claim @is_for(outcomes), @collections() == (old self).collections()
  claim if result is none { @are_equal(outcomes, id, other, reach) }
  claim if result is some(Companion { large, bit }) {
    is_within(outcomes, large, bit, reach)
      and not agree_beside(outcomes, my_parts, their_parts, large, bit)
  }

  var shared = if @entries[id].twin == other { Int(@entries[id].shared) } else { 0 }
  var start = shared, batch = 4, counters = 0
  while start < outcomes.large.count(reach) {
    // No companion with an earlier rank of large heaps tells them apart.
    invariant agree_below(outcomes, my_parts, their_parts, reach, start)
    invariant every large in 0..shared {
      outcomes.block_for(my_parts, large) == outcomes.block_for(their_parts, large)
    }

    invariant 0 <= counters <= reach, outcomes.large.fitting(counters - 1) <= start

    count = min(batch, outcomes.large.count(reach) - start)
    outcomes.blocks_beside(@entries[id].parts, start, edit @mine[..count])
    outcomes.blocks_beside(@entries[other].parts, start, edit @theirs[..count])
    for i in 0..count {
      invariant agree_below(outcomes, my_parts, their_parts, reach, start + i)

      (a, b, large) = (@mine[i], @theirs[i], start + i)
      if a == b {
        shared += Int(shared == large)
        continue
      }

      while outcomes.large.count(counters) <= large {
        invariant 0 <= counters <= reach, outcomes.large.fitting(counters - 1) <= large

        counters += 1
      }

      (my_bits, their_bits) = (outcomes.blocks.bits(a), outcomes.blocks.bits(b))
      if first_difference(outcomes, my_bits, their_bits, reach - counters) is some(bit) {
        return Companion { large: u32(large), bit: u32(bit) }
      }
    }

    // A difference usually comes early or not at all.
    start += count
    batch = min(4 * batch, largest_batch)
  }

  @entries[id].twin = other
  @entries[id].shared = u32(shared)
  none
}

// Compares two blocks beside the small companions that fit in the room. A star takes up room too.
inline fn first_difference(outcomes: Outcomes, a: [u64], b: [u64], room: Int) -> Size? {
  claim if result is some(bit) {
    fits(outcomes, bit, room)
      and bit < 64 * min(a.size, b.size)
      and bit_of(a, bit) != bit_of(b, bit)
  }

  claim if result is none {
    every bit: Size {
      if fits(outcomes, bit, room) {
        bit < 64 * min(a.size, b.size) and bit_of(a, bit) == bit_of(b, bit)
      }
    }
  }

  prove every at in 0..64 {
    has_bit(without_star, at) == (at % 2 == 0) and has_bit(~without_star, at) == (at % 2 == 1)
  } by bits

  starred = if outcomes.star is some(star) { outcomes.blocks.length(room - star) } else { 0 }
  bit_array.first_difference(a, b, outcomes.blocks.length(room), without_star)
    else bit_array.first_difference(a, b, starred, ~without_star)
}
