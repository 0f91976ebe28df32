// Tells which collections have the same signature.
//
// A collection's signature has a bit for its outcome beside each companion, and the companions are
// all collections of up to `reach` counters. Only the simple ones matter, since the rest repeat
// them. So a signature is the start of one block for each rank of large heaps, and we compare those
// where they lie, by whole words.
//
// To find the one signature that's worth comparing with, we keep a tree of the companions that have
// told two apart. They still do when the reach grows, so the tree serves every draft.
import ./bit_array
import ./blocks { without_star }
import ./outcomes { Outcomes, Parts }

// Stands for a collection that's been added.
pub type Id = u32

pub type Signatures { entries: List<Entry> = [], nodes: List<Node> = [:leaf(0, -1)] }

type Entry {
  parts: Parts,
  node: u32 = 0,  // how far down the tree it's known to go
  // It has the very same blocks as its twin, beside this many ranks of large heaps.
  twin: Id = 0,
  shared: u32 = 0,
}

type Companion { large: u32, bit: u32 }

type Node =
  | branch(companion: Companion, children: [u32; 2])  // for a win beside it, and for a loss
  | leaf(first: Id, reach: i32)                       // the first to get here with that reach

pub fn Signatures.new() -> Signatures { Signatures {} }

pub fn Signatures.add(edit self, take parts: Parts) -> Id {
  @entries.push(Entry { parts })
  Id(@entries.size - 1)
}

pub fn Signatures.is_loss(self, outcomes: Outcomes, id: Id) -> Bool {
  loses(outcomes, @entries[id].parts, Companion { large: 0, bit: 0 })
}

// Returns the first collection that was looked up with this reach and has the same signature, which
// may be this one. It has to fit within the limits beside every companion, and the reach can't
// fall.
pub fn Signatures.first_alike(edit self, outcomes: Outcomes, id: Id, reach: Size) -> Id {
  var at = @entries[id].node
  while @nodes[at] is :branch(companion, children) {
    at = children[Int(loses(outcomes, @entries[id].parts, companion))]
  }

  @entries[id].node = at
  arrival = Node.leaf(id, i32(reach))
  if @nodes[at] is :leaf(first, its_reach) and its_reach == reach {
    companion = @separator(outcomes, id, first, reach) else return first
    next = u32(@nodes.size)
    children = if loses(outcomes, @entries[id].parts, companion) {
      [next, next + 1]
    } else {
      [next + 1, next]
    }

    @nodes.extend([Node.leaf(first, its_reach), arrival])
    @nodes[at] = :branch(companion, children)
  } else {
    @nodes[at] = arrival
  }

  id
}

inline fn loses(outcomes: Outcomes, parts: Parts, companion: Companion) -> Bool {
  bit_array.is_set(
    outcomes.blocks.bits(outcomes.block_beside(parts, companion.large)),
    companion.bit,
  )
}

// Compares two signatures, and returns a companion beside which they differ.
fn Signatures.separator(
  edit self,
  outcomes: Outcomes,
  id: Id,
  other: Id,
  reach: Size,
) -> Companion? {
  (mine, theirs) = (@entries[id].parts, @entries[other].parts)
  var shared = if @entries[id].twin == other { @entries[id].shared } else { 0 }, counters = 0
  for large in shared..u32(outcomes.large.count(reach)) {
    (a, b) = (outcomes.block_beside(mine, large), outcomes.block_beside(theirs, large))
    if a == b {
      shared += u32(Int(shared == large))
      continue
    }

    while outcomes.large.count(counters) <= large { counters += 1 }
    if first_difference(
      outcomes,
      outcomes.blocks.bits(a),
      outcomes.blocks.bits(b),
      reach - counters,
    ) is some(bit) {
      return Companion { large, bit: u32(bit) }
    }
  }

  @entries[id].twin = other
  @entries[id].shared = shared
  none
}

// Compares two blocks beside the small companions that fit in the room. A star takes up room too.
inline fn first_difference(outcomes: Outcomes, a: [u64], b: [u64], room: Int) -> Size? {
  starred = if outcomes.star is some(star) { outcomes.blocks.length(room - star) } else { 0 }
  bit_array.first_difference(a, b, outcomes.blocks.length(room), without_star)
    else bit_array.first_difference(a, b, starred, ~without_star)
}
