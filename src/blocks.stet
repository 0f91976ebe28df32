// The bit array of outcomes, in which a set bit is a loss.
//
// A position's block has its outcome beside every collection of small heaps that there's room for.
// Bit 2r is for the one of rank r, and bit 2r + 1 for the same with a star. Very many positions
// have the same block, or the start of one, so each block is stored only once.
import ./prefix_table { PrefixTable }
import ./ranks { Kind, Ranks }
import ./sieve { Sieve }

// Blocks are numbered in pairs, each of which is the other with a star.
pub type Block = u32

// A block is padded to a multiple of this many words, which is what a vector holds.
pub const line_words = 4

pub const without_star: u64 = 0x5555_5555_5555_5555

pub type Blocks {
  pub readonly small: Ranks,
  pub readonly words: List<u64> = [],
  pub readonly starts: List<u32> = [],  // by block, its first word
  pub readonly rooms: List<Size> = [],  // by block, the counters that it has bits for
  // By kind and block, the block with one more small heap.
  with_heap: List<List<Block>>,
  // By kind, what picks the bits of the collections that have such a heap.
  sieves: List<Sieve>,
  // By pair, the block and the heap that it came from, unless it was solved.
  origins: List<(Block, Kind)?> = [],
  known: PrefixTable,
  room: Size,  // that of the blocks that are being added, which only goes down
}

pub fn Blocks.new(take small: Ranks, room: Size) -> Blocks {
  Blocks {
    with_heap: List.filled(small.heaps.size, []),
    known: PrefixTable.new(2 * small.count(room)),
    sieves: List.filled_by(small.heaps.size, kind => Sieve.new(small.adding(Kind(kind)))),
    small,
    room,
  }
}

// Returns the number of bits in a block with this much room.
pub inline fn Blocks.length(self, room: Int) -> Size { 2 * @small.count(room) }

// Returns the number of words that it takes.
pub inline fn Blocks.width(self, room: Int) -> Size {
  @length(room).ceil_div(64 * line_words) * line_words
}

// Returns roughly how much memory the blocks take.
pub fn Blocks.bytes(self) -> Int { 8 * @words.size + 100 * @starts.size }

// The words go on past the block's end.
pub inline fn Blocks.bits(self, block: Block) -> [u64] { @words[@starts[block]..] }

// Returns the block of the same position with some small heaps added, which have to fit in its
// room.
pub inline fn Blocks.plus(self, start: Block, kinds: [Kind], star: Bool) -> Block {
  var block = start
  for kind in kinds { block = @with_heap[kind][block] }
  block ^ u32(Int(star))
}

pub inline fn Blocks.add_to_each(self, edit blocks: [Block], kinds: [Kind], star: Bool) {
  for kind in kinds {
    with_heap = @with_heap[kind][..]
    for edit block in blocks { block = with_heap[block] }
  }

  for edit block in blocks { block ^= u32(Int(star)) }
}

// Returns a block that begins with these bits, which are as many as the current room takes.
pub fn Blocks.add(edit self, bits: [u64]) -> Block {
  require bits.size == @width(@room)

  block = Block(@starts.size)
  @known.shorten(@length(@room), @words, @starts)
  if @known.add(block, bits, @words, @starts) is some(known) { return known }
  @store(bits)
  starred = bits.map(word => with_star(word))
  _ = @known.add(block + 1, starred, @words, @starts)
  @store(starred)
  @origins.push(none)
  block
}

fn Blocks.store(edit self, bits: [u64]) {
  @starts.push(u32(@words.size))
  @rooms.push(@room)
  @words.extend(bits)
}

pub inline fn with_star(word: u64) -> u64 {
  ((word & without_star) <<% 1) | ((word >> 1) & without_star)
}

// Lowers the room. On the way it adds each small heap to each block, if that leaves enough room.
pub fn Blocks.lower_room(edit self, room: Size) {
  while @room > room {
    @room -= 1
    for kind in reverse 0..@with_heap.size {
      while @rooms.get(@with_heap[kind].size) == @room + @small.heaps[kind] {
        block = @add_heap(Block(@with_heap[kind].size), Kind(kind))
        @with_heap[kind].extend([block, block ^ 1])
      }
    }
  }
}

fn Blocks.add_heap(edit self, block: Block, kind: Kind) -> Block {
  // If this block came from adding a larger heap, the other order has been tried already.
  if @origins[block / 2] is some((parent, larger)) and larger > kind {
    return @plus(parent, [kind, larger], false)
  }

  count = @starts.size
  result = @add(@sieves[kind].pick(@bits(block), @length(@room), @width(@room)))
  if result == count { @origins[result / 2] = (block, kind) }
  result
}
