// The bit array of outcomes, in which a set bit is a loss.
//
// A position's block has its outcome beside every collection of small heaps that there's room for.
// Bit 2r is for the one of rank r, and bit 2r + 1 for the same with a star. Very many positions
// have the same block, or the start of one, so each block is stored only once.
part proofs/blocks

import ./bit_array { bit_of }
import ./prefix_table { PrefixTable }
import ./ranks { Kind, Ranks }
import ./sieve { Sieve }

// Blocks are numbered in pairs, each of which is the other with a star.
pub type Block = u32

// A block is padded to a multiple of this many words, which is what a vector holds.
pub const line_words = 4

// A round figure for what a block takes besides its words. Its start, room and origin and its entry
// in `known` come to about 60 bytes, and it has a link of 4 for each kind of small heap. This only
// affects when the solver starts again to save memory, and never an outcome.
const overhead_bytes = 100

pub const without_star: u64 = 0x5555_5555_5555_5555

pub type Blocks {
  pub readonly small: Ranks,
  pub readonly words: List<u64> = [],
  pub readonly starts: List<u32> = [],  // by block, its first word
  pub readonly rooms: List<Size> = [],  // by block, the counters that it has bits for
  // By kind and block, the block with one more small heap.
  with_heap: List<List<Block>>,
  // By kind, what picks the bits of the collections that have such a heap.
  sieves: List<Sieve>,
  // By pair, the block and the heap that it came from, unless it was solved.
  origins: List<(Block, Kind)?> = [],
  known: PrefixTable,
  pub readonly room: Size,  // that of the blocks that are being added, which only goes down
}
  claim @is_laid_out()
  claim @are_paired()
  claim @links_are_right()
  claim @origins_are_right()

// Whether a position of a block is a loss.
pub spec fn Blocks.bit(self, block: Int, at: Int) -> Bool {
  0 <= block < @starts.size and bit_of(@words, 64 * @starts[block] + at)
}

// The bit of the same position with one more small heap.
pub spec fn with_heap_at(small: Ranks, kind: Int, at: Int) -> Int {
  2 * small.added(kind, at / 2) + at % 2
}

// The bit of the same position with one more star, or the block of it.
pub spec fn twin(at: Int) -> Int {
  if at % 2 == 0 { at + 1 } else { at - 1 }
}

pub spec fn with_star_at(at: Int, star: Bool) -> Int {
  if star { twin(at) } else { at }
}

pub spec fn with_heaps_at(small: Ranks, kinds: [Kind], at: Int) -> Int {
  kind = kinds.last() else return at
  with_heaps_at(small, kinds[..kinds.size - 1], with_heap_at(small, kind, at))
}

pub spec fn counters_of(small: Ranks, kinds: [Kind]) -> Int {
  claim result >= 0

  kinds.sum(kind => small.heaps.get(kind) else 0)
}

// Every block that was there still is, with the same room and the same bits.
pub spec fn Blocks.keeps_all_of(self, earlier: Blocks) -> Bool {
  identical(@small, earlier.small)
    and earlier.words.is_prefix_of(@words)
    and earlier.starts.is_prefix_of(@starts)
    and earlier.rooms.is_prefix_of(@rooms)
}

pub fn Blocks.new(take small: Ranks, room: Size) -> Blocks {
  require room <= small.counters()
  claim identical(result.small, small)

  Blocks {
    with_heap: List.filled(small.heaps.size, []),
    known: PrefixTable.new(2 * small.count(room)),
    sieves: List.filled_by(small.heaps.size, kind => Sieve.new(small.adding(Kind(kind)))),
    small,
    room,
  }
}

// Returns the number of bits in a block with this much room.
pub inline fn Blocks.length(self, room: Int) -> Size { 2 * @small.count(room) }

// Returns the number of words that it takes.
pub inline fn Blocks.width(self, room: Int) -> Size {
  @length(room).ceil_div(64 * line_words) * line_words
}

// Returns roughly how much memory the blocks take.
pub fn Blocks.bytes(self) -> Int { 8 * @words.size + overhead_bytes * @starts.size }

// The words go on past the block's end.
pub inline fn Blocks.bits(self, block: Block) -> [u64] {
  claim every at in 0..64 * result.size { bit_of(result, at) == @bit(block, at) }

  @words[@starts[block]..]
}

// Returns the block of the same position with some small heaps added, which have to fit in its
// room.
pub inline fn Blocks.plus(self, start: Block, kinds: [Kind], star: Bool) -> Block {
  claim result == with_star_at(@linked(start, kinds), star)
  claim if start < @rooms.size { @is_beside(result, start, kinds, star) }

  var block = start
  for done, kind in kinds {
    invariant block == @linked(start, kinds[..done])

    proof if start < @rooms.size and kind < @with_heap.size and block < @with_heap[kind].size {
      one_more_heap(self, @with_heap[kind][block], block, start, kinds[..done + 1])
    }

    block = @with_heap[kind][block]
  }

  proof flips_to_twin(block)
  proof if start < @rooms.size { one_more_star(self, block, start, kinds) }
  block ^ u32(Int(star))
}

// `whole` has the outcomes of `block` beside these heaps, for all that there's still room for.
pub spec fn Blocks.is_beside(self, whole: Int, block: Int, kinds: [Kind], star: Bool) -> Bool {
  room = @room_of(block) - counters_of(@small, kinds)
  0 <= whole < @rooms.size and @room_of(whole) >= room and every at in 0..2 * @small.fitting(room) {
    @bit(whole, at) == @bit(block, with_heaps_at(@small, kinds, with_star_at(at, star)))
  }
}

// The block that the links lead to.
pub spec fn Blocks.linked(self, start: Int, kinds: [Kind]) -> Int {
  kind = kinds.last() else return start
  block = @linked(start, kinds[..kinds.size - 1])
  if kind < @with_heap.size and 0 <= block < @with_heap[kind].size {
    @with_heap[kind][block]
  } else {
    0
  }
}

pub inline fn Blocks.add_to_each(self, edit blocks: [Block], kinds: [Kind], star: Bool) {
  claim every i in 0..blocks.size {
    blocks[i] == with_star_at(@linked((old blocks)[i], kinds), star)
  }

  for done, kind in kinds {
    invariant every i in 0..blocks.size { blocks[i] == @linked((old blocks)[i], kinds[..done]) }

    with_heap = @with_heap[kind][..]
    for edit block in blocks { block = with_heap[block] }
  }

  for edit block in blocks { block ^= u32(Int(star)) }
}

// Returns a block that begins with these bits, which are as many as the current room takes.
pub fn Blocks.add(edit self, bits: [u64]) -> Block {
  require bits.size == @width(@room)

  // It reads back what was written, and no other block changes.
  claim result < @rooms.size and @rooms[result] >= @room
  claim every at in 0..@length(@room) { @bit(result, at) == bit_of(bits, at) }
  claim @keeps_all_of(old self), @room == old @room, @with_heap == old @with_heap
  claim result < old @starts.size or (result == old @starts.size and @rooms[result] == @room)

  block = Block(@starts.size)
  @known.shorten(@length(@room), @words, @starts)
  if @known.add(block, bits, @words, @starts) is some(known) { return known }
  starred = bits.map(word => with_star(word))
  @store(bits, starred)
  _ = @known.add(block + 1, starred, @words, @starts)
  block
}

fn Blocks.store(edit self, bits: [u64], starred: [u64]) {
  spec count = old @starts.size
  proved require 2 * @small.fitting(@room) <= 64 * bits.size, starred.size == bits.size
  proved require every at in 0..64 * bits.size { bit_of(starred, at) == bit_of(bits, twin(at)) }
  claim @keeps_all_of(old self), @room == old @room, @with_heap == old @with_heap
  claim @rooms == old @rooms + [@room, @room]
  claim every at in 0..64 * bits.size { @bit(count, at) == bit_of(bits, at) }

  spec before = self
  @starts.extend([u32(@words.size), u32(@words.size + bits.size)])
  @rooms.extend([@room, @room])
  @words.extend(bits)
  @words.extend(starred)
  @origins.push(none)
  prove every block in 0..count {
    every at in 0..before.size_of(block) { @bit(block, at) == before.bit(block, at) }
  }

  prove every at in 0..64 * bits.size { @bit(count, at) == bit_of(bits, at) }
  prove every at in 0..64 * bits.size { @bit(count + 1, at) == bit_of(starred, at) }
}

pub inline fn with_star(word: u64) -> u64 {
  claim every at in 0..64 { has_bit(result, at) == has_bit(word, twin(at)) } by bits

  ((word & without_star) <<% 1) | ((word >> 1) & without_star)
}

// Lowers the room. On the way it adds each small heap to each block, if that leaves enough room.
pub fn Blocks.lower_room(edit self, room: Size) {
  claim @keeps_all_of(old self), @room <= old @room

  while @room > room {
    @room -= 1
    for kind in reverse 0..@with_heap.size {
      while @rooms.get(@with_heap[kind].size) == @room + @small.heaps[kind] {
        block = @add_heap(Block(@with_heap[kind].size), Kind(kind))
        proof twins_are_linked(self, block, @with_heap[kind].size, kind)
        proof flips_to_twin(block)
        spec before = self
        @with_heap[kind].extend([block, block ^ 1])
        prove every k, links in @with_heap {
          every from, whole in links { before.is_with_heap(whole, from, k) }
        }
      }
    }
  }
}

fn Blocks.add_heap(edit self, block: Block, kind: Kind) -> Block {
  proved require block % 2 == 0, block < @rooms.size, kind < @small.heaps.size
  proved require @rooms[block] == @room + @small.heaps[kind]
  claim @is_with_heap(result, block, kind)
  claim @keeps_all_of(old self), @room == old @room, @with_heap == old @with_heap

  // If this block came from adding a larger heap, the other order has been tried already.
  if @origins[block / 2] is some((parent, larger)) and larger > kind {
    proof either_order(self, block, parent, kind, larger)
    return @with_heap[larger][@with_heap[kind][parent]]
  }

  count = @starts.size
  picked = @sieves[kind].pick(@bits(block), @length(@room), @width(@room))
  prove every at in 0..@length(@room) {
    bit_of(picked, at) == @bit(block, with_heap_at(@small, kind, at))
  }

  result = @add(picked)
  prove every at in 0..@length(@room) {
    @bit(result, at) == @bit(block, with_heap_at(@small, kind, at))
  }

  if result == count { @note_origin(result, block, kind) }
  result
}

inline fn Blocks.note_origin(edit self, whole: Block, block: Block, kind: Kind) {
  proved require whole % 2 == 0, @is_with_heap(whole, block, kind)
  proved require @room_of(whole) == @room_of(block) - @small.heaps[kind]
  claim identical(self, Blocks { ..old self, origins: @origins })

  @origins[whole / 2] = (block, kind)
}
