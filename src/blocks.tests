import sim
import ./bit_array

fn bools(bits: [u64], length: Size) -> List<Bool> {
  List.filled_by(length, at => bit_array.is_set(bits, at))
}

// Has so few bits set that different blocks often begin alike.
fn sparse_bits(blocks: Blocks) -> List<u64> {
  var bits = List.filled(blocks.width(blocks.room), u64(0))
  for _ in 0..Sim.below(3) {
    at = sim.one_of([0, 1, 7, 63, 64, 255, 256, 300]) % blocks.length(blocks.room)
    bits[at / 64] |= u64(1) << (at % 64)
  }

  bits
}

test "a block has the bits that were added, and none is stored twice" (drops: List<Bool>) {
  var blocks = Blocks.new(Ranks.new([2, 3], 44), 44)
  for drop in drops.first_items(30) {
    if drop { blocks.lower_room(max(blocks.room - Sim.below(4), 0)) }
    bits = sparse_bits(blocks)
    length = blocks.length(blocks.room)
    count = blocks.starts.size
    is_known = range_of(count).any(block => {
      bit_array.first_difference(blocks.bits(block), bits, length, ~0) is none
    })

    block = blocks.add(bits)
    expect bools(blocks.bits(block), length) == bools(bits, length)
    expect (block < count) == is_known
  }
}

fn range_of(count: Size) -> List<Block> { List.filled_by(count, block => Block(block)) }

test "adding a heap or a star to a block picks out the bits that have it" (words: [u64; 4]) {
  var blocks = Blocks.new(Ranks.new([2, 5], 24), 24)
  first = blocks.add(words)
  blocks.lower_room(0)
  for kinds in [List<Kind>(), [0], [1], [0, 0, 1], [1, 1, 1, 1, 0, 0]] {
    room = 24 - kinds.sum(kind => blocks.small.heaps[kind])
    for star in [false, true] {
      bits = blocks.bits(blocks.plus(first, kinds, star))
      for at in 0..blocks.length(room) {
        rank = blocks.small.plus(u32(at / 2), kinds)
        expect bit_array.is_set(bits, at)
          == bit_array.is_set(words, 2 * rank + (at + Int(star)) % 2)
      }
    }
  }
}
