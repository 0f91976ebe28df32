// Finishes solving a block, once the moves on its large heaps have been tried. The positions that
// none of those wins are "open", and the moves on small heaps stay within the block.
part proofs/small_moves

import ./bit_array { bit_of }
import ./blocks { Block, Blocks, twin, with_star, without_star }
import ./outcomes { Parts }
import ./prefix_tree { PrefixTree }
import ./ranks { Kind, Ranks }

// While a block is being solved, each rank's two bits have a byte, and we work on a word of those.
// A "strip" is up to a word of one row, so each move takes its ranks to neighboring bytes.
const strip_size = 8

// The moves on each kind of heap are tried in groups of this many, with repeats to fill the last.
const group_size = 4

pub type SmallMoves {
  strips: List<u32>,  // the first rank of each
  masks: List<u64>,   // by strip and kind, the bytes of the ranks that have such a heap
  kinds: List<Kind>,  // by group
  // By strip and group, the byte that each move takes the strip's first one to.
  targets: List<[u32; group_size]>,
  // The bytes begin with a spare word. From here on they're repeated, with one more star.
  starred: u32,
  // The blocks that have been solved, and for each the positions that no small move wins.
  solved: PrefixTree,
  unwon: List<List<u64>> = [],
}

// Goes through a block's positions one by one. An open one is a loss unless a move in the tables,
// or taking its star, leads to a loss.
spec fn loses_one_by_one(aims: Aims, open: [u64], at: Int) -> Bool {
  opaque

  decreases at

  bit_of(open, at) and every to in 0..at {
    if aims.is_move(at, to) { not loses_one_by_one(aims, open, to) }
  }
}

spec fn is_solution(aims: Aims, blocks: Blocks, block: Int, open: [u64]) -> Bool {
  0 <= block < blocks.rooms.size and every at in 0..bits_in_use(blocks) {
    blocks.bit(block, at) == loses_one_by_one(aims, open, at)
  }
}

// Its tables are sound, and what it remembers is true of these blocks.
pub spec fn SmallMoves.is_ready(self, blocks: Blocks) -> Bool {
  @aims(blocks.small).are_sound() and are_remembered(@aims(blocks.small), blocks, @unwon)
}

// `options` has the results of the moves on each kind of small heap.
pub fn SmallMoves.new(small: Ranks, options: [List<Parts>]) -> SmallMoves {
  claim result.aims(small).are_sound(), result.unwon.is_empty()

  strips = strips_of(small, options)
  var kinds = List<Kind>()
  for kind, results in options { kinds.grow_by(results.size.ceil_div(group_size), Kind(kind)) }

  var moves = SmallMoves {
    masks: List.filled(strips.size * options.size, u64(0)),
    targets: List.filled(strips.size * kinds.size, [u32(0); group_size]),
    strips,
    kinds,
    starred: u32(small.size() + 2 * strip_size),
    solved: PrefixTree.new(),
  }

  for kind, results in options { moves.aim(small, Kind(kind), results) }
  if not moves.only_go_down(small) { panic("a small move doesn't lead to an earlier strip") }
  moves
}

// A strip's ranks can only be solved together if none of them depends on another.
simd fn SmallMoves.only_go_down(self, small: Ranks) -> Bool {
  spec aims = @aims(small)
  claim if result { aims.are_sound() }

  if @strips.first() != 0 or @starred != small.size() + 2 * strip_size { return false }
  for strip, start in @strips {
    invariant every earlier in 0..strip { aims.is_strip_sound(earlier) }

    end = Int(@strips.get(strip + 1) else u32(small.size()))
    if end <= start or end > Int(start) + strip_size { return false }
    masks = @masks.chunk(strip, small.heaps.size)
    for group, targets in @targets.chunk(strip, @kinds.size) {
      invariant every earlier in 0..group {
        every i in 0..group_size {
          goes_down(@starred, start, aims.mask(strip, earlier), aims.target(strip, earlier, i))
        }
      }

      if not all_go_down(@starred, start, masks[@kinds[group]], targets) { return false }
    }
  }

  true
}

inline fn all_go_down(starred: u32, start: u32, mask: u64, targets: [u32; group_size]) -> Bool {
  claim if result {
    every i in 0..group_size { goes_down(starred, start, mask, targets[i]) }
  }

  if mask == 0 { return true }
  (first, last) = (mask.trailing_zeros() >> 3, (63 - mask.leading_zeros()) >> 3)
  has_pairs = (mask ^ (mask >> 1)) & 0x0101_0101_0101_0101 == 0
  prove every byte in 0..8 {
    (not has_pairs or has_bit(mask, 8 * byte) == has_bit(mask, 8 * byte + 1))
      and (not has_bit(mask, 8 * byte) or first <= byte <= last)
  } by bits

  var least = u32.max_value(), most: u32 = 0
  for i in 0..group_size {
    byte = min(targets[i], targets[i] -% starred)
    (least, most) = (min(least, byte), max(most, byte))
  }

  has_pairs and Int(least) + first >= strip_size and Int(most) + last < Int(start) + strip_size
}

fn strips_of(small: Ranks, options: [List<Parts>]) -> List<u32> {
  // A strip can't have a move into itself, as it would if a heap of 4 split into 2+2.
  stays_in_row = options.size > 1
    and options[1].any(result => result.small.size * small.heaps[0] == small.heaps[1])
  longest: u32 = if stays_in_row { 1 } else { strip_size }
  rows = small.row_starts()
  var strips = List<u32>()
  for row in 1..rows.size {
    for start in rows[row - 1]..rows[row] by longest { strips.push(start) }
  }

  strips
}

// Fills in the masks and the targets for one kind of heap.
fn SmallMoves.aim(edit self, small: Ranks, kind: Kind, results: [Parts]) {
  // For each strip with such a heap, we find its first rank that has one, and take that heap away.
  adding = small.adding(kind)
  var having = List<(u32, u32)>(), rests = List<u32>(), rest = 0
  for strip, start in @strips {
    end = @strips.get(strip + 1) else u32(small.size())
    if rest == adding.size or adding[rest] >= end { continue }

    // Only a row's first rank and its last can lack a heap that the others have.
    skipped = adding[rest] - start
    most = Int(end - adding[rest])
    count = most - Int(adding.get(rest + most - 1) != end - 1)
    @masks[strip * small.heaps.size + kind] =
      (u64.max_value() >> (64 - 8 * count)) <<% (8 * Int(skipped))
    having.push((u32(strip * @kinds.size), strip_size - skipped))
    rests.push(u32(rest))
    rest += count
  }

  first_group = @kinds.count(other => other < kind)
  var reached = copy rests
  for move in 0..results.size.round_up(group_size) {
    result = results[min(move, results.size - 1)]
    if move < results.size {
      reached.copy_from(rests)
      small.add_to_each(edit reached, result.small)
    }

    (group, lane) = (first_group + move / group_size, move % group_size)
    offset = if result.star { @starred } else { 0 }
    for i, (groups, margin) in having {
      @targets[Int(groups) + group][lane] = reached[i] + margin + offset
    }
  }
}

// Pushes the block for each `width` words of open positions.
pub simd fn SmallMoves.finish(
  edit self,
  edit blocks: Blocks,
  all_open: [u64],
  width: Size,
  length: Size,
  edit found: List<Block>,
) {
  spec aims = (old self).aims(old blocks.small)
  spec had = old found.size
  require length == blocks.length(blocks.room), width > 0
  proved require @is_ready(blocks)
  claim @is_ready(blocks), blocks.keeps_all_of(old blocks), blocks.room == old blocks.room
  claim found.size == had + all_open.size / width, (old found).is_prefix_of(found)
  claim are_solutions(aims, blocks, found[had..], all_open, width)

  // Where two solved blocks first differ, no small move wins, so being open means losing.
  for i, guess in @solved.closest_to_each(all_open, width, length) {
    invariant found.size == had + i, (old found).is_prefix_of(found)

    // A new block doesn't disturb the answers that have been found.
    invariant are_solutions(aims, blocks, found[had..], all_open, width)

    open = all_open.chunk(i, width)
    if @fits(blocks, guess, open, length) {
      found.push(guess)
    } else if @solved.closest(open, length) is some(newer) and @fits(blocks, newer, open, length) {
      found.push(newer)
    } else {
      spec before = blocks
      block = @solve(edit blocks, open, length)
      proof solutions_are_kept(aims, before, blocks, found[had..], all_open, width)
      found.push(block)
    }
  }
}

// A solved block is the answer for these open positions too, if its losses are just those of them
// that no small move wins. Going up the ranks shows that only one block can be like that.
inline fn SmallMoves.fits(self, blocks: Blocks, block: Block, open: [u64], length: Size) -> Bool {
  spec aims = @aims(blocks.small)
  proved require @is_ready(blocks), length == bits_in_use(blocks)
  claim if result { is_solution(aims, blocks, block, open) }

  if block >= @unwon.size { return false }
  last = (length - 1) >> 6
  (losses, unwon) = (blocks.bits(block)[..last + 1], @unwon[block][..last + 1])
  is_same = is_overlap(losses, open, unwon, length)
  proof if is_same { only_one_fits(aims, blocks, block, open, length) }
  is_same
}

// Whether the first `length` bits of `both` are those that are set in both `a` and `b`.
inline fn is_overlap(both: [u64], a: [u64], b: [u64], length: Size) -> Bool {
  claim if result {
    every at in 0..length { bit_of(both, at) == (bit_of(a, at) and bit_of(b, at)) }
  }

  last = (length - 1) >> 6
  tail = (a[last] & b[last]) ^ both[last]
  var wrong = tail <<% (-length & 63)
  for i in 0..last {
    invariant if wrong == 0 {
      (every at in 0..length - 64 * last { not has_bit(tail, at) })
        and every k in 0..i { both[k] == a[k] & b[k] }
    }

    wrong |= (a[i] & b[i]) ^ both[i]
  }

  wrong == 0
}

// Solves a new block, going up the ranks.
simd fn SmallMoves.solve(edit self, edit blocks: Blocks, open: [u64], length: Size) -> Block {
  spec aims = (old self).aims(old blocks.small)
  require length == blocks.length(blocks.room)
  proved require @is_ready(blocks)
  claim is_solution(aims, blocks, result, open)
  claim @is_ready(blocks), @aims(blocks.small) == aims
  claim blocks.keeps_all_of(old blocks), blocks.room == old blocks.room

  quiet = packed(@quiet_bytes(blocks.small, open, length), open.size)
  losses = List.filled_by(open.size, i => after_star(open[i] & quiet[i]))
  prove every at in 0..min(length, 64 * open.size) {
    bit_of(losses, at) == loses_one_by_one(aims, open, at)
  } by {
    star_comes_last(aims, open, at)
  }

  block = blocks.add(losses)
  proof stays_ready(self, old blocks, blocks)
  prove every at in 0..length { bit_of(quiet, at) == is_quiet_in(aims, blocks, block, at) }
  @remember(blocks, block, quiet, length)

  starred = quiet.map(word => with_star(word))
  prove block ^ 1 == twin(block)
  prove every at in 0..length {
    bit_of(starred, at) == is_quiet_in(aims, blocks, twin(block), at)
  } by {
    twin_is_quiet(aims, blocks, block, at)
  }

  @remember(blocks, block ^ 1, starred, length)
  block
}

// Finds the positions that no small move wins, leaving aside the star's. Each rank gets a byte.
inline fn SmallMoves.quiet_bytes(self, small: Ranks, open: [u64], length: Size) -> List<u8> {
  spec aims = @aims(small)
  proved require aims.are_sound(), length <= 2 * aims.ranks, length % 2 == 0
  claim has_quiet(aims, open, result, length)

  // A strip writes a whole word, and those that come later write over what's past its end.
  open_bytes = spread(open)
  var quiet_bytes = List.filled(open_bytes.size, u8(0))
  var lost = List.filled(2 * Int(@starred), u8(0))
  for strip, start in @strips[..@strips.partition_point(start => start < length / 2)] {
    invariant has_losses(aims, open, lost, 2 * aims.start(strip))
    invariant has_quiet(aims, open, quiet_bytes, 2 * aims.start(strip))

    won = @won_in(small, lost, strip)
    opened = open_bytes.load_le64(start)
    proof loads_pairs(open_bytes, start)
    losses = after_star(opened & ~won)
    spec (from, to) = (2 * aims.start(strip), 2 * aims.start(strip + 1))
    prove every at in from..to {
      at - from < 16
        and lane_bit(~won, at - from) == is_quiet(aims, open, at)
        and lane_bit(losses, at - from) == loses_one_by_one(aims, open, at)
        and lane_bit(with_star(losses), twin(at) - from) == loses_one_by_one(aims, open, at)
    } by {
      lane_is_solved(aims, open, lost, strip, won, opened, losses, at - from)
    }

    store_pairs(edit quiet_bytes, start, ~won)
    store_pairs(edit lost, Int(start) + strip_size, losses)
    store_pairs(edit lost, Int(start) + strip_size + @starred, with_star(losses))
  }

  quiet_bytes
}

// Tries each move on all of a strip's ranks at once.
inline fn SmallMoves.won_in(self, small: Ranks, lost: [u8], strip: Size) -> u64 {
  spec aims = @aims(small)
  claim every lane in 0..16 {
    lane_bit(result, lane) == is_won_in(aims, lost, strip, @kinds.size, lane)
  }

  masks = @masks.chunk(strip, small.heaps.size)
  var won: u64 = 0
  for group, targets in @targets.chunk(strip, @kinds.size) {
    invariant every lane in 0..16 {
      lane_bit(won, lane) == is_won_in(aims, lost, strip, group, lane)
    }

    var reached: u64 = 0
    for i in 0..group_size {
      invariant every lane in 0..16 {
        lane_bit(reached, lane)
          == any k in 0..i { pair_bit(lost, 2 * aims.target(strip, group, k) + lane) }
      }

      proof if targets[i] + 8 <= lost.size { loads_pairs(lost, targets[i]) }
      reached |= lost.load_le64(targets[i])
    }

    won |= reached & masks[@kinds[group]]
  }

  won
}

inline fn store_pairs(edit bytes: [u8], at: Int, word: u64) {
  claim 0 <= at and at + 8 <= bytes.size and has_stored(old bytes, bytes, at, word)

  bytes.store_le64(at, word)
  proof loads_pairs(bytes, at)
}

// Returns the losses among the positions that no other move wins. Where a position is one of those
// both with a star and without, taking the star wins.
inline fn after_star(unwon: u64) -> u64 { unwon & ~won_by_star(unwon) }

// Returns the positions in which taking the star leads to one of these losses.
inline fn won_by_star(losses: u64) -> u64 {
  claim every at in 0..64 {
    has_bit(result, at) == (at % 2 == 1 and has_bit(losses, at - 1))
  } by bits

  (losses & without_star) <<% 1
}

// Gives each pair of bits a byte, and adds a spare word.
simd fn spread(words: [u64]) -> List<u8> {
  claim result.size == 32 * words.size + strip_size
  claim every at in 0..2 * result.size { pair_bit(result, at) == bit_of(words, at) }

  var bytes = List.filled(32 * words.size + strip_size, u8(0))
  for i in 0..4 * words.size {
    invariant every at in 0..2 * bytes.size {
      pair_bit(bytes, at) == (at < 16 * i and bit_of(words, at))
    }

    store_pairs(edit bytes, 8 * i, spread_quarter(words[i >> 2], i & 3))
  }

  bytes
}

inline fn spread_quarter(word: u64, quarter: Int) -> u64 {
  require 0 <= quarter < 4
  claim every lane in 0..16 { lane_bit(result, lane) == has_bit(word, 16 * quarter + lane) } by bits

  var pairs = (word >> (16 * quarter)) & 0xffff
  pairs = (pairs | (pairs << 24)) & 0x0000_00ff_0000_00ff
  pairs = (pairs | (pairs << 12)) & 0x000f_000f_000f_000f
  (pairs | (pairs << 6)) & 0x0303_0303_0303_0303
}

// Undoes `spread`, for this many words.
simd fn packed(bytes: [u8], words: Size) -> List<u64> {
  claim result.size == words
  claim every at in 0..64 * words { bit_of(result, at) == pair_bit(bytes, at) }

  List.filled_by(words, i => packed_word(bytes, i))
}

inline fn packed_word(bytes: [u8], i: Size) -> u64 {
  claim every at in 0..64 { has_bit(result, at) == pair_bit(bytes, 64 * i + at) }

  var word: u64 = 0
  for k in 0..4 {
    invariant every at in 0..64 {
      has_bit(word, at) == (at < 16 * k and pair_bit(bytes, 64 * i + at))
    }

    word |= packed_quarter(bytes.load_le64(32 * i + 8 * k), k)
    proof loads_pairs(bytes, 32 * i + 8 * k)
  }

  word
}

inline fn packed_quarter(lanes: u64, quarter: Int) -> u64 {
  require 0 <= quarter < 4
  claim every at in 0..64 { has_bit(result, at) == lane_bit(lanes, at - 16 * quarter) } by bits

  var pairs = lanes & 0x0303_0303_0303_0303
  pairs = (pairs | (pairs >> 6)) & 0x000f_000f_000f_000f
  pairs = (pairs | (pairs >> 12)) & 0x0000_00ff_0000_00ff
  ((pairs | (pairs >> 24)) & 0xffff) << (16 * quarter)
}

// `quiet` has the positions that no small move wins, leaving aside the star's.
fn SmallMoves.remember(edit self, blocks: Blocks, block: Block, quiet: [u64], length: Size) {
  spec aims = (old self).aims(blocks.small)
  proved require @is_ready(blocks), length == bits_in_use(blocks), length <= 64 * quiet.size
  proved require every at in 0..length { bit_of(quiet, at) == is_quiet_in(aims, blocks, block, at) }
  claim @is_ready(blocks), @aims(blocks.small) == aims

  losses = blocks.bits(block)
  if @solved.add(block, losses, length, blocks.words, blocks.starts) is not none { return }
  @unwon.grow_to(blocks.starts.size, [])
  unwon = List.filled_by(quiet.size, i => quiet[i] & ~won_by_star(losses[i]))
  prove every at in 0..length { bit_of(unwon, at) == is_unwon(aims, blocks, block, at) } by {
    prove bit_of(unwon, at) == (bit_of(quiet, at) and not (at % 2 == 1 and bit_of(losses, at - 1)))
  }

  @unwon[block] = unwon
}
