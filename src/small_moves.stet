// Finishes solving a block, once the moves on its large heaps have been tried. The positions that
// none of those wins are "open", and the moves on small heaps stay within the block.
import ./blocks { Block, Blocks, with_star, without_star }
import ./outcomes { Parts }
import ./prefix_tree { PrefixTree }
import ./ranks { Kind, Ranks }

// While a block is being solved, each rank's two bits have a byte, and we work on a word of those.
// A "strip" is up to a word of one row, so each move takes its ranks to neighboring bytes.
const strip_size = 8

// The moves on each kind of heap are tried in groups of this many, with repeats to fill the last.
const group_size = 4

pub type SmallMoves {
  strips: List<u32>,  // the first rank of each
  masks: List<u64>,   // by strip and kind, the bytes of the ranks that have such a heap
  kinds: List<Kind>,  // by group
  // By strip and group, the byte that each move takes the strip's first one to.
  targets: List<[u32; group_size]>,
  // The bytes begin with a spare word. From here on they're repeated, with one more star.
  starred: u32,
  // The blocks that have been solved, and for each the positions that no small move wins.
  solved: PrefixTree,
  unwon: List<List<u64>> = [],
}

// `options` has the results of the moves on each kind of small heap.
pub fn SmallMoves.new(small: Ranks, options: [List<Parts>]) -> SmallMoves {
  strips = strips_of(small, options)
  var kinds = List<Kind>()
  for kind, results in options { kinds.grow_by(results.size.ceil_div(group_size), Kind(kind)) }

  var moves = SmallMoves {
    masks: List.filled(strips.size * options.size, u64(0)),
    targets: List.filled(strips.size * kinds.size, [u32(0); group_size]),
    strips,
    kinds,
    starred: u32(small.size() + 2 * strip_size),
    solved: PrefixTree.new(),
  }

  for kind, results in options { moves.aim(small, Kind(kind), results) }
  moves
}

fn strips_of(small: Ranks, options: [List<Parts>]) -> List<u32> {
  // A strip can't have a move into itself, as it would if a heap of 4 split into 2+2.
  stays_in_row = options.size > 1
    and options[1].any(result => result.small.size * small.heaps[0] == small.heaps[1])
  longest: u32 = if stays_in_row { 1 } else { strip_size }
  rows = small.row_starts()
  var strips = List<u32>()
  for row in 1..rows.size {
    for start in rows[row - 1]..rows[row] by longest { strips.push(start) }
  }

  strips
}

// Fills in the masks and the targets for one kind of heap.
fn SmallMoves.aim(edit self, small: Ranks, kind: Kind, results: [Parts]) {
  // For each strip with such a heap, we find its first rank that has one, and take that heap away.
  adding = small.adding(kind)
  var having = List<(u32, u32)>(), rests = List<u32>(), rest = 0
  for strip, start in @strips {
    end = @strips.get(strip + 1) else u32(small.size())
    if rest == adding.size or adding[rest] >= end { continue }

    // Only a row's first rank and its last can lack a heap that the others have.
    skipped = adding[rest] - start
    most = Int(end - adding[rest])
    count = most - Int(adding.get(rest + most - 1) != end - 1)
    @masks[strip * small.heaps.size + kind] =
      (u64.max_value() >> (64 - 8 * count)) <<% (8 * Int(skipped))
    having.push((u32(strip * @kinds.size), strip_size - skipped))
    rests.push(u32(rest))
    rest += count
  }

  first_group = @kinds.count(other => other < kind)
  var reached = copy rests
  for move in 0..results.size.round_up(group_size) {
    result = results[min(move, results.size - 1)]
    if move < results.size {
      reached.copy_from(rests)
      small.add_to_each(edit reached, result.small)
    }

    (group, lane) = (first_group + move / group_size, move % group_size)
    offset = if result.star { @starred } else { 0 }
    for i, (groups, margin) in having {
      @targets[Int(groups) + group][lane] = reached[i] + margin + offset
    }
  }
}

// Pushes the block for each `width` words of open positions.
pub simd fn SmallMoves.finish(
  edit self,
  edit blocks: Blocks,
  all_open: [u64],
  width: Size,
  length: Size,
  edit found: List<Block>,
) {
  // Where two solved blocks first differ, no small move wins, so being open means losing.
  for i, guess in @solved.closest_to_each(all_open, width, length) {
    open = all_open.chunk(i, width)
    if @fits(blocks, guess, open, length) {
      found.push(guess)
    } else if @solved.closest(open, length) is some(newer) and @fits(blocks, newer, open, length) {
      found.push(newer)
    } else {
      found.push(@solve(edit blocks, open, length))
    }
  }
}

// A solved block is the answer for these open positions too, if its losses are just those of them
// that no small move wins. Going up the ranks shows that only one block can be like that.
inline fn SmallMoves.fits(self, blocks: Blocks, block: Block, open: [u64], length: Size) -> Bool {
  if block >= @unwon.size { return false }
  last = (length - 1) >> 6
  (losses, unwon) = (blocks.bits(block)[..last + 1], @unwon[block][..last + 1])
  var wrong = ((open[last] & unwon[last]) ^ losses[last]) <<% (-length & 63)
  for i in 0..last { wrong |= (open[i] & unwon[i]) ^ losses[i] }
  wrong == 0
}

// Solves a new block, going up the ranks.
simd fn SmallMoves.solve(edit self, edit blocks: Blocks, open: [u64], length: Size) -> Block {
  // A strip writes a whole word, and those that come later write over what's past its end.
  open_bytes = spread(open)
  var quiet_bytes = List.filled(open_bytes.size, u8(0))
  var lost = List.filled(2 * Int(@starred), u8(0))
  for strip, start in @strips[..@strips.partition_point(start => start < length / 2)] {
    masks = @masks.chunk(strip, blocks.small.heaps.size)
    var won: u64 = 0
    for group, targets in @targets.chunk(strip, @kinds.size) {
      var reached: u64 = 0
      for i in 0..group_size { reached |= lost.load_le64(targets[i]) }
      won |= reached & masks[@kinds[group]]
    }

    quiet_bytes.store_le64(start, ~won)
    losses = after_star(open_bytes.load_le64(start) & ~won)
    lost.store_le64(Int(start) + strip_size, losses)
    lost.store_le64(Int(start) + strip_size + @starred, with_star(losses))
  }

  quiet = packed(quiet_bytes, open.size)
  losses = List.filled_by(open.size, i => after_star(open[i] & quiet[i]))
  block = blocks.add(losses)
  @remember(blocks, block, quiet, length)
  @remember(blocks, block ^ 1, quiet.map(word => with_star(word)), length)
  block
}

// Returns the losses among the positions that no other move wins. Where a position is one of those
// both with a star and without, taking the star wins.
inline fn after_star(unwon: u64) -> u64 { unwon & ~((unwon & without_star) <<% 1) }

// Gives each pair of bits a byte, and adds a spare word.
simd fn spread(words: [u64]) -> List<u8> {
  var bytes = List.filled(32 * words.size + strip_size, u8(0))
  for i in 0..4 * words.size {
    var pairs = (words[i >> 2] >> (16 * (i & 3))) & 0xffff
    pairs = (pairs | (pairs << 24)) & 0x0000_00ff_0000_00ff
    pairs = (pairs | (pairs << 12)) & 0x000f_000f_000f_000f
    bytes.store_le64(8 * i, (pairs | (pairs << 6)) & 0x0303_0303_0303_0303)
  }

  bytes
}

// Undoes `spread`, for this many words.
simd fn packed(bytes: [u8], words: Size) -> List<u64> {
  List.filled_by(words, i => {
    var word: u64 = 0
    for k in 0..4 {
      var pairs = bytes.load_le64(32 * i + 8 * k) & 0x0303_0303_0303_0303
      pairs = (pairs | (pairs >> 6)) & 0x000f_000f_000f_000f
      pairs = (pairs | (pairs >> 12)) & 0x0000_00ff_0000_00ff
      word |= ((pairs | (pairs >> 24)) & 0xffff) << (16 * k)
    }

    word
  })
}

// `quiet` has the positions that no small move wins, leaving aside the star's.
fn SmallMoves.remember(edit self, blocks: Blocks, block: Block, quiet: [u64], length: Size) {
  losses = blocks.bits(block)
  if @solved.add(block, losses, length, blocks.words, blocks.starts) is not none { return }
  @unwon.grow_to(blocks.starts.size, [])
  @unwon[block] = List.filled_by(quiet.size, i => quiet[i] & ~((losses[i] & without_star) <<% 1))
}
