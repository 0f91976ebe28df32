// Solves every simple position within the limits directly, by the rules of the game alone.
//
// A position is a loss for the player to move if it has a move, and none leads to a loss. We go up
// the ranks of the large heaps, so every move on one leads to a block that's already solved, and is
// tried for a whole block at once.
import ./blocks { Block, Blocks, line_words }
import ./collection { Collection, Heap }
import ./division { all_divisions }
import ./limits { Limits }
import ./outcomes { Outcomes, Parts, parts_of }
import ./ranks { Kind, Ranks }
import ./rules { Rules }
import ./simplify { Simplified }
import ./small_moves { SmallMoves }

// A batch of blocks has about this many words, so that it stays in the cache.
const batch_words = 1024

// Blocks may always take this much memory.
const spare_bytes = 16 << 20

// The moves on a large heap that leave the same large heaps. They differ in what else they leave.
type Moves { large: List<Kind>, scraps: List<Size> }

// Some small heaps that a move leaves. `starts` has, by block, the first word of the block with
// them.
type Scrap { small: List<Kind>, star: Bool, counters: Int, starts: List<u32> = [] }

type Solver {
  large: Ranks,
  moves: List<List<Moves>>,  // by kind
  scraps: List<Scrap>,
  small_moves: SmallMoves,
  blocks: Blocks,
  block_of: List<Block>,
}

pub fn solve(game: Rules, limits: Limits) -> Outcomes {
  claim result.game == game and result.limits == limits

  solve_sparing(Simplified.new(game, limits.heap), limits, spare_bytes)
}

// In a very wild game, few blocks are alike. Once they take half the memory that it would to count
// one more heap as large, we start again that way.
fn solve_sparing(simplified: Simplified, limits: Limits, spare: Int) -> Outcomes {
  divisions = all_divisions(simplified, limits.counters)
  best = divisions.find_min_by(division => division.cost) else panic("there's always a division")
  for small_kinds in reverse 1..best + 1 {
    most_bytes = max(spare, divisions[small_kinds - 1].large_bytes / 2)
    return solve_within(simplified, limits, small_kinds, most_bytes) else continue
  }

  solve_with(simplified, limits, 0)
}

// Counts this many basic heaps as small, besides the star. Any number gives the same outcomes.
pub fn solve_with(simplified: Simplified, limits: Limits, small_kinds: Size) -> Outcomes {
  solve_within(simplified, limits, small_kinds, Int.max_value()) else panic("it had no limit")
}

// Returns none if the blocks take more than `most_bytes`.
fn solve_within(
  simplified: Simplified,
  limits: Limits,
  small_kinds: Size,
  most_bytes: Int,
) -> Outcomes? {
  claim if result is some(found) { found.game == simplified.game and found.limits == limits }

  ranked = simplified.ranked()
  (small_heaps, large_heaps) = (ranked[..small_kinds], ranked[small_kinds..])
  parts = List.filled_by(limits.heap + 1, heap => {
    if heap == 0 { Parts {} } else { divide(simplified.form(heap), small_heaps, large_heaps) }
  })

  options =
    ranked.map(heap => simplified.options_of(heap).map(option => parts_of(parts, option.heaps)))
  small = Ranks.new(small_heaps, limits.counters)
  var scraps = List<Scrap>()
  moves = options[small_kinds..].map(results => grouped(results, small_heaps, edit scraps))

  // A split that takes nothing, and leaves only large heaps, keeps their counters.
  keeps_counters = large_heaps.any(heap => simplified.options_of(heap).any(option => {
    option.heaps.sum(size => if size >= large_heaps[0] { Int(size) } else { 0 }) == heap
  }))

  var solver = Solver {
    large: Ranks.new(large_heaps, limits.counters, by_heap_count: keeps_counters),
    moves,
    scraps,
    small_moves: SmallMoves.new(small, options[..small_kinds]),
    blocks: Blocks.new(small, limits.counters),
    block_of: [],
  }

  if not solver.run(limits.counters, most_bytes) { return none }
  Solver { large, block_of, blocks, .. } = take solver
  Outcomes {
    game: simplified.game,
    limits,
    star: simplified.star(),
    parts,
    large,
    block_of,
    blocks,
  }
}

fn divide(simple: Collection, small_heaps: [Heap], large_heaps: [Heap]) -> Parts {
  var parts = Parts {}
  for heap in simple.heaps {
    if large_heaps.find(heap) is some(kind) {
      parts.large.push(Kind(kind))
    } else if small_heaps.find(heap) is some(kind) {
      parts.small.push(Kind(kind))
    } else {
      parts.star = true
    }
  }

  parts
}

// Groups the results of a large heap's moves, and adds any new scraps to the list.
fn grouped(results: [Parts], small_heaps: [Heap], edit scraps: List<Scrap>) -> List<Moves> {
  var groups = List<Moves>()
  for result in results {
    scrap = scraps.find_where(scrap => scrap.small == result.small and scrap.star == result.star)
      else scraps.size
    if scrap == scraps.size {
      counters = result.small.sum(kind => small_heaps[kind])
      scraps.push(Scrap { small: result.small, star: result.star, counters })
    }

    if edit groups.last_where(group => group.large == result.large) is some(group) {
      group.scraps.push(scrap)
    } else {
      groups.push(Moves { large: result.large, scraps: [scrap] })
    }
  }

  groups
}

// Returns false if it gave up, because the blocks took more than `most_bytes`.
simd fn Solver.run(edit self, counters: Size, most_bytes: Int) -> Bool {
  proved require @small_moves.is_ready(@blocks)

  @block_of.reserve(@large.size())
  for i in 0..@large.layers.size {
    layer = @large.layers[i]
    room = counters - layer.counters
    @lower_room(room)
    if @blocks.bytes() > most_bytes { return false }
    (length, width) = (@blocks.length(room), @blocks.width(room))
    batch = batch_words.ceil_div(width)
    for start in layer.start..layer.end by batch {
      open = @open_positions(start, min(start + batch, layer.end), width)
      @small_moves.finish(edit @blocks, open, width, length, edit @block_of)
    }
  }

  @blocks.lower_room(0)
  true
}

// Also finds each scrap's blocks, as far as this much room is left beside it.
fn Solver.lower_room(edit self, room: Size) {
  proved require @small_moves.is_ready(@blocks)
  claim @small_moves.is_ready(@blocks)

  @blocks.lower_room(room)
  proof small_moves.stays_ready(@small_moves, old @blocks, @blocks)
  for edit scrap in @scraps {
    while @blocks.rooms.get(scrap.starts.size) is some(had) and had - scrap.counters >= room {
      scrap.starts.push(
        @blocks.starts[@blocks.plus(Block(scrap.starts.size), scrap.small, scrap.star)]
      )
    }
  }
}

// Returns the positions that no move on a large heap wins, in the blocks of some ranks of a layer.
simd fn Solver.open_positions(self, start: Size, end: Size, width: Size) -> List<u64> {
  proved require width % line_words == 0

  var open = List.filled((end - start) * width, u64.max_value())

  // With no move at all, the other player made the last one, and has lost.
  if start == 0 { open[0] = ~1 }

  var reached = List.filled(end - start, Block(0))
  for kind, groups in @moves {
    // The positions that have this heap are those that it's added to.
    adding = @large.adding(Kind(kind))
    low = adding.partition_point(rank => rank < start)
    count = adding[low..].first_items(end - start).partition_point(rank => rank < end)
    if count == 0 { continue }

    for group in groups {
      @large.look_up(@block_of, low, group.large, edit reached[..count])
      for scrap in group.scraps {
        losses = Losses {
          words: @blocks.words,
          starts: @scraps[scrap].starts,
          blocks: reached[..count],
        }

        close(edit open, width, u32(start), adding[low..low + count], losses)
      }
    }
  }

  open
}

// Where one move leads from each of some ranks. A block's words begin at `starts[block]`.
type Losses { words: [u64], starts: [u32], blocks: [Block] }

type Width = Int where 0 <= it < 1 << 30

// Whether one of the first few ranks has this bit of `open`, and the move takes it to a loss.
spec fn is_won(
  width: Int,
  first: Int,
  ranks: [u32],
  losses: Losses,
  count: Int,
  word: Int,
  bit: Int,
) -> Bool {
  any i in 0..min(count, min(ranks.size, losses.blocks.size)) {
    place = word - (ranks[i] - first) * width
    0 <= place < width
      and losses.starts.get(losses.blocks[i]) is some(start)
      and has_bit(losses.words.get(start + place) else 0, bit)
  }
}

// A position is still open just if it was before, and the move doesn't win it.
spec fn is_closed(
  before: [u64],
  after: [u64],
  width: Int,
  first: Int,
  ranks: [u32],
  losses: Losses,
  count: Int,
) -> Bool {
  before.size == after.size and every word in 0..after.size {
    every bit in 0..64 {
      has_bit(after[word], bit)
        == (has_bit(before[word], bit)
          and not is_won(width, first, ranks, losses, count, word, bit))
    }
  }
}

// Clears the positions that a move wins. `open` has `width` words for each rank from `first` on.
simd fn close(edit open: [u64], width: Width, first: u32, ranks: [u32], losses: Losses) {
  require ranks.size == losses.blocks.size
  proved require width % line_words == 0
  claim is_closed(old open, open, width, first, ranks, losses, ranks.size)

  // Most positions have little room, and these widths get a loop of their own.
  match width / line_words {
    1 => close_lines(edit open, 1, first, ranks, losses)
    2 => close_lines(edit open, 2, first, ranks, losses)
    3 => close_lines(edit open, 3, first, ranks, losses)
    4 => close_lines(edit open, 4, first, ranks, losses)
    else => close_lines(edit open, width / line_words, first, ranks, losses)
  }
}

inline fn close_lines(edit open: [u64], lines: Width, first: u32, ranks: [u32], losses: Losses) {
  require ranks.size == losses.blocks.size
  claim is_closed(old open, open, lines * line_words, first, ranks, losses, ranks.size)

  Losses { words, starts, blocks } = losses
  width = lines * line_words
  for i, block in blocks {
    (from, to) = (Int(starts[block]), (Int(ranks[i]) - first) * width)
    clear_bits(edit open[to..to + width], words[from..from + width], lines)
  }
}

inline fn clear_bits(edit own: [u64], reached: [u64], lines: Width) {
  require own.size == lines * line_words, reached.size == own.size
  claim every i in 0..own.size { own[i] == (old own)[i] & ~reached[i] }

  for line in 0..lines {
    at = line * line_words
    var left = [u64(0); line_words]
    for k in 0..line_words { left[k] = own[at + k] & ~reached[at + k] }
    for k in 0..line_words { own[at + k] = left[k] }
  }
}
