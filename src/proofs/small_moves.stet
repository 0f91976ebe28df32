// Why solving a strip at a time, or reusing a solved block, gives what solving one by one does.
part of small_moves

// The tables of a SmallMoves that never change, with the numbers of kinds and of ranks.
spec data Aims {
  strips: List<u32>,
  masks: List<u64>,
  kinds: List<Kind>,
  targets: List<[u32; group_size]>,
  starred: Int,
  kind_count: Int,
  ranks: Int,
}

spec fn SmallMoves.aims(self, small: Ranks) -> Aims {
  Aims {
    strips: @strips,
    masks: @masks,
    kinds: @kinds,
    targets: @targets,
    starred: @starred,
    kind_count: small.heaps.size,
    ranks: small.fitting(small.counters()),
  }
}

spec fn Aims.start(self, strip: Int) -> Int {
  if 0 <= strip < @strips.size { @strips[strip] } else { @ranks }
}

spec fn Aims.mask(self, strip: Int, group: Int) -> u64 {
  @masks.get(strip * @kind_count + (@kinds.get(group) else 0)) else 0
}

spec fn Aims.target(self, strip: Int, group: Int, i: Int) -> Int {
  if @targets.get(strip * @kinds.size + group) is some(targets) and 0 <= i < group_size {
    targets[i]
  } else {
    0
  }
}

// The position that a move takes one of a strip's positions to.
spec fn Aims.reached(self, target: Int, lane: Int) -> Int {
  if target < @starred {
    2 * (target - strip_size) + lane
  } else {
    twin(2 * (target - @starred - strip_size) + lane)
  }
}

// Whether the tables have a move from this one of a strip's positions to `to`.
spec fn Aims.lane_leads_to(self, strip: Int, lane: Int, to: Int) -> Bool {
  any group in 0..@kinds.size {
    lane_bit(@mask(strip, group), lane)
      and any i in 0..group_size { to == @reached(@target(strip, group, i), lane) }
  }
}

spec fn Aims.leads_to(self, from: Int, to: Int) -> Bool {
  any strip in 0..@strips.size {
    2 * @start(strip) <= from < 2 * @start(strip + 1)
      and @lane_leads_to(strip, from - 2 * @start(strip), to)
  }
}

// Every move of a mask's ranks leads to a rank before the strip.
spec fn goes_down(starred: Int, start: Int, mask: u64, target: Int) -> Bool {
  rank = (if target < starred { target } else { target - starred }) - strip_size
  every byte in 0..8 {
    has_bit(mask, 8 * byte) == has_bit(mask, 8 * byte + 1)
      and if has_bit(mask, 8 * byte) { 0 <= rank + byte < start } else { true }
  }
}

spec fn Aims.is_strip_sound(self, strip: Int) -> Bool {
  @start(strip) < @start(strip + 1) <= @start(strip) + strip_size
    and every group in 0..@kinds.size {
      every i in 0..group_size {
        goes_down(@starred, @start(strip), @mask(strip, group), @target(strip, group, i))
      }
    }
}

spec fn Aims.are_sound(self) -> Bool {
  @start(0) == 0
    and @starred == @ranks + 2 * strip_size
    and every strip in 0..@strips.size { @is_strip_sound(strip) }
}

// A rank's two bits are the lowest of its byte.
spec fn pair_bit(bytes: [u8], at: Int) -> Bool {
  0 <= at < 2 * bytes.size and has_bit(bytes[at / 2], at % 2)
}

spec fn lane_bit(word: u64, lane: Int) -> Bool {
  0 <= lane < 16 and has_bit(word, 8 * (lane / 2) + lane % 2)
}

proof fn loads_pairs(bytes: [u8], at: Int) {
  require 0 <= at, at + 8 <= bytes.size
  claim every lane in 0..16 {
    lane_bit(bytes.load_le64(at), lane) == pair_bit(bytes, 2 * at + lane)
  } by {
    loaded_word_has_bytes(bytes, at)
  }
}

spec fn is_quiet(aims: Aims, open: [u64], at: Int) -> Bool {
  every to in 0..at {
    if aims.leads_to(at, to) { not loses_one_by_one(aims, open, to) }
  }
}

// A position is only in one strip.
proof fn moves_of_lane(aims: Aims, strip: Int, lane: Int, to: Int) {
  require aims.are_sound(),
    0 <= strip < aims.strips.size,
    0 <= lane < 2 * (aims.start(strip + 1) - aims.start(strip))
  claim aims.leads_to(2 * aims.start(strip) + lane, to) == aims.lane_leads_to(strip, lane, to)

  prove every other in 0..strip { aims.start(other + 1) <= aims.start(strip) }
}

proof fn move_goes_down(aims: Aims, strip: Int, group: Int, i: Int, lane: Int) {
  require aims.are_sound(),
    0 <= strip < aims.strips.size,
    0 <= group < aims.kinds.size,
    0 <= i < group_size
  require lane_bit(aims.mask(strip, group), lane)
  claim 0 <= aims.reached(aims.target(strip, group, i), lane) < 2 * aims.start(strip)
  claim lane_bit(aims.mask(strip, group), twin(lane))

  prove goes_down(
    aims.starred,
    aims.start(strip),
    aims.mask(strip, group),
    aims.target(strip, group, i),
  )
}

// Whether the bytes say that some move wins one of a strip's positions.
spec fn is_won_in(aims: Aims, lost: [u8], strip: Int, groups: Int, lane: Int) -> Bool {
  any group in 0..groups {
    lane_bit(aims.mask(strip, group), lane)
      and any i in 0..group_size { pair_bit(lost, 2 * aims.target(strip, group, i) + lane) }
  }
}

// Both copies of the bytes have the losses below a position.
spec fn has_losses(aims: Aims, open: [u64], lost: [u8], end: Int) -> Bool {
  every at in 0..end {
    pair_bit(lost, 2 * strip_size + at) == loses_one_by_one(aims, open, at)
      and pair_bit(lost, 2 * (strip_size + aims.starred) + twin(at))
        == loses_one_by_one(aims, open, at)
  }
}

proof fn lane_is_quiet(aims: Aims, open: [u64], lost: [u8], strip: Int, lane: Int) {
  require aims.are_sound(),
    0 <= strip < aims.strips.size,
    0 <= lane < 2 * (aims.start(strip + 1) - aims.start(strip))
  require has_losses(aims, open, lost, 2 * aims.start(strip))

  spec at = 2 * aims.start(strip) + lane
  claim is_quiet(aims, open, at) == not is_won_in(aims, lost, strip, aims.kinds.size, lane)

  prove every to in 0..at { aims.leads_to(at, to) == aims.lane_leads_to(strip, lane, to) } by {
    moves_of_lane(aims, strip, lane, to)
  }

  prove every group in 0..aims.kinds.size {
    every i in 0..group_size {
      if lane_bit(aims.mask(strip, group), lane) {
        to = aims.reached(aims.target(strip, group, i), lane)
        0 <= to < at
          and aims.leads_to(at, to)
          and pair_bit(lost, 2 * aims.target(strip, group, i) + lane)
            == loses_one_by_one(aims, open, to)
      }
    }
  } by {
    reads_its_target(aims, open, lost, strip, group, i, lane)
  }
}

proof fn reads_its_target(
  aims: Aims,
  open: [u64],
  lost: [u8],
  strip: Int,
  group: Int,
  i: Int,
  lane: Int,
) {
  require aims.are_sound(),
    0 <= strip < aims.strips.size,
    0 <= group < aims.kinds.size,
    0 <= i < group_size
  require lane_bit(aims.mask(strip, group), lane),
    has_losses(aims, open, lost, 2 * aims.start(strip))

  spec to = aims.reached(aims.target(strip, group, i), lane)
  claim 0 <= to < 2 * aims.start(strip), aims.lane_leads_to(strip, lane, to)
  claim pair_bit(lost, 2 * aims.target(strip, group, i) + lane) == loses_one_by_one(aims, open, to)
}

proof fn star_comes_last(aims: Aims, open: [u64], at: Int) {
  require at >= 0
  claim loses_one_by_one(aims, open, at)
    == (bit_of(open, at)
      and is_quiet(aims, open, at)
      and not (at % 2 == 1 and bit_of(open, at - 1) and is_quiet(aims, open, at - 1)))

  unfold loses_one_by_one(aims, open, at - 1)
}

spec fn has_quiet(aims: Aims, open: [u64], quiet: [u8], end: Int) -> Bool {
  every at in 0..end { pair_bit(quiet, at) == is_quiet(aims, open, at) }
}

// `after` is `before` with a word stored at a byte.
spec fn has_stored(before: [u8], after: [u8], at: Int, word: u64) -> Bool {
  after.size == before.size and every bit in 0..2 * after.size {
    pair_bit(after, bit)
      == if 2 * at <= bit < 2 * at + 16 {
        lane_bit(word, bit - 2 * at)
      } else {
        pair_bit(before, bit)
      }
  }
}

proof fn lane_is_solved(
  aims: Aims,
  open: [u64],
  lost: [u8],
  strip: Int,
  won: u64,
  opened: u64,
  losses: u64,
  lane: Int,
) {
  require aims.are_sound(),
    0 <= strip < aims.strips.size,
    0 <= lane < 2 * (aims.start(strip + 1) - aims.start(strip))
  require has_losses(aims, open, lost, 2 * aims.start(strip))
  require every k in 0..16 {
    lane_bit(won, k) == is_won_in(aims, lost, strip, aims.kinds.size, k)
  }

  require every k in 0..16 {
    lane_bit(opened, k) == bit_of(open, 2 * aims.start(strip) + k)
  }

  require losses == after_star(opened & ~won)

  spec at = 2 * aims.start(strip) + lane
  claim lane < 16
  claim lane_bit(~won, lane) == is_quiet(aims, open, at)
  claim lane_bit(losses, lane) == loses_one_by_one(aims, open, at)
  claim lane_bit(with_star(losses), twin(lane)) == loses_one_by_one(aims, open, at)

  lane_is_quiet(aims, open, lost, strip, lane)
  if lane % 2 == 1 { lane_is_quiet(aims, open, lost, strip, lane - 1) }
  star_comes_last(aims, open, at)
  prove lane_bit(losses, lane)
    == (lane_bit(opened, lane)
      and not lane_bit(won, lane)
      and not (lane % 2 == 1 and lane_bit(opened, lane - 1) and not lane_bit(won, lane - 1)))
}

spec fn Aims.is_move(self, from: Int, to: Int) -> Bool {
  @leads_to(from, to) or (from % 2 == 1 and to == from - 1)
}

spec fn bits_in_use(blocks: Blocks) -> Int { 2 * blocks.small.fitting(blocks.room) }

spec fn are_solutions(
  aims: Aims,
  blocks: Blocks,
  found: [Block],
  all_open: [u64],
  width: Int,
) -> Bool {
  every i, block in found {
    0 <= i * width <= i * width + width <= all_open.size
      and is_solution(aims, blocks, block, all_open[i * width..i * width + width])
  }
}

spec fn is_quiet_in(aims: Aims, blocks: Blocks, block: Int, at: Int) -> Bool {
  every to in 0..at {
    if aims.leads_to(at, to) { not blocks.bit(block, to) }
  }
}

spec fn is_unwon(aims: Aims, blocks: Blocks, block: Int, at: Int) -> Bool {
  every to in 0..at {
    if aims.is_move(at, to) { not blocks.bit(block, to) }
  }
}

spec fn are_remembered(aims: Aims, blocks: Blocks, unwon: [List<u64>]) -> Bool {
  every block, bits in unwon {
    bits.is_empty()
      or (block < blocks.rooms.size and every at in 0..bits_in_use(blocks) {
        bit_of(bits, at) == is_unwon(aims, blocks, block, at)
      })
  }
}

proof fn only_one_fits(aims: Aims, blocks: Blocks, block: Int, open: [u64], end: Int) {
  require every at in 0..end {
    blocks.bit(block, at) == (bit_of(open, at) and is_unwon(aims, blocks, block, at))
  }

  decreases end
  claim every at in 0..end { blocks.bit(block, at) == loses_one_by_one(aims, open, at) }

  if end > 0 { only_one_fits(aims, blocks, block, open, end - 1) }
}

proof fn bits_in_use_are_kept(earlier: Blocks, later: Blocks, block: Int) {
  require later.keeps_all_of(earlier), later.room <= earlier.room, 0 <= block < earlier.rooms.size
  claim bits_in_use(later) <= bits_in_use(earlier)
  claim every at in 0..bits_in_use(later) { later.bit(block, at) == earlier.bit(block, at) }
}

proof fn solutions_are_kept(
  aims: Aims,
  earlier: Blocks,
  later: Blocks,
  found: [Block],
  all_open: [u64],
  width: Int,
) {
  require later.keeps_all_of(earlier), later.room == earlier.room
  require are_solutions(aims, earlier, found, all_open, width)
  claim are_solutions(aims, later, found, all_open, width)
}

// What's remembered stays true as blocks are added, and as the room goes down.
pub proof fn stays_ready(moves: SmallMoves, earlier: Blocks, later: Blocks) {
  require moves.is_ready(earlier), later.keeps_all_of(earlier), later.room <= earlier.room
  claim moves.is_ready(later)

  aims = moves.aims(later.small)
  prove every block in 0..earlier.rooms.size {
    every at in 0..bits_in_use(later) {
      is_unwon(aims, later, block, at) == is_unwon(aims, earlier, block, at)
    }
  } by {
    bits_in_use_are_kept(earlier, later, block)
  }
}

// A move is the same with a star or without.
proof fn twin_moves(aims: Aims, from: Int, to: Int) {
  require aims.are_sound(), aims.leads_to(from, to)
  claim aims.leads_to(twin(from), twin(to)), 0 <= twin(to) < twin(from)

  prove every strip in 0..aims.strips.size {
    if 2 * aims.start(strip) <= from
        and aims.lane_leads_to(strip, from - 2 * aims.start(strip), to) {
      aims.lane_leads_to(strip, twin(from) - 2 * aims.start(strip), twin(to))
        and 0 <= to < 2 * aims.start(strip)
    }
  } by {
    twin_lane_moves(aims, strip, from - 2 * aims.start(strip), to)
  }
}

proof fn twin_lane_moves(aims: Aims, strip: Int, lane: Int, to: Int) {
  require aims.are_sound(), 0 <= strip < aims.strips.size, aims.lane_leads_to(strip, lane, to)
  claim aims.lane_leads_to(strip, twin(lane), twin(to)), 0 <= to < 2 * aims.start(strip)

  prove every group in 0..aims.kinds.size {
    every i in 0..group_size {
      if lane_bit(aims.mask(strip, group), lane)
          and to == aims.reached(aims.target(strip, group, i), lane) {
        lane_bit(aims.mask(strip, group), twin(lane))
          and twin(to) == aims.reached(aims.target(strip, group, i), twin(lane))
          and 0 <= to < 2 * aims.start(strip)
      }
    }
  } by {
    move_goes_down(aims, strip, group, i, lane)
  }
}

proof fn twin_is_quiet(aims: Aims, blocks: Blocks, block: Int, at: Int) {
  require aims.are_sound(), 0 <= block < blocks.rooms.size, 0 <= at < bits_in_use(blocks)
  claim is_quiet_in(aims, blocks, twin(block), at) == is_quiet_in(aims, blocks, block, twin(at))

  prove every to in 0..at {
    if aims.leads_to(at, to) {
      aims.leads_to(twin(at), twin(to))
        and 0 <= twin(to) < twin(at)
        and blocks.bit(twin(block), to) == blocks.bit(block, twin(to))
    }
  }

  prove every to in 0..twin(at) {
    if aims.leads_to(twin(at), to) {
      aims.leads_to(at, twin(to))
        and 0 <= twin(to) < at
        and blocks.bit(twin(block), twin(to)) == blocks.bit(block, to)
    }
  } by {
    twin_moves(aims, twin(at), to)
  }
}
