// What's always true of the blocks, and why.
part of blocks

spec fn Blocks.room_of(self, block: Int) -> Int {
  if 0 <= block < @rooms.size { @rooms[block] } else { -1 }
}

spec fn Blocks.size_of(self, block: Int) -> Int { 2 * @small.fitting(@room_of(block)) }

spec fn Blocks.is_laid_out(self) -> Bool {
  @starts.size == 2 * @origins.size
    and @rooms.size == @starts.size
    and @room <= @small.counters()
    and @with_heap.size == @small.heaps.size
    and @sieves.size == @small.heaps.size
    and (every kind in 0..@sieves.size {
      @sieves[kind].pairs.size == @small.fitting(@small.counters() - @small.heaps[kind])
        and every rank, pair in @sieves[kind].pairs { pair == @small.added(kind, rank) }
    })
    and every block in 0..@starts.size {
      @room <= @rooms[block] <= @small.counters()
        and 64 * @starts[block] + @size_of(block) <= 64 * @words.size
    }
}

// Each block's twin has its outcomes beside one more star.
spec fn Blocks.are_paired(self) -> Bool {
  every block in 0..@starts.size {
    @room_of(twin(block)) == @room_of(block)
      and every at in 0..@size_of(block) { @bit(twin(block), at) == @bit(block, twin(at)) }
  }
}

// `whole` has the outcomes of `block` beside one more small heap, as far as those go.
spec fn Blocks.is_with_heap(self, whole: Int, block: Int, kind: Int) -> Bool {
  if not (0 <= whole < @starts.size
      and 0 <= block < @starts.size
      and 0 <= kind < @small.heaps.size) {
    return false
  }

  room = @room_of(block) - @small.heaps[kind]
  @room_of(whole) >= room and every at in 0..2 * @small.fitting(room) {
    @bit(whole, at) == @bit(block, with_heap_at(@small, kind, at))
  }
}

spec fn Blocks.links_are_right(self) -> Bool {
  every kind, links in @with_heap {
    links.size % 2 == 0 and every block, whole in links { @is_with_heap(whole, block, kind) }
  }
}

spec fn Blocks.origins_are_right(self) -> Bool {
  every pair, origin in @origins {
    if origin is some((parent, kind)) {
      @is_with_heap(2 * pair, parent, kind)
        and @room_of(2 * pair) == @room_of(parent) - @small.heaps[kind]
    }
  }
}

proof fn heap_fits(small: Ranks, kind: Int, room: Int, at: Int) {
  require 0 <= kind < small.heaps.size,
    room <= small.counters(),
    0 <= at < 2 * small.fitting(room - small.heaps[kind])
  claim 0 <= with_heap_at(small, kind, at) < 2 * small.fitting(room)
  claim with_heap_at(small, kind, twin(at)) == twin(with_heap_at(small, kind, at))
}

proof fn twins_are_linked(blocks: Blocks, whole: Int, block: Int, kind: Int) {
  require blocks.is_with_heap(whole, block, kind)
  claim blocks.is_with_heap(twin(whole), twin(block), kind)

  room = blocks.room_of(block) - blocks.small.heaps[kind]
  prove every at in 0..2 * blocks.small.fitting(room) {
    blocks.bit(twin(whole), at) == blocks.bit(twin(block), with_heap_at(blocks.small, kind, at))
  } by {
    heap_fits(blocks.small, kind, blocks.room_of(block), at)
    prove blocks.bit(whole, twin(at))
      == blocks.bit(block, with_heap_at(blocks.small, kind, twin(at)))
  }
}

proof fn either_order(blocks: Blocks, block: Int, parent: Int, kind: Int, larger: Int) {
  require 0 <= kind < larger, blocks.is_with_heap(block, parent, larger)
  require blocks.room_of(block) == blocks.room_of(parent) - blocks.small.heaps[larger]
  claim if parent < blocks.with_heap[kind].size
      and blocks.with_heap[kind][parent] < blocks.with_heap[larger].size {
    blocks.is_with_heap(blocks.with_heap[larger][blocks.with_heap[kind][parent]], block, kind)
  } by {
    small = blocks.small
    middle = blocks.with_heap[kind][parent]
    whole = blocks.with_heap[larger][middle]
    prove blocks.is_with_heap(middle, parent, kind), blocks.is_with_heap(whole, middle, larger)
    prove every at in 0..2 * small.fitting(blocks.room_of(block) - small.heaps[kind]) {
      blocks.bit(whole, at) == blocks.bit(block, with_heap_at(small, kind, at))
    } by {
      heap_fits(small, kind, blocks.room_of(block), at)
      heap_fits(small, larger, blocks.room_of(parent) - small.heaps[kind], at)
      prove small.added(kind, small.added(larger, at / 2))
        == small.added(larger, small.added(kind, at / 2))
      prove blocks.bit(whole, at) == blocks.bit(middle, with_heap_at(small, larger, at))
    }
  }
}

proof fn flips_to_twin(block: u32) { claim block ^ 1 == twin(block) }

// Whatever is added later, a block's bits stay as they are.
pub proof fn bits_are_kept(earlier: Blocks, later: Blocks, block: Int, at: Int) {
  require later.keeps_all_of(earlier), 0 <= block < earlier.rooms.size
  require 0 <= at < 2 * earlier.small.fitting(earlier.rooms[block])
  claim later.bit(block, at) == earlier.bit(block, at)
}

proof fn one_more_heap(blocks: Blocks, whole: Int, block: Int, start: Int, kinds: [Kind]) {
  require kinds.size > 0, blocks.is_with_heap(whole, block, kinds[kinds.size - 1])
  require blocks.is_beside(block, start, kinds[..kinds.size - 1], false)
  claim blocks.is_beside(whole, start, kinds, false)
}

proof fn one_more_star(blocks: Blocks, block: Int, start: Int, kinds: [Kind]) {
  require blocks.is_beside(block, start, kinds, false)
  claim blocks.is_beside(twin(block), start, kinds, true)

  room = blocks.room_of(start) - counters_of(blocks.small, kinds)
  prove every at in 0..2 * blocks.small.fitting(room) {
    blocks.bit(twin(block), at) == blocks.bit(start, with_heaps_at(blocks.small, kinds, twin(at)))
  } by {
    prove blocks.bit(twin(block), at) == blocks.bit(block, twin(at))
  }
}
