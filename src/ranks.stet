// Numbers the collections of some sizes of heap, within a total of counters, as 0, 1, 2 and so on.
//
// Those with fewer counters come first, so the ones that fit in any room are the lowest ranks. Ties
// go by the largest heap, then the next, and so on. So a move always leads to a lower rank, and
// adding a heap to two collections never changes their order.
part proofs/ranks

import ./collection { Heap }

// A size of heap, by its place in the list that's ranked.
pub type Kind = u8

// A run of ranks that have the same counters.
pub data Layer { start: Size, end: Size, counters: Size }

pub type Ranks {
  pub readonly heaps: List<Heap>,  // by kind, smallest first
  pub readonly layers: List<Layer>,
  within: List<Size>,          // by counters, how many collections have no more than that
  with_heap: List<List<u32>>,  // by kind and rank, the rank after adding such a heap if it fits
}
  claim @within.size > 0, @with_heap.size == @heaps.size
  claim is_ascending(@within)
  claim every kind in 0..@heaps.size { adds_a_heap(@within, @heaps[kind], @with_heap[kind]) }
  // Two heaps give the same rank in either order.
  claim every b in 0..@heaps.size {
    every a in 0..b {
      commute(@within, @heaps[a] + @heaps[b], @with_heap[a], @with_heap[b])
    }
  }

// Adding a heap keeps the ranks in order, and takes no more room than the heap has counters.
spec fn adds_a_heap(within: [Int], heap: Int, table: [u32]) -> Bool {
  table.size == count_in(within, within.size - 1 - heap)
    and (every j in 0..table.size {
      every i in 0..j { table[i] < table[j] }
    })
    and every room in 0..within.size {
      every rank in 0..min(count_in(within, room - heap), table.size) { table[rank] < within[room] }
    }
}

spec fn commute(within: [Int], counters: Int, a: [u32], b: [u32]) -> Bool {
  every rank in 0..count_in(within, within.size - 1 - counters) {
    rank < a.size
      and rank < b.size
      and a[rank] < b.size
      and b[rank] < a.size
      and b[a[rank]] == a[b[rank]]
  }
}

spec fn is_ascending(counts: [Int]) -> Bool {
  every j in 0..counts.size {
    every i in 0..j { counts[i] <= counts[j] }
  }
}

spec fn count_in(within: [Int], counters: Int) -> Int {
  if 0 <= counters < within.size { within[counters] } else { 0 }
}

// A split that takes nothing keeps a collection's counters. To have it lead to an earlier layer
// too, pass `by_heap_count`, which puts the collections with more heaps first.
pub fn Ranks.new(heaps: [Heap], counters: Size, by_heap_count: Bool = false) -> Ranks {
  require every j in 0..heaps.size {
    every i in 0..j { heaps[i] < heaps[j] }
  }

  // A collection's grade is the sum of its heaps' weights, and each grade is a layer. Usually a
  // heap weighs its counters. To go by heap count, it weighs `scale` for each counter, less one, so
  // a grade is `scale` times the counters, less the number of heaps.
  //
  // The counters still have to decide first, so `scale` must be above any number of heaps. That
  // includes a collection with one counter too many, which mustn't slip under the highest grade. It
  // has at most `counters / least + 1` heaps.
  scale = if by_heap_count and heaps.first() is some(least) { counters / least + 2 } else { 1 }
  grades = Grades.new(heaps.map(heap => heap * scale - Int(scale > 1)), counters * scale)

  var layers = List<Layer>()
  for grade in 0..=counters * scale {
    (start, end) = (grades.starts[grade], grades.starts[grade + 1])
    if end > start {
      layers.push(Layer { start, end, counters: grade.ceil_div(scale) })
    }
  }

  within = List.filled_by(counters + 1, most => grades.starts[most * scale + 1])
  with_heap = List.filled_by(heaps.size, kind => {
    grades.ranks_with(kind, (counters - heaps[kind]) * scale)
  })

  proof tables_keep_laws(heaps, grades.weights, scale, within, with_heap)
  Ranks { heaps, layers, within, with_heap }
}

pub fn Ranks.counters(self) -> Int { @within.size - 1 }

pub fn Ranks.size(self) -> Size { @within[@within.size - 1] }

// Counts the collections that have at most this many counters.
pub fn Ranks.count(self, counters: Int) -> Size {
  if counters < 0 { 0 } else { @within[counters] }
}

// These are `count` and `adding` for claims, with a value for any argument.
pub spec fn Ranks.fitting(self, room: Int) -> Int { count_in(@within, room) }

pub spec fn Ranks.added(self, kind: Int, rank: Int) -> Int {
  if 0 <= kind < @with_heap.size and 0 <= rank < @with_heap[kind].size {
    @with_heap[kind][rank]
  } else {
    0
  }
}

pub spec fn Ranks.added_all(self, kinds: [Kind], rank: Int) -> Int {
  kind = kinds.last() else return rank
  @added(kind, @added_all(kinds[..kinds.size - 1], rank))
}

// For each rank that has room for one more such heap, this has the rank of the result. They rise.
pub fn Ranks.adding(self, kind: Kind) -> [u32] { @with_heap[kind] }

pub inline fn Ranks.plus(self, start: u32, kinds: [Kind]) -> u32 {
  claim result == @added_all(kinds, start)

  var rank = start
  for kind in kinds { rank = @with_heap[kind][rank] }
  rank
}

pub inline fn Ranks.add_to_each(self, edit ranks: [u32], kinds: [Kind]) {
  claim every i in 0..ranks.size { ranks[i] == @added_all(kinds, (old ranks)[i]) }

  for kind in kinds {
    with_heap = @with_heap[kind][..]
    for edit rank in ranks { rank = with_heap[rank] }
  }
}

// A row is a run of ranks that have the same counters, and differ only in the two smallest kinds.
// Adding a heap to a row keeps it in a run. This returns each row's first rank, and then the size.
// It's only for ranks that aren't by heap count.
pub fn Ranks.row_starts(self) -> List<u32> {
  var is_start = List.filled(@size() + 1, true)
  if @heaps is [smallest, second, ..] {
    // Each step along a row swaps some of the smallest heaps for this many of the next.
    swapped = List.filled(smallest / smallest.gcd(second), Kind(1))
    for rest in 0..@count(@within.size - 1 - swapped.size * second) {
      is_start[@plus(u32(rest), swapped)] = false
    }
  }

  var starts = List<u32>()
  for rank, starts_row in is_start {
    if starts_row { starts.push(u32(rank)) }
  }

  starts
}

// Adds some heaps to each rank from `first` on, and reads the result's item of `table` into
// `items`.
pub fn Ranks.look_up(self, table: [u32], first: Size, kinds: [Kind], edit items: [u32]) {
  claim every i in 0..items.size { table.get(@added_all(kinds, first + i)) == items[i] }

  if kinds.is_empty() { return items.copy_from(table[first..first + items.size]) }
  ranks = @with_heap[kinds[0]][first..first + items.size]
  if kinds.size == 1 {
    for i, edit item in items { item = table[ranks[i]] }
    return
  }

  last = @with_heap[kinds[kinds.size - 1]][..]
  if kinds.size == 2 {
    for i, edit item in items { item = table[last[ranks[i]]] }
    return
  }

  items.copy_from(ranks)
  @add_to_each(edit items, kinds[1..kinds.size - 1])
  prove every i in 0..items.size { items[i] == @added_all(kinds[..kinds.size - 1], first + i) }

  for edit item in items { item = table[last[item]] }
}

type Grades {
  weights: List<Int>,
  starts: List<Size>,  // the first rank of each grade, and of the one after the last
  counts: List<Size>,  // see `count`
}
  claim is_sorted(@weights), has_counts(@weights, @counts, @counts.size)
  claim every grade in 0..@starts.size { @starts[grade] == first_rank(@weights, grade) }

fn Grades.new(take weights: List<Int>, highest: Size) -> Grades {
  proved require is_sorted(weights)
  claim result.weights == weights

  width = weights.size + 1
  var counts = List.filled((highest + 1) * width, Size(0)), starts: List<Size> = [0]
  counts[0] = 1
  for grade in 0..highest + 1 {
    invariant has_counts(weights, counts, grade * width), starts.size == grade + 1

    at = grade * width
    for kind, weight in weights {
      invariant has_counts(weights, counts, at + kind + 1)

      using_it = if weight <= grade { counts[at - weight * width + kind + 1] } else { 0 }
      counts[at + kind + 1] = counts[at + kind] + using_it
    }

    starts.push(starts[grade] + counts[at + weights.size])
  }

  Grades { weights, starts, counts }
}

// Counts the collections of a grade that use only the first few kinds. They come first in it.
fn Grades.count(self, grade: Int, kinds: Int) -> Size {
  claim if grade >= 0 and 0 <= kinds <= @weights.size { result == ways(@weights, grade, kinds) }

  @counts[grade * (@weights.size + 1) + kinds]
}

// Returns the rank after adding a heap of this kind, for every collection up to a grade.
simd fn Grades.ranks_with(self, kind: Int, highest: Int) -> List<u32> {
  require 0 <= kind < @weights.size
  claim result.size == first_rank(@weights, highest + 1)
  claim is_done(@weights, kind, highest, result, result.size)

  if highest < 0 { return [] }
  var ranks = List.filled(@starts[highest + 1], u32(0))
  for grade in 0..highest + 1 {
    invariant is_done(@weights, kind, highest, ranks, first_rank(@weights, grade))

    start = @starts[grade]
    if start == @starts[grade + 1] { continue }

    // Where the new heap is the largest, the results are simply in a row.
    target = grade + @weights[kind]
    first = @starts[target] + @count(target, kind)
    for i, edit rank in ranks[start..start + @count(grade, kind + 1)] { rank = u32(first + i) }
    prove every at in start..start + ways(@weights, grade, kind + 1) {
      ranks[at] == rank_with(@weights, kind, highest, at)
    } by {
      new_heap_is_largest(@weights, kind, highest, grade, at - start)
    }

    // The others are in the same order as they are without their largest heap.
    for largest in kind + 1..@weights.size {
      invariant is_done(@weights, kind, highest, ranks, start + ways(@weights, grade, largest))

      weight = @weights[largest]
      if weight > grade {
        proof heavy_kinds(@weights, grade, largest, @weights.size)
        break
      }

      (from, size) = (@starts[grade - weight], @count(grade - weight, largest + 1))
      to = start + @count(grade, largest)
      offset = u32(@starts[target] + @count(target, largest) - @starts[target - weight])
      add_offset(edit ranks[to..][..size], ranks[..to][from..from + size], offset)
      prove every at in to..to + size { ranks[at] == rank_with(@weights, kind, highest, at) } by {
        other_heap_is_largest(@weights, kind, highest, grade, largest, at - to)
      }
    }
  }

  ranks
}

inline fn add_offset(edit sums: [u32], ranks: [u32], offset: u32) {
  require ranks.size == sums.size
  claim every i in 0..sums.size { sums[i] == ranks[i] + offset }

  for i in 0..sums.size { sums[i] = ranks[i] + offset }
}
