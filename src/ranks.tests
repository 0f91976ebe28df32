import ./plain

fn rank_of(ranks: Ranks, heaps: [Int]) -> Int {
  ranks.plus(0, heaps.map(heap => Kind(ranks.heaps.find(heap) else panic("not ranked"))))
}

fn expect_plain_order(sizes: [Heap], counters: Size, by_heap_count: Bool) {
  ranks = Ranks.new(sizes, counters, by_heap_count)
  expected = plain.collections(9, counters)
    .filter(heaps => heaps.all(heap => sizes.has(heap)))
    .sorted_by(heaps => (heaps.sum(), if by_heap_count { -heaps.size } else { 0 }))
  expect ranks.size() == expected.size
  for rank, heaps in expected {
    expect rank_of(ranks, heaps) == rank and rank_of(ranks, heaps.reversed()) == rank
  }

  for most in -1..=counters {
    expect ranks.count(most) == expected.count(heaps => heaps.sum() <= most)
  }

  for kind, size in sizes {
    expect ranks.adding(Kind(kind)).size == ranks.count(counters - size)
  }

  var start = 0
  runs = expected.chunks_by(heaps => (heaps.sum(), if by_heap_count { heaps.size } else { 0 }))
  expect ranks.layers.size == runs.size
  for i, run in runs {
    expect ranks.layers[i] == Layer { start, end: start + run.size, counters: run[0].sum() }
    start += run.size
  }
}

type FewCounters = Int where 0 <= it <= 20

test "ranks and layers follow the sorted list of collections" (
  is_used: [Bool; 9],
  counters: FewCounters,
  by_heap_count: Bool,
) {
  sizes = List.filled_by(9, i => Heap(i + 1)).filter(size => is_used[size - 1])
  expect_plain_order(sizes, counters, by_heap_count)
}

test "with no sizes, there's only the empty collection" {
  expect_plain_order([], each(0, 5), each(false, true))
}

test "50 counters have the known number of partitions" {
  ranks = Ranks.new(List.filled_by(50, i => Heap(i + 1)), 50)
  expect ranks.count(50) - ranks.count(49) == 204_226
}

test "a row is the collections that differ only in their two smallest kinds" {
  sizes: List<Heap> = each([2, 3, 4, 7], [2, 4, 5], [4, 6, 9], [3, 5], [2])
  rows = plain.collections(9, 24)
    .filter(heaps => heaps.all(heap => sizes.has(heap)))
    .sorted_by(heaps => heaps.sum())
    .chunks_by(heaps => (heaps.sum(), heaps.filter(heap => not sizes.first_items(2).has(heap))))
    .map(row => u32(row.size))
  var starts: List<u32> = [0]
  for size in rows { starts.push(starts[starts.size - 1] + size) }
  expect Ranks.new(sizes, 24).row_starts() == starts
}
