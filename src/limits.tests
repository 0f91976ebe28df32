import ./plain

fn positions(heap: Heap, counters: Counters) -> Size? { Limits { heap, counters }.positions() }

test "the count of positions is that of the plain list" {
  (heap, counters) = (each(1, 2, 3, 7, 15), each(0, 1, 2, 13))
  expect positions(heap, counters) == plain.collections(heap, counters).size
}

test "100 counters have the known number of partitions" {
  expect (positions(100, 100) else 0) - (positions(100, 99) else 0) == 190_569_292
}

test "limits that hold too many positions are refused" {
  expect positions(65_535, 65_535) is none and positions(2, 65_535) is not none
}

test "the last limits below 2^36 positions are allowed, and the next are refused" {
  expect positions(3, 13_521) == 68_716_518_031 and positions(3, 13_522) is none
}

test "the largest heap is the last that any limits can hold" {
  expect positions(max_heap, max_heap) is not none
  expect positions(max_heap + 1, max_heap + 1) is none
}
