// The limits on a position, and how many positions they hold.
import ./collection { Collection, Heap }

pub const max_positions = 1 << 36

// With a larger heap, even the fewest counters that hold it give more than max_positions.
pub const max_heap = 132

pub const max_counters = 65_535

pub type Counters = Int where 0 <= it <= max_counters

pub data Limits { heap: Heap, counters: Counters }

pub fn Limits.contains(self, position: Collection) -> Bool {
  claim result == @admits(position.heaps)

  position.counters() <= @counters and position.heaps.all(heap => heap <= @heap)
}

// The same for a list of sizes in any order, where 0 stands for no heap.
pub spec fn Limits.admits(self, heaps: [Int]) -> Bool {
  heaps.sum() <= @counters and every heap in heaps { 0 <= heap <= @heap }
}

// Any collection of this many heaps is within the limits, even if they're all of the largest size.
pub spec fn Limits.admits_any(self, heap_count: Int) -> Bool { heap_count * @heap <= @counters }

// Counts the collections within these limits: those with no heap of the largest size, and those
// with one or more.
pub spec fn count_within(heap: Int, counters: Int) -> Int {
  decreases (max(heap, 0), max(counters + 1, 0))
  claim result >= 0

  if counters < 0 { return 0 }
  if heap <= 0 { return 1 }
  count_within(heap - 1, counters) + count_within(heap, counters - heap)
}

pub proof fn larger_limits_hold_more(heap: Int, counters: Int, larger: Int, more: Int) {
  require heap <= larger, counters <= more
  decreases (max(larger, 0), max(more + 1, 0))
  claim count_within(heap, counters) <= count_within(larger, more)

  if counters >= 0 and larger > 0 {
    larger_limits_hold_more(min(heap, larger - 1), counters, larger - 1, more)
    if heap == larger {
      larger_limits_hold_more(heap - 1, counters, larger - 1, more)
      larger_limits_hold_more(heap, counters - heap, larger, more - larger)
    }
  }
}

// A run may have these limits.
pub spec fn may_run(heap: Int, counters: Int) -> Bool {
  heap <= counters <= max_counters and count_within(heap, counters) <= max_positions
}

pub fn are_allowed(heap: Heap, counters: Int) -> Bool {
  claim result == may_run(heap, counters)

  heap <= counters <= max_counters and Limits { heap, counters }.positions() is not none
}

// Returns none if there are more than max_positions.
pub fn Limits.positions(self) -> Size? {
  counts = try @counts()
  counts[@counters]
}

// Counts the positions for each number of counters up to the limit. Returns none if the last count
// is above max_positions.
pub fn Limits.counts(self) -> List<Int>? {
  claim (result is none) == (count_within(@heap, @counters) > max_positions)
  claim if result is some(ways) { ways.size == @counters + 1 and has_counts(ways, @heap) }

  var ways = List.filled(@counters + 1, 1)
  for heap in 1..@heap + 1 {
    // So far, the counts are of the collections that have only smaller heaps.
    invariant ways.size == @counters + 1 and has_counts(ways, heap - 1)

    allow_heap(edit ways, heap)

    // The heaps that are still to come can only add to the count, so it's safe to stop early.
    proof larger_limits_hold_more(heap, @counters, @heap, @counters)

    if ways[@counters] > max_positions { return none }
  }

  ways
}

spec fn has_counts(ways: [Int], heap: Int) -> Bool {
  every room in 0..ways.size { ways[room] == count_within(heap, room) }
}

// ways[room] counts the collections that fit in the room. This lets them have one more size of
// heap.
pub fn allow_heap(edit ways: [Int], heap: Heap) {
  claim if has_counts(old ways, heap - 1) { has_counts(ways, heap) }

  for room in heap..ways.size {
    invariant if has_counts(old ways, heap - 1) {
      every at in 0..ways.size {
        ways[at] == count_within(if at < room { heap } else { heap - 1 }, at)
      }
    }

    ways[room] += ways[room - heap]
  }
}
