// The limits on a position, and how many positions they hold.
import ./collection { Collection, Heap }

pub const max_positions = 1 << 36

// With a larger heap, even the fewest counters that hold it give more than max_positions.
pub const max_heap = 132

pub const max_counters = 65_535

pub type Counters = Int where 0 <= it <= max_counters

pub data Limits { heap: Heap, counters: Counters }

pub fn Limits.contains(self, position: Collection) -> Bool {
  claim result == @admits(position.heaps)

  position.counters() <= @counters and position.heaps.all(heap => heap <= @heap)
}

// The same for a list of sizes in any order, where 0 stands for no heap.
pub spec fn Limits.admits(self, heaps: [Int]) -> Bool {
  heaps.sum() <= @counters and every heap in heaps { 0 <= heap <= @heap }
}

// Whether a run may have these limits.
pub fn are_allowed(heap: Heap, counters: Int) -> Bool {
  heap <= counters <= max_counters and Limits { heap, counters }.positions() is not none
}

// Returns none if there are more than max_positions.
pub fn Limits.positions(self) -> Size? {
  counts = try @counts()
  counts[@counters]
}

// Counts the positions for each number of counters up to the limit. Returns none if the last count
// is above max_positions.
pub fn Limits.counts(self) -> List<Int>? {
  var ways = List.filled(@counters + 1, 1)
  for heap in 1..=@heap {
    allow_heap(edit ways, heap)
    if ways[@counters] > max_positions { return none }
  }

  ways
}

// ways[room] counts the collections that fit in the room. This lets them have one more size of
// heap.
pub fn allow_heap(edit ways: [Int], heap: Heap) {
  for room in heap..ways.size { ways[room] += ways[room - heap] }
}
