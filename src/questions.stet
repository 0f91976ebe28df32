// What the student asks about, and whether some limits can hold it.
import ./collection { Collection, Heap }
import ./limits { Limits, may_run }
import ./losses { HeapCount }

pub data Questions {
  positions: List<Collection> = [],
  versus: Collection? = none,
  most_heaps: HeapCount? = none,  // in the list of losses
}

// With no questions, the student wants the whole table.
pub fn Questions.is_empty(self) -> Bool { @positions.is_empty() and @most_heaps is none }

pub spec fn Questions.are_within(self, limits: Limits) -> Bool {
  (every position in @positions { limits.admits(position.heaps) })
    and if @versus is some(other) { limits.admits(other.heaps) }
    and if @most_heaps is some(count) { limits.admits_any(count) }
}

pub spec fn Questions.may_run_with(self, limits: Limits) -> Bool {
  @are_within(limits) and may_run(limits.heap, limits.counters)
}

// Returns the smallest limits that hold all of the positions. There always are some, since a
// position with too many counters is refused as it's read.
pub fn Questions.extent(self) -> Limits {
  claim every position in @positions { result.admits(position.heaps) }
  claim if @versus is some(other) { result.admits(other.heaps) }
  claim every limits: Limits {
    if @are_within(limits) {
      result.heap <= limits.heap and result.counters <= limits.counters
    }
  }

  var heap = @versus?.heaps.max() else 1, counters = @versus?.counters() else 0
  for position in @positions {
    heap = max(heap, position.heaps.max() else 1)
    counters = max(counters, position.counters())
  }

  Limits { heap, counters }
}

// Returns the counters that the list of losses needs, if it goes up to this heap. All that its
// heading covers has to be within the limits, or it could miss a loss.
pub fn Questions.counters_for_list(self, largest: Heap) -> Int { (@most_heaps else 0) * largest }

// Why some limits can't be used.
pub type Problem = list_outside | position_outside | heap_above_counters | too_many_positions

// If there are several problems, this returns the first in the order above.
pub fn Questions.problem_with(self, limits: Limits) -> Problem? {
  claim (result is none) == @may_run_with(limits)

  extent = @extent()

  // If a position needs a larger heap, the list will go up to that one too.
  if @counters_for_list(max(limits.heap, extent.heap)) > limits.counters { return :list_outside }
  if extent.heap > limits.heap or extent.counters > limits.counters { return :position_outside }
  if limits.heap > limits.counters { return :heap_above_counters }
  if limits.positions() is none { return :too_many_positions }
  none
}
