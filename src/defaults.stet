// Fills in the limits that a command line leaves out.
import ./collection { Heap }
import ./limits { Counters, Limits }
import ./questions { Questions }

const usual_heap = 7

// Without --counters, a run should be quick, however wild the game.
const usual_counters = 120
const usual_positions = 50_000_000

// The limits as a command line gives them.
pub data Given { heap: Heap?, counters: Counters? }

// Returns the limits that are in force, whether or not they'd be accepted.
pub fn Given.limits(self, questions: Questions) -> Limits {
  heap = @heap else max(usual_heap, questions.extent().heap)
  Limits { heap, counters: @counters else default_counters(heap) }
}

// They may be too few for even one such heap.
pub fn default_counters(heap: Heap) -> Counters {
  counts = Limits { heap, counters: usual_counters }.counts() else panic("that's within the limit")
  counts.partition_point(count => count <= usual_positions) - 1
}

test "without --counters, larger heaps get fewer counters" {
  expect default_counters(3) == 120
  expect default_counters(24) == 74
}
