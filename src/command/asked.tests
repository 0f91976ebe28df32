// Generates command lines, by the numbers that decide whether they're within the limits.
import sim
import /src/defaults { default_counters }
import /src/plain

pub data Asked { heap: Int?, counters: Int?, largest: Int, most_counters: Int, most_heaps: Int? }

fn any_heap() -> Int { 1 + Sim.below(sim.one_of([3, 9, 35, 132])) }

// Most are near a default, or near the most that some heap allows.
fn any_counters(heap: Int) -> Int {
  usual = default_counters(heap)
  most = plain.most_counters[sim.one_of([heap, any_heap()]) - 1]
  near = sim.one_of([heap, usual, 120, most, Sim.below(10), Sim.below(130), Sim.below(most)])
  (near - 1 + Sim.below(3)).clamp(0, 65_535)
}

fn maybe(number: Int) -> Int? {
  if Sim.below(2) == 0 { number } else { none }
}

pub fn Asked.any() -> Asked {
  (heap, largest) = (any_heap(), sim.one_of([0, any_heap(), any_heap(), any_heap()]))
  Asked {
    heap: maybe(heap),
    counters: maybe(any_counters(heap)),
    largest,
    most_counters: if largest == 0 { 0 } else { max(any_counters(largest), largest) },
    most_heaps: maybe(1 + Sim.below(6)),
  }
}

// The largest heap and the most counters are in different positions.
pub fn Asked.arguments(self) -> Text {
  var text = "0.77"
  if @heap is some(heap) { text.add(" --heap {heap}") }
  if @counters is some(counters) { text.add(" --counters {counters}") }
  if @most_heaps is some(count) { text.add(" --losses {count}") }
  if @largest > 0 {
    options = sim.one_of([("--position", "--versus"), ("--versus", "--position")])
    text.add(" {options.0} {@largest} {options.1} 1x{@most_counters}")
  }

  text
}

pub fn Asked.heap_in_force(self) -> Int { @heap else max(7, @largest) }

pub fn Asked.counters_in_force(self) -> Int { @counters else default_counters(@heap_in_force()) }

pub fn Asked.fits(self, heap: Int, counters: Int) -> Bool {
  @largest <= heap and @most_counters <= counters and (@most_heaps else 0) * heap <= counters
}

// Tries every heap with its most counters, except those that would cut a list short.
pub fn Asked.can_be_held(self) -> Bool {
  least = if @most_heaps is none { 1 } else { @heap_in_force() }
  for heap in least..=132 {
    if @fits(heap, plain.most_counters[heap - 1]) { return true }
  }

  false
}
