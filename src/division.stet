// Weighs the ways to divide the basic heaps into small and large. More small kinds leave fewer
// blocks to find, but make each one longer. Every way gives the same outcomes.
import ./limits { allow_heap }
import ./simplify { Simplified }

// These are roughly in nanoseconds, and a move on a large heap costs 1.
const cost_per_large_rank = 20
const cost_per_small_rank = 70

pub data Division { cost: Int = 0, large_bytes: Int = 0 }

// Lists them by the number of small kinds, from none to all.
pub fn all_divisions(simplified: Simplified, counters: Size) -> List<Division> {
  ranked = simplified.ranked()
  var divisions = List.filled(ranked.size + 1, Division {}), ways = List.filled(counters + 1, 1)
  for kind, heap in reverse ranked {
    allow_heap(edit ways, heap)

    // A rank has a u32 for its block, and one for each kind of heap in it.
    edit division = divisions[kind]
    division = Division {
      cost: cost_per_large_rank * ways[counters],
      large_bytes: 4 * ways[counters],
    }

    for size in ranked[kind..] {
      having = ways.get(counters - size) else 0
      division.cost += having * simplified.options_of(size).size
      division.large_bytes += 4 * having
    }
  }

  ways.fill(1)
  for kind, heap in ranked {
    allow_heap(edit ways, heap)
    divisions[kind + 1].cost += cost_per_small_rank * ways[counters]
  }

  divisions
}
