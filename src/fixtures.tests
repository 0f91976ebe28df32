// Shorthand for building the program's values in tests.
import sim
import ./collection { Collection, Heap }
import ./plain { Game }
import ./limits { Counters, Limits, allow_heap }
import ./rules { Rules }
import ./simplify { Simplified }
import ./solver
import ./outcomes { Outcomes }

// A test that draws a number gives its range, as in `heap: Between<1, 9>`.
pub type Between<low, high> = Int where low <= it <= high

pub fn collection_of(heaps: [Int]) -> Collection { Collection.of(heaps.map(heap => Heap(heap))) }

pub fn heaps_of(collection: Collection) -> List<Int> { collection.heaps.map(heap => Int(heap)) }

pub fn rules_of_code(code: Str) -> Rules { Rules.from_code(code) else panic("not a code") }

pub fn rules_of(game: Game) -> Rules {
  Rules { ..rules_of_code(game.code()), unequal: game.unequal }
}

pub fn solved(code: Str, heap: Heap, counters: Counters) -> Outcomes {
  solver.solve(rules_of_code(code), Limits { heap, counters })
}

pub fn solved_game(game: Game, heap: Heap, counters: Counters) -> Outcomes {
  solver.solve(rules_of(game), Limits { heap, counters })
}

// Counts this many kinds of heap as small, or all of them if there are fewer.
pub fn solved_with(game: Game, limits: Limits, small_kinds: Size) -> Outcomes {
  simplified = Simplified.new(rules_of(game), limits.heap)
  solver.solve_with(simplified, limits, min(small_kinds, simplified.ranked().size))
}

pub type RealHeap = Int where 12 <= it <= 40

// Gives a tame game 120 counters, and a wild one as many as leave 10 million positions to solve.
pub fn real_limits(game: Game, heap: Heap) -> Limits {
  var ways = List.filled(121, 1)
  for size in Simplified.new(rules_of(game), heap).ranked() { allow_heap(edit ways, size) }
  Limits { heap, counters: ways.partition_point(count => count <= 10_000_000) - 1 }
}

// It has all the counters that are allowed, or nearly. Its heaps may be small or of any size.
pub fn any_full_position(limits: Limits) -> List<Int> {
  var heaps = List<Int>(), room = limits.counters - Sim.below(3)
  largest = min(sim.one_of([4, 9, 65_535, 65_535]), limits.heap)
  while room > 0 {
    heap = 1 + Sim.below(min(largest, room))
    count = min(sim.one_of([1, 1, 1, 2, 9]), room / heap)
    heaps.grow_by(count, heap)
    room -= count * heap
  }

  heaps.sorted().reversed()
}
