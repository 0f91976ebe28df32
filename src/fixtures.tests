// Shorthand for building the program's values in tests.
import ./collection { Collection, Heap }
import ./plain { Game }
import ./limits { Counters, Limits }
import ./rules { Rules }
import ./solver
import ./outcomes { Outcomes }

pub fn collection_of(heaps: [Int]) -> Collection { Collection.of(heaps.map(heap => Heap(heap))) }

pub fn solved(code: Str, heap: Heap, counters: Counters) -> Outcomes {
  solver.solve(Rules.from_code(code) else panic("not a code"), Limits { heap, counters })
}

pub fn heaps_of(collection: Collection) -> List<Int> { collection.heaps.map(heap => Int(heap)) }

pub fn rules_of(game: Game) -> Rules {
  Rules { ..(Rules.from_code(game.code()) else panic("not a code")), unequal: game.unequal }
}

pub fn solved_game(game: Game, heap: Heap, counters: Counters) -> Outcomes {
  solver.solve(rules_of(game), Limits { heap, counters })
}
