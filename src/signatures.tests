import ./solver
import ./fixtures { collection_of, rules_of }
import ./plain { Game, Player }
import ./limits { Limits }
import ./simplify { Simplified }

fn expect_plain_groups(game: Game, heap: Int, size: Int, farthest: Int, small_kinds: Size) {
  simplified = Simplified.new(rules_of(game), heap)
  limits = Limits { heap, counters: size + farthest }
  solved = solver.solve_with(simplified, limits, min(small_kinds, simplified.ranked().size))
  collections = plain.collections(heap, size)
  var signatures = Signatures.new(), player = Player { game }
  ids = collections.map(
    heaps => signatures.add(solved, outcomes.parts_of(solved.parts, collection_of(heaps).heaps))
  )
  for reach in 0..=farthest {
    companions = plain.collections(heap, reach)
    var firsts = Map<List<Bool>, Id>()

    // A draft needn't look up the same collections as the last one did.
    for i, heaps in collections {
      if (i + reach) % 4 == 0 { continue }
      first = firsts.get_or_insert(companions.map(beside => player.loses(heaps + beside)), ids[i])
      expect signatures.first_alike(solved, ids[i], reach) == first
    }
  }
}

type SmallHeap = Int where 1 <= it <= 7
type FewKinds = Int where 0 <= it <= 3

test "collections are alike just when their plain signatures are" (
  game: Game,
  heap: SmallHeap,
  small_kinds: FewKinds,
) {
  expect_plain_groups(game, heap, 7, 7, small_kinds)
}

test "signatures of many words and many blocks are compared in full" {
  expect_plain_groups(Game.of("4.361"), 5, 8, 16, each(0, 2, 4))
}
