import ./fixtures { Between, collection_of, solved_with }
import ./plain { Game, Player }
import ./limits { Limits }

fn expect_plain_groups(game: Game, heap: Int, size: Int, farthest: Int, small_kinds: Size) {
  solved = solved_with(game, Limits { heap, counters: size + farthest }, small_kinds)
  collections = plain.collections(heap, size)
  var signatures = Signatures.new(), player = Player { game }
  ids = collections.map(
    heaps => signatures.add(solved, outcomes.parts_of(solved.parts, collection_of(heaps).heaps))
  )
  for reach in 0..=farthest {
    companions = plain.collections(heap, reach)
    var firsts = Map<List<Bool>, Id>()

    // A draft needn't look up the same collections as the last one did.
    for i, heaps in collections {
      if (i + reach) % 4 == 0 { continue }
      first = firsts.get_or_insert(companions.map(beside => player.loses(heaps + beside)), ids[i])
      expect signatures.first_alike(solved, ids[i], reach) == first
    }
  }
}

test "collections are alike just when their plain signatures are" (
  game: Game,
  heap: Between<1, 7>,
  small_kinds: Between<0, 3>,
) {
  expect_plain_groups(game, heap, 7, 7, small_kinds)
}

test "signatures of many words and many blocks are compared in full" {
  expect_plain_groups(Game.of("4.361"), 5, 8, 16, each(0, 2, 4))
}
