import ./fixtures { collection_of, ranking_of }
import ./plain

test "ranks and rows both follow the plain list of collections" {
  ranking = ranking_of(each(1, 2, 3, 7, 15), each(0, 1, 2, 13))
  expected = plain.collections(ranking.limits.heap, ranking.limits.counters).map(collection_of)
  expect ranking.size == expected.size
  for rank, position in expected { expect ranking.rank(position) == rank }

  var row = Row.first(ranking.limits), walked = List<Collection>()
  loop {
    expect row.start == walked.size
    for ones in 0..row.size() { walked.push(row.collection(ones)) }
    if row.advance() is none { break }
  }

  expect walked == expected
}

test "a row of a smaller ranking is found beside a collection" {
  ranking = ranking_of(5, 16)
  beside = Collection.of([4, 2, 1])
  var row = Row.first(Limits { heap: 5, counters: 9 })
  loop {
    expect ranking.rank_beside(row, ranking.shares(beside))
      == ranking.rank(row.collection(0).plus(beside))
    if row.advance() is none { break }
  }
}

test "100 counters have the known number of partitions" {
  expect ranking_of(100, 100).size - ranking_of(100, 99).size == 190_569_292
}

test "limits that hold too many positions are refused" {
  expect Ranking.new(Limits { heap: 65_535, counters: 65_535 }) is none
  expect Ranking.new(Limits { heap: 2, counters: 65_535 }) is not none
}

test "every move from every row gets the rank of the collection that it leads to" {
  ranking = ranking_of(each(2, 5, 12), 12)
  anything = rules.Rules.from_code("4.7...") else panic("not a code")
  var row = Row.first(ranking.limits), ranks = MoveRanks.new(ranking)
  while row.advance() is some(gained) {
    ranks.follow(ranking, row, gained)
    position = row.collection(0)
    for heap in position.heaps {
      for move in anything.moves(heap) {
        left = collection_of([move.larger, move.smaller].filter(size => size > 0))
        expect ranks.after(ranks.bands(heap, move))
          == ranking.rank(position.without(heap).plus(left))
      }
    }
  }
}
