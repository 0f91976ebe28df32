// Why the tables of ranks keep their laws. They're first tied to plain recursive definitions.
part of ranks

spec fn weight_of(weights: [Int], kind: Int) -> Int {
  claim result >= 1

  if 0 <= kind < weights.size { max(weights[kind], 1) } else { 1 }
}

// Counts the collections of a grade that use only the first few kinds.
spec fn ways(weights: [Int], grade: Int, kinds: Int) -> Int {
  decreases (max(kinds, 0), max(grade + 1, 0))
  claim result >= 0

  if grade < 0 { return 0 }
  if kinds <= 0 { return Int(grade == 0) }
  ways(weights, grade, kinds - 1) + ways(weights, grade - weight_of(weights, kinds - 1), kinds)
}

spec fn first_rank(weights: [Int], grade: Int) -> Int {
  claim result >= 0

  if grade <= 0 {
    0
  } else {
    first_rank(weights, grade - 1) + ways(weights, grade - 1, weights.size)
  }
}

// Where one of those collections goes in its new grade, when a heap is added to it.
spec fn place_with(weights: [Int], kind: Int, kinds: Int, grade: Int, place: Int) -> Int {
  decreases (max(kinds - kind, 0), max(grade + 1, 0))

  target = grade + weight_of(weights, kind)
  if kinds <= kind + 1 or grade < 0 { return ways(weights, target, kind) + place }
  without_last = ways(weights, grade, kinds - 1)
  if place < without_last { return place_with(weights, kind, kinds - 1, grade, place) }
  lower = grade - weight_of(weights, kinds - 1)
  ways(weights, target, kinds - 1) + place_with(weights, kind, kinds, lower, place - without_last)
}

spec fn grade_of(weights: [Int], highest: Int, rank: Int) -> Int {
  claim if 0 <= rank < first_rank(weights, highest + 1) {
    0 <= result <= highest and first_rank(weights, result) <= rank < first_rank(weights, result + 1)
  }

  if highest <= 0 or first_rank(weights, highest) <= rank {
    highest
  } else {
    grade_of(weights, highest - 1, rank)
  }
}

spec fn rank_with(weights: [Int], kind: Int, highest: Int, rank: Int) -> Int {
  opaque

  grade = grade_of(weights, highest, rank)
  first_rank(weights, grade + weight_of(weights, kind))
    + place_with(weights, kind, weights.size, grade, rank - first_rank(weights, grade))
}

proof fn ways_rise(weights: [Int], grade: Int, few: Int, more: Int) {
  require 0 <= few <= more
  decreases more
  claim ways(weights, grade, few) <= ways(weights, grade, more)

  if few < more { ways_rise(weights, grade, few, more - 1) }
}

proof fn rank_with_in_grade(weights: [Int], kind: Int, highest: Int, grade: Int, place: Int) {
  require 0 <= grade <= highest, 0 <= place < ways(weights, grade, weights.size)
  claim rank_with(weights, kind, highest, first_rank(weights, grade) + place)
    == first_rank(weights, grade + weight_of(weights, kind))
      + place_with(weights, kind, weights.size, grade, place)
}

// Larger kinds that a collection doesn't use make no difference.
proof fn unused_kinds(weights: [Int], kind: Int, few: Int, more: Int, grade: Int, place: Int) {
  require 0 <= kind < few <= more, 0 <= place < ways(weights, grade, few)
  decreases more
  claim place_with(weights, kind, more, grade, place)
    == place_with(weights, kind, few, grade, place)

  if few < more {
    unused_kinds(weights, kind, few, more - 1, grade, place)
    ways_rise(weights, grade, few, more - 1)
  }
}

proof fn place_fits(weights: [Int], kind: Int, kinds: Int, grade: Int, place: Int) {
  require 0 <= kind < kinds, 0 <= place < ways(weights, grade, kinds)
  decreases (kinds, grade)
  claim 0
    <= place_with(weights, kind, kinds, grade, place)
    < ways(weights, grade + weight_of(weights, kind), kinds)

  if kinds == kind + 1 { return }
  without_last = ways(weights, grade, kinds - 1)
  if place < without_last {
    place_fits(weights, kind, kinds - 1, grade, place)
  } else {
    place_fits(weights, kind, kinds, grade - weight_of(weights, kinds - 1), place - without_last)
  }
}

proof fn places_commute(weights: [Int], a: Int, b: Int, kinds: Int, grade: Int, place: Int) {
  require 0 <= a < b < kinds, 0 <= place < ways(weights, grade, kinds)
  decreases (kinds, grade)

  spec with_a = place_with(weights, a, kinds, grade, place)
  spec with_b = place_with(weights, b, kinds, grade, place)
  claim place_with(weights, b, kinds, grade + weight_of(weights, a), with_a)
    == place_with(weights, a, kinds, grade + weight_of(weights, b), with_b)

  if kinds == b + 1 { return }
  without_last = ways(weights, grade, kinds - 1)
  if place < without_last {
    places_commute(weights, a, b, kinds - 1, grade, place)
    place_fits(weights, a, kinds - 1, grade, place)
  } else {
    lower = grade - weight_of(weights, kinds - 1)
    places_commute(weights, a, b, kinds, lower, place - without_last)
  }
}

proof fn places_keep_order(weights: [Int], kind: Int, kinds: Int, grade: Int, low: Int, high: Int) {
  require 0 <= kind < kinds, 0 <= low < high < ways(weights, grade, kinds)
  decreases (kinds, grade)
  claim place_with(weights, kind, kinds, grade, low) < place_with(weights, kind, kinds, grade, high)

  if kinds == kind + 1 { return }
  (without_last, lower) = (ways(weights, grade, kinds - 1), grade - weight_of(weights, kinds - 1))
  if high < without_last {
    places_keep_order(weights, kind, kinds - 1, grade, low, high)
  } else if low >= without_last {
    places_keep_order(weights, kind, kinds, lower, low - without_last, high - without_last)
  } else {
    place_fits(weights, kind, kinds - 1, grade, low)
  }
}

// The two ways in which `ranks_with` works out a rank.
proof fn new_heap_is_largest(weights: [Int], kind: Int, highest: Int, grade: Int, place: Int) {
  require 0 <= kind < weights.size,
    0 <= grade <= highest,
    0 <= place < ways(weights, grade, kind + 1)

  spec target = grade + weight_of(weights, kind)
  claim rank_with(weights, kind, highest, first_rank(weights, grade) + place)
    == first_rank(weights, target) + ways(weights, target, kind) + place

  ways_rise(weights, grade, kind + 1, weights.size)
  unused_kinds(weights, kind, kind + 1, weights.size, grade, place)
}

proof fn other_heap_is_largest(
  weights: [Int],
  kind: Int,
  highest: Int,
  grade: Int,
  largest: Int,
  place: Int,
) {
  spec lower = grade - weight_of(weights, largest)

  require 0 <= kind < largest < weights.size,
    0 <= grade <= highest,
    0 <= place < ways(weights, lower, largest + 1)

  spec target = grade + weight_of(weights, kind)
  claim first_rank(weights, lower) + place < first_rank(weights, grade)
  claim rank_with(
    weights,
    kind,
    highest,
    first_rank(weights, grade) + ways(weights, grade, largest) + place,
  )
    == rank_with(weights, kind, highest, first_rank(weights, lower) + place)
      + first_rank(weights, target)
      + ways(weights, target, largest)
      - first_rank(weights, target - weight_of(weights, largest))

  whole = ways(weights, grade, largest) + place
  rank_with_in_grade(weights, kind, highest, grade, whole)
  rank_with_in_grade(weights, kind, highest, lower, place)
  unused_kinds(weights, kind, largest + 1, weights.size, grade, whole)
  unused_kinds(weights, kind, largest + 1, weights.size, lower, place)
}

// The kinds from here on are too heavy for the grade.
proof fn heavy_kinds(weights: [Int], grade: Int, few: Int, more: Int) {
  require 0 <= few <= more, every kind in few..more { weight_of(weights, kind) > grade }
  decreases more
  claim ways(weights, grade, more) == ways(weights, grade, few)

  if few < more { heavy_kinds(weights, grade, few, more - 1) }
}

spec fn is_sorted(weights: [Int]) -> Bool {
  every j in 0..weights.size {
    weights[j] >= 1 and every i in 0..j { weights[i] <= weights[j] }
  }
}

// `counts` has a row of `width` for each grade, and this many of its cells are filled in.
spec fn has_counts(weights: [Int], counts: [Int], filled: Int) -> Bool {
  width = weights.size + 1
  every at in 0..counts.size {
    counts[at] == if at < filled or at == 0 { ways(weights, at / width, at % width) } else { 0 }
  }
}

spec fn is_done(weights: [Int], kind: Int, highest: Int, ranks: [u32], count: Int) -> Bool {
  count <= ranks.size
    and every rank in 0..count { ranks[rank] == rank_with(weights, kind, highest, rank) }
}

proof fn rank_fits(weights: [Int], kind: Int, highest: Int, most: Int, rank: Int) {
  require 0 <= kind < weights.size, most <= highest, 0 <= rank < first_rank(weights, most + 1)
  claim 0
    <= rank_with(weights, kind, highest, rank)
    < first_rank(weights, most + weight_of(weights, kind) + 1)

  grade = grade_of(weights, most, rank)
  place = rank - first_rank(weights, grade)
  place_fits(weights, kind, weights.size, grade, place)
}

proof fn ranks_keep_order(weights: [Int], kind: Int, highest: Int, low: Int, high: Int) {
  require 0 <= kind < weights.size, 0 <= low < high < first_rank(weights, highest + 1)
  claim rank_with(weights, kind, highest, low) < rank_with(weights, kind, highest, high)

  grade = grade_of(weights, highest, high)
  start = first_rank(weights, grade)
  if low < start {
    rank_fits(weights, kind, highest, grade - 1, low)
    place_fits(weights, kind, weights.size, grade, high - start)
  } else {
    places_keep_order(weights, kind, weights.size, grade, low - start, high - start)
  }
}

proof fn ranks_commute(
  weights: [Int],
  a: Int,
  b: Int,
  top_a: Int,
  top_b: Int,
  most: Int,
  rank: Int,
) {
  require 0 <= a < b < weights.size, 0 <= rank < first_rank(weights, most + 1)
  require most + weight_of(weights, b) <= top_a, most + weight_of(weights, a) <= top_b
  claim rank_with(weights, b, top_b, rank_with(weights, a, top_a, rank))
    == rank_with(weights, a, top_a, rank_with(weights, b, top_b, rank))

  (grade, kinds) = (grade_of(weights, most, rank), weights.size)
  place = rank - first_rank(weights, grade)
  rank_with_in_grade(weights, a, top_a, grade, place)
  rank_with_in_grade(weights, b, top_b, grade, place)
  place_fits(weights, a, kinds, grade, place)
  rank_with_in_grade(
    weights,
    b,
    top_b,
    grade + weight_of(weights, a),
    place_with(weights, a, kinds, grade, place),
  )
  rank_with_in_grade(
    weights,
    a,
    top_a,
    grade + weight_of(weights, b),
    place_with(weights, b, kinds, grade, place),
  )
  places_commute(weights, a, b, kinds, grade, place)
}

// A counter is worth `scale` grades, and no heap weighs more than its counters do.
spec fn is_scaled(weights: [Int], scale: Int, within: [Int]) -> Bool {
  scale >= 1
    and within.size > 0
    and every most in 0..within.size { within[most] == first_rank(weights, most * scale + 1) }
}

spec fn is_table(
  weights: [Int],
  scale: Int,
  counters: Int,
  kind: Int,
  heap: Int,
  table: [u32],
) -> Bool {
  0 <= kind < weights.size
    and heap >= 1
    and weight_of(weights, kind) <= heap * scale
    and table.size == first_rank(weights, (counters - heap) * scale + 1)
    and is_done(weights, kind, (counters - heap) * scale, table, table.size)
}

proof fn entry_fits(
  weights: [Int],
  scale: Int,
  within: [Int],
  kind: Int,
  heap: Int,
  table: [u32],
  room: Int,
  rank: Int,
) {
  require is_scaled(weights, scale, within),
    is_table(weights, scale, within.size - 1, kind, heap, table)
  require room < within.size, 0 <= rank < count_in(within, room - heap)
  claim rank < table.size and table[rank] < count_in(within, room)

  top = within.size - 1 - heap
  rank_fits(weights, kind, top * scale, (room - heap) * scale, rank)
}

proof fn table_adds_a_heap(
  weights: [Int],
  scale: Int,
  within: [Int],
  kind: Int,
  heap: Int,
  table: [u32],
) {
  require is_scaled(weights, scale, within),
    is_table(weights, scale, within.size - 1, kind, heap, table)
  claim adds_a_heap(within, heap, table)

  prove every j in 0..table.size {
    every i in 0..j { table[i] < table[j] }
  } by {
    ranks_keep_order(weights, kind, (within.size - 1 - heap) * scale, i, j)
  }

  prove every room in 0..within.size {
    every rank in 0..min(count_in(within, room - heap), table.size) { table[rank] < within[room] }
  } by {
    entry_fits(weights, scale, within, kind, heap, table, room, rank)
  }
}

spec fn are_tables(
  heaps: [Int],
  weights: [Int],
  scale: Int,
  within: [Int],
  tables: [List<u32>],
) -> Bool {
  is_scaled(weights, scale, within) and tables.size == heaps.size and every kind in 0..heaps.size {
    is_table(weights, scale, within.size - 1, kind, heaps[kind], tables[kind])
  }
}

proof fn entries_commute(
  heaps: [Int],
  weights: [Int],
  scale: Int,
  within: [Int],
  tables: [List<u32>],
  a: Int,
  b: Int,
  rank: Int,
) {
  require are_tables(heaps, weights, scale, within, tables), 0 <= a < b < heaps.size
  require 0 <= rank < count_in(within, within.size - 1 - (heaps[a] + heaps[b]))
  claim rank < tables[a].size
    and rank < tables[b].size
    and tables[a][rank] < tables[b].size
    and tables[b][rank] < tables[a].size
    and tables[b][tables[a][rank]] == tables[a][tables[b][rank]]

  (top_a, top_b) = (within.size - 1 - heaps[a], within.size - 1 - heaps[b])
  most = top_a - heaps[b]
  entry_fits(weights, scale, within, a, heaps[a], tables[a], top_b, rank)
  entry_fits(weights, scale, within, b, heaps[b], tables[b], top_a, rank)
  ranks_commute(weights, a, b, top_a * scale, top_b * scale, most * scale, rank)
}

proof fn tables_keep_laws(
  heaps: [Int],
  weights: [Int],
  scale: Int,
  within: [Int],
  tables: [List<u32>],
) {
  require are_tables(heaps, weights, scale, within, tables)
  claim is_ascending(within)
  claim every kind in 0..heaps.size { adds_a_heap(within, heaps[kind], tables[kind]) } by {
    table_adds_a_heap(weights, scale, within, kind, heaps[kind], tables[kind])
  }

  claim every b in 0..heaps.size {
    every a in 0..b { commute(within, heaps[a] + heaps[b], tables[a], tables[b]) }
  } by {
    prove every rank in 0..count_in(within, within.size - 1 - (heaps[a] + heaps[b])) {
      rank < tables[a].size
        and rank < tables[b].size
        and tables[a][rank] < tables[b].size
        and tables[b][rank] < tables[a].size
        and tables[b][tables[a][rank]] == tables[a][tables[b][rank]]
    } by {
      entries_commute(heaps, weights, scale, within, tables, a, b, rank)
    }
  }
}
