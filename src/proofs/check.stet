// Why Light's test is enough, and what a reader can rely on once a table is finished.
part of check

proof fn product_associates(table: Table, x: Int, y: Int) {
  require associates_around(table, x), associates_around(table, y)
  claim associates_around(table, table.products[x][y])
}

// Each cell of the grid of companions is the real outcome of a position within the limits.
pub proof fn companions_are_true(finished: Finished, class: Size, companion: Size) {
  spec table = finished.table

  require class < table.classes.size, table.companions.has(companion)

  claim finished.limits.admits(beside(table, class, companion))
  claim play.loses(finished.game, beside(table, class, companion))
    == table.loses_beside(class, companion)

  quotient.classes_multiply(
    table,
    table.classes[class].example.heaps,
    table.classes[companion].example.heaps,
  )
}

// No class is there for nothing: in the real game, a listed companion tells any two apart.
pub proof fn classes_really_differ(finished: Finished, a: Size, b: Size) {
  spec table = finished.table

  require a < table.classes.size, b < table.classes.size, a != b

  claim any companion in table.companions {
    play.loses(finished.game, beside(table, a, companion))
      != play.loses(finished.game, beside(table, b, companion))
  }

  prove any companion in table.companions {
    table.loses_beside(a, companion) != table.loses_beside(b, companion)
  }

  prove every companion in table.companions {
    play.loses(finished.game, beside(table, a, companion)) == table.loses_beside(a, companion)
      and play.loses(finished.game, beside(table, b, companion)) == table.loses_beside(b, companion)
  } by {
    companions_are_true(finished, a, companion)
    companions_are_true(finished, b, companion)
  }
}

// A reader may work out two parts of a position separately, and combine them either way round.
pub proof fn order_of_parts_is_ignored(finished: Finished, left: [Size], right: [Size]) {
  spec table = finished.table

  claim table.combined(left + right) == table.combined(right + left)
  claim table.combined(left + right) == table.products[table.combined(left)][table.combined(right)]

  quotient.parts_multiply(table, left, right)
}

// However a reader orders the heaps of a position, they get the same class.
pub proof fn order_of_heaps_is_ignored(finished: Finished, heaps: [Int], reordered: [Int]) {
  require is_permutation(heaps, reordered)
  claim finished.table.read_class(heaps) == finished.table.read_class(reordered)

  quotient.reordering_keeps_class(finished.table, heaps, reordered)
}
