import sim
import tasks
import ./fixtures { collection_of, solved }
import ./quotient { Class }

fn class(heaps: [Int], is_loss: Bool) -> Class { Class { example: collection_of(heaps), is_loss } }

// The published table of Nim with heaps of up to 2, in which a² = 1 and b³ = b. Its classes are 1,
// a, b, ab, b² and ab².
fn nim_table() -> Table {
  Table {
    classes: [
      class([], false),
      class([1], true),
      class([2], false),
      class([2, 1], false),
      class([2, 2], true),
      class([2, 2, 1], false),
    ],
    of_heap: [1, 2],
    products: [
      [0, 1, 2, 3, 4, 5],
      [1, 0, 3, 2, 5, 4],
      [2, 3, 4, 5, 2, 3],
      [3, 2, 5, 4, 3, 2],
      [4, 5, 2, 3, 4, 5],
      [5, 4, 3, 2, 5, 4],
    ],
    companions: [0, 1, 2, 4],
  }
}

fn nim(counters: Int) -> Outcomes { solved("0.3...", 2, counters) }

test "a right table is finished, with the limits that it was tested to" {
  finished = certify(nim_table(), nim(each(9, 150)))
  expect finished.table == nim_table()
  expect finished.limits.heap == 2 and finished.limits.counters is 9 | 150
}

test "a table with any one product changed is refused" {
  outcomes = nim(12)
  for a in 0..6 {
    for b in 0..6 {
      for step in 1..6 {
        var products = nim_table().products
        products[a][b] = (products[a][b] + step) % 6
        expect certify(Table { ..nim_table(), products }, outcomes) fails _
      }
    }
  }
}

test "a table for another game is refused, with a position that it gets wrong" {
  expect certify(nim_table(), solved("0.3", 2, 12)) fails Flaw.wrong_outcome(
    Collection.of([2, 1]),
    true,
  )
}

// No position needs ab² times ab, when it is worked out a heap at a time.
test "a table that gets every position right may still be inconsistent" {
  var products = nim_table().products
  products[5][3] = 3
  products[3][5] = 3
  expect certify(Table { ..nim_table(), products }, nim(12)) fails :inconsistent
}

test "an example has to be in its own class" {
  var classes = nim_table().classes
  classes[2] = class([2, 2], false)
  expect certify(Table { ..nim_table(), classes }, nim(12)) fails :wrong_example
}

test "a companion doesn't count if it takes an example beyond the limits" {
  expect certify(nim_table(), nim(8)) fails :untested_companion
}

test "every two classes need a companion" {
  expect certify(Table { ..nim_table(), companions: [0, 1] }, nim(12)) fails :not_separated
}

test "a table isn't finished if it only agrees with a faulty solver" {
  sim.allow_panics(1)
  faulty = Outcomes { ..nim(12), game: solved("0.3", 2, 12).game }
  expect tasks.isolated(() => certify(nim_table(), faulty)) fails tasks.StopReport { .. }
}

test "a companion's outcomes are compared with the solved ones" {
  expect companions_are_tested(nim_table(), nim(12))
  expect not companions_are_tested(nim_table(), solved("0.3", 2, 12))
}
