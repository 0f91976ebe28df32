// Decides whether a table is finished. Nothing here depends on how the table was found.
part proofs/check

import ./audit
import ./collection { Collection }
import ./quotient { Table, is_consistent }
import ./limits { Limits }
import ./outcomes { Outcomes }
import ./play
import ./rules { Rules }
import ./walk

// Only `certify` can make one of these, and the report prints no other table.
pub type Finished {
  pub readonly table: Table,
  pub readonly game: Rules,
  pub readonly limits: Limits,
}
  claim is_consistent(@table)
  claim is_separated(@table)
  claim audit.is_right(@table, @game, @limits)
  claim has_true_examples(@table)
  claim companions_fit(@table, @limits)

spec fn is_separated(table: Table) -> Bool {
  every a in 0..table.classes.size {
    every b in 0..a {
      any companion in table.companions {
        table.classes[table.products[a][companion]].is_loss
          != table.classes[table.products[b][companion]].is_loss
      }
    }
  }
}

spec fn has_true_examples(table: Table) -> Bool {
  every class, each in table.classes { table.read_class(each.example.heaps) == class }
}

// The position that a cell of the printed grid of companions is about.
spec fn beside(table: Table, class: Size, companion: Size) -> [Int] {
  require class < table.classes.size, companion < table.classes.size

  table.classes[class].example.heaps + table.classes[companion].example.heaps
}

spec fn companions_fit(table: Table, limits: Limits) -> Bool {
  every companion in table.companions {
    every class in 0..table.classes.size { limits.admits(beside(table, class, companion)) }
  }
}

pub type Flaw =
  | wrong_outcome(position: Collection, is_loss: Bool)  // with what direct solving says
  | inconsistent
  | wrong_example
  | untested_companion
  | not_separated

pub fn certify(take table: Table, outcomes: Outcomes) -> Finished {
  claim if succeeds {
    result.table == old table and result.game == outcomes.game and result.limits == outcomes.limits
  }

  claim if succeeds { companions_are_tested(result.table, outcomes) }
  claim if succeeds { first_mistake(result.table, outcomes) is none }

  (game, limits) = (outcomes.game, outcomes.limits)
  if first_mistake(table, outcomes) is some(position) { fail wrong_about(position, outcomes) }
  if not obeys_laws(table) { fail Flaw.inconsistent }
  for class, each in table.classes {
    if table.class_of(each.example) != class { fail Flaw.wrong_example }
  }

  if not companions_are_tested(table, outcomes) { fail Flaw.untested_companion }
  if not separates_all(table) { fail Flaw.not_separated }

  // The table agrees with the solver's bits, so only a bug can make it break the rules.
  if not audit.follows_rules(table, game, limits) {
    panic("the table agrees with the solver, but not with the rules")
  }

  Finished { table, game, limits }
}

// Compares the table with direct solving, on every position within the limits.
fn first_mistake(table: Table, outcomes: Outcomes) -> Collection? {
  is_loss = table.classes.map(class => class.is_loss)
  walk.first_disagreement(
    outcomes,
    is_loss,
    (class, heap) => table.times(class, table.of_heap[heap - 1]),
  )
}

pub fn wrong_about(position: Collection, outcomes: Outcomes) -> Flaw {
  :wrong_outcome(position, outcomes.is_loss(position))
}

// Trying every three classes would take minutes for a large table. But if grouping doesn't matter
// around each of two classes, it doesn't around their product, which is Light's test. That leaves
// only the classes that aren't a product of earlier ones, and those are single heaps.
fn obeys_laws(table: Table) -> Bool {
  claim result == is_consistent(table)

  products = table.products
  var is_product = List.filled(products.size, false)
  for b, row in products {
    invariant every class in 0..products.size {
      if class < b or is_product[class] { associates_around(table, class) }
    }

    if row[0] != b { return false }
    if not is_product[b] and not regroups_around(table, b) { return false }
    for a, ab in row[..b + 1] {
      if products[a][b] != ab { return false }
      proof product_associates(table, b, a)
      is_product[ab] = true
    }
  }

  true
}

fn regroups_around(table: Table, b: Size) -> Bool {
  require b < table.classes.size
  claim result == associates_around(table, b)

  products = table.products
  for row in products {
    for c, bc in products[b] {
      if products[row[b]][c] != row[bc] { return false }
    }
  }

  true
}

// Grouping doesn't matter in any product of three classes that has this one in the middle.
spec fn associates_around(table: Table, b: Int) -> Bool {
  products = table.products
  0 <= b < products.size and every a in 0..products.size {
    every c in 0..products.size { products[products[a][b]][c] == products[a][products[b][c]] }
  }
}

// Each example fits within the limits beside each companion, and was solved as the table says.
fn companions_are_tested(table: Table, outcomes: Outcomes) -> Bool {
  claim if result { companions_fit(table, outcomes.limits) }
  claim if result {
    every companion in table.companions {
      every class, each in table.classes {
        if outcomes.is_loss(each.example.plus(table.classes[companion].example)) returns is_loss {
          is_loss == table.loses_beside(class, companion)
        }
      }
    }
  }

  for companion in table.companions {
    for class, each in table.classes {
      position = each.example.plus(table.classes[companion].example)
      if not outcomes.limits.contains(position) { return false }
      if outcomes.is_loss(position) != table.loses_beside(class, companion) { return false }
    }
  }

  true
}

fn separates_all(table: Table) -> Bool {
  claim result == is_separated(table)

  for a in 0..table.classes.size {
    for b in 0..a {
      if table.separator(a, b) is none { return false }
    }
  }

  true
}
