// Decides whether a table is finished. Nothing here depends on how the table was found.
import ./bit_array { BitArray }
import ./collection { Collection }
import ./quotient { Steps, Table }
import ./ranking { Limits, Row }
import ./solver { Outcomes }

// Only `certify` can make one of these, and the report prints no other table.
pub type Finished {
  pub readonly table: Table,
  pub readonly limits: Limits,
  pub readonly positions: Size,
}

pub type Flaw =
  | wrong_outcome(position: Collection, is_loss: Bool)  // with what direct solving says
  | inconsistent
  | wrong_example
  | untested_companion
  | not_separated

pub fn certify(take table: Table, outcomes: Outcomes) -> Finished {
  limits = outcomes.ranking.limits
  compare(table.steps(), outcomes)
  if not obeys_laws(table.products) { fail Flaw.inconsistent }
  for class, each in table.classes {
    if table.class_of(each.example) != class { fail Flaw.wrong_example }
  }

  if not companions_are_tested(table, outcomes) { fail Flaw.untested_companion }
  if not separates_all(table) { fail Flaw.not_separated }
  Finished { table, limits, positions: outcomes.ranking.size }
}

// Fails unless the steps agree with direct solving on every position within the limits.
pub fn compare(steps: Steps, outcomes: Outcomes) {
  if first_disagreement(steps, outcomes.ranking.limits, outcomes.losses) is some(position) {
    fail Flaw.wrong_outcome(position, outcomes.is_loss(position))
  }
}

// Compares 64 positions at a time.
fn first_disagreement(steps: Steps, limits: Limits, losses: BitArray) -> Collection? {
  expected = List.filled_by(steps.is_loss.size, class => predicted_row(steps, class, limits))

  // classes[size] is the class of the row's heaps of that size and larger.
  var row = Row.first(limits), classes = List.filled(limits.heap + 1, Size(0))
  loop {
    for ones in 0..row.size() by 64 {
      differences = expected[classes[1]].word_at(ones) ^ losses.word_at(row.start + ones)
      within_row = differences & bit_array.low_mask(min(row.size() - ones, 64))
      if within_row != 0 { return row.collection(ones + within_row.trailing_zeros()) }
    }

    heap = try row.advance()
    class = steps.with_heap[classes[heap]][heap - 1]
    classes[..heap + 1].fill(class)
  }
}

// Returns the losses for a class beside no heaps of 1, beside one, beside two and so on.
fn predicted_row(steps: Steps, start: Size, limits: Limits) -> BitArray {
  var losses = BitArray.zeros(limits.counters + 1), class = start
  for ones in 0..losses.size {
    if steps.is_loss[class] { losses.set_run(ones, 1, 1) }
    class = steps.with_heap[class][0]
  }

  losses
}

// The first class changes nothing, and neither the order nor the grouping of a product matters.
fn obeys_laws(products: [List<Size>]) -> Bool {
  for a, row in products {
    if row[0] != a { return false }
    for b, ab in row {
      if products[b][a] != ab { return false }
      for c, bc in products[b] {
        if products[ab][c] != row[bc] { return false }
      }
    }
  }

  true
}

// Each example fits within the limits beside each companion, and was solved as the table says.
fn companions_are_tested(table: Table, outcomes: Outcomes) -> Bool {
  for companion in table.companions {
    for class, each in table.classes {
      position = each.example.plus(table.classes[companion].example)
      if not outcomes.ranking.limits.contains(position) { return false }
      if outcomes.is_loss(position) != table.loses_beside(class, companion) { return false }
    }
  }

  true
}

fn separates_all(table: Table) -> Bool {
  for a in 0..table.classes.size {
    for b in 0..a {
      if table.separator(a, b) is none { return false }
    }
  }

  true
}
