// Says why one position isn't like another, by a finished table.
import ./check { Finished }
import ./collection { Collection }
import ./play
import ./quotient

// Beside the companion, just one of the two positions is a loss.
pub data Separation {
  first: Collection,
  second: Collection,
  companion: Collection,
  first_loses: Bool,
}

pub type Comparison =
  | same_class
  | separated(Separation)
  | examples_separated(Separation)  // since no companion of the two themselves is within the limits

// Both stay within the limits beside the companion, and have the outcomes that it says.
spec fn Separation.is_true(self, finished: Finished) -> Bool {
  (first, second) = (@first.heaps + @companion.heaps, @second.heaps + @companion.heaps)
  finished.limits.admits(first)
    and finished.limits.admits(second)
    and play.loses(finished.game, first) == @first_loses
    and play.loses(finished.game, second) == not @first_loses
}

pub fn compare(finished: Finished, first: Collection, second: Collection) -> Comparison {
  spec first_class = finished.table.read_class(first.heaps)
  spec second_class = finished.table.read_class(second.heaps)

  proved require finished.limits.admits(first.heaps), finished.limits.admits(second.heaps)

  claim (result is :same_class) == (first_class == second_class)
  claim if result is :separated(found) {
    found.first == first and found.second == second and found.is_true(finished)
  }

  claim if result is :examples_separated(found) {
    found.first == finished.table.classes[first_class].example
      and found.second == finished.table.classes[second_class].example
      and found.is_true(finished)
  }

  table = finished.table
  (a, b) = (table.class_of(first), table.class_of(second))
  if a == b { return :same_class }
  if separate(finished, first, second) is some(found) { return :separated(found) }

  // The two examples are within the limits themselves.
  proof example_fits(finished, a)
  proof example_fits(finished, b)
  found = separate(finished, table.classes[a].example, table.classes[b].example)
    else panic("a finished table lists a companion for any two examples")
  :examples_separated(found)
}

// Finds the smallest companion that keeps both within the limits. It's always an example, since
// each of those is the smallest of its class, and the classes are in their order. The table's own
// short list of companions wouldn't do, as it may leave that one out.
fn separate(finished: Finished, first: Collection, second: Collection) -> Separation? {
  proved require finished.limits.admits(first.heaps), finished.limits.admits(second.heaps)
  proved require finished.table.classes.size > 1
  claim if result is some(found) {
    found.first == first and found.second == second and found.is_true(finished)
  }

  table = finished.table
  (a, b) = (table.class_of(first), table.class_of(second))
  room = finished.limits.counters - max(first.counters(), second.counters())
  for class, each in table.classes {
    first_loses = table.loses_beside(a, class)
    if first_loses != table.loses_beside(b, class) and each.example.counters() <= room {
      proof outcome_beside(finished, first, class)
      proof outcome_beside(finished, second, class)
      return Separation { first, second, companion: each.example, first_loses }
    }
  }

  none
}

// With two classes there's a companion, and every example fits beside that.
proof fn example_fits(finished: Finished, class: Size) {
  require class < finished.table.classes.size, finished.table.classes.size > 1
  claim finished.limits.admits(finished.table.classes[class].example.heaps)

  check.companions_are_true(finished, class, finished.table.companions[0])
}

proof fn outcome_beside(finished: Finished, position: Collection, class: Size) {
  spec table = finished.table
  spec heaps = position.heaps

  require class < table.classes.size, table.classes.size > 1, finished.limits.admits(heaps)
  require heaps.sum() + table.classes[class].example.heaps.sum() <= finished.limits.counters

  spec whole = heaps + table.classes[class].example.heaps
  claim finished.limits.admits(whole)
  claim play.loses(finished.game, whole)
    == table.classes[table.products[table.read_class(heaps)][class]].is_loss

  example_fits(finished, class)
  quotient.classes_multiply(table, heaps, table.classes[class].example.heaps)
}

// "The same class" never hides a difference: no companion within the limits tells the two apart.
pub proof fn same_class_plays_alike(
  finished: Finished,
  a: Collection,
  b: Collection,
  companion: Collection,
) {
  spec with_a = a.heaps + companion.heaps
  spec with_b = b.heaps + companion.heaps

  require finished.table.read_class(a.heaps) == finished.table.read_class(b.heaps)
  require finished.limits.admits(with_a), finished.limits.admits(with_b)

  claim play.loses(finished.game, with_a) == play.loses(finished.game, with_b)

  quotient.classes_multiply(finished.table, a.heaps, companion.heaps)
  quotient.classes_multiply(finished.table, b.heaps, companion.heaps)
}
