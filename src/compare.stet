// Says why one position isn't like another, by a finished table.
import ./check { Finished }
import ./collection { Collection }

// Beside the companion, just one of the two positions is a loss.
pub data Separation {
  first: Collection,
  second: Collection,
  companion: Collection,
  first_loses: Bool,
}

pub type Comparison =
  | same_class
  | separated(Separation)
  | examples_separated(Separation)  // since no companion of the two themselves is within the limits

pub fn compare(finished: Finished, first: Collection, second: Collection) -> Comparison {
  table = finished.table
  (a, b) = (table.class_of(first), table.class_of(second))
  if a == b { return :same_class }
  if separate(finished, first, second) is some(found) { return :separated(found) }
  found = separate(finished, table.classes[a].example, table.classes[b].example)
    else panic("a finished table lists a companion for any two examples")
  :examples_separated(found)
}

// Finds the smallest companion that keeps both within the limits. It's always an example, since
// each of those is the smallest of its class, and the classes are in their order. The table's own
// short list of companions wouldn't do, as it may leave that one out.
fn separate(finished: Finished, first: Collection, second: Collection) -> Separation? {
  table = finished.table
  (a, b) = (table.class_of(first), table.class_of(second))
  room = finished.limits.counters - max(first.counters(), second.counters())
  for class, each in table.classes {
    first_loses = table.loses_beside(a, class)
    if first_loses != table.loses_beside(b, class) and each.example.counters() <= room {
      return Separation { first, second, companion: each.example, first_loses }
    }
  }

  none
}
