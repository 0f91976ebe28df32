// Finds the table, by grouping collections that have the same signature.
//
// A collection's signature has a bit for its outcome beside each companion, and the companions are
// all collections of up to some number of counters. We start with none but the empty one, and allow
// a counter more each time that the draft fails its check.
import ./bit_array { BitArray }
import ./check { Finished, Flaw }
import ./collection { Collection }
import ./quotient { Class, Table }
import ./ranking { Limits, Ranking, Row }
import ./solver { Outcomes }

pub data Refined {
  finished: Finished,
  companions: Ranking,  // those that the signatures cover
}

pub data Rejected { classes: Size, flaw: Flaw }

// The limits are too small to try this collection beside every companion.
pub data OutOfRoom { collection: Collection, companion_counters: Size, last_draft: Rejected? }

pub fn refine(outcomes: Outcomes) -> Refined {
  var last_draft: Rejected? = none, counters = 0
  loop {
    companions = Ranking.new(Limits { ..outcomes.ranking.limits, counters })
      else panic("there are no more companions than positions")
    table = draft(outcomes, companions) catch Untestable { collection } {
      fail OutOfRoom { collection, companion_counters: counters, last_draft }
    }

    classes = table.classes.size
    finished = check.certify(table, outcomes) catch flaw {
      last_draft = Rejected { classes, flaw }
      counters += 1
      continue
    }

    return Refined { finished, companions }
  }
}

type Untestable { collection: Collection }

// Bit i is set if the collection is a loss beside the companion of rank i.
fn signature(outcomes: Outcomes, companions: Ranking, collection: Collection) -> BitArray {
  if collection.counters() + companions.limits.counters > outcomes.ranking.limits.counters {
    fail Untestable { collection }
  }

  shares = outcomes.ranking.shares(collection)
  var bits = BitArray.zeros(companions.size), row = Row.first(companions.limits)
  loop {
    rank = outcomes.ranking.rank_beside(row, shares)
    for ones in 0..row.size() by 64 {
      length = min(row.size() - ones, 64)
      bits.set_run(row.start + ones, length, outcomes.losses.word_at(rank + ones))
    }

    if row.advance() is none { return bits }
  }
}

type Grouping {
  classes: List<Class> = [],
  signatures: List<BitArray> = [],
  class_of: Map<Collection, Size> = Map(),  // every example, alone and with any one more heap
}

// Groups the collections, smallest first, so that each class's example is its smallest member.
// Only an example with one more heap can start a new class, so we look at no others.
fn draft(outcomes: Outcomes, companions: Ranking) -> Table {
  singles = List.filled_by(outcomes.ranking.limits.heap, i => Collection.of([i + 1]))
  var grouping = Grouping {}, waiting = Heap<Collection>()
  waiting.push(Collection.empty(), comes_before)
  while waiting.pop(comes_before) is some(next) {
    if grouping.class_of.has(next) { continue }
    class = grouping.deduce(next) else grouping.place(next, signature(outcomes, companions, next))
    grouping.class_of[next] = class
    if grouping.classes[class].example != next { continue }
    for single in singles { waiting.push(next.plus(single), comes_before) }
  }

  Table {
    classes: grouping.classes,
    of_heap: singles.map(single => grouping.known(single)),
    products: grouping.products(singles),
    companions: grouping.few_companions(companions),
  }
}

// Adding the same heaps to both sides never changes this order, which `deduce` relies on.
fn comes_before(a: Collection, b: Collection) -> Bool {
  (a.counters(), a.heaps[..]) < (b.counters(), b.heaps[..])
}

// If part of a collection is in an earlier class, we can swap that class's example in, and get a
// collection that we've seen. It saves a signature, and the counters that it would need.
fn Grouping.deduce(self, collection: Collection) -> Size? {
  for heap in collection.heaps {
    part = collection.without(heap)
    example = @classes[@known(part)].example
    if example != part { return @known(example.plus(Collection.of([heap]))) }
  }

  none
}

// Returns the class that has this signature, which is a new one if there's none yet.
fn Grouping.place(edit self, collection: Collection, take bits: BitArray) -> Size {
  if @signatures.find_where(other => other.equals(bits)) is some(class) { return class }

  // The first companion is the empty one.
  @classes.push(Class { example: collection, is_loss: bits.has(0) })
  @signatures.push(bits)
  @classes.size - 1
}

fn Grouping.known(self, collection: Collection) -> Size {
  @class_of.get(collection) else panic("an example with one more heap is grouped in its turn")
}

// Multiplies by a class by adding the heaps of its example, one at a time.
fn Grouping.products(self, singles: [Collection]) -> List<List<Size>> {
  with_heap = @classes.map(class => singles.map(single => @known(class.example.plus(single))))
  List.filled_by(@classes.size, a => @classes.map(b => {
    var product: Size = a
    for heap in b.example.heaps { product = with_heap[product][heap - 1] }
    product
  }))
}

// Picks a short list of examples that do the work of all the companions. Each has to tell apart two
// classes that the smaller ones before it don't.
fn Grouping.few_companions(self, companions: Ranking) -> List<Size> {
  var chosen = List<Size>(), groups = List.filled(@classes.size, 0), group_count = 0
  for companion, class in @classes {
    if not companions.limits.contains(class.example) { break }
    rank = companions.rank(class.example)
    var finer = Map<(Int, Bool), Int>()
    for i, edit group in groups {
      group = finer.get_or_insert((group, @signatures[i].has(rank)), finer.size)
    }

    if finer.size > group_count { chosen.push(companion) }
    group_count = finer.size
  }

  chosen
}
