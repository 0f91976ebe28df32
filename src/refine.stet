// Finds the table, by grouping collections that have the same signature.
//
// A collection's signature has a bit for its outcome beside each companion, and the companions are
// all collections of up to some number of counters. We start with none but the empty one, and allow
// a counter more each time that the draft fails its check.
import ./check { Finished, Flaw }
import ./collection { Collection }
import ./quotient { Class, Steps, Table }
import ./limits { Limits }
import ./outcomes { Outcomes, parts_of }
import ./signatures { Id, Signatures }

pub data Refined {
  finished: Finished,
  companions: Limits,  // those that the signatures cover
}

pub data Rejected { classes: Size, flaw: Flaw }

// The limits are too small to try this collection beside every companion.
pub data OutOfRoom { collection: Collection, companion_counters: Size, last_draft: Rejected? }

pub fn refine(outcomes: Outcomes) -> Refined {
  var last_draft: Rejected? = none, counters = 0
  var tested = Tested { signatures: Signatures.new() }
  loop {
    companions = Limits { ..outcomes.limits, counters }
    grouping = group(outcomes, companions, edit tested) catch Untestable { collection } {
      fail OutOfRoom { collection, companion_counters: counters, last_draft }
    }

    finished = grouping.finish(outcomes, companions, last_draft?.flaw) catch flaw {
      last_draft = Rejected { classes: grouping.classes.size, flaw }
      counters += 1
      continue
    }

    return Refined { finished, companions }
  }
}

type Untestable { collection: Collection }

// The collections whose signatures any draft has needed.
type Tested { signatures: Signatures, ids: Map<Collection, Id> = Map() }

type Grouping {
  classes: List<Class> = [],
  by_id: Map<Id, Size> = Map(),
  class_of: Map<Collection, Size> = Map(),  // every example, alone and with any one more heap
}

// Groups the collections, smallest first, so that each class's example is its smallest member.
// Only an example with one more heap can start a new class, so we look at no others.
fn group(outcomes: Outcomes, companions: Limits, edit tested: Tested) -> Grouping {
  limits = outcomes.limits
  var grouping = Grouping {}
  var by_counters = List.filled(limits.counters + limits.heap + 1, Set<Collection>())
  by_counters[0].add(Collection.empty())
  for counters in 0..by_counters.size {
    // Adding the same heaps to two collections never changes their order, which makes sure that a
    // simpler collection is grouped before the one that it stands for.
    batch = by_counters[counters].keys().sorted_by(collection => collection.heaps[..])
    for collection in batch {
      class = if grouping.simpler(collection) is some(simpler) {
        grouping.known(simpler)
      } else {
        grouping.place(outcomes, companions, collection, edit tested)
      }

      grouping.class_of[collection] = class
      if grouping.classes[class].example != collection { continue }
      for heap in 1..=limits.heap { by_counters[counters + heap].add(collection.with_heap(heap)) }
    }
  }

  grouping
}

// If part of a collection isn't its class's example, we can swap the example in. That saves a
// signature, and the counters that it would need.
fn Grouping.simpler(self, collection: Collection) -> Collection? {
  for i, heap in collection.heaps {
    if i > 0 and collection.heaps[i - 1] == heap { continue }
    part = collection.without(heap)
    example = @classes[@known(part)].example
    if example != part { return example.with_heap(heap) }
  }

  none
}

// Returns the class that has this signature, which is a new one if there's none yet.
fn Grouping.place(
  edit self,
  outcomes: Outcomes,
  companions: Limits,
  collection: Collection,
  edit tested: Tested,
) -> Size {
  if collection.counters() + companions.counters > outcomes.limits.counters {
    fail Untestable { collection }
  }

  if not tested.ids.has(collection) {
    tested.ids[collection] = tested.signatures.add(parts_of(outcomes.parts, collection.heaps))
  }

  id = tested.ids.get(collection) else panic("it was just added")
  class = @by_id.get_or_insert(
    tested.signatures.first_alike(outcomes, id, companions.counters),
    @classes.size,
  )
  if class == @classes.size {
    @classes.push(Class { example: collection, is_loss: outcomes.is_loss(collection) })
  }

  class
}

fn Grouping.known(self, collection: Collection) -> Size {
  @class_of.get(collection) else panic("an example with one more heap is grouped in its turn")
}

fn Grouping.finish(self, outcomes: Outcomes, companions: Limits, last_flaw: Flaw?) -> Finished {
  steps = Steps {
    is_loss: @classes.map(class => class.is_loss),
    with_heap: @classes.map(class => {
      List.filled_by(companions.heap, i => @known(class.example.with_heap(i + 1)))
    }),
  }

  // One more counter often changes nothing, and the last mistake may take a long search to find.
  if last_flaw is some(:wrong_outcome(position, is_loss)) and steps.loses(position) != is_loss {
    fail Flaw.wrong_outcome(position, is_loss)
  }

  // A whole table takes the square of the classes in memory, and a game with no finite table can
  // have tens of thousands. Nearly all drafts fail this test, which doesn't need one.
  check.compare(steps, outcomes)

  // To multiply by a class, add the heaps of its example.
  products = List.filled_by(@classes.size, a => @classes.map(b => {
    var product: Size = a
    for heap in b.example.heaps { product = steps.with_heap[product][heap - 1] }
    product
  }))

  table = Table {
    classes: @classes,
    of_heap: steps.with_heap[0],
    products,
    companions: @few_companions(outcomes, companions),
  }

  check.certify(table, outcomes)
}

// Picks a short list of examples that do the work of all the companions. Each has to tell apart two
// classes that the smaller ones before it don't.
fn Grouping.few_companions(self, outcomes: Outcomes, companions: Limits) -> List<Size> {
  var chosen = List<Size>(), groups = List.filled(@classes.size, 0), group_count = 0
  for companion, class in @classes {
    if group_count == @classes.size or not companions.contains(class.example) { break }
    var finer = Map<(Int, Bool), Int>()
    for i, edit group in groups {
      group = finer.get_or_insert(
        (group, outcomes.is_loss(@classes[i].example.plus(class.example))),
        finer.size,
      )
    }

    if finer.size > group_count { chosen.push(companion) }
    group_count = finer.size
  }

  chosen
}
