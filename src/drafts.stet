// Groups the collections by signature, which gives a draft of the table.
//
// We go through them smallest first, so that each class's example is its smallest member. A
// "remainder" is what's left of a collection without one of its heaps. If that isn't its class's
// example, we can swap the example in, which saves a signature and the counters that it would need.
// So we only test the "candidates", whose remainders are all examples.
import ./collection { Collection, Heap }
import ./outcomes { Outcomes, parts_of }
import ./signatures { Id, Signatures }

// The limits are too small to try this collection beside every companion.
pub data Untestable { collection: Collection }

// The candidates of all drafts so far, by their Ids. The empty collection's is 0.
pub type Candidates {
  largest_heap: Heap,
  signatures: Signatures,
  // Each has a remainder for each size of heap in it, largest first, from its start to the next
  // one's.
  remainders: List<Remainder> = [],
  starts: List<u32> = [0, 0],
  with_heap: List<Id>,  // by Id and heap, the candidate with that heap added, or 0 if there's none
}

// A collection is `rest` with this heap added.
type Remainder { heap: u16, rest: Id }

// By Id, what became of each candidate.
pub type Draft { pub readonly classes: Size, fates: List<Fate> }

// A candidate's class, and in the lowest bit whether it's that class's example. They're packed
// because every failed draft is kept, and each has a fate for every candidate.
type Fate { packed: u32 }

inline fn Fate.example_of(class: Size) -> Fate { Fate { packed: u32(2 * class + 1) } }

inline fn Fate.member_of(class: Size) -> Fate { Fate { packed: u32(2 * class) } }

inline fn Fate.class(self) -> Size { @packed >> 1 }

inline fn Fate.is_example(self) -> Bool { @packed & 1 == 1 }

// A candidate of another draft may not be tested in this one. It mustn't pass for an example, so
// it counts as a plain member of a class that no draft gets to.
const untested = Fate.member_of(0x7fff_ffff)

expect not untested.is_example()

pub spec fn Candidates.is_for(self, outcomes: Outcomes) -> Bool { @signatures.is_for(outcomes) }

pub fn Candidates.new(outcomes: Outcomes) -> Candidates {
  claim result.is_for(outcomes)

  var signatures = Signatures.new()
  _ = signatures.add(outcomes, parts_of(outcomes.parts, []))
  largest_heap = outcomes.limits.heap
  Candidates { largest_heap, signatures, with_heap: List.filled(largest_heap, Id(0)) }
}

fn Candidates.count(self) -> Size { @starts.size - 1 }

inline fn Candidates.remainders_of(self, id: Id) -> [Remainder] {
  @remainders[@starts[id]..@starts[id + 1]]
}

inline fn Candidates.plus(self, id: Id, heap: Int) -> Id {
  @with_heap[Int(id) * @largest_heap + heap - 1]
}

fn Candidates.collection(self, id: Id) -> Collection {
  var heaps = List<Heap>(), rest = id
  while @remainders_of(rest).first() is some(remainder) {
    heaps.push(remainder.heap)
    rest = remainder.rest
  }

  Collection.of(heaps)
}

// Returns the first remainder of a collection that isn't an example once this heap is added to it.
inline fn Candidates.odd_remainder(self, fates: [Fate], id: Id, heap: Int) -> Remainder? {
  for remainder in @remainders_of(id) {
    whole = @plus(remainder.rest, heap)
    if whole == 0 or not (fates.get(whole) else untested).is_example() { return remainder }
  }

  none
}

// Makes a candidate of an example and a heap that's at least as large as any of its own.
fn Candidates.add(edit self, outcomes: Outcomes, example: Id, heap: Heap) -> Id {
  proved require @is_for(outcomes)
  claim @is_for(outcomes)

  id = @signatures.add(
    outcomes,
    parts_of(outcomes.parts, @collection(example).with_heap(heap).heaps),
  )
  @remainders.push(Remainder { heap: u16(heap), rest: example })
  for at in @starts[example]..@starts[example + 1] {
    remainder = @remainders[at]
    if remainder.heap < heap {
      @remainders.push(Remainder { heap: remainder.heap, rest: @plus(remainder.rest, heap) })
    }
  }

  @starts.push(u32(@remainders.size))
  @with_heap.grow_by(@largest_heap, 0)
  for at in @starts[id]..@starts[id + 1] {
    remainder = @remainders[at]
    @with_heap[Int(remainder.rest) * @largest_heap + remainder.heap - 1] = id
  }

  id
}

// A class's example. The empty collection's largest heap is 0.
type Example { id: Id, largest_heap: u16 }

// Groups by the companions of up to `reach` counters, which has to rise with each call.
pub fn Candidates.group(edit self, outcomes: Outcomes, reach: Size) -> Draft {
  proved require @is_for(outcomes)
  claim @is_for(outcomes)

  if reach > outcomes.limits.counters { fail Untestable { collection: Collection.empty() } }
  _ = @signatures.first_alike(outcomes, 0, reach)
  var fates = List.filled(@count(), untested)
  fates[0] = Fate.example_of(0)

  // The example of each class, and the first class that has each number of counters.
  var examples: List<Example> = [Example { id: 0, largest_heap: 0 }], firsts: List<Size> = [0, 1]
  var counters = 0, most = 0
  while counters < most + @largest_heap {
    counters += 1
    for heap in 1..=min(@largest_heap, counters) {
      for class in firsts[counters - heap]..firsts[counters - heap + 1] {
        example = examples[class]
        if example.largest_heap > heap { break }
        if @odd_remainder(fates, example.id, heap) is not none { continue }
        if counters + reach > outcomes.limits.counters {
          fail Untestable { collection: @collection(example.id).with_heap(heap) }
        }

        var id = @plus(example.id, heap)
        if id == 0 {
          id = @add(outcomes, example.id, heap)
          fates.push(untested)
        }

        first = @signatures.first_alike(outcomes, id, reach)
        if first == id {
          fates[id] = Fate.example_of(examples.size)
          examples.push(Example { id, largest_heap: u16(heap) })
          most = counters
        } else {
          fates[id] = Fate.member_of(fates[first].class())
        }
      }
    }

    firsts.push(examples.size)
  }

  Draft { classes: examples.size, fates }
}

// Works out what adding a heap does to a class of a draft, as it's asked.
pub type Stepper {
  candidates: read Candidates,
  fates: [Fate],
  examples: List<Id>,  // by class
  known: List<u32>,    // by class and heap, one more than the resulting class, or 0
}

pub fn Candidates.stepper(self, draft: Draft) -> Stepper {
  var examples = List.filled(draft.classes, Id(0))
  for id, fate in draft.fates {
    if fate.is_example() { examples[fate.class()] = Id(id) }
  }

  Stepper {
    candidates: self,
    fates: draft.fates,
    examples,
    known: List.filled(draft.classes * @largest_heap, u32(0)),
  }
}

pub fn Stepper.classes(self) -> Size { @examples.size }

pub fn Stepper.example(self, class: Size) -> Collection { @candidates.collection(@examples[class]) }

pub inline fn Stepper.plus(edit self, class: Size, heap: Int) -> Size {
  at = class * @candidates.largest_heap + heap - 1
  if @known[at] == 0 { @known[at] = u32(@work_out(@examples[class], heap) + 1) }
  @known[at] - 1
}

fn Stepper.work_out(edit self, example: Id, heap: Int) -> Size {
  odd = @candidates.odd_remainder(@fates, example, heap)
    else return @fates[@candidates.plus(example, heap)].class()
  @plus(@plus(@fates[odd.rest].class(), heap), odd.heap)
}

pub fn Stepper.plus_all(edit self, start: Size, heaps: [Heap]) -> Size {
  var class = start
  for heap in heaps { class = @plus(class, heap) }
  class
}

pub fn Stepper.is_loss(self, outcomes: Outcomes, class: Size) -> Bool {
  @candidates.signatures.is_loss(outcomes, @examples[class])
}
