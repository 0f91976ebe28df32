// A collection of heaps, in which order doesn't matter.

pub type Heap = Int where 1 <= it <= 65_535

// The largest heap comes first, so that equal collections have equal lists.
pub type Collection { pub readonly heaps: List<Heap> }

pub fn Collection.of(heaps: [Heap]) -> Collection {
  Collection { heaps: heaps.sorted_by(heap => -heap) }
}

pub fn Collection.empty() -> Collection { Collection { heaps: [] } }

pub fn Collection.counters(self) -> Int { @heaps.sum() }

pub fn Collection.plus(self, other: Collection) -> Collection {
  claim is_permutation(result.heaps, @heaps + other.heaps)

  Collection.of(@heaps + other.heaps)
}

pub fn Collection.with_heap(self, heap: Heap) -> Collection {
  var heaps = @heaps
  heaps.insert(heaps.partition_point(other => other > heap), heap)
  Collection { heaps }
}

pub fn Collection.without(self, heap: Heap) -> Collection {
  var heaps = @heaps
  _ = heaps.remove(heaps.find(heap) else panic("the collection has no such heap"))
  Collection { heaps }
}

pub Collection is Shown {
  fn text(self) -> Text {
    if @heaps.is_empty() { return "nothing" }
    @heaps.chunks_by(heap => heap).map(equal_heaps_text).join("+")
  }
}

fn equal_heaps_text(heaps: [Heap]) -> Text {
  if heaps.size > 3 { "{heaps[0]}(x{heaps.size})" } else { heaps.map(heap => "{heap}").join("+") }
}

expect Collection.of([1, 5]).plus(Collection.of([2, 5])).text() == "5+5+2+1"
expect Collection.empty().text() == "nothing"
expect Collection.of([2, 5, 5]).without(5) == Collection.of([5, 2])
expect Collection.of([5, 1]).with_heap(2) == Collection.of([5, 2, 1])
expect Collection.of([5, 5, 5, 5, 2, 2, 2, 1]).text() == "5(x4)+2+2+2+1"
expect Collection.of([1; 12]).text() == "1(x12)"
