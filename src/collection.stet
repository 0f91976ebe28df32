// A collection of heaps, in which order doesn't matter.

pub type Heap = Int where 1 <= it <= 65_535

// The largest heap comes first, so that equal collections have equal lists.
pub type Collection { pub readonly heaps: List<Heap> }

pub fn Collection.of(heaps: [Heap]) -> Collection {
  Collection { heaps: heaps.sorted_by(heap => -heap) }
}

pub fn Collection.empty() -> Collection { Collection { heaps: [] } }

pub fn Collection.counters(self) -> Int { @heaps.sum() }

pub fn Collection.plus(self, other: Collection) -> Collection {
  Collection.of(@heaps + other.heaps)
}

pub Collection is Shown {
  fn text(self) -> Text {
    if @heaps.is_empty() { "nothing" } else { @heaps.map(heap => "{heap}").join("+") }
  }
}

expect Collection.of([1, 5]).plus(Collection.of([2, 5])).text() == "5+5+2+1"
expect Collection.empty().text() == "nothing"
