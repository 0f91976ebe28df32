// A collection of heaps, in which order doesn't matter.

pub type Heap = Int where 1 <= it <= 65_535

// The largest heap comes first, so that equal collections have equal lists.
pub type Collection { pub readonly heaps: List<Heap> }

pub fn Collection.of(heaps: [Heap]) -> Collection {
  Collection { heaps: heaps.sorted_by(heap => -heap) }
}

pub fn Collection.empty() -> Collection { Collection { heaps: [] } }

pub fn Collection.counters(self) -> Int { @heaps.sum() }

pub fn Collection.plus(self, other: Collection) -> Collection {
  claim is_permutation(result.heaps, @heaps + other.heaps)

  Collection.of(@heaps + other.heaps)
}

pub fn Collection.with_heap(self, heap: Heap) -> Collection {
  var heaps = @heaps
  heaps.insert(heaps.partition_point(other => other > heap), heap)
  Collection { heaps }
}

pub fn Collection.without(self, heap: Heap) -> Collection {
  claim is_permutation(result.heaps + [heap], @heaps)

  var heaps = @heaps
  _ = heaps.remove(heaps.find(heap) else panic("the collection has no such heap"))
  Collection { heaps }
}

pub Collection is Shown {
  fn text(self) -> Text {
    if @heaps.is_empty() { return "nothing" }
    @heaps.chunks_by(heap => heap).map(equal_heaps_text).join("+")
  }
}

fn equal_heaps_text(heaps: [Heap]) -> Text {
  if heaps.size > 3 { "{heaps[0]}(x{heaps.size})" } else { heaps.map(heap => "{heap}").join("+") }
}

pub type Unreadable = malformed | heap_too_large | too_many_counters

// Reads "nothing", or heaps in any order, as in 2+5(x4)+1x3. The limits are tested before any heap
// is stored, since a short text can ask for billions.
pub fn Collection.parse(text: Str, largest: Heap, most_counters: Size) -> Collection {
  if text == "nothing" { return Collection.empty() }
  var groups = List<(Size, Size)>()
  for part in text.split('+') {
    groups.push(parse_equal_heaps(part) else fail Unreadable.malformed)
  }

  if groups.any(((heap, _)) => heap > largest) { fail Unreadable.heap_too_large }
  var heaps = List<Heap>(), room = most_counters
  for (heap, count) in groups {
    if count > room / heap { fail Unreadable.too_many_counters }
    room -= count * heap
    heaps.grow_by(count, heap)
  }

  Collection.of(heaps)
}

// Reads 5, 5(x4) or 5x4, and returns the heap and the count.
fn parse_equal_heaps(text: Str) -> (Size, Size)? {
  (heap, count) = match (text.cut_text("(x"), text.cut('x')) {
    ((heap, some(rest)), _) => (heap, try rest.strip_suffix(")"))
    (_, (heap, count)) => (heap, count else "1")
  }

  (try parse_positive(heap), try parse_positive(count))
}

// A number that's too long for a Size comes back as the largest one, which is above any limit.
fn parse_positive(digits: Str) -> Size? {
  number = try digits.bytes.parse_size_clamped()
  if number > 0 { number } else { none }
}

expect Collection.of([1, 5]).plus(Collection.of([2, 5])).text() == "5+5+2+1"
expect Collection.empty().text() == "nothing"
expect Collection.of([2, 5, 5]).without(5) == Collection.of([5, 2])
expect Collection.of([5, 1]).with_heap(2) == Collection.of([5, 2, 1])
expect Collection.of([5, 5, 5, 5, 2, 2, 2, 1]).text() == "5(x4)+2+2+2+1"
expect Collection.of([1; 12]).text() == "1(x12)"
