// Looks for a position that a table gets wrong, among all of those within the limits.
//
// It goes through them in dictionary order, largest heaps first, following both the table's class
// and the solved bits. When it comes to a pair of those that it has met before with as much room,
// whatever follows has been tried already, so it skips that.
import ./bit_array
import ./blocks { Block }
import ./collection { Collection, Heap }
import ./outcomes { Outcomes }
import ./ranks { Kind }
import ./visits { Visits }

// Returns the first position that a table and direct solving disagree on. The table has an outcome
// for each class, and `plus` gives the class after adding a heap. The empty collection's is 0.
pub fn first_disagreement(
  solved: Outcomes,
  is_loss: [Bool],
  plus: fn(Size, Int) -> Size,
) -> Collection? {
  largest = solved.limits.heap
  var walk = Walk {
    solved,
    is_loss,
    largest_small: if solved.large.heaps.first() is some(heap) { heap - 1 } else { largest },
    largest_repeat: largest_repeat(solved),
  }

  start = Place { class: 0, large: 0, small: 0, star: false }
  heaps = try walk.add_large(start, solved.limits.counters, -1, largest, plus)
  Collection.of(heaps)
}

// Returns the largest heap that isn't ranked as a large one. Above it, no two positions are the
// same.
fn largest_repeat(solved: Outcomes) -> Int {
  var heap = solved.limits.heap
  while heap > 1 and solved.large.heaps.has(heap) { heap -= 1 }
  heap
}

// A class, and the ranks of a position that's in it.
type Place { class: Size, large: u32, small: u32, star: Bool }

// Tells positions apart, by packing the ranks.
inline fn Place.position(self) -> u64 { (u64(@large) << 32) | u64(2 * @small + u32(Int(@star))) }

// Two different positions never count as one visit.
pub proof fn positions_differ(a: Place, b: Place) {
  require a.small < 1 << 31, b.small < 1 << 31
  claim (a.position() == b.position())
    == (a.large == b.large and a.small == b.small and a.star == b.star)
}

type Walk {
  solved: read Outcomes,
  is_loss: [Bool],
  largest_small: Int,  // no heap up to this size has a large part
  largest_repeat: Int,
  small_heaps: List<Kind> = [],  // those that the current place has
  places: Visits = Visits.new(),
  blocks: Visits = Visits.new(),
}

// Tries the additions whose largest heap is above `covered` and at most `largest`, and returns the
// first that's wrong.
fn Walk.add_large(
  edit self,
  from: Place,
  room: Int,
  covered: Int,
  largest: Int,
  plus: fn(Size, Int) -> Size,
) -> List<Heap>? {
  if covered < @largest_small and @try_block(from, room, plus) is some(heaps) { return heaps }
  for heap in max(covered, @largest_small) + 1..min(largest, room) + 1 {
    parts = @solved.parts[heap]
    had = @small_heaps.size
    var place = from, left = room
    while left >= heap {
      left -= heap
      place.class = plus(place.class, heap)
      var done = -1
      if heap > @largest_repeat {
        place.large = @solved.large.adding(parts.large[0])[place.large]
      } else {
        place.large = @solved.large.plus(place.large, parts.large)
        place.small = @solved.blocks.small.plus(place.small, parts.small)
        place.star = place.star != parts.star
        @small_heaps.extend(parts.small)
        done = @places.visit(place.class, place.position(), heap, left)
        if done >= heap { break }
      }

      // Most places have no room for a smaller large heap, and a call would take longer.
      wrong = if min(heap - 1, left) > @largest_small {
        @add_large(place, left, done, heap - 1, plus)
      } else {
        @try_block(place, left, plus)
      }

      if wrong is some(heaps) { return heaps + List.filled((room - left) / heap, Heap(heap)) }
    }

    @small_heaps.truncate(had)
  }

  none
}

// Tries a place with all additions that have no large part.
inline fn Walk.try_block(
  edit self,
  place: Place,
  room: Int,
  plus: fn(Size, Int) -> Size,
) -> List<Heap>? {
  block = @solved.blocks.plus(@solved.block_of[place.large], @small_heaps, place.star)
  done = @blocks.visit(place.class, block, @largest_small, room)
  if done >= @largest_small { return none }
  @add_small(place.class, block, room, done, @largest_small, plus)
}

// This is like add_large, for heaps that only move a position to another block.
fn Walk.add_small(
  edit self,
  from: Size,
  start: Block,
  room: Int,
  covered: Int,
  largest: Int,
  plus: fn(Size, Int) -> Size,
) -> List<Heap>? {
  if @is_loss[from] != bit_array.is_set(@solved.blocks.bits(start), 0) { return [] }
  for heap in max(covered, 0) + 1..min(largest, room) + 1 {
    parts = @solved.parts[heap]
    var class = from, block = start, left = room
    while left >= heap {
      left -= heap
      class = plus(class, heap)
      block = @solved.blocks.plus(block, parts.small, parts.star)
      done = @blocks.visit(class, block, heap, left)
      if done >= heap { break }
      if @add_small(class, block, left, done, heap - 1, plus) is some(heaps) {
        return heaps + List.filled((room - left) / heap, Heap(heap))
      }
    }
  }

  none
}
