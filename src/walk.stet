// Looks for a position that a table gets wrong, among all of those within the limits.
//
// It goes through them in dictionary order, largest heaps first, following both the table's class
// and the solved bits. When it comes to a pair of those that it has met before with as much room,
// whatever follows has been tried already, so it skips that.
import ./bit_array
import ./blocks { Block }
import ./collection { Collection, Heap }
import ./outcomes { Outcomes }
import ./quotient { Steps }
import ./ranks { Kind }

// Returns the first position that the steps and direct solving disagree on.
pub fn first_disagreement(steps: Steps, solved: Outcomes) -> Collection? {
  largest = solved.limits.heap
  var walk = Walk {
    steps,
    solved,
    largest_small: if solved.large.heaps.first() is some(heap) { heap - 1 } else { largest },
    largest_repeat: largest_repeat(solved),
  }

  start = Place { class: 0, large: 0, small: 0, star: false }
  heaps = try walk.add_large(start, solved.limits.counters, -1, largest)
  Collection.of(heaps)
}

// Returns the largest heap that isn't ranked as a large one. Above it, no two positions are the
// same.
fn largest_repeat(solved: Outcomes) -> Int {
  var heap = solved.limits.heap
  while heap > 1 and solved.large.heaps.has(heap) { heap -= 1 }
  heap
}

// A class, and the ranks of a position that's in it.
type Place { class: Size, large: u32, small: u32, star: Bool }

// Everything that fits in this room has been tried, or is being, with heaps of up to this size.
type Tried { largest: Int, room: Int }

type Walk {
  steps: read Steps,
  solved: read Outcomes,
  largest_small: Int,  // no heap up to this size has a large part
  largest_repeat: Int,
  small_heaps: List<Kind> = [],  // those that the current place has
  places: Map<Place, Tried> = Map(),
  blocks: Map<(Size, Block), Tried> = Map(),  // by class and block
}

// Notes a visit, and returns the size of heap up to which an earlier one has covered it.
inline fn Tried.visit(edit self, largest: Int, room: Int) -> Int {
  covered = if room <= @room { @largest } else { -1 }
  if covered < largest { self = Tried { largest, room } }
  covered
}

const untried = Tried { largest: -1, room: -1 }

// Tries the additions whose largest heap is above `covered` and at most `largest`, and returns the
// first that's wrong.
fn Walk.add_large(edit self, from: Place, room: Int, covered: Int, largest: Int) -> List<Heap>? {
  if covered < @largest_small {
    block = @solved.blocks.plus(@solved.block_of[from.large], @small_heaps, from.star)
    done = @blocks.get_or_insert((from.class, block), untried).visit(@largest_small, room)
    if done < @largest_small
        and @add_small(from.class, block, room, done, @largest_small) is some(heaps) {
      return heaps
    }
  }

  for heap in max(covered, @largest_small) + 1..min(largest, room) + 1 {
    parts = @solved.parts[heap]
    had = @small_heaps.size
    var place = from
    for count in 1..=room / heap {
      place = Place {
        class: @steps.with_heap[place.class][heap - 1],
        large: @solved.large.plus(place.large, parts.large),
        small: @solved.blocks.small.plus(place.small, parts.small),
        star: place.star != parts.star,
      }

      @small_heaps.extend(parts.small)
      left = room - count * heap
      done = if heap > @largest_repeat {
        -1
      } else {
        @places.get_or_insert(place, untried).visit(heap, left)
      }

      if done >= heap { break }
      if @add_large(place, left, done, heap - 1) is some(heaps) {
        return heaps + List.filled(count, Heap(heap))
      }
    }

    @small_heaps.truncate(had)
  }

  none
}

// The same, for heaps that only move a position to another block. Adding none counts as size 0.
fn Walk.add_small(
  edit self,
  from: Size,
  start: Block,
  room: Int,
  covered: Int,
  largest: Int,
) -> List<Heap>? {
  if @steps.is_loss[from] != bit_array.is_set(@solved.blocks.bits(start), 0) { return [] }
  for heap in max(covered, 0) + 1..min(largest, room) + 1 {
    parts = @solved.parts[heap]
    var class = from, block = start
    for count in 1..=room / heap {
      class = @steps.with_heap[class][heap - 1]
      block = @solved.blocks.plus(block, parts.small, parts.star)
      left = room - count * heap
      done = @blocks.get_or_insert((class, block), untried).visit(heap, left)
      if done >= heap { break }
      if @add_small(class, block, left, done, heap - 1) is some(heaps) {
        return heaps + List.filled(count, Heap(heap))
      }
    }
  }

  none
}
