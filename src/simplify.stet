// Finds the heaps that can be replaced by smaller ones in any position, without changing who wins.
// In Kayles a heap of 4 plays just like a heap of 1, and a heap of 3 just like 2+1.
//
// The heaps that are left are "basic", and only collections of those have to be solved. The
// smallest of them is the "star", whose only move is to nothing. Two stars cancel out, so a
// "simple" collection has only basic heaps, and at most one star.
//
// This is Conway's rule from On Numbers and Games, chapter 12. A heap equals a collection if it has
// all of the collection's options, and each of its other options has a move back to the collection,
// which is how the winner answers it. To equal the empty collection, which is a win, the heap also
// has to be a win by itself.
import ./collection { Collection, Heap }
import ./rules { Rules }

pub type Simplified {
  pub readonly game: Rules,
  pub readonly basics: List<Heap>,  // smallest first
  forms: List<Collection>,          // by size, the simple collection that a heap equals
  options: List<List<Collection>>,  // by size, the simple collections that a basic heap moves to
}

pub fn Simplified.new(game: Rules, largest: Heap) -> Simplified {
  claim result.game == game

  var simplified = Simplified { game, basics: [], forms: [Collection.empty()], options: [[]] }
  for heap in 1..=largest {
    var options = Set<Collection>()
    for move in game.moves(heap) {
      options.add(simplified.sum(simplified.forms[move.larger], simplified.forms[move.smaller]))
    }

    if simplified.equal_collection(heap, options) is some(form) {
      simplified.forms.push(form)
      simplified.options.push([])
    } else {
      simplified.basics.push(heap)
      simplified.forms.push(Collection.of([heap]))
      simplified.options.push(options.keys())
    }
  }

  simplified
}

// It's none if no heap has a move.
pub fn Simplified.star(self) -> Heap? { @basics.first().map(heap => heap) }

// Returns the basic heaps other than the star.
pub fn Simplified.ranked(self) -> [Heap] { @basics[min(1, @basics.size)..] }

// Returns the simple collection that a heap equals, which never has more counters.
pub fn Simplified.form(self, heap: Heap) -> read Collection { @forms[heap] }

pub fn Simplified.options_of(self, basic: Heap) -> [Collection] { @options[basic] }

// Puts two simple collections side by side.
fn Simplified.sum(self, a: Collection, b: Collection) -> Collection {
  both = a.plus(b)
  if both.heaps is [.., x, y] and x == y and y == @star() {
    return Collection.of(both.heaps[..both.heaps.size - 2])
  }

  both
}

// Looks for a collection of smaller heaps that equals a heap with these options. Missing one would
// only cost time.
fn Simplified.equal_collection(self, heap: Heap, options: Set<Collection>) -> Collection? {
  known = options.keys()
  option = known.min_by(option => option.counters()) else return Collection.empty()

  // Any one option is a move away from the collection, in one direction or the other.
  var candidates = @moves_from(option) + @moves_to(option)
  candidates.retain(candidate => candidate.counters() <= heap)
  candidates.sort_by(candidate => candidate.counters())
  candidates.first_where(candidate => @can_replace(candidate, options))
}

fn Simplified.can_replace(self, candidate: Collection, options: Set<Collection>) -> Bool {
  // A star is a loss, so a move to it shows that the heap is a win.
  if candidate.heaps.is_empty()
      and not options.any(option => option.heaps is [only] and only == @star()) {
    return false
  }

  if @any_move(candidate, next => not options.has(next)) { return false }
  shared = Set.of(@moves_from(candidate))
  options.all(option => shared.has(option) or @any_move(option, next => next == candidate))
}

fn Simplified.any_move(self, position: Collection, test: fn(Collection) -> Bool) -> Bool {
  for heap in position.heaps {
    rest = position.without(heap)
    if @options[heap].any(option => test(@sum(rest, option))) { return true }
  }

  false
}

fn Simplified.moves_from(self, position: Collection) -> List<Collection> {
  position.heaps.flat_map(heap => {
    rest = position.without(heap)
    @options[heap].map(option => @sum(rest, option))
  })
}

// Lists every simple collection that has a move to this one, and a few that don't.
fn Simplified.moves_to(self, position: Collection) -> List<Collection> {
  var earlier = List<Collection>()
  for heap in @basics {
    for option in @options[heap] {
      if @difference(position, option) is some(rest) { earlier.push(@sum(rest, @forms[heap])) }
    }
  }

  earlier
}

// Returns the simple collection that makes `whole` when it's put beside `part`.
fn Simplified.difference(self, whole: Collection, part: Collection) -> Collection? {
  if part.heaps.any(heap => heap != @star() and not whole.heaps.has(heap)) { return none }
  var rest = copy whole.heaps
  for heap in part.heaps {
    if rest.find(heap) is some(at) {
      _ = rest.remove(at)
    } else if heap == @star() {
      rest.push(heap)
    } else {
      return none
    }
  }

  Collection.of(rest)
}
