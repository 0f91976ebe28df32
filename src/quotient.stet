// A multiplication table for a game. It's only a draft until check.stet has passed it.
part proofs/quotient

import ./collection { Collection }

pub data Class { example: Collection, is_loss: Bool }

// Classes are named by their places in the list, and the first is that of the empty collection.
pub data Table {
  classes: List<Class>,
  of_heap: List<Size>,         // the class of a single heap of 1, of 2, and so on
  products: List<List<Size>>,  // the class of two classes side by side
  companions: List<Size>,      // the classes whose examples tell all of the classes apart
}
  where classes.size > 0,
    products.size == classes.size,
    products.all(row => row.size == classes.size and row.all(class => class < classes.size)),
    of_heap.all(class => class < classes.size),
    companions.all(class => class < classes.size)

pub fn Table.times(self, a: Size, b: Size) -> Size { @products[a][b] }

pub fn Table.class_of(self, position: Collection) -> Size {
  claim result == @read_class(position.heaps)

  var class: Size = 0
  for heap in position.heaps { class = @times(class, @of_heap[heap - 1]) }
  class
}

pub fn Table.loses_beside(self, class: Size, companion: Size) -> Bool {
  @classes[@times(class, companion)].is_loss
}

// Returns a companion that makes one of two classes a win and the other a loss.
pub fn Table.separator(self, a: Size, b: Size) -> Size? {
  @companions.first_where(companion => @loses_beside(a, companion) != @loses_beside(b, companion))
}

// The class that a reader gets by combining these, from left to right. A number that's no class is
// skipped.
pub spec fn Table.combined(self, classes: [Int]) -> Int {
  claim 0 <= result < @classes.size

  last = classes.last() else return 0
  rest = @combined(classes[..classes.size - 1])
  if 0 <= last < @classes.size { @products[rest][last] } else { rest }
}

// The class that a reader gets by looking up each heap, and combining them.
pub spec fn Table.read_class(self, heaps: [Int]) -> Int {
  claim 0 <= result < @classes.size

  @combined(heaps.map(heap => @read_heap(heap)))
}

pub spec fn Table.read_loss(self, heaps: [Int]) -> Bool { @classes[@read_class(heaps)].is_loss }

// A size that isn't listed, such as 0, counts as no heap.
pub spec fn Table.read_heap(self, heap: Int) -> Int {
  claim 0 <= result < @classes.size

  if 1 <= heap <= @of_heap.size { @of_heap[heap - 1] } else { 0 }
}

// The first class changes nothing, and neither the order nor the grouping of a product matters.
pub spec fn is_consistent(table: Table) -> Bool {
  products = table.products
  every a in 0..products.size {
    products[a][0] == a and every b in 0..products.size {
      products[a][b] == products[b][a] and every c in 0..products.size {
        products[products[a][b]][c] == products[a][products[b][c]]
      }
    }
  }
}
