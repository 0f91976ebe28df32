// A multiplication table for a game. It's only a draft until check.stet has passed it.
import ./collection { Collection }

pub data Class { example: Collection, is_loss: Bool }

// Classes are named by their places in the list, and the first is that of the empty collection.
pub data Table {
  classes: List<Class>,
  of_heap: List<Size>,         // the class of a single heap of 1, of 2, and so on
  products: List<List<Size>>,  // the class of two classes side by side
  companions: List<Size>,      // the classes whose examples tell all of the classes apart
}
  where classes.size > 0,
    products.size == classes.size,
    products.all(row => row.size == classes.size and row.all(class => class < classes.size)),
    of_heap.all(class => class < classes.size),
    companions.all(class => class < classes.size)

pub fn Table.times(self, a: Size, b: Size) -> Size { @products[a][b] }

pub fn Table.class_of(self, position: Collection) -> Size {
  var class: Size = 0
  for heap in position.heaps { class = @times(class, @of_heap[heap - 1]) }
  class
}

pub fn Table.loses_beside(self, class: Size, companion: Size) -> Bool {
  @classes[@times(class, companion)].is_loss
}

// Returns a companion that makes one of two classes a win and the other a loss.
pub fn Table.separator(self, a: Size, b: Size) -> Size? {
  @companions.first_where(companion => @loses_beside(a, companion) != @loses_beside(b, companion))
}
