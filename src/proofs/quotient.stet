// Why a consistent table gives one class, however the heaps are grouped or ordered.
part of quotient

pub proof fn parts_multiply(table: Table, left: [Int], right: [Int]) {
  require is_consistent(table)
  claim table.combined(left + right) == table.products[table.combined(left)][table.combined(right)]

  if right.size > 0 { parts_multiply(table, left, right[..right.size - 1]) }
}

// The same for the heaps of two positions.
pub proof fn classes_multiply(table: Table, left: [Int], right: [Int]) {
  require is_consistent(table)
  claim table.read_class(left + right)
    == table.products[table.read_class(left)][table.read_class(right)]

  parts_multiply(
    table,
    left.map(heap => table.read_heap(heap)),
    right.map(heap => table.read_heap(heap)),
  )
}

pub proof fn any_heap_can_go_last(table: Table, heaps: [Int], at: Int) {
  require is_consistent(table), 0 <= at < heaps.size
  claim table.read_class(heaps)
    == table.products[table.read_class(heaps.without(at))][table.read_heap(heaps[at])]

  if at < heaps.size - 1 {
    any_heap_can_go_last(table, heaps[..heaps.size - 1], at)
    prove heaps.without(at) == heaps[..heaps.size - 1].without(at) + [heaps[heaps.size - 1]]
  }
}

pub proof fn reordering_keeps_class(table: Table, a: [Int], b: [Int]) {
  require is_consistent(table), is_permutation(a, b)
  decreases a.size
  claim table.read_class(a) == table.read_class(b)

  if a.last() is some(last) {
    if b.find(last) is some(at) {
      any_heap_can_go_last(table, b, at)
      reordering_keeps_class(table, a[..a.size - 1], b.without(at))
    }
  }
}
