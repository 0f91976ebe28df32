// Why it's enough to try each position with its largest heaps first.
part of losses

spec fn largest_first(heaps: [Int]) -> [Int] {
  claim is_permutation(result, heaps), descends(result)

  last = heaps.last() else return []
  rest = largest_first(heaps[..heaps.size - 1])
  at = rest.find_where(heap => heap < last) else rest.size
  rest[..at] + [last] + rest[at..]
}

proof fn order_keeps_outcome(finished: Finished, most_heaps: HeapCount, a: [Int], b: [Int]) {
  require finished.limits.admits_any(most_heaps)
  require is_covered(a, most_heaps, finished.limits.heap), is_permutation(b, a)

  claim is_covered(b, most_heaps, finished.limits.heap)
  claim play.loses(finished.game, a) == play.loses(finished.game, b)

  prove finished.limits.admits(a) and finished.limits.admits(b)

  quotient.reordering_keeps_class(finished.table, b, a)
}
