// Slow and obvious versions for the tests, which call nothing of the program's.

// Lists every collection within the limits, each with its largest heap first, in dictionary order.
pub fn collections(largest: Int, counters: Int) -> List<List<Int>> {
  var all: List<List<Int>> = [[]]
  for first in 1..min(largest, counters) + 1 {
    for rest in collections(first, counters - first) {
      var heaps: List<Int> = [first]
      heaps.extend(rest)
      all.push(heaps)
    }
  }

  all
}
