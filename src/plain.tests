// Slow and obvious versions for the tests, which call nothing of the program's.

// Lists every collection within the limits, each with its largest heap first, in dictionary order.
pub fn collections(largest: Int, counters: Int) -> List<List<Int>> {
  var all: List<List<Int>> = [[]]
  for first in 1..min(largest, counters) + 1 {
    for rest in collections(first, counters - first) {
      var heaps: List<Int> = [first]
      heaps.extend(rest)
      all.push(heaps)
    }
  }

  all
}

// For each largest heap from 1 to 132, the most counters that give at most 2^36 positions.
pub const most_counters: List<Int> = count_most_counters()

fn count_most_counters() -> List<Int> {
  var most = List<Int>(), with_exactly = List.filled_by(65_536, counters => Int(counters == 0))
  for heap in 1..=132 {
    var positions = 0, counters = 0
    while counters < with_exactly.size {
      if counters >= heap { with_exactly[counters] += with_exactly[counters - heap] }
      positions += with_exactly[counters]
      if positions > 1 << 36 { break }
      counters += 1
    }

    with_exactly.truncate(counters)
    most.push(counters - 1)
  }

  most
}

pub type Digit = Int where 0 <= it <= 7

pub type Digits = List<Digit> where 1 <= it.size <= 40

// The digits of an octal code. The last one applies to all larger amounts too, if it repeats.
pub data Game { splits_freely: Bool, digits: Digits, repeats: Bool, unequal: Bool = false }

pub fn Game.code(self) -> Text {
  digits = @digits.map(digit => "{digit}").join("")
  "{if @splits_freely { 4 } else { 0 }}.{digits}{if @repeats { "..." } else { "" }}"
}

// Reads a code such as 4.361 or 0.3...
pub fn Game.of(code: Str) -> Game {
  digits = code.trim_suffix("...")[2..].bytes.map(symbol => Digit(symbol - '0'))
  Game { splits_freely: code[0] == '4', digits, repeats: code.ends_with("...") }
}

pub fn Game.allows(self, taken: Int, heaps_left: Int) -> Bool {
  if taken == 0 { return @splits_freely and heaps_left == 2 }
  if taken > @digits.size and not @repeats { return false }
  (@digits[min(taken, @digits.size) - 1] >> heaps_left) % 2 == 1
}

// Lists what each move on a heap leaves, the larger part first, with 0 for no heap.
pub fn Game.moves(self, heap: Int) -> List<(Int, Int)> {
  var moves = List<(Int, Int)>()
  for first in 0..heap {
    for second in 0..min(first, heap - first) + 1 {
      if not @allows(heap - first - second, Int(first > 0) + Int(second > 0)) { continue }
      if @unequal and second > 0 and first == second { continue }
      moves.push((first, second))
    }
  }

  moves
}

// Lists the positions that one move leads to.
pub fn Game.options(self, heaps: [Int]) -> List<List<Int>> {
  var options = List<List<Int>>()
  for i, heap in heaps {
    if heaps[..i].has(heap) { continue }
    for (first, second) in @moves(heap) {
      var next = copy heaps
      next[i] = first
      next.push(second)
      next.retain(size => size > 0)
      options.push(next)
    }
  }

  options
}

// Solves one position at a time by recursion, and remembers the answers.
pub data Player { game: Game, known: Map<List<Int>, Bool> = Map() }

pub fn Player.loses(edit self, heaps: [Int]) -> Bool {
  position = heaps.filter(heap => heap > 0).sorted()
  if @known.get(position) is some(answer) { return answer }
  options = @game.options(position)
  answer = not options.is_empty() and not options.any(next => @loses(next))
  @known[position] = answer
  answer
}

// Lists the heap, what it's turned into and the whole position that's left, in the printed order.
pub fn Player.winning_moves(edit self, heaps: [Int]) -> List<(Int, List<Int>, List<Int>)> {
  var moves = Set<(Int, List<Int>, List<Int>)>()
  for i, heap in heaps {
    for (first, second) in @game.moves(heap) {
      parts = [first, second].filter(part => part > 0)
      left = (heaps[..i] + heaps[i + 1..] + parts).sorted().reversed()
      if @loses(left) { moves.add((heap, parts, left)) }
    }
  }

  moves.keys().sorted().reversed()
}

// Tries every companion that keeps both within the limits, by counters and then in dictionary
// order.
pub fn Player.smallest_companion(
  edit self,
  first: [Int],
  second: [Int],
  heap: Int,
  counters: Int,
) -> List<Int>? {
  if first.sorted() == second.sorted() { return none }
  for size in 0..counters - max(first.sum(), second.sum()) + 1 {
    for companion in collections(heap, size).filter(heaps => heaps.sum() == size) {
      if @loses(first + companion) != @loses(second + companion) { return companion }
    }
  }

  none
}

// Lists the losses of up to this many heaps, in the printed order.
pub fn Player.losses(edit self, most_heaps: Int, largest: Int) -> List<List<Int>> {
  collections(largest, most_heaps * largest)
    .filter(heaps => heaps.size <= most_heaps and @loses(heaps))
    .sorted_by(heaps => (heaps.size, heaps))
}

// Bouton's rule for Nim: a loss has an XOR of 0, or of 1 if all of its heaps are 1.
pub fn loses_at_nim(heaps: [Int]) -> Bool {
  var xor = 0
  for heap in heaps { xor ^= heap }
  xor == Int(heaps.all(heap => heap == 1))
}
