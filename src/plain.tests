// Slow and obvious versions for the tests, which call nothing of the program's.

// Lists every collection within the limits, each with its largest heap first, in dictionary order.
pub fn collections(largest: Int, counters: Int) -> List<List<Int>> {
  var all: List<List<Int>> = [[]]
  for first in 1..min(largest, counters) + 1 {
    for rest in collections(first, counters - first) {
      var heaps: List<Int> = [first]
      heaps.extend(rest)
      all.push(heaps)
    }
  }

  all
}

pub type Digit = Int where 0 <= it <= 7

// The digits of an octal code. The last one applies to all larger amounts too, if it repeats.
pub data Game { splits_freely: Bool, digits: [Digit; 4], repeats: Bool, unequal: Bool = false }

pub fn Game.code(self) -> Text {
  digits = @digits.map(digit => "{digit}").join("")
  "{if @splits_freely { 4 } else { 0 }}.{digits}{if @repeats { "..." } else { "" }}"
}

// Reads a code of up to four digits, such as 4.361.
pub fn Game.of(code: Str) -> Game {
  var digits: [Digit; 4] = [0; 4]
  for i, symbol in code[2..].bytes { digits[i] = symbol - '0' }
  Game { splits_freely: code[0] == '4', digits, repeats: false }
}

fn Game.allows(self, taken: Int, heaps_left: Int) -> Bool {
  if taken == 0 { return @splits_freely and heaps_left == 2 }
  if taken > 4 and not @repeats { return false }
  (@digits[min(taken, 4) - 1] >> heaps_left) % 2 == 1
}

// Solves one position at a time by recursion, and remembers the answers.
pub data Player { game: Game, known: Map<List<Int>, Bool> = Map() }

pub fn Player.loses(edit self, heaps: [Int]) -> Bool {
  position = heaps.filter(heap => heap > 0).sorted()
  if @known.get(position) is some(answer) { return answer }
  var has_move = false, can_win = false
  for i, heap in position {
    if i > 0 and position[i - 1] == heap { continue }
    for first in 0..heap {
      for second in 0..min(first, heap - first) + 1 {
        if not @game.allows(heap - first - second, Int(first > 0) + Int(second > 0)) { continue }
        if @game.unequal and second > 0 and first == second { continue }
        var next = copy position
        next[i] = first
        next.push(second)
        has_move = true
        if @loses(next) { can_win = true }
      }
    }
  }

  @known[position] = has_move and not can_win
  has_move and not can_win
}
