// The rules of a heap game. A move takes some counters from one heap, and leaves nothing, one heap
// or two heaps in its place.

// The amounts from low to high. With no high, it's every amount from low up.
pub data Span { low: Int, high: Int? }

// Each list has the amounts that a move may take.
pub data Rules {
  clear: List<Span> = [],   // leaving nothing of the heap
  shrink: List<Span> = [],  // leaving one heap
  split: List<Span> = [],   // leaving two heaps
}

// The heaps that a move leaves, where 0 stands for no heap.
pub data Move { larger: Int, smaller: Int }

pub fn allows(spans: [Span], amount: Int) -> Bool {
  spans.any(span => span.low <= amount and not (span.high is some(high) and amount > high))
}

// Reads an octal code such as 0.77. The nth digit after the point is about taking n counters, and
// its bits 1, 2 and 4 allow leaving no heap, one and two. A 4 before the point allows a split that
// takes nothing, and "..." at the end repeats the last digit forever.
pub fn Rules.from_code(code: Str) -> Rules? {
  repeats = code.ends_with("...")
  (front, back) = code.trim_suffix("...").cut('.')
  digits = try back
  if digits.is_empty() { return none }

  var rules = Rules {}
  match front {
    "" | "0" => {}
    "4" => rules.split.push(Span { low: 0, high: 0 })
    else => return none
  }

  for at, symbol in digits.bytes {
    digit = try symbol.to_digit(8)
    amount = at + 1
    span = Span { low: amount, high: if repeats and amount == digits.size { none } else { amount } }
    if digit & 1 != 0 { rules.clear.push(span) }
    if digit & 2 != 0 { rules.shrink.push(span) }
    if digit & 4 != 0 { rules.split.push(span) }
  }

  rules
}

// Lists the moves on a heap, starting with those that take the fewest counters.
pub fn Rules.moves(self, heap: Size) -> List<Move> {
  var moves = List<Move>()
  for taken in 0..heap {
    left = heap - taken
    if taken > 0 and allows(@shrink, taken) { moves.push(Move { larger: left, smaller: 0 }) }
    if not allows(@split, taken) { continue }
    for smaller in 1..left / 2 + 1 { moves.push(Move { larger: left - smaller, smaller }) }
  }

  if heap > 0 and allows(@clear, heap) { moves.push(Move { larger: 0, smaller: 0 }) }
  moves
}
