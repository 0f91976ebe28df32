// The rules of a heap game. A move takes some counters from one heap, and leaves nothing, one heap
// or two heaps in its place.

// The amounts from low to high. With no high, it's every amount from low up.
pub data Span { low: Int, high: Int? }

// Each list has the amounts that a move may take.
pub data Rules {
  clear: List<Span> = [],   // leaving nothing of the heap
  shrink: List<Span> = [],  // leaving one heap
  split: List<Span> = [],   // leaving two heaps
  unequal: Bool = false,    // whether those two have to differ in size
}

// The heaps that a move leaves, where 0 stands for no heap.
pub data Move { larger: Int, smaller: Int }

pub fn allows(spans: [Span], amount: Int) -> Bool {
  claim result == includes(spans, amount)

  spans.any(span => span.low <= amount and not (span.high is some(high) and amount > high))
}

// Reads a list such as "1,3-5,8-", in which "8-" is 8 or more. No amount may be below `least`.
pub fn parse_spans(text: Str, least: Int) -> List<Span>? {
  var spans = List<Span>()
  for part in text.split(',') {
    (first, rest) = part.cut('-')
    low = try parse_amount(first, least)
    last = rest else first
    spans.push(Span { low, high: if last.is_empty() { none } else { try parse_amount(last, low) } })
  }

  spans
}

fn parse_amount(digits: Str, least: Int) -> Int? {
  amount = try Int.of(try digits.to_u64())
  if amount >= least { amount } else { none }
}

// Reads an octal code such as 0.77. The nth digit after the point is about taking n counters, and
// its bits 1, 2 and 4 allow leaving no heap, one and two. A 4 before the point allows a split that
// takes nothing, and "..." at the end repeats the last digit forever.
pub fn Rules.from_code(code: Str) -> Rules? {
  repeats = code.ends_with("...")
  (front, back) = code.trim_suffix("...").cut('.')
  digits = try back
  if digits.is_empty() { return none }

  var rules = Rules {}
  match front {
    "" | "0" => {}
    "4" => rules.split.push(Span { low: 0, high: 0 })
    else => return none
  }

  for at, symbol in digits.bytes {
    digit = try symbol.to_digit(8)
    amount = at + 1
    span = Span { low: amount, high: if repeats and amount == digits.size { none } else { amount } }
    if digit & 1 != 0 { rules.clear.push(span) }
    if digit & 2 != 0 { rules.shrink.push(span) }
    if digit & 4 != 0 { rules.split.push(span) }
  }

  rules
}

// Lists the moves on a heap, starting with those that take the fewest counters.
pub fn Rules.moves(self, heap: Size) -> List<Move> {
  claim every move in result { @is_legal(heap, move) }
  claim every move: Move {
    if @is_legal(heap, move) { result.has(move) }
  }

  var moves = List<Move>()
  for taken in 0..heap {
    invariant every move: Move {
      if @is_legal(heap, move) and move.larger + move.smaller > heap - taken { moves.has(move) }
    }

    left = heap - taken
    if taken > 0 and allows(@shrink, taken) { moves.push(Move { larger: left, smaller: 0 }) }
    if not allows(@split, taken) { continue }
    most = if @unequal { (left - 1) / 2 } else { left / 2 }
    for smaller in 1..most + 1 {
      invariant every move: Move {
        rest = move.larger + move.smaller
        if @is_legal(heap, move) and (rest > left or (rest == left and move.smaller < smaller)) {
          moves.has(move)
        }
      }

      moves.push(Move { larger: left - smaller, smaller })
    }
  }

  if heap > 0 and allows(@clear, heap) { moves.push(Move { larger: 0, smaller: 0 }) }
  moves
}

// What the rules mean, said of one move.
pub spec fn Rules.is_legal(self, heap: Int, move: Move) -> Bool {
  taken = heap - move.larger - move.smaller
  if move.smaller < 0 or move.smaller > move.larger or taken < 0 { return false }
  if move.smaller > 0 {
    return includes(@split, taken) and not (@unequal and move.larger == move.smaller)
  }

  taken > 0 and if move.larger > 0 { includes(@shrink, taken) } else { includes(@clear, taken) }
}

spec fn includes(spans: [Span], amount: Int) -> Bool {
  any span in spans {
    span.low <= amount and (span.high is none or (span.high is some(high) and amount <= high))
  }
}
