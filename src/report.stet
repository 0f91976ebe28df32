// Everything that the command prints on standard output.
import ./rules { Rules, Span }

// Puts the rules in words, as far as they matter for heaps of up to this size.
pub fn game(game_rules: Rules, largest_heap: Size) -> Text {
  var moves = List<Text>()
  if amounts(game_rules.clear, largest_heap) is some(sizes) {
    moves.push("take a whole heap of {sizes}")
  }

  if amounts(game_rules.shrink, largest_heap - 1) is some(taken) {
    moves.push("take {taken} from a heap, and leave the rest as one heap")
  }

  if largest_heap >= 2 and rules.allows(game_rules.split, 0) { moves.push("split a heap in two") }
  if amounts(game_rules.split, largest_heap - 2) is some(taken) {
    moves.push("take {taken} from a heap, and split the rest in two")
  }

  if moves.is_empty() { moves.push("do nothing at all, with heaps this small") }
  var text = "Whoever makes the last move loses. A move can:\n"
  for move in moves { text.add("  {move}\n") }
  text
}

// Words the allowed amounts from 1 to most, as in "1, 2 or 4 to 7".
fn amounts(spans: [Span], most: Int) -> Text? {
  var parts = List<Text>(), low = 1
  while low <= most {
    var end = low
    while end <= most and rules.allows(spans, end) { end += 1 }
    if end - low > 2 {
      parts.push("{low} to {end - 1}")
    } else {
      for amount in low..end { parts.push("{amount}") }
    }

    low = end + 1
  }

  last = try parts.pop()
  if parts.is_empty() { last } else { "{parts.join(", ")} or {last}" }
}
