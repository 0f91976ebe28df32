// What should be printed about a position or the losses, worked out from the plain search and plain
// recursion. It calls nothing of the program's.
import ./plain { Game, Player }
import ./plain_search { Table }

// The table is none for an unfinished run.
pub data Tutor { player: Player, table: Table?, heap: Int, counters: Int }

pub fn Tutor.answer(edit self, position: [Int], versus: List<Int>?) -> Text {
  var text = "Position {written(position)} is a {@outcome(position)} for the player to move"
  if @table is some(table) {
    class = class_of(table, position)
    text.add(" (class {name(class)}, example {written(table.examples[class])})")
  }

  text.add(".\n")
  if @player.game.options(position).is_empty() {
    text.add("  There is no move, so the other player made the last one.\n")
  }

  for (heap, parts, left) in @player.winning_moves(position) {
    text.add("  Turn {heap} into {written(parts)}, leaving {written(left)}.\n")
  }

  if versus is some(other) { text.add(@comparison(position, other)) }
  text
}

fn Tutor.comparison(edit self, p: [Int], q: [Int]) -> Text {
  table = @table else return "  Without a table, it is not compared with {written(q)}.\n"
  (x, y) = (table.examples[class_of(table, p)], table.examples[class_of(table, q)])
  if x == y { return "  It is in the same class as {written(q)}.\n" }
  if @separation(p, q) is some(words) { return "  Adding {words}.\n" }
  words = @separation(x, y) else panic("nothing separates two examples")
  "  No companion within the limits separates it from {written(q)}.\n"
    + "  For the examples, adding {words}.\n"
}

fn Tutor.separation(edit self, p: [Int], q: [Int]) -> Text? {
  companion = try @player.smallest_companion(p, q, @heap, @counters)
  (with_p, with_q) = (@outcome(p + companion), @outcome(q + companion))
  "{written(companion)} makes {written(p)} a {with_p} and {written(q)} a {with_q}"
}

fn Tutor.outcome(edit self, heaps: [Int]) -> Text {
  if @player.loses(heaps) { "loss" } else { "win" }
}

// The count has no commas, so this is only for short lists.
pub fn loss_list(game: Game, most_heaps: Int, largest: Int) -> Text {
  var player = Player { game }
  listed = player.losses(most_heaps, largest)
  noun = if most_heaps == 1 { "heap" } else { "heaps" }
  "Losses with up to {most_heaps} {noun} of up to {largest}: {listed.size}.\n"
    + listed.map(heaps => "  {written(heaps)}\n").join("")
}

fn class_of(table: Table, heaps: [Int]) -> Int {
  var class = 0
  for heap in heaps { class = table.products[class][table.of_heap[heap - 1]] }
  class
}

// Counts A to Z, and then AA to ZZ.
fn name(class: Int) -> Text {
  letters = "ABCDEFGHIJKLMNOPQRSTUVWXYZ".char_list().map(letter => "{letter}")
  ([""] + letters)[class / 26] + letters[class % 26]
}

fn written(heaps: [Int]) -> Text {
  var parts = List<Text>()
  for heap in Set.of(heaps).keys().sorted().reversed() {
    count = heaps.count(other => other == heap)
    if count > 3 { parts.push("{heap}(x{count})") } else { parts.grow_by(count, "{heap}") }
  }

  if parts.is_empty() { "nothing" } else { parts.join("+") }
}
