// Reads the command's output as a student would, and checks it by plain recursion. It calls nothing
// of the program's.
import ./plain { Digit, Game, Player }

// The cells by the names of their row and their column.
type Grid = Map<(Text, Text), Text>

// A wide grid comes in several parts, with a blank line between them.
fn read_grid(output: Str, heading: Str) -> Grid {
  var cells = Grid(), columns = List<Str>()
  for line in (output.cut_text(heading).1 else panic("no such heading")).lines()[1..] {
    if not line.is_empty() and not line.starts_with(" ") { break }
    expect line.size <= 100
    words = line.words().list()
    if columns.is_empty() or words.is_empty() {
      columns = words
      continue
    }

    expect words.size == columns.size
    for i in 1..words.size {
      expect cells.put(("{words[0]}", "{columns[i]}"), words[i]) is none
    }
  }

  cells
}

fn cell(grid: Grid, row: Str, column: Str) -> Text {
  grid.get(("{row}", "{column}")) else panic("no such cell")
}

fn number(digits: Str) -> Int { digits.to_int() else panic("not a number") }

fn between(text: Str, before: Str, after: Str) -> Str? {
  (try text.cut_text(before).1).cut_text(after).0
}

// Reads a collection such as 5(x4)+2+1.
fn read_heaps(text: Str) -> List<Int> {
  var heaps = List<Int>()
  if text == "nothing" { return heaps }
  for part in text.split('+') {
    heaps.grow_by(number(between(part, "(x", ")") else "1"), number(part.cut('(').0))
  }

  heaps
}

type Page { classes: Grid, heaps: Grid, products: Grid }

fn Page.read(output: Str) -> Page {
  Page {
    classes: read_grid(output, "Classes,"),
    heaps: read_grid(output, "To find"),
    products: read_grid(output, "Then combine"),
  }
}

fn Page.class_of(self, heaps: [Int]) -> Text {
  var class = "A"
  for heap in heaps {
    class = cell(@products, cell(@heaps, "class", "{heap}"), class)
  }

  class
}

// Returns what the grids make of a position, even one outside their limits.
pub fn read_outcome(output: Str, heaps: [Int]) -> Text {
  page = Page.read(output)
  cell(page.classes, page.class_of(heaps), "outcome")
}

// Checks all that a finished table says. Only positions of up to `tried` counters are solved,
// besides those in the grid of companions.
pub fn expect_true_table(output: Str, game: Game, heap: Int, counters: Int, tried: Int) {
  page = Page.read(output)
  names = Set.of(page.classes.keys().map(key => key.0)).keys()
  expect output.contains("Finished: {names.size} class")
  expect output.contains("with no heap above {heap} and at most {counters} counter")
  expect page.heaps.size == heap and page.products.size == names.size * names.size

  reach = number(between(output, "every collection of up to ", " counter") else panic("no reach"))
  expect output.contains("Companions tested: {plain.collections(heap, reach).size.with_commas()},")

  var player = Player { game }
  positions = plain.collections(heap, tried)
  if tried == counters {
    expect output.contains("for all {positions.size.with_commas()} positions")
  }

  for position in positions {
    expect (cell(page.classes, page.class_of(position), "outcome") == "loss")
      == player.loses(position)
  }

  // Any two positions side by side have the product of their classes, so the order can't matter.
  examples = Map.of(names, name => (name, read_heaps(cell(page.classes, name, "example"))))
  for a, first in examples {
    expect page.class_of(first) == a
    for b, second in examples {
      expect page.class_of(first + second) == cell(page.products, a, b)
      expect cell(page.products, a, b) == cell(page.products, b, a)
    }
  }

  var signatures = Map<Text, Text>()
  for (class, companion), outcome in read_grid(output, "Any two") {
    position = examples[class] + read_heaps(companion)
    expect position.sum() <= counters and (outcome == "loss") == player.loses(position)
    signatures.get_or_insert(class, "").add("{outcome} beside {companion},")
  }

  expect Set.of(signatures.values()).size == names.size
}

// Checks all that's said when there's no table.
pub fn expect_true_excuse(output: Str, game: Game, heap: Int, counters: Int) {
  expect output.contains(
    "Not finished, for positions with no heap above {heap} and at most {counters} counter"
  )
  expect not output.contains("Finished") and not output.contains("outcome")
  expect number(between(output, "which takes ", " in all") else panic("no reason")) > counters
  if between(output, "wrong about ", ",") is some(text) {
    var player = Player { game }
    position = read_heaps(text)
    expect position.sum() <= counters and position.all(size => size <= heap)
    expect output.contains("which is a {if player.loses(position) { "loss" } else { "win" }}.")
  }
}

// Returns the number that a refusal gives for an option, and checks that it says rightly whether
// that's up or down from the option's value.
pub fn read_advice(message: Str, option: Str, value: Int) -> Int? {
  (before, after) = message.cut_text("{option} to ")
  advised = number((try after).cut(' ').0)
  verb = before.words().list().last_where(word => word == "raise" or word == "lower")
  expect advised != value and verb == if advised > value { "raise" } else { "lower" }
  advised
}

// Reads amounts such as "1, 2 or 4 to 7".
fn read_amounts(text: Str) -> List<Int> {
  var amounts = List<Int>()
  for part in text.replace(" or ", ", ").split_text(", ") {
    (low, high) = part.cut_text(" to ")
    for amount in number(low)..=number(high else low) { amounts.push(amount) }
  }

  amounts
}

// Returns the game that the output puts in words, for heaps of up to 40.
pub fn read_game(output: Str) -> Game {
  var digits = List.filled(40, Digit(0)), splits_freely = false, unequal = false
  for line in output.cut_text("\n\n").0.lines()[1..] {
    unequal = unequal or line.ends_with("two unequal heaps")
    if line.starts_with("  split a heap into two") {
      splits_freely = true
    } else if line.strip_prefix("  take a whole heap of ") is some(sizes) {
      for amount in read_amounts(sizes) { digits[amount - 1] += 1 }
    } else {
      bit = if line.ends_with("leave the rest as one heap") { 2 } else { 4 }
      expect bit == 2 or line.contains("split the rest into two")
      taken = between(line, "  take ", " from a heap") else panic("not a move")
      for amount in read_amounts(taken) { digits[amount - 1] += bit }
    }
  }

  Game { splits_freely, digits, repeats: false, unequal }
}
