// Everything that the command prints on standard output. The rules come first, and every other
// paragraph begins with the blank line that sets it apart.
import unicode
import ./answers { Verdict }
import ./check { Finished, Flaw }
import ./collection { Collection }
import ./compare { Separation }
import ./quotient { Class, Table }
import ./limits { Limits, are_allowed }
import ./losses { HeapCount }
import ./refine { OutOfRoom, Refined }
import ./rules { Rules, Span }
import ./search { Ending }

const page_width = 100

// Puts the rules in words, as far as they matter for heaps of up to this size.
pub fn game(game_rules: Rules, largest_heap: Size) -> Text {
  var moves = List<Text>()
  if amounts(game_rules.clear, largest_heap) is some(sizes) {
    moves.push("take a whole heap of {sizes}")
  }

  if amounts(game_rules.shrink, largest_heap - 1) is some(taken) {
    moves.push("take {taken} from a heap, and leave the rest as one heap")
  }

  (smallest_split, parts) = if game_rules.unequal {
    (3, "two unequal heaps")
  } else {
    (2, "two heaps")
  }

  if largest_heap >= smallest_split and rules.allows(game_rules.split, 0) {
    moves.push("split a heap into {parts}")
  }

  if amounts(game_rules.split, largest_heap - smallest_split) is some(taken) {
    moves.push("take {taken} from a heap, and split the rest into {parts}")
  }

  if moves.is_empty() {
    return "Whoever makes the last move loses, but these heaps have no moves.\n"
  }

  var text = "Whoever makes the last move loses. A move can:\n"
  for move in moves { text.add("  {move}\n") }
  text
}

// Words the allowed amounts from 1 to most, as in "1, 2 or 4 to 7".
fn amounts(spans: [Span], most: Int) -> Text? {
  var parts = List<Text>(), low = 1
  while low <= most {
    var end = low
    while end <= most and rules.allows(spans, end) { end += 1 }
    if end - low > 2 {
      parts.push("{low} to {end - 1}")
    } else {
      for amount in low..end { parts.push("{amount}") }
    }

    low = end + 1
  }

  last = try parts.pop()
  if parts.is_empty() { last } else { "{parts.join(", ")} or {last}" }
}

pub fn summary(ending: Ending) -> Text {
  "\n" + match ending {
    :finished(refined) => finished(refined)
    :unfinished(outcomes, stop) => unfinished(outcomes.limits, stop)
  }
}

fn finished(refined: Refined) -> Text {
  table = refined.finished.table
  companions = refined.companions
  """
    Finished: {table.classes.size.with_noun("class", "classes")}.
    The table agrees with direct solving for all {count_text(refined.finished.limits)} positions
    with {limits_text(refined.finished.limits)}. Nothing is claimed beyond these limits.
    Companions tested: {count_text(companions)}, being every collection of up to {counters_text(companions.counters)}.

    """
}

pub fn unfinished(limits: Limits, stop: OutOfRoom) -> Text {
  var text = "Not finished, for positions with {limits_text(limits)}.\n"
  if stop.last_draft is some(draft) {
    text.add(
      "The last draft had {draft.classes.with_noun("class", "classes")}, but {flaw_text(draft.flaw)}.\n"
    )
  }

  needed = stop.collection.counters() + stop.companion_counters
  advice = if are_allowed(limits.heap, needed) {
    "Try a larger --counters or a smaller --heap."
  } else {
    "Try a smaller --heap, since this one can't have that many counters."
  }

  text + """
    The next has to try {stop.collection} beside companions of up to {counters_text(stop.companion_counters)}, which takes {needed} in all.
    A table may take many more counters than that, and some games have no finite table.
    {advice}

    """
}

// They can come to gigabytes, so they're printed a part at a time.
pub fn grids<E>(certified: Finished, print: fn(Str) fails E) {
  table = certified.table
  print("\nClasses, with the outcome for the player to move and the smallest example:\n")
  classes(table, print)
  print("\nTo find a position's class, look up the class of each heap:\n")
  heaps(table, print)
  print("\nThen combine those classes, two at a time and in any order:\n")
  products(table, print)
  print("\nAny two classes differ beside one of these companions:\n")
  signatures(table, print)
}

pub fn answer(ending: Ending, position: Collection, versus: Collection?) -> Text {
  proved require ending.limits().admits(position.heaps)
  proved require if versus is some(other) { ending.limits().admits(other.heaps) }

  (verdict, brackets) = match ending {
    :finished(refined) =>
      (answers.by_table(refined.finished, position), class_text(refined.finished.table, position))
    :unfinished(outcomes, _) => (answers.by_solving(outcomes, position), "")
  }

  var text = "\n" + verdict_text(position, verdict, brackets)
  if versus is some(other) { text.add(comparison_text(ending, position, other)) }
  text
}

pub fn loss_list(ending: Ending, most_heaps: HeapCount) -> Text {
  proved require ending.limits().admits_any(most_heaps)

  listed = match ending {
    :finished(refined) => losses.by_table(refined.finished, most_heaps)
    :unfinished(outcomes, _) => losses.by_solving(outcomes, most_heaps)
  }

  covered = "up to {most_heaps.with_noun("heap", "heaps")} of up to {ending.limits().heap}"
  var text = "\nLosses with {covered}: {listed.size.with_commas()}.\n"
  for position in listed { text.add("  {position}\n") }
  text
}

fn class_text(table: Table, position: Collection) -> Text {
  class = table.class_of(position)
  " (class {name(class)}, example {table.classes[class].example})"
}

fn comparison_text(ending: Ending, position: Collection, other: Collection) -> Text {
  proved require ending.limits().admits(position.heaps), ending.limits().admits(other.heaps)

  :finished(refined) = ending else return "  Without a table, it is not compared with {other}.\n"
  match compare.compare(refined.finished, position, other) {
    :same_class => "  It is in the same class as {other}.\n"
    :separated(found) => "  Adding {separation_text(found)}.\n"
    :examples_separated(found) => "  No companion within the limits separates it from {other}.\n"
      + "  For the examples, adding {separation_text(found)}.\n"
  }
}

fn separation_text(found: Separation) -> Text {
  first = "{found.first} a {outcome(found.first_loses)}"
  second = "{found.second} a {outcome(not found.first_loses)}"
  "{found.companion} makes {first} and {second}"
}

fn verdict_text(position: Collection, verdict: Verdict, brackets: Str) -> Text {
  var text =
    "Position {position} is a {outcome(verdict is :loss)} for the player to move{brackets}.\n"
  match verdict {
    :win(turns) => for turn in turns {
      text.add("  Turn {turn.heap} into {answers.left_by(turn.move)}, leaving {turn.leaves}.\n")
    }
    :no_move => text.add("  There is no move, so the other player made the last one.\n")
    :loss => {}
  }

  text
}

fn flaw_text(flaw: Flaw) -> Text {
  match flaw {
    :wrong_outcome(position, is_loss) =>
      "it was wrong about {position}, which is a {outcome(is_loss)}"
    :inconsistent => "its answers depended on the order of combining"
    :wrong_example => "it put one of its examples in another class"
    :untested_companion => "one of its companions couldn't be confirmed"
    :not_separated => "no companion told two of them apart"
  }
}

fn limits_text(limits: Limits) -> Text {
  "no heap above {limits.heap} and at most {counters_text(limits.counters)} in all"
}

fn count_text(limits: Limits) -> Text {
  (limits.positions() else panic("larger limits are refused")).with_commas()
}

fn counters_text(count: Int) -> Text { count.with_noun("counter", "counters") }

fn outcome(is_loss: Bool) -> Str {
  if is_loss { "loss" } else { "win" }
}

// Names the classes A to Z, then AA, AB and so on. Numbers would be mistaken for heaps.
fn name(class: Size) -> Text {
  letter = "{Char(u8(class % 26) + 'A')}"
  if class < 26 { letter } else { name(class / 26 - 1) + letter }
}

fn classes<E>(table: Table, print: fn(Str) fails E) {
  grid("class", ["outcome", "example"], class_names(table), print, (class, column) => {
    Class { is_loss, example } = table.classes[class]
    if column == 0 { outcome(is_loss) } else { "{example}" }
  })
}

fn heaps<E>(table: Table, print: fn(Str) fails E) {
  sizes = List.filled_by(table.of_heap.size, i => "{i + 1}")
  grid("heap", sizes, ["class"], print, (_, column) => name(table.of_heap[column]))
}

fn products<E>(table: Table, print: fn(Str) fails E) {
  names = class_names(table)
  grid("*", names, names, print, (a, b) => names[table.times(a, b)])
}

fn signatures<E>(table: Table, print: fn(Str) fails E) {
  headings = table.companions.map(companion => "{table.classes[companion].example}")
  grid("beside", headings, class_names(table), print, (class, column) => {
    outcome(table.loses_beside(class, table.companions[column]))
  })
}

fn class_names(table: Table) -> List<Text> { List.filled_by(table.classes.size, name) }

// Lines up a column for each heading, and a row for each label. Columns that don't fit on the page
// go below, after the labels again. Only one such panel is in memory at a time, so `cell` is asked
// once to measure a cell and again to print it.
fn grid<E>(
  corner: Text,
  headings: [Text],
  labels: [Text],
  print: fn(Str) fails E,
  cell: fn(Size, Size) -> Text,
) {
  var label_width = corner.size + 2, widths = headings.map(heading => heading.size + 2)
  for row, label in labels {
    label_width = max(label_width, label.size + 2)
    for column, edit width in widths { width = max(width, cell(row, column).size + 2) }
  }

  var start = 0
  while start < widths.size {
    var end = start + 1
    while end < widths.size and label_width + widths[start..end + 1].sum() <= page_width {
      end += 1
    }

    var rows: List<List<Text>> = [[corner] + headings[start..end]]
    for row, label in labels {
      rows.push([label] + List.filled_by(end - start, i => cell(row, start + i)))
    }

    panel = unicode.format_table(rows, []).lines().map(line => "  {line}\n").join("")
    print(if start == 0 { panel } else { "\n" + panel })
    start = end
  }
}
