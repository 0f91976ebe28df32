import tasks
import ./fixtures
import ./refine

expect [0, 25, 26, 27, 701, 702].map(class => name(class)) == ["A", "Z", "AA", "AB", "ZZ", "AAA"]

test "columns that don't fit on the page go below, with the rows' names again" {
  wide = "w".repeat(90)
  var text = ""
  grid("x", [wide, "a", "bbbbbbbb"], ["y"], part => text.add(part), (_, column) => "{column + 1}")
  expect text == "  x  {wide}  a\n  y  {"1".pad_end(90)}  2\n\n  x  bbbbbbbb\n  y  3\n"
}

// The grid of products alone takes 5 bytes for each pair of classes, so it can't be held whole.
test "printing the grids takes memory in proportion to the classes, and not to their square" {
  (code, heap, counters) = each(("4.365", 7, 150), ("4.333", 30, 95))
  certified = refine.refine(fixtures.solved(code, heap, counters)).finished
  expect certified.table.classes.size > 2000
  tasks.isolated(limits: tasks.Limits { memory: 3000 * certified.table.classes.size }, () => {
    grids(certified, _ => {})
  })
}
