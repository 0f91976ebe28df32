expect [0, 25, 26, 27, 701, 702].map(class => name(class)) == ["A", "Z", "AA", "AB", "ZZ", "AAA"]

test "columns that don't fit on the page go below, with the rows' names again" {
  wide = "w".repeat(90)
  expect grid([["x", wide, "a", "bbbbbbbb"], ["y", "1", "2", "3"]])
    == "  x  {wide}  a\n  y  {"1".pad_end(90)}  2\n\n  x  bbbbbbbb\n  y  3\n"
}
