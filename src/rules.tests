import ./fixtures { rules_of_code }

fn moves_of(code: Str, heap: Size) -> List<(Int, Int)> {
  rules_of_code(code).moves(heap).map(move => (move.larger, move.smaller))
}

test "Kayles knocks down one pin or two, anywhere in a row" {
  expect moves_of("0.77", 1) == [(0, 0)]
  expect moves_of("0.77", 2) == [(1, 0), (0, 0)]
  expect moves_of("0.77", 5) == [(4, 0), (3, 1), (2, 2), (3, 0), (2, 1)]
}

test "each bit of a digit allows one kind of move" {
  expect moves_of(".01", 2) == [(0, 0)] and moves_of(".01", 4).is_empty()
  expect moves_of(".02", 2).is_empty() and moves_of(".02", 4) == [(2, 0)]
  expect moves_of(".04", 3).is_empty() and moves_of(".04", 4) == [(1, 1)]
  expect moves_of("4.0", 1).is_empty() and moves_of("4.0", 4) == [(3, 1), (2, 2)]
}

test "only the last digit repeats" {
  expect moves_of("0.3...", 3) == [(2, 0), (1, 0), (0, 0)]
  expect moves_of("0.402...", 5) == [(3, 1), (2, 2), (2, 0), (1, 0)]
}

test "a bad code is refused" {
  code = each("", ".", "0.", "77", "0.8", "1.3", "0.3.3", "0.3..", "0....", "4...", " 0.3", "0.é")
  expect Rules.from_code(code) is none
}

test "Grundy's game splits a heap into unequal parts" {
  grundy = Rules { split: [Span { low: 0, high: 0 }], unequal: true }
  expect grundy.moves(2).is_empty()
  expect grundy.moves(4) == [Move { larger: 3, smaller: 1 }]
  expect grundy.moves(5) == [Move { larger: 4, smaller: 1 }, Move { larger: 3, smaller: 2 }]
}

test "a list has single amounts, ranges and open ranges, in any order" {
  spans = parse_spans("8-,1,3-5,4", 1) else panic("not a list")
  expect List.filled_by(11, i => i).filter(i => allows(spans, i)) == [1, 3, 4, 5, 8, 9, 10]
}

test "a bad list is refused" {
  list =
    each("", ",", "1,", "-", "-3", "0", "0-2", "5-3", "1-2-3", "+1", "1 2", "9999999999999999999")
  expect parse_spans(list, 1) is none
}
