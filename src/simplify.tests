import ./fixtures { Between, heaps_of, rules_of, rules_of_code }
import ./plain { Game, Player }

fn simplified_code(code: Str, largest: Heap) -> Simplified {
  Simplified.new(rules_of_code(code), largest)
}

test "Kayles has the published forms" {
  kayles = simplified_code("0.77", 9)
  expect kayles.basics == [1, 2, 5, 7, 9]
  expect [3, 4, 6, 8].map(heap => "{kayles.form(heap)}") == ["2+1", "1", "2+1", "2+2+1"]
}

test "an odd heap of Nim is the one below it with a star" {
  expect simplified_code("0.3...", 9).basics == [1, 2, 4, 6, 8]
}

test "a heap with no move is nothing, and the first with one is the star" {
  dawson = simplified_code("0.07", 5)
  expect dawson.form(1) == Collection.empty() and dawson.star() == 2
  expect simplified_code("0.0", 5).star() is none
}

// Its only option is 2, which has a move back to nothing. But nothing is a win.
test "a heap that loses by itself isn't taken for nothing" {
  expect simplified_code("0.31", 3).basics == [1, 2, 3]
}

test "a heap and its form have the same outcome beside anything" (
  game: Game,
  heap: Between<1, 11>,
) {
  simplified = Simplified.new(rules_of(game), heap)
  form = heaps_of(simplified.form(heap))
  expect form.sum() <= heap

  var player = Player { game }
  for beside in plain.collections(9, 9) {
    expect player.loses(beside + [heap]) == player.loses(beside + form)
    if simplified.star() is some(star) and star <= 3 {
      expect player.loses(beside + [star, star]) == player.loses(beside)
    }
  }
}
