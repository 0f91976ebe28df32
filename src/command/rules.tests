// Giving the rules, and having them put in words.
import server/scenarios { run_command }
import /src/fixtures { Between }
import /src/main { rules_for, with_tool }
import /src/reader
import /src/report
import ./spelling { Spelling }

test "the rules are put in words" with scenarios {
  with_tool(() => {
    expect run_command("4.3313 --heap 6 --counters 6").stdout.starts_with("""
      Whoever makes the last move loses. A move can:
        take a whole heap of 1 to 4
        take 1, 2 or 4 from a heap, and leave the rest as one heap
        split a heap into two heaps

      """)
  })
}

test "options give the same games as their codes" with scenarios {
  (options, code) = each(
    ("--take 1,2 --split 1-2", "0.77"),
    ("--take 1-", "0.3..."),
    ("--take 1,3,5 --split 0,2,4", "4.34343"),
    ("--take 1 --split 0 --take 3", "4.303"),
    ("0.1 --split 2", "0.14"),
  )
  with_tool(() => {
    expect run_command("{options} --heap 5 --counters 30")
      == run_command("{code} --heap 5 --counters 30")
  })
}

// Its single heaps that lose are the multiples of 3, at first.
test "Grundy's game needs --unequal" with scenarios {
  with_tool(() => {
    output = run_command("--split 0 --unequal --heap 6 --counters 30").stdout
    expect output.contains("split a heap into two unequal heaps\n")
    expect output.contains("B      loss     3\n") and output.contains("class  A  A  B  A  C  B\n")
  })
}

test "the moves that are solved and put in words are those that were given" (
  spelling: Spelling,
  heap: Between<1, 24>,
) {
  (arguments, game) = spelling.spell()
  chosen = rules_for(arguments)
  worded = reader.read_game(report.game(chosen, heap))
  for size in 1..=40 {
    expect chosen.moves(size).map(move => (move.larger, move.smaller)).sorted() == game.moves(size)
    if size <= heap { expect worded.moves(size) == game.moves(size) }
  }
}
