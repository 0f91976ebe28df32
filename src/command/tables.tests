// The finished tables that are printed.
import server/scenarios { CommandResult, run_command }
import /src/fixtures { Between }
import /src/main { with_tool }
import /src/plain { Game }
import /src/reader
import ./openings { nim_heading }
import ./spelling { Spelling }

test "Nim's table is printed with its limits and its companions" with scenarios {
  with_tool(() => {
    expected = """
      {nim_heading}

      Classes, with the outcome for the player to move and the smallest example:
        class  outcome  example
        A      win      nothing
        B      loss     1
        C      win      2
        D      win      2+1
        E      loss     2+2
        F      win      2+2+1

      To find a position's class, look up the class of each heap:
        heap   1  2  3
        class  B  C  D

      Then combine those classes, two at a time and in any order:
        *  A  B  C  D  E  F
        A  A  B  C  D  E  F
        B  B  A  D  C  F  E
        C  C  D  E  F  C  D
        D  D  C  F  E  D  C
        E  E  F  C  D  E  F
        F  F  E  D  C  F  E

      Any two classes differ beside one of these companions:
        beside  nothing  1     2     2+2
        A       win      loss  win   loss
        B       loss     win   win   win
        C       win      win   loss  win
        D       win      win   win   win
        E       loss     win   win   loss
        F       win      loss  win   win

      """
    expect run_command("0.3... --heap 3 --counters 20") == CommandResult { stdout: expected }
  })
}

const grundy_table: [u8] = embed "golden/grundy.txt"
const code_with_options_table: [u8] = embed "golden/code_with_options.txt"
const past_z_table: [u8] = embed "golden/past_z.txt"

test "other tables are printed byte for byte as they were recorded" with scenarios {
  (arguments, recorded) = each(
    ("--split 0 --unequal --heap 6 --counters 30", grundy_table),
    ("0.1 --take 3 --split 2 --heap 5 --counters 24", code_with_options_table),
    ("4.323 --heap 4 --counters 18", past_z_table),
  )
  with_tool(() => {
    expect run_command(arguments) == CommandResult { stdout: recorded.utf8_lossy() }
  })
}

test "what's printed for Kayles agrees with plain recursion" with scenarios {
  with_tool(() => {
    output = run_command("0.77 --heap 9 --counters 45").stdout
    reader.expect_true_table(output, Game.of("0.77"), 9, 45, 20)
  })
}

test "a table with classes past Z, and grids in several parts, reads back" with scenarios {
  // The last of each is the start of a grid's heading.
  (code, heap, counters, tried, heading) = each(
    ("4.361", 6, 21, 21, "  *  "),
    ("4.323", 4, 18, 18, "  beside  "),
    ("4.722", 8, 28, 20, "  beside  "),
    ("0.71", 36, 120, 18, "  heap  "),
  )
  with_tool(() => {
    output = run_command("{code} --heap {heap} --counters {counters}").stdout
    expect output.contains("\n  AB  ") and output.count("\n{heading}") > 1
    reader.expect_true_table(output, Game.of(code), heap, counters, tried)
  })
}

test "whatever is printed for any rules is true by plain recursion" (
  spelling: Spelling,
  heap: Between<1, 8>,
  counters: Between<8, 22>,
) with scenarios {
  (arguments, game) = spelling.spell()
  with_tool(() => {
    result = run_command("{arguments} --heap {heap} --counters {counters}")
    expect result.stderr == "" and reader.read_game(result.stdout).moves(heap) == game.moves(heap)
    if result.exit_code == 0 {
      reader.expect_true_table(result.stdout, game, heap, counters, counters)
    } else {
      expect result.exit_code == 1
      reader.expect_true_excuse(result.stdout, game, heap, counters)
    }
  })
}

// README.md gives this as its example.
test "a finished table can be wrong just outside its limits" with scenarios {
  with_tool(() => {
    output = run_command("0.206 --heap 30").stdout
    expect output.contains("at most 73 counters in all")
    expect reader.read_outcome(output, [26, 26, 26]) == "win"
    expect run_command("0.206 --heap 30 --counters 78 --position 26+26+26").stdout
      .ends_with("Position 26+26+26 is a loss for the player to move.\n")
  })
}
