// What's printed when the limits give no table.
import server/scenarios { CommandResult, run_command }
import /src/collection { Collection, Heap }
import /src/limits { Limits, max_heap }
import /src/main { refusal, with_tool }
import /src/plain
import /src/refine
import /src/report
import ./openings { kayles_rules }

test "limits that are too small print no table, and say what went wrong" with scenarios {
  with_tool(() => {
    expected = """
      {kayles_rules}

      Not finished, for positions with no heap above 12 and at most 30 counters in all.
      The last draft had 12 classes, but it was wrong about 9+5+2+2, which is a loss.
      The next has to try 9+9+9 beside companions of up to 9 counters, which takes 36 in all.
      A table may take many more counters than that, and some games have no finite table.
      Try a larger --counters or a smaller --heap.

      """
    expect run_command("0.77 --heap 12 --counters 30")
      == CommandResult { exit_code: 1, stdout: expected }
  })
}

// Kayles takes 88 counters.
test "the next draft's counters aren't passed off as a table's" with scenarios {
  with_tool(() => {
    expected = """
      {kayles_rules}

      Not finished, for positions with no heap above 27 and at most 74 counters in all.
      The last draft had 33 classes, but its answers depended on the order of combining.
      The next has to try 27+27 beside companions of up to 21 counters, which takes 75 in all.
      A table may take many more counters than that, and some games have no finite table.
      Try a larger --counters or a smaller --heap.

      """
    expect run_command("0.77 --heap 27") == CommandResult { exit_code: 1, stdout: expected }
  })
}

test "a draft that gets every position right, but is inconsistent, isn't printed" with scenarios {
  with_tool(() => {
    result = run_command("0.06 --heap 5 --counters 14")
    expect result.exit_code == 1 and not result.stdout.contains("Finished")
    expect result.stdout.contains("3 classes, but its answers depended on the order of combining")
  })
}

test "a larger --counters is suggested just when the next draft's would be accepted"
    with scenarios {
  heap = Heap(each(1..=max_heap))
  most = plain.most_counters[heap - 1]
  with_tool(() => {
    for needed in [heap + 1, most, most + 1, 2 * most].filter(needed => needed > heap) {
      stop = refine.OutOfRoom {
        collection: Collection.of([heap]),
        companion_counters: needed - heap,
        last_draft: none,
      }

      text = report.unfinished(Limits { heap, counters: heap }, stop)
      expect text.contains("which takes {needed} in all")
      expect text.contains("larger --counters")
        == (refusal("0.77 --heap {heap} --counters {needed}") is none)
    }
  })
}
