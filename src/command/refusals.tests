// Command lines that are refused, and the advice that comes with them.
import server/scenarios
import /src/main { refusal, with_tool }
import /src/plain
import /src/reader
import ./asked { Asked }

test "a bad command line is refused" with scenarios {
  arguments = each(
    "",
    "0.8",
    "--take 0",
    "--split x",
    "--take 1 --unequal",
    "0.77 --heap 0",
    "0.77 --heap 100",
    "0.77 --heap 65535",
    "0.77 0.3",
    "0.77 --heap 9 --counters 8",
    "0.77 --heap 50 --counters 500",
  )
  with_tool(() => { expect refusal(arguments) is not none })
}

test "a refusal says what's wrong with the rules or the limits" with scenarios {
  with_tool(() => {
    expect refusal("--take 1 --unequal") == "--unequal needs a rule that splits heaps"
    expect refusal("0.77 --heap 100")
      == "a --heap this large is slow to solve, so it needs --counters too"
    expect refusal("0.77 --heap 50 --counters 500")
      == "these limits hold over 2^36 positions, so lower one of them"
  })
}

test "a --heap above 132 is refused with that number, whatever the counters" with scenarios {
  heap = each("133", "65535", "65536", "99999999999999999999")
  counters = each("", "--counters 20", "--counters 133", "--counters 65535")
  with_tool(() => {
    expect refusal("0.77 --heap {heap} {counters}") == "--heap must be 1 to 132"
  })
}

test "a position that can't be read or solved is refused, with the option's name" with scenarios {
  (before, option) = each(("0.77", "--position"), ("0.77 --position 1", "--versus"))
  with_tool(() => {
    expect refusal("{before} {option} 5+0+2")
      == "{option} needs heaps of 1 or more, as in 5+2+2, 5x4 or 5(x4), or nothing"
    for rest in ["133+2", "133 --heap 5 --counters 200"] {
      expect refusal("{before} {option} {rest}")
        == "{option} has a heap above 132, which no limits can hold"
    }

    expect refusal("{before} {option} 1x65536")
      == "{option} needs a larger --counters than the most, 65535"
  })
}

test "--versus needs a --position, and is only given once" with scenarios {
  with_tool(() => {
    expect refusal("0.77 --versus 2") == "--versus needs a --position"
    for second in ["--versus 3", "--versus=3"] {
      expect refusal("0.77 --position 1 --versus 2 {second}") == "--versus can only be given once"
    }
  })
}

test "a bad --losses is refused, with the option's name" with scenarios {
  count = each("0", "7", "-1", "two", "1.5", "99999999999999999999", "")
  with_tool(() => {
    expect refusal("0.77 --losses {count}") is some(message) and message.contains("--losses")
  })
}

test "too few counters for the default heap aren't blamed on --heap" with scenarios {
  question = each("--position 2+2", "")
  with_tool(() => {
    expect refusal("0.77 --counters 5 {question}")
      == "--heap is 7 by default, so raise --counters to 7"
    expect refusal("0.77 --heap 7 --counters 5 {question}") == "--heap is above --counters"
  })
}

test "a position outside the limits is refused, with each option to raise" with scenarios {
  (arguments, advice) = each(
    ("--heap 3 --position 4", "--heap to 4"),
    ("--heap 3 --counters 20 --position 2 --position 3x7 --position 1", "--counters to 21"),
    ("--heap 3 --counters 20 --position 5 --position 3x7", "--heap to 5 and --counters to 21"),
    ("--position 1x121", "--counters to 121"),
    ("--position 24x3+3", "--counters to 75"),
    ("--position 132", "--counters to 132"),
    ("--counters 8 --position 9", "--counters to 9"),
    ("--counters 5 --position 6", "--counters to 7"),
    ("--heap 3 --position 3 --versus 4", "--heap to 4"),
    ("--heap 3 --counters 20 --position 3 --versus 3x7", "--counters to 21"),
  )
  with_tool(() => {
    expect refusal("0.77 {arguments}") == "a position is outside the limits, so raise {advice}"
  })
}

test "a list that would go outside the limits is refused, with what to raise" with scenarios {
  (arguments, advice) = each(
    ("--losses 3 --heap 3 --counters 8", "--counters to 9"),
    ("--losses 4 --heap 24", "--counters to 96"),
    ("--losses 4 --position 24", "--counters to 96"),
    ("--losses 1 --counters 6", "--counters to 7"),
    ("--losses 3 --heap 3 --counters 8 --position 3x4", "--counters to 12"),
    ("--losses 3 --heap 3 --counters 9 --position 4", "--heap to 4 and --counters to 12"),
  )
  with_tool(() => {
    expect refusal("0.77 {arguments}")
      == "--losses goes outside the limits, so list fewer or smaller heaps, or raise {advice}"
  })
}

test "advice names every option that has to change, up or down" with scenarios {
  (arguments, advice) = each(
    ("--heap 5 --position 30+30+30", "raise --heap to 30 and --counters to 90"),
    ("--heap 5 --position 100", "raise --heap to 100 and --counters to 100"),
    ("--heap 5 --position 30 --losses 3", "raise --heap to 30 and --counters to 90"),
    ("--position 2x1000", "raise --counters to 2000 and lower --heap to 2"),
    ("--heap 9 --position 2x1000 --versus 3", "raise --counters to 2000 and lower --heap to 3"),
    ("--heap 2 --counters 1000 --position 30+1", "raise --heap to 30 and lower --counters to 31"),
  )
  with_tool(() => {
    expect refusal("0.77 {arguments}") == "a position is outside the limits, so {advice}"
  })
}

test "a question that no limits can hold gets no number to try" with scenarios {
  arguments = each(
    "--position 100+100",
    "--position 1x200 --versus 100",
    "--heap 132 --losses 6",
    "--heap 24 --losses 6",
    "--position 2x1000 --losses 1",  // A --heap of 2 would cut the list short.
  )
  counters = each("", "--counters 5", "--counters 200", "--counters 65535")
  with_tool(() => {
    expect refusal("0.77 {arguments} {counters}")
      == "no limits can hold what was asked, so try fewer or smaller heaps"
  })
}

test "advice leads to an accepted command, and only what can't be held gets none" (_seed: Int)
    with scenarios {
  with_tool(() => {
    for _ in 0..20 {
      asked = Asked.any()
      (heap, counters) = (asked.heap_in_force(), asked.counters_in_force())
      is_held = asked.fits(heap, counters)
      expect (refusal(asked.arguments()) is none)
        == (is_held and heap <= counters <= plain.most_counters[heap - 1])

      message = refusal(asked.arguments()) else continue
      expect message.contains("no limits can hold") == not asked.can_be_held()
      if not asked.can_be_held() {
        expect not message.bytes.any(byte => byte.is_digit())
        continue
      }

      new_heap = reader.read_advice(message, "--heap", heap)
      with_heap = Asked { ..asked, heap: new_heap else asked.heap }
      new_counters = reader.read_advice(message, "--counters", with_heap.counters_in_force())
      if is_held and new_heap is none and new_counters is none { continue }
      with_counters = Asked { ..asked, counters: new_counters else asked.counters }
      expect refusal(Asked { ..with_heap, counters: with_counters.counters }.arguments()) is none
      if asked.most_heaps is not none { expect with_heap.heap_in_force() >= heap }

      // Neither option is named for nothing.
      if new_counters is not none { expect refusal(with_heap.arguments()) is not none }
      if new_heap is not none {
        expect new_heap == asked.largest
        expect refusal(with_counters.arguments()) is not none
      }
    }
  })
}

test "a refusal only names a --heap that wasn't given along with its number" (_seed: Int)
    with scenarios {
  with_tool(() => {
    for _ in 0..40 {
      asked = Asked { ..Asked.any(), heap: none }
      message = refusal(asked.arguments()) else continue
      for rest in message.split_text("--heap").list()[1..] {
        expect rest.starts_with(" to ")
          or rest.starts_with(" is {asked.heap_in_force()} by default")
      }
    }
  })
}
