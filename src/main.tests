// These tests run the real main on a simulated machine.
import server/scenarios { CommandResult, run_command }

fn with_tool(scene: fn()) { scenarios.run(main, autostart: false, scene) }

test "the rules are put in words" with scenarios {
  with_tool(() => {
    expect run_command("4.3313 --heap 6").stdout.starts_with("""
      Whoever makes the last move loses. A move can:
        take a whole heap of 1 to 4
        take 1, 2 or 4 from a heap, and leave the rest as one heap
        split a heap in two

      """)
  })
}

test "a bad command line is refused" with scenarios {
  arguments = each("", "0.8", "0.77 --heap 0", "0.77 0.3")
  with_tool(() => {
    result = run_command(arguments)
    expect result.exit_code == 2 and result.stdout == "" and result.stderr.starts_with("misere: ")
  })
}
