// Runs the real main on a simulated machine. The tests here are of its help, its writes and its
// speed. Those of what it says are in command/, by subject.
import system { FakeEnv, FakeStdout }
import server/scenarios { CommandResult, run_command }
import ./fixtures { rules_of_code }

pub fn with_tool(scene: fn()) { scenarios.run(main, autostart: false, scene) }

pub fn rules_for(arguments: Str) -> Rules {
  chosen_rules(cli.parse<Options>("misere", arguments.words().list()))
}

// Returns the message that the command refuses these arguments with, or none if it accepts them.
// It's only run if they're refused, so a test can try the largest limits without solving them.
pub fn refusal(arguments: Str) -> Text? {
  with Env = FakeEnv { arguments: arguments.words().map(word => "{word}") } {
    {
      _ = chosen_run(cli.read<Options>("misere"))
      return none
    } catch _ {}
  }

  result = run_command(arguments)
  message = result.stderr.trim_prefix("misere: ").trim_suffix(" (see --help)\n")
  expect result == CommandResult { exit_code: 2, stderr: "misere: {message} (see --help)\n" }
  message
}

test "the help has a line for each option" with scenarios {
  flag = each("--help", "-h")
  with_tool(() => {
    result = run_command(flag)
    expect result.exit_code == 0 and result.stderr == ""
    expect result.stdout.starts_with("usage: misere [options] [CODE]\nFinds the multiplication")
    expect result.stdout.count("\n  --") == 8 and result.stdout.ends_with("\n  -h, --help\n")
  })
}

test "the heading of a large table is written before its grids"
    with Stdout, Console = FakeStdout.new(),
      Env = FakeEnv { arguments: ["4.323", "--heap", "12"] } {
  expect main() == 0
  first = Stdout.write_unbuffered.calls[0].args.data.utf8_lossy()
  expect first.starts_with("Whoever") and first.contains("\nFinished: 678 classes.\n")
  expect first.ends_with(" counters.\n")
}

test "no write holds more than a page's width of a grid"
    with Stdout, Console = FakeStdout.new(), Env = FakeEnv.new() {
  (arguments, classes) = each(("4.323 --heap 12", 678), ("0.77 --heap 27 --counters 88", 40))
  Env.arguments = arguments.words().map(word => "{word}")
  expect main() == 0
  for call in Stdout.write_unbuffered.calls { expect call.args.data.size <= 101 * (classes + 2) }
}

test "whatever is printed, losing any one write exits with 3, and nothing is written after it"
    with Stdout, Console = FakeStdout.new(), Env = FakeEnv.new() {
  (arguments, exit_code) = each(
    ("0.77 --heap 27 --counters 88", 0),
    ("0.77 --position 5 --versus 2 --losses 2", 0),
    ("0.77 --heap 12 --counters 30 --position 5 --losses 2", 1),
    ("--help", 0),
    ("0.77 -h", 0),
  )
  Env.arguments = arguments.words().map(word => "{word}")
  expect main() == exit_code
  writes = Stdout.write_unbuffered.calls.size
  expect Stdout.write_unbuffered.calls.sum(call => call.args.data.size) == Stdout.out.size

  kept = each(0..writes)
  for _ in 0..kept { Stdout.write_unbuffered.answer_next(:done) }
  Stdout.write_unbuffered.answer_next(:failed(:full))
  expect main() == 3 and Stdout.write_unbuffered.calls.size == writes + kept + 1
}

// These have room for a few passes over the table for each heap, within a test's limit on steps.
// If the search, a check or the printing goes through every three classes, they run out.
test "nothing takes the cube of the classes, with few heaps or with many" {
  (code, heap, counters, heading) = each(
    ("4.365", 7, 150, "Finished: 2,610 classes."),
    ("4.333", 30, 95, "Finished: 2,052 classes."),
    ("4.333", 30, 94, "had 2,051 classes"),
    ("4.3355", 6, 300, "had 20,627 classes"),
  )
  var text = ""
  _ = run(rules_of_code(code), Limits { heap, counters }, Questions {}, part => text.add(part))
  expect text.contains(heading)
}
