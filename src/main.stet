// Exits with 0 for a finished table, 1 if the limits give none, 2 for a bad command line, and 3 if
// output was lost.
import cli
import io
import ./collection { Heap }
import ./ranking { Counters, Limits, Ranking }
import ./refine
import ./report
import ./rules { Rules }
import ./solver

// Finds the multiplication table of a heap game in which the last move loses.
data Options {
  code: Text,               // the rules as an octal code, such as 0.77 for Kayles or 0.3... for Nim
  heap: Heap = 7,           // the largest heap
  counters: Counters = 60,  // the most counters in a position
} where heap <= counters, "--heap is above --counters"

Options is cli.Cli { code as "CODE" }

fn refuse(message: LogLine) -> u8 { cli.report(cli.invalid("misere", message)) }

// Returns what to print, and the exit code.
fn run(game: Rules, take positions: Ranking) -> (Text, u8) {
  limits = positions.limits
  rules_text = report.game(game, limits.heap)
  refined = refine.refine(solver.solve(game, positions)) catch stop {
    return ("{rules_text}\n{report.unfinished(limits, stop)}", 1)
  }

  ("{rules_text}\n{report.finished(refined)}", 0)
}

fn main() -> u8 {
  options = cli.read<Options>("misere") catch e { return cli.report(e) }
  game = Rules.from_code(options.code)
    else return refuse("CODE must be an octal code, such as 0.77 or 0.3...")
  positions = Ranking.new(Limits { heap: options.heap, counters: options.counters })
    else return refuse("these limits hold more than 2^36 positions, so lower --heap or --counters")

  (text, exit_code) = run(game, positions)
  io.write_stdout(text) catch e { return io.report(3, "misere: the output is incomplete: {e}") }

  exit_code
}
