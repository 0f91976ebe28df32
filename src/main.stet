// Exits with 0 for a finished table, 1 if the limits give none, 2 for a bad command line, and 3 if
// output was lost.
import cli
import io
import ./collection { Heap }
import ./ranking { Counters, Limits, Ranking }
import ./refine
import ./report
import ./rules { Rules }
import ./solver

// Without --counters, a run should take about a second.
const usual_counters = 120
const usual_positions = 50_000_000

// Finds the multiplication table of a heap game in which the last move loses.
data Options {
  code: Text,      // the rules as an octal code, such as 0.77 for Kayles or 0.3... for Nim
  heap: Heap = 7,  // the largest heap
  // the most counters in a position (by default, as many as are quick to solve)
  counters: Counters?,
}

Options is cli.Cli { code as "CODE" }

type Refusal { message: LogLine }

fn chosen_rules(options: Options) -> Rules {
  Rules.from_code(options.code)
    else fail Refusal { message: "CODE must be an octal code, such as 0.77 or 0.3..." }
}

fn chosen_positions(options: Options) -> Ranking {
  heap = options.heap
  counters = options.counters else return usual_ranking(heap)
  if heap > counters { fail Refusal { message: "--heap is above --counters" } }
  Ranking.new(Limits { heap, counters })
    else fail Refusal { message: "these limits hold over 2^36 positions, so lower one of them" }
}

fn usual_ranking(heap: Heap) -> Ranking {
  for counters in reverse heap..usual_counters + 1 {
    positions = Ranking.new(Limits { heap, counters }) else continue
    if positions.size <= usual_positions { return positions }
  }

  fail Refusal { message: "a --heap this large is slow to solve, so it needs --counters too" }
}

// Returns what to print, and the exit code.
fn run(game: Rules, take positions: Ranking) -> (Text, u8) {
  limits = positions.limits
  rules_text = report.game(game, limits.heap)
  refined = refine.refine(solver.solve(game, positions)) catch stop {
    return ("{rules_text}\n{report.unfinished(limits, stop)}", 1)
  }

  ("{rules_text}\n{report.finished(refined)}", 0)
}

fn main() -> u8 {
  options = cli.read<Options>("misere") catch e { return cli.report(e) }
  (game, positions) = (chosen_rules(options), chosen_positions(options)) catch refusal {
    return cli.report(cli.invalid("misere", refusal.message))
  }

  (text, exit_code) = run(game, positions)
  io.write_stdout(text) catch e { return io.report(3, "misere: the output is incomplete: {e}") }

  exit_code
}
