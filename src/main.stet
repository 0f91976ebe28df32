import cli
import io
import ./report
import ./rules { Rules }

type HeapLimit = Int where 1 <= it <= 65_535

// Finds the multiplication table of a heap game in which the last move loses.
data Options {
  code: Text,           // the rules as an octal code, such as 0.77 for Kayles or 0.3... for Nim
  heap: HeapLimit = 7,  // the largest heap
}

Options is cli.Cli { code as "CODE" }

fn main() -> u8 {
  options = cli.read<Options>("misere") catch e { return cli.report(e) }
  game = Rules.from_code(options.code) else return cli.report(
    cli.invalid("misere", "CODE must be an octal code, such as 0.77 or 0.3...")
  )

  io.write_stdout(report.game(game, options.heap)) catch e {
    return io.report(3, "misere: the output is incomplete: {e}")
  }

  0
}
