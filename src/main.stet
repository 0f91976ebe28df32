// Exits with 0 for a finished table, 1 if the limits give none, 2 for a bad command line, and 3 if
// output was lost.
import cli
import io
import ./advice
import ./collection { Collection }
import ./defaults { Given }
import ./limits { Counters, Limits, max_counters, max_heap }
import ./losses { HeapCount }
import ./questions { Questions }
import ./report
import ./rules { Rules }
import ./search

type SolvableHeap = Int where 1 <= it <= max_heap

// Finds the multiplication table of a heap game in which the last move loses. Give the rules as a
// CODE, as options or as both. A LIST is like 1,3-5,8- where 8- means 8 or more. A position P is
// like 5+2+2, or is nothing. In it, 5x4 or 5(x4) means four heaps of 5.
data Options {
  code: Text?,            // an octal code, such as 0.77 for Kayles or 0.3... for Nim
  takes: List<Text>,      // a move may take this many counters from a heap
  splits: List<Text>,     // a move may take this many, even 0, and split the rest in two
  unequal: Bool,          // the two parts of a split must differ in size
  heap: SolvableHeap?,    // the largest heap, by default 7 or the largest in a position
  counters: Counters?,    // the most counters in a position, by default as many as are quick
  positions: List<Text>,  // in place of the table, say who wins P and by which moves
  versus: Text?,          // with --position, say how each P differs from Q, which has the same form
  losses: HeapCount?,     // in place of the table, list the losses of up to N heaps
}

Options is cli.Cli {
  code as "CODE",
  takes as "--take LIST",
  splits as "--split LIST",
  positions as "--position P",
  versus as "--versus Q"
}

type Refusal { message: LogLine }

// The library's own message leaves out the range if a number is too long for an Int.
fn with_heap_range(error: cli.Error) -> cli.Error {
  if error.reason is not :invalid or error.name != "--heap" { return error }
  cli.invalid("misere", "--heap must be 1 to {max_heap}")
}

// Returns what the options ask for, or fails with the first thing that's wrong with them.
fn chosen_run(options: Options) -> (Rules, Limits, Questions) {
  questions = chosen_questions(options)
  (chosen_rules(options), chosen_limits(options, questions), questions)
}

fn chosen_rules(options: Options) -> Rules {
  if options.code is none and options.takes.is_empty() and options.splits.is_empty() {
    fail Refusal { message: "give the rules, as a CODE such as 0.77 or by --take and --split" }
  }

  var game = Rules {}
  if options.code is some(code) {
    game = Rules.from_code(code)
      else fail Refusal { message: "CODE must be an octal code, such as 0.77 or 0.3..." }
  }

  for list in options.takes {
    spans = rules.parse_spans(list, 1)
      else fail Refusal { message: "--take needs amounts of 1 or more, as in 1,3-5,8-" }
    game.clear.extend(spans)
    game.shrink.extend(spans)
  }

  for list in options.splits {
    spans = rules.parse_spans(list, 0)
      else fail Refusal { message: "--split needs amounts of 0 or more, as in 0,3-5,8-" }
    game.split.extend(spans)
  }

  if options.unequal and game.split.is_empty() {
    fail Refusal { message: "--unequal needs a rule that splits heaps" }
  }

  game.unequal = options.unequal
  game
}

fn chosen_questions(options: Options) -> Questions {
  positions = options.positions.map(text => read_position("--position", text))
  versus = options.versus else return Questions { positions, most_heaps: options.losses }
  if positions.is_empty() { fail Refusal { message: "--versus needs a --position" } }

  // The library would keep the last, and its help would say that a List can be repeated.
  if Env.args().count(word => word == "--versus" or word.starts_with("--versus=")) > 1 {
    fail Refusal { message: "--versus can only be given once" }
  }

  Questions { positions, versus: read_position("--versus", versus), most_heaps: options.losses }
}

fn read_position(option: Literal, text: Str) -> Collection {
  Collection.parse(text, max_heap, max_counters) catch problem {
    fail Refusal {
      message: match problem {
        :malformed => "{option} needs heaps of 1 or more, as in 5+2+2, 5x4 or 5(x4), or nothing"
        :heap_too_large => "{option} has a heap above {max_heap}, which no limits can hold"
        :too_many_counters => "{option} needs a larger --counters than the most, {max_counters}"
      },
    }
  }
}

fn Options.given(self) -> Given { Given { heap: @heap, counters: @counters } }

fn chosen_limits(options: Options, questions: Questions) -> Limits {
  spec asked = options.given().limits(questions)

  claim if questions.may_run_with(asked) { succeeds and result == asked } else { fails }

  given = options.given()
  limits = given.limits(questions)
  if questions.problem_with(limits) is some(problem) {
    fail Refusal { message: advice.refusal(problem, given, questions) }
  }

  limits
}

// Prints the rules, how the search ended, and then the grids or else the answers. Returns the exit
// code.
fn run<E>(game: Rules, limits: Limits, questions: Questions, print: fn(Str) fails E) -> u8 {
  proved require questions.are_within(limits)

  // A table or an answer is only printed for the game and the limits that were asked for.
  claim before report.finished(shown) {
    shown.finished.game == game and shown.finished.limits == limits
  }

  claim before report.grids(shown, _) { shown.game == game and shown.limits == limits }
  claim before report.answer(shown, _, _) { shown.is_for(game, limits) }
  claim before report.loss_list(shown, _) { shown.is_for(game, limits) }
  claim if succeeds { (result == 0) == report.finished called }

  ending = search.search(game, limits)
  var text = report.game(game, limits.heap) + report.summary(ending)
  if ending is :finished(refined) {
    // The grids can take minutes and come to gigabytes. The heading is written before they're
    // begun, so the student learns the number of classes even if the run is stopped.
    print(replace(edit text, ""))
    if questions.is_empty() {
      report.grids(refined.finished, print)
      return 0
    }
  }

  Questions { positions, versus, most_heaps } = questions
  for position in positions { text.add(report.answer(ending, position, versus)) }
  if most_heaps is some(count) { text.add(report.loss_list(ending, count)) }
  print(text)
  if ending is :finished(_) { 0 } else { 1 }
}

// Returns the exit code, or fails if output was lost.
fn respond() -> u8 {
  // If the library printed the help, losing it would exit with 101.
  options = cli.read<Options>("misere", prints_help: false) catch e {
    if e.reason is not :help { return cli.report(with_heap_range(e)) }
    io.write_stdout(e.help.map(line => "{line.unquoted()}\n").join(""))
    return 0
  }

  (game, limits, questions) = chosen_run(options) catch refusal {
    return cli.report(cli.invalid("misere", refusal.message))
  }

  run(game, limits, questions, text => io.write_stdout(text))
}

fn main() -> u8 {
  respond() catch e { io.report(3, "misere: the output is incomplete: {e}") }
}
