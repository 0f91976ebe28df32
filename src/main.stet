// Exits with 0 for a finished table, 1 if the limits give none, 2 for a bad command line, and 3 if
// output was lost.
import cli
import io
import system
import ./collection { Collection, Heap }
import ./limits {
  Counters, Limits, are_allowed, larger_limits_hold_more, max_counters, max_heap, may_run,
}
import ./losses { HeapCount }
import ./refine
import ./report
import ./rules { Rules }
import ./solver

const usual_heap = 7

// Without --counters, a run should be quick, however wild the game.
const usual_counters = 120
const usual_positions = 50_000_000

type SolvableHeap = Int where 1 <= it <= max_heap

// Finds the multiplication table of a heap game in which the last move loses. Give the rules as a
// CODE, as options or as both. A LIST is like 1,3-5,8- where 8- means 8 or more. A position P is
// like 5+2+2, or is nothing. In it, 5x4 or 5(x4) means four heaps of 5.
data Options {
  code: Text?,            // an octal code, such as 0.77 for Kayles or 0.3... for Nim
  takes: List<Text>,      // a move may take this many counters from a heap
  splits: List<Text>,     // a move may take this many, even 0, and split the rest in two
  unequal: Bool,          // the two parts of a split must differ in size
  heap: SolvableHeap?,    // the largest heap, by default 7 or the largest in a position
  counters: Counters?,    // the most counters in a position, by default as many as are quick
  positions: List<Text>,  // in place of the table, say who wins P and by which moves
  versus: Text?,          // with --position, say how each P differs from Q, which has the same form
  losses: HeapCount?,     // in place of the table, list the losses of up to N heaps
}

Options is cli.Cli {
  code as "CODE",
  takes as "--take LIST",
  splits as "--split LIST",
  positions as "--position P",
  versus as "--versus Q"
}

type Refusal { message: LogLine }

// The library's own message leaves out the range if a number is too long for an Int.
fn with_heap_range(error: cli.Error) -> cli.Error {
  if error.reason is not :invalid or error.name != "--heap" { return error }
  cli.invalid("misere", "--heap must be 1 to {max_heap}")
}

fn chosen_rules(options: Options) -> Rules {
  if options.code is none and options.takes.is_empty() and options.splits.is_empty() {
    fail Refusal { message: "give the rules, as a CODE such as 0.77 or by --take and --split" }
  }

  var game = Rules {}
  if options.code is some(code) {
    game = Rules.from_code(code)
      else fail Refusal { message: "CODE must be an octal code, such as 0.77 or 0.3..." }
  }

  for list in options.takes {
    spans = rules.parse_spans(list, 1)
      else fail Refusal { message: "--take needs amounts of 1 or more, as in 1,3-5,8-" }
    game.clear.extend(spans)
    game.shrink.extend(spans)
  }

  for list in options.splits {
    spans = rules.parse_spans(list, 0)
      else fail Refusal { message: "--split needs amounts of 0 or more, as in 0,3-5,8-" }
    game.split.extend(spans)
  }

  if options.unequal and game.split.is_empty() {
    fail Refusal { message: "--unequal needs a rule that splits heaps" }
  }

  game.unequal = options.unequal
  game
}

// What the student asks about. With no positions and no list of losses, it's the whole table.
data Questions {
  positions: List<Collection> = [],
  versus: Collection? = none,
  most_heaps: HeapCount? = none,  // in the list of losses
}

spec fn Questions.are_within(self, limits: Limits) -> Bool {
  (every position in @positions { limits.admits(position.heaps) })
    and if @versus is some(other) { limits.admits(other.heaps) }
    and if @most_heaps is some(count) { count * limits.heap <= limits.counters }
}

spec fn Questions.may_run_with(self, limits: Limits) -> Bool {
  @are_within(limits) and may_run(limits.heap, limits.counters)
}

spec fn is_within(position: Collection, largest: Int, most_counters: Int) -> Bool {
  position.heaps.sum() <= most_counters and every heap in position.heaps { heap <= largest }
}

// Returns the largest heap and the most counters in any of the positions.
fn Questions.extent(self) -> (Int, Int) {
  claim every position in @positions { is_within(position, result.0, result.1) }
  claim if @versus is some(other) { is_within(other, result.0, result.1) }
  claim every limits: Limits {
    if @are_within(limits) { result.0 <= limits.heap and result.1 <= limits.counters }
  }

  var largest = @versus?.heaps.max() else 0, most_counters = @versus?.counters() else 0
  for position in @positions {
    largest = max(largest, position.heaps.max() else 0)
    most_counters = max(most_counters, position.counters())
  }

  (largest, most_counters)
}

fn chosen_questions(options: Options) -> Questions {
  positions = options.positions.map(text => read_position("--position", text))
  versus = options.versus else return Questions { positions, most_heaps: options.losses }
  if positions.is_empty() { fail Refusal { message: "--versus needs a --position" } }

  // The library would keep the last, and its help would say that a List can be repeated.
  if Env.args().count(word => word == "--versus" or word.starts_with("--versus=")) > 1 {
    fail Refusal { message: "--versus can only be given once" }
  }

  Questions { positions, versus: read_position("--versus", versus), most_heaps: options.losses }
}

fn read_position(option: Literal, text: Str) -> Collection {
  Collection.parse(text, max_heap, max_counters) catch problem {
    fail Refusal {
      message: match problem {
        :malformed => "{option} needs heaps of 1 or more, as in 5+2+2, 5x4 or 5(x4), or nothing"
        :heap_too_large => "{option} has a heap above {max_heap}, which no limits can hold"
        :too_many_counters => "{option} needs a larger --counters than the most, {max_counters}"
      },
    }
  }
}

// Returns the limits with this heap and the fewest counters that hold the questions, if they're
// allowed.
fn Questions.least_limits(self, heap: Heap) -> Limits? {
  claim if result is some(least) { least.heap == heap }
  claim if result is none {
    every limits: Limits {
      if limits.heap >= heap { not @may_run_with(limits) }
    }
  }

  counters = max(@extent().1, (@most_heaps else 1) * heap)
  prove every limits: Limits {
    if limits.heap >= heap and @may_run_with(limits) { may_run(heap, counters) }
  } by {
    larger_limits_hold_more(heap, counters, limits.heap, limits.counters)
  }

  if are_allowed(heap, counters) { Limits { heap, counters } } else { none }
}

// The limits as a command line gives them.
data Given { heap: Heap?, counters: Counters? }

fn Options.given(self) -> Given { Given { heap: @heap, counters: @counters } }

// Fills in the defaults.
fn Given.limits(self, questions: Questions) -> Limits {
  heap = @heap else max(usual_heap, questions.extent().0)
  Limits { heap, counters: @counters else usual_limits(heap).counters }
}

// Changes just the options that keep the questions from being answered. Returns none if no limits
// can hold them.
fn Given.mended(self, questions: Questions) -> Given? {
  // Advice that's followed is accepted, and never shortens a list of losses.
  claim if result is some(mended) { questions.may_run_with(mended.limits(questions)) }
  claim if result is some(mended) and questions.most_heaps is not none {
    mended.limits(questions).heap >= @limits(questions).heap
  }

  // It only gives up if any limits that would be accepted would shorten the list.
  claim if result is none {
    every limits: Limits {
      if questions.may_run_with(limits) {
        questions.most_heaps is not none and limits.heap < @limits(questions).heap
      }
    }
  }

  (heap, largest) = (@limits(questions).heap, questions.extent().0)
  preferred = max(heap, largest)

  // A smaller heap would cut a list of losses short.
  lowest = if questions.most_heaps is none { max(largest, 1) } else { preferred }
  least = try (questions.least_limits(preferred) else questions.least_limits(lowest))
  var mended = self
  if least.heap != heap { mended.heap = least.heap }

  // The default for the counters follows the new heap.
  counters = mended.limits(questions).counters
  if counters < least.counters or not are_allowed(least.heap, counters) {
    mended.counters = least.counters
  }

  mended
}

// Words the change, as in "raise --heap to 30 and --counters to 90".
fn advice(given: Given, mended: Given, questions: Questions) -> LogLine {
  new = mended.limits(questions)
  heap = given.limits(questions).heap
  counters = Given { ..given, heap: new.heap }.limits(questions).counters
  var raises = List<Text>(), lowers = List<Text>()
  for (option, from, to) in [("--heap", heap, new.heap), ("--counters", counters, new.counters)] {
    if to > from { raises.push("{option} to {to}") }
    if to < from { lowers.push("lower {option} to {to}") }
  }

  if not raises.is_empty() { raises[0] = "raise {raises[0]}" }
  system.unquoted_line((raises + lowers).join(" and "))
}

fn chosen_limits(options: Options, questions: Questions) -> Limits {
  spec asked = options.given().limits(questions)

  claim if questions.may_run_with(asked) { succeeds and result == asked } else { fails }

  given = options.given()
  Limits { heap, counters } = given.limits(questions)
  (largest, most_counters) = questions.extent()
  positions_fit = largest <= heap and most_counters <= counters

  // All that the heading of a list covers has to be within the limits, or it could miss a loss.
  list_fits = (questions.most_heaps else 0) * max(heap, largest) <= counters
  if positions_fit and list_fits and are_allowed(heap, counters) {
    return Limits { heap, counters }
  }

  mended = given.mended(questions) else fail Refusal {
    message: "no limits can hold what was asked, so try fewer or smaller heaps",
  }

  change = advice(given, mended, questions)
  fail Refusal {
    message: if not list_fits {
      "--losses goes outside the limits, so list fewer or smaller heaps, or {change}"
    } else if not positions_fit {
      "a position is outside the limits, so {change}"
    } else if heap <= counters {
      "these limits hold over 2^36 positions, so lower one of them"
    } else if given.heap is none {
      "--heap is {heap} by default, so {change}"
    } else if given.counters is none {
      "a --heap this large is slow to solve, so it needs --counters too"
    } else {
      "--heap is above --counters"
    },
  }
}

// They may have fewer counters than one such heap.
fn usual_limits(heap: Heap) -> Limits {
  counts = Limits { heap, counters: usual_counters }.counts() else panic("that's within the limit")
  Limits { heap, counters: counts.partition_point(count => count <= usual_positions) - 1 }
}

// Returns the exit code.
fn run<E>(game: Rules, limits: Limits, questions: Questions, print: fn(Str) fails E) -> u8 {
  proved require questions.are_within(limits)

  // A table is only printed for the game and the limits that were asked for.
  claim before report.finished(shown) {
    shown.finished.game == game and shown.finished.limits == limits
  }

  claim before report.grids(shown, _) { shown.game == game and shown.limits == limits }
  claim before report.answer(shown, _, _) { shown.game == game and shown.limits == limits }
  claim before report.answer_without_table(solved, _, _) {
    solved.game == game and solved.limits == limits
  }

  claim before report.loss_list(shown, _) { shown.game == game and shown.limits == limits }
  claim before report.loss_list_without_table(solved, _) {
    solved.game == game and solved.limits == limits
  }

  claim if succeeds { (result == 0) == report.finished called }

  Questions { positions, versus, most_heaps } = questions
  var paragraphs: List<Text> = [report.game(game, limits.heap)]
  outcomes = solver.solve(game, limits)
  refined = refine.refine(outcomes) catch stop {
    paragraphs.push(report.unfinished(limits, stop))
    for position in positions {
      paragraphs.push(report.answer_without_table(outcomes, position, versus))
    }

    if most_heaps is some(count) {
      paragraphs.push(report.loss_list_without_table(outcomes, count))
    }

    print(paragraphs.join("\n"))
    return 1
  }

  paragraphs.push(report.finished(refined))
  print(paragraphs.join("\n"))
  if positions.is_empty() and most_heaps is none {
    report.grids(refined.finished, print)
    return 0
  }

  var answers = ""
  for position in positions {
    answers.add("\n{report.answer(refined.finished, position, versus)}")
  }

  if most_heaps is some(count) { answers.add("\n{report.loss_list(refined.finished, count)}") }
  print(answers)
  0
}

// Returns the exit code, or fails if output was lost.
fn respond() -> u8 {
  // If the library printed the help, losing it would exit with 101.
  options = cli.read<Options>("misere", prints_help: false) catch e {
    if e.reason is not :help { return cli.report(with_heap_range(e)) }
    io.write_stdout(e.help.map(line => "{line.unquoted()}\n").join(""))
    return 0
  }

  (game, limits, questions) = {
    asked = chosen_questions(options)
    (chosen_rules(options), chosen_limits(options, asked), asked)
  } catch refusal {
    return cli.report(cli.invalid("misere", refusal.message))
  }

  run(game, limits, questions, text => io.write_stdout(text))
}

fn main() -> u8 {
  respond() catch e { io.report(3, "misere: the output is incomplete: {e}") }
}
