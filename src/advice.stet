// Tells the student why the limits were refused, and what to change.
import system
import ./collection { Heap }
import ./defaults { Given }
import ./limits { Counters, Limits, are_allowed, larger_limits_hold_more, may_run }
import ./questions { Problem, Questions }

pub fn refusal(problem: Problem, given: Given, questions: Questions) -> LogLine {
  advice = advise(given, questions)
    else return "no limits can hold what was asked, so try fewer or smaller heaps"
  match problem {
    :list_outside => "--losses goes outside the limits, so list fewer or smaller heaps, or {advice}"
    :position_outside => "a position is outside the limits, so {advice}"
    :heap_above_counters => match (given.heap, given.counters) {
      (none, _) => "--heap is {given.limits(questions).heap} by default, so {advice}"
      (some(_), none) => "a --heap this large is slow to solve, so it needs --counters too"
      (some(_), some(_)) => "--heap is above --counters"
    }
    :too_many_positions => "these limits hold over 2^36 positions, so lower one of them"
  }
}

// An option's value as it stands, whether given or by default, and the one that it needs.
type Change { from: Counters, to: Counters }

// An option that can stay as it is has no change.
type Advice { heap: Change? = none, counters: Change? = none }

// Returns the command line's limits once the student has made the changes.
fn Advice.applied_to(self, given: Given) -> Given {
  Given { heap: @heap?.to else given.heap, counters: @counters?.to else given.counters }
}

// It reads as in "raise --heap to 30 and --counters to 90".
Advice is Shown {
  fn text(self) -> LogLine {
    var raises = List<Text>(), lowers = List<Text>()
    for (option, needed) in [("--heap", @heap), ("--counters", @counters)] {
      Change { from, to } = needed else continue
      if to > from {
        raises.push("{option} to {to}")
      } else {
        lowers.push("lower {option} to {to}")
      }
    }

    if not raises.is_empty() { raises[0] = "raise {raises[0]}" }
    system.unquoted_line((raises + lowers).join(" and "))
  }
}

// Changes just the options that keep the questions from being answered. Returns none if no limits
// can hold them.
fn advise(given: Given, questions: Questions) -> Advice? {
  // Advice that's followed is accepted, and never shortens a list of losses.
  claim if result is some(advice) {
    questions.may_run_with(advice.applied_to(given).limits(questions))
  }

  claim if result is some(advice) and questions.most_heaps is not none {
    advice.applied_to(given).limits(questions).heap >= given.limits(questions).heap
  }

  // It only gives up if any limits that would be accepted would shorten the list.
  claim if result is none {
    every limits: Limits {
      if questions.may_run_with(limits) {
        questions.most_heaps is not none and limits.heap < given.limits(questions).heap
      }
    }
  }

  (heap, largest) = (given.limits(questions).heap, questions.extent().heap)
  preferred = max(heap, largest)

  // A smaller heap would cut a list of losses short.
  lowest = if questions.most_heaps is none { largest } else { preferred }
  least = try (least_limits(questions, preferred) else least_limits(questions, lowest))
  var advice = Advice {}
  if least.heap != heap { advice.heap = Change { from: heap, to: least.heap } }

  // The default for the counters follows the new heap.
  counters = advice.applied_to(given).limits(questions).counters
  if counters < least.counters or not are_allowed(least.heap, counters) {
    advice.counters = Change { from: counters, to: least.counters }
  }

  advice
}

// Returns the limits with this heap and the fewest counters that hold the questions, if they're
// allowed.
fn least_limits(questions: Questions, heap: Heap) -> Limits? {
  claim if result is some(least) { least.heap == heap }
  claim if result is none {
    every limits: Limits {
      if limits.heap >= heap { not questions.may_run_with(limits) }
    }
  }

  counters = max(heap, max(questions.extent().counters, questions.counters_for_list(heap)))
  prove every limits: Limits {
    if limits.heap >= heap and questions.may_run_with(limits) { may_run(heap, counters) }
  } by {
    larger_limits_hold_more(heap, counters, limits.heap, limits.counters)
  }

  if are_allowed(heap, counters) { Limits { heap, counters } } else { none }
}
