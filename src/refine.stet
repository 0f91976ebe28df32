// Finds the table. We start with no companion but the empty one, and allow them a counter more each
// time that the draft fails its check.
//
// A draft can have several flaws, and this order decides which one "Not finished" prints:
// 1. A mistake of the draft: the first position that it gets wrong, adding a heap at a time.
// 2. A mistake of its table, which adds the example of a heap's class in place of the heap.
// 3. That the table is inconsistent, and then whatever else `certify` finds.
import ./check { Finished, Flaw }
import ./collection { Collection }
import ./drafts { Candidates, Draft, Stepper, Untestable }
import ./limits { Limits }
import ./outcomes { Outcomes }
import ./quotient { Class, Table }
import ./walk

pub data Refined {
  finished: Finished,
  companions: Limits,  // those that the signatures cover
}

pub data Rejected { classes: Size, flaw: Flaw }

// The limits are too small to try this collection beside every companion.
pub data OutOfRoom { collection: Collection, companion_counters: Size, last_draft: Rejected? }

type Failure { draft: Draft, reason: Reason }

// Finding a draft's flaw is slow. So if it fails one of the two quick tests, that's put off until
// the search has to explain itself.
type Reason = repeats_mistake | does_not_commute | flaw(Flaw)

pub fn refine(outcomes: Outcomes) -> Refined {
  claim if succeeds {
    result.finished.game == outcomes.game and result.finished.limits == outcomes.limits
  }

  var candidates = Candidates.new(outcomes), failures = List<Failure>()
  var mistake: Collection? = none, reach = 0
  loop {
    draft = candidates.group(outcomes, reach) catch Untestable { collection } {
      last_draft = explain(outcomes, candidates, failures)
      fail OutOfRoom { collection, companion_counters: reach, last_draft }
    }

    // One more counter often changes nothing.
    if not (failures.last() is some(last) and last.draft == draft and not last.needs_more_reach()) {
      var stepper = candidates.stepper(draft)
      {
        finished = try_draft(edit stepper, outcomes, reach, mistake)
        return Refined { finished, companions: Limits { ..outcomes.limits, counters: reach } }
      } catch reason {
        if reason is :flaw(:wrong_outcome(position, _)) { mistake = position }
        failures.push(Failure { draft, reason })
      }
    }

    reach += 1
  }
}

// Whether its flaw is in the choice of companions, which is all that depends on the reach.
fn Failure.needs_more_reach(self) -> Bool { @reason is :flaw(:untested_companion | :not_separated) }

// Returns the draft's table, or fails with a Reason. An earlier draft was wrong about `mistake`.
fn try_draft(
  edit stepper: Stepper,
  outcomes: Outcomes,
  reach: Size,
  mistake: Collection?,
) -> Finished {
  if repeats(edit stepper, outcomes, mistake) { fail Reason.repeats_mistake }
  if not commutes(edit stepper, outcomes) { fail Reason.does_not_commute }
  finish(edit stepper, outcomes, reach) catch flaw { fail Reason.flaw(flaw) }
}

// Whether a draft is wrong about the same position as an earlier one.
fn repeats(edit stepper: Stepper, outcomes: Outcomes, mistake: Collection?) -> Bool {
  position = mistake else return false
  stepper.is_loss(outcomes, stepper.plus_all(0, position.heaps)) != outcomes.is_loss(position)
}

// The table multiplies by a class by adding the heaps of its example. These are those of each heap.
fn heap_examples(edit stepper: Stepper, outcomes: Outcomes) -> List<Collection> {
  List.filled_by(outcomes.limits.heap, i => stepper.example(stepper.plus(0, i + 1)))
}

// Whether the table would give the same class for any two more heaps, in either order. Most drafts
// fail this, and usually at their largest classes.
fn commutes(edit stepper: Stepper, outcomes: Outcomes) -> Bool {
  examples = Set.of(heap_examples(edit stepper, outcomes)).keys()
  for class in reverse 0..stepper.classes() {
    for i, a in examples {
      with_a = stepper.plus_all(class, a.heaps)
      for b in examples[..i] {
        with_b = stepper.plus_all(class, b.heaps)
        if stepper.plus_all(with_a, b.heaps) != stepper.plus_all(with_b, a.heaps) { return false }
      }
    }
  }

  true
}

// Returns the table of a draft that passed the quick tests, or fails with its first flaw.
fn finish(edit stepper: Stepper, outcomes: Outcomes, reach: Size) -> Finished {
  claim if succeeds {
    result.game == outcomes.game and result.limits == outcomes.limits
  }

  // `certify` begins with the table's first mistake, which is usually the draft's too. The draft
  // needs a walk of its own if it may not be, since the draft's comes first. It also gets one if
  // the table is large, so that a wrong one is never built. A table takes the square of the classes
  // in memory, and a game with no finite table can have tens of thousands.
  is_large = stepper.classes() * stepper.classes() > outcomes.large.size()
  if is_large or table_differs_from_draft(edit stepper, outcomes) {
    if mistake_of_draft(edit stepper, outcomes) is some(flaw) { fail flaw }
  }

  check.certify(table_of(edit stepper, outcomes, reach), outcomes)
}

// Whether adding some heap's example to a class, as the table does, ever isn't the same as adding
// the heap, as the draft does.
fn table_differs_from_draft(edit stepper: Stepper, outcomes: Outcomes) -> Bool {
  for i, example in heap_examples(edit stepper, outcomes) {
    if example.heaps == [i + 1] { continue }
    for class in 0..stepper.classes() {
      if stepper.plus(class, i + 1) != stepper.plus_all(class, example.heaps) { return true }
    }
  }

  false
}

fn mistake_of_draft(edit stepper: Stepper, outcomes: Outcomes) -> Flaw? {
  is_loss = losing_classes(stepper, outcomes)
  first_mistake(outcomes, is_loss, (class, heap) => stepper.plus(class, heap))
}

// Finds what `certify` would, without building the table. It's for a draft with no mistake.
fn mistake_of_table(edit stepper: Stepper, outcomes: Outcomes) -> Flaw? {
  if not table_differs_from_draft(edit stepper, outcomes) { return none }
  is_loss = losing_classes(stepper, outcomes)
  examples = heap_examples(edit stepper, outcomes)
  first_mistake(
    outcomes,
    is_loss,
    (class, heap) => stepper.plus_all(class, examples[heap - 1].heaps),
  )
}

fn first_mistake(outcomes: Outcomes, is_loss: [Bool], plus: fn(Size, Int) -> Size) -> Flaw? {
  check.wrong_about(try walk.first_disagreement(outcomes, is_loss, plus), outcomes)
}

fn losing_classes(stepper: Stepper, outcomes: Outcomes) -> List<Bool> {
  List.filled_by(stepper.classes(), class => stepper.is_loss(outcomes, class))
}

fn table_of(edit stepper: Stepper, outcomes: Outcomes, reach: Size) -> Table {
  classes = List.filled_by(stepper.classes(), class => Class {
    example: stepper.example(class),
    is_loss: stepper.is_loss(outcomes, class),
  })

  Table {
    of_heap: List.filled_by(outcomes.limits.heap, i => stepper.plus(0, i + 1)),
    products: List.filled_by(
      classes.size,
      a => classes.map(b => stepper.plus_all(a, b.example.heaps)),
    ),
    companions: few_companions(classes, outcomes, reach),
    classes,
  }
}

// Picks a short list of examples that do the work of all the companions. Each has to tell apart two
// classes that the smaller ones before it don't.
fn few_companions(classes: [Class], outcomes: Outcomes, reach: Size) -> List<Size> {
  var chosen = List<Size>(), groups = List.filled(classes.size, 0), group_count = 0
  for companion, class in classes {
    if group_count == classes.size or class.example.counters() > reach { break }
    var finer = List.filled(2 * classes.size, -1), count = 0  // by group and outcome
    for i, edit group in groups {
      edit part = finer[2 * group + Int(outcomes.loses_beside(classes[i].example, class.example))]
      if part < 0 { (part, count) = (count, count + 1) }
      group = part
    }

    if count > group_count { chosen.push(companion) }
    group_count = count
  }

  chosen
}

// Says what's wrong with the last draft. If it repeats the mistake that would be given for the one
// before it, we give that, and otherwise its own first flaw.
fn explain(outcomes: Outcomes, candidates: Candidates, failures: [Failure]) -> Rejected? {
  Failure { draft, reason } = try failures.last()
  var stepper = candidates.stepper(draft)
  own = first_flaw(edit stepper, outcomes, reason)

  // A draft with no mistake can't repeat one, which saves going through the others.
  if own is :wrong_outcome(_, _) {
    earlier = mistake_to_give(outcomes, candidates, failures[..failures.size - 1])
    if earlier is some(position) and repeats(edit stepper, outcomes, position) {
      return Rejected { classes: draft.classes, flaw: check.wrong_about(position, outcomes) }
    }
  }

  Rejected { classes: draft.classes, flaw: own }
}

// Returns the position that the last of these drafts would be said to get wrong, if any. A mistake
// is handed on for as long as each draft repeats it.
fn mistake_to_give(outcomes: Outcomes, candidates: Candidates, failures: [Failure]) -> Collection? {
  var mistake: Collection? = none
  for failure in failures {
    var stepper = candidates.stepper(failure.draft)
    if repeats(edit stepper, outcomes, mistake) { continue }
    flaw = first_flaw(edit stepper, outcomes, failure.reason)
    mistake = if flaw is :wrong_outcome(position, _) { position } else { none }
  }

  mistake
}

// Follows the order at the top of this file, and never builds a table.
fn first_flaw(edit stepper: Stepper, outcomes: Outcomes, reason: Reason) -> Flaw {
  match reason {
    :flaw(known) => known
    :repeats_mistake => mistake_of_draft(edit stepper, outcomes)
      else panic("a draft that repeats a mistake has a first one")
    :does_not_commute => mistake_of_draft(edit stepper, outcomes)
      else mistake_of_table(edit stepper, outcomes)
      else :inconsistent
  }
}
