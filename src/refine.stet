// Finds the table. We start with no companion but the empty one, and allow them a counter more each
// time that the draft fails its check.
import ./check { Finished, Flaw }
import ./collection { Collection }
import ./drafts { Candidates, Draft, Stepper, Untestable }
import ./limits { Limits }
import ./outcomes { Outcomes }
import ./quotient { Class, Table }
import ./walk

pub data Refined {
  finished: Finished,
  companions: Limits,  // those that the signatures cover
}

pub data Rejected { classes: Size, flaw: Flaw }

// The limits are too small to try this collection beside every companion.
pub data OutOfRoom { collection: Collection, companion_counters: Size, last_draft: Rejected? }

// A draft that failed. Finding its flaw is slow, so that's put off for as long as it can be.
type Failure { draft: Draft, reach: Size, flaw: Flaw? }

pub fn refine(outcomes: Outcomes) -> Refined {
  claim if succeeds {
    result.finished.game == outcomes.game and result.finished.limits == outcomes.limits
  }

  var candidates = Candidates.new(outcomes), failures = List<Failure>()
  var mistake: Collection? = none, reach = 0
  loop {
    draft = candidates.group(outcomes, reach) catch Untestable { collection } {
      last_draft = explain(outcomes, candidates, edit failures)
      fail OutOfRoom { collection, companion_counters: reach, last_draft }
    }

    // One more counter often changes nothing.
    if not (failures.last() is some(last) and last.draft == draft and not last.needs_more_reach()) {
      var stepper = candidates.stepper(draft), flaw: Flaw? = none
      if not repeats(edit stepper, outcomes, mistake) and commutes(edit stepper, outcomes) {
        {
          finished = finish(edit stepper, outcomes, reach, does_commute: true)
          return Refined { finished, companions: Limits { ..outcomes.limits, counters: reach } }
        } catch found {
          if found is :wrong_outcome(position, _) { mistake = position }
          flaw = found
        }
      }

      failures.push(Failure { draft, reach, flaw })
    }

    reach += 1
  }
}

// Whether its flaw is in the choice of companions, which is all that depends on the reach.
fn Failure.needs_more_reach(self) -> Bool { @flaw is some(:untested_companion | :not_separated) }

// Says what's wrong with the last draft. If a draft repeats the mistake that would be given for the
// one before it, we give that, and otherwise its own first one.
fn explain(outcomes: Outcomes, candidates: Candidates, edit failures: [Failure]) -> Rejected? {
  edit last = try failures.last()
  classes = last.draft.classes
  var flaw = last.find_flaw(outcomes, candidates)
  if flaw is not :wrong_outcome(_, _) { return Rejected { classes, flaw } }

  var mistake: Collection? = none
  for edit failure in failures {
    var stepper = candidates.stepper(failure.draft)
    if repeats(edit stepper, outcomes, mistake) { continue }
    flaw = failure.find_flaw(outcomes, candidates)
    mistake = if flaw is :wrong_outcome(position, _) { position } else { none }
  }

  Rejected { classes, flaw }
}

fn Failure.find_flaw(edit self, outcomes: Outcomes, candidates: Candidates) -> Flaw {
  if @flaw is some(known) { return known }
  var stepper = candidates.stepper(@draft)
  does_commute = commutes(edit stepper, outcomes)
  _ = finish(edit stepper, outcomes, @reach, does_commute) catch found {
    @flaw = found
    return found
  }

  panic("a draft that fails a quick test fails its check")
}

// Whether a draft is wrong about the same position as an earlier one.
fn repeats(edit stepper: Stepper, outcomes: Outcomes, mistake: Collection?) -> Bool {
  position = mistake else return false
  stepper.is_loss(outcomes, stepper.plus_all(0, position.heaps)) != outcomes.is_loss(position)
}

// The table multiplies by a class by adding the heaps of its example. These are those of each heap.
fn heap_examples(edit stepper: Stepper, outcomes: Outcomes) -> List<Collection> {
  List.filled_by(outcomes.limits.heap, i => stepper.example(stepper.plus(0, i + 1)))
}

// Whether the table would give the same class for any two more heaps, in either order. Most drafts
// fail this, and usually at their largest classes.
fn commutes(edit stepper: Stepper, outcomes: Outcomes) -> Bool {
  examples = Set.of(heap_examples(edit stepper, outcomes)).keys()
  for class in reverse 0..stepper.classes() {
    for i, a in examples {
      with_a = stepper.plus_all(class, a.heaps)
      for b in examples[..i] {
        with_b = stepper.plus_all(class, b.heaps)
        if stepper.plus_all(with_a, b.heaps) != stepper.plus_all(with_b, a.heaps) { return false }
      }
    }
  }

  true
}

// Returns the draft's table, or fails with the first flaw that `certify` or a walk finds in it.
fn finish(edit stepper: Stepper, outcomes: Outcomes, reach: Size, does_commute: Bool) -> Finished {
  claim if succeeds {
    result.game == outcomes.game and result.limits == outcomes.limits
  }

  count = stepper.classes()
  is_loss = List.filled_by(count, class => stepper.is_loss(outcomes, class))
  examples = heap_examples(edit stepper, outcomes)
  table_differs = differs(edit stepper, examples)

  // A whole table takes the square of the classes in memory, and a game with no finite table can
  // have tens of thousands. So unless it's small, we first do the tests that don't need one.
  if table_differs or not does_commute or count * count > outcomes.large.size() {
    compare(outcomes, is_loss, (class, heap) => stepper.plus(class, heap))
  }

  if not does_commute {
    if table_differs {
      compare(outcomes, is_loss, (class, heap) => stepper.plus_all(class, examples[heap - 1].heaps))
    }

    fail Flaw.inconsistent
  }

  classes = List.filled_by(count, class => Class {
    example: stepper.example(class),
    is_loss: is_loss[class],
  })

  table = Table {
    of_heap: List.filled_by(examples.size, i => stepper.plus(0, i + 1)),
    products: List.filled_by(
      classes.size,
      a => classes.map(b => stepper.plus_all(a, b.example.heaps)),
    ),
    companions: few_companions(classes, outcomes, reach),
    classes,
  }

  check.certify(table, outcomes)
}

// Whether adding some heap's example to a class ever isn't the same as adding the heap.
fn differs(edit stepper: Stepper, examples: [Collection]) -> Bool {
  for i, example in examples {
    if example.heaps == [i + 1] { continue }
    for class in 0..stepper.classes() {
      if stepper.plus(class, i + 1) != stepper.plus_all(class, example.heaps) { return true }
    }
  }

  false
}

fn compare(outcomes: Outcomes, is_loss: [Bool], plus: fn(Size, Int) -> Size) {
  if walk.first_disagreement(outcomes, is_loss, plus) is some(position) {
    fail check.wrong_about(position, outcomes)
  }
}

// Picks a short list of examples that do the work of all the companions. Each has to tell apart two
// classes that the smaller ones before it don't.
fn few_companions(classes: [Class], outcomes: Outcomes, reach: Size) -> List<Size> {
  var chosen = List<Size>(), groups = List.filled(classes.size, 0), group_count = 0
  for companion, class in classes {
    if group_count == classes.size or class.example.counters() > reach { break }
    var finer = List.filled(2 * classes.size, -1), count = 0  // by group and outcome
    for i, edit group in groups {
      edit part = finer[2 * group + Int(outcomes.loses_beside(classes[i].example, class.example))]
      if part < 0 { (part, count) = (count, count + 1) }
      group = part
    }

    if count > group_count { chosen.push(companion) }
    group_count = count
  }

  chosen
}
