import sim
import ./solver
import ./fixtures {
  Between, RealHeap, any_full_position, collection_of, real_limits, rules_of, solved_with,
}
import ./plain { Game, Player }
import ./limits { Limits }
import ./quotient { Table }
import ./refine

// Both lists are by class.
type Steps { is_loss: List<Bool>, with_heap: List<List<Size>> }

fn Steps.class_of(self, heaps: [Int]) -> Size {
  var class: Size = 0
  for heap in heaps { class = @with_heap[class][heap - 1] }
  class
}

fn Steps.loses(self, heaps: [Int]) -> Bool { @is_loss[@class_of(heaps)] }

fn Steps.first_mistake(self, solved: Outcomes) -> Collection? {
  first_disagreement(solved, @is_loss, (class, heap) => @with_heap[class][heap - 1])
}

// Makes steps that are right, with as few classes as it takes when the largest heaps come first.
fn right_steps(edit player: Player, limits: Limits) -> Steps {
  var steps = Steps { is_loss: [], with_heap: [] }, known = Map<(Bool, List<Size>), Size>()
  _ = add_class(edit steps, edit known, edit player, [], limits)
  steps
}

// The empty collection is class 0, and any others share a class if all that follows them is alike.
fn add_class(
  edit steps: Steps,
  edit known: Map<(Bool, List<Size>), Size>,
  edit player: Player,
  heaps: List<Int>,
  limits: Limits,
) -> Size {
  if heaps.is_empty() {
    steps.is_loss.push(false)
    steps.with_heap.push([])
  }

  var row = List.filled(limits.heap, Size(0))
  for heap in 1..min(heaps.last() else limits.heap, limits.counters - heaps.sum()) + 1 {
    row[heap - 1] = add_class(edit steps, edit known, edit player, heaps + [heap], limits)
  }

  if heaps.is_empty() {
    steps.with_heap[0] = row
    return 0
  }

  class = known.get_or_insert((player.loses(heaps), row), steps.is_loss.size)
  if class == steps.is_loss.size {
    steps.is_loss.push(player.loses(heaps))
    steps.with_heap.push(row)
  }

  class
}

test "the first mistake is the one that a plain search finds" (
  game: Game,
  heap: Between<1, 9>,
  small_kinds: Between<0, 3>,
) {
  limits = Limits { heap, counters: 14 }
  solved = solved_with(game, limits, small_kinds)
  var player = Player { game }
  right = right_steps(edit player, limits)
  expect right.first_mistake(solved) is none

  positions = plain.collections(heap, limits.counters)
  for _ in 0..8 {
    var steps = copy right
    class = Sim.below(steps.is_loss.size)
    steps.with_heap[class][Sim.below(heap)] = Sim.below(steps.is_loss.size)
    first = positions.first_where(heaps => steps.loses(heaps) != player.loses(heaps))
    expect steps.first_mistake(solved) == first.map(heaps => collection_of(heaps))
  }
}

// Gives a position, and each that it begins with, a class of its own, and makes that one wrong.
fn wrong_about(right: Steps, heaps: [Int]) -> Steps {
  var steps = right, class = 0
  for heap in heaps {
    next = steps.with_heap[class][heap - 1]
    steps.with_heap[class][heap - 1] = steps.is_loss.size
    class = steps.is_loss.size
    steps.is_loss.push(steps.is_loss[next])
    steps.with_heap.push(steps.with_heap[next])
  }

  steps.is_loss[class] = not steps.is_loss[class]
  steps
}

test "no position escapes, even if it's like one that was tried" {
  game = Game.of(each("0.77", "0.07", "0.0", "0.52"))
  limits = Limits { heap: 9, counters: 13 }
  solved = solved_with(game, limits, each(0, 1))
  var player = Player { game }
  right = right_steps(edit player, limits)
  for heaps in plain.collections(limits.heap, limits.counters) {
    expect wrong_about(right, heaps).first_mistake(solved) == collection_of(heaps)
  }
}

// In Kayles a heap of 4 is a heap of 1, so these come to positions that the walk has met before.
test "a position that's met again is tried with its new class, whatever that one's number" {
  (game, limits) = (Game.of("0.77"), Limits { heap: 4, counters: 10 })
  solved = solved_with(game, limits, 0)
  var player = Player { game }
  var right = right_steps(edit player, limits)
  for _ in 0..1000 {
    for heaps in [[4, 4], [4, 2]] {
      expect wrong_about(right, heaps).first_mistake(solved) == collection_of(heaps)
    }

    // A class that nothing leads to moves the new ones up by one.
    right.is_loss.push(false)
    right.with_heap.push([])
  }
}

fn steps_of(table: Table) -> Steps {
  Steps {
    is_loss: table.classes.map(class => class.is_loss),
    with_heap: table.products.map(row => table.of_heap.map(class => row[class])),
  }
}

// Takes the steps of the finished table, if there is one, and hides a mistake in some full
// positions. Returns whether there was a table.
fn expect_mistakes_at_the_limit(game: Game, limits: Limits) -> Bool {
  solved = solver.solve(rules_of(game), limits)
  right = steps_of(refine.refine(solved).finished.table catch _ { return false })
  ones = List.filled(limits.counters, 1)
  largest = List.filled(limits.counters / limits.heap, Int(limits.heap))
  for heaps in [ones, largest] + List.filled_by(4, _ => any_full_position(limits)) {
    expect wrong_about(right, heaps).first_mistake(solved) == collection_of(heaps)
  }

  expect wrong_about(right, ones + [1]).first_mistake(solved) is none
  true
}

test "no position escapes in well-known games, up to the most counters" {
  (code, heap, counters) = each(
    ("0.77", 27, 88),
    ("0.07", 24, 120),
    ("0.123", 6, 400),
    ("0.31", 3, 3000),
    ("0.3...", 2, 65_535),
  )
  expect expect_mistakes_at_the_limit(Game.of(code), Limits { heap, counters })
}

test "no position escapes in any game at a real size" (game: Game, heap: RealHeap) {
  _ = expect_mistakes_at_the_limit(game, real_limits(game, heap))
}

// Gives each size of heap a score, and is wrong once a position's scores add up to the target. So
// the same class is often met again with more room, and only then can get to a mistake.
fn wrong_at_score(right: Steps, scores: [Int], target: Int) -> Steps {
  var steps = Steps { is_loss: [], with_heap: [] }
  for class, row in right.with_heap {
    for score in 0..=target {
      steps.is_loss.push(right.is_loss[class] != (score == target))
      steps.with_heap.push(List.filled_by(row.size, i => {
        row[i] * (target + 1) + min(score + scores[i], target)
      }))
    }
  }

  steps
}

// Returns the highest score, by the largest heap that may be used and by the room.
fn best_scores(scores: [Int], counters: Int) -> List<List<Int>> {
  var best: List<List<Int>> = [List.filled(counters + 1, 0)]
  for heap in 1..=scores.size {
    var row = copy best[heap - 1]
    for room in heap..=counters {
      row[room] = max(row[room], row[room - heap] + scores[heap - 1])
    }

    best.push(row)
  }

  best
}

// Returns the first position in dictionary order that gets to the target.
fn first_to_score(scores: [Int], counters: Int, target: Int) -> List<Int> {
  best = best_scores(scores, counters)
  var heaps = List<Int>(), room = counters, needed = target
  while needed > 0 {
    var heap = 1
    while scores[heap - 1] + best[heap][room - heap] < needed { heap += 1 }
    heaps.push(heap)
    (room, needed) = (room - heap, needed - scores[heap - 1])
  }

  heaps
}

test "a class is tried again when it's met with more room" {
  (code, heap) = each(("0.77", 7), ("0.07", 9), ("0.3...", 7), ("0.123", 8))
  limits = Limits { heap, counters: 100 }
  solved = solved_with(Game.of(code), limits, each(0, 1, 2))
  right = steps_of(refine.refine(solved).finished.table)
  for _ in 0..40 {
    scores = List.filled_by(heap, i => Sim.below(3 * i + 4))
    best = best_scores(scores, limits.counters)

    // This is just out of reach for the heaps of up to some size.
    target = best[Sim.below(heap + 1)][limits.counters] + 1
    found = wrong_at_score(right, scores, target).first_mistake(solved)
    if target > best[heap][limits.counters] {
      expect found is none
    } else {
      expect found == collection_of(first_to_score(scores, limits.counters, target))
    }
  }
}

// The walk has met that class before, and only the block tells it that this position is different.
test "a loss that's given the class of any win is found, among hundreds of blocks" {
  set_time_limit(120s)
  solved = solved_with(Game.of("4.323"), Limits { heap: 11, counters: 64 }, 4)
  right = steps_of(refine.refine(solved).finished.table)
  expect solved.blocks.starts.size > 256

  // The walk has one way to add a small heap, and another for a large one.
  losses = plain.collections(11, 36).filter(heaps => right.loses(heaps))
  for last in 1..=11 {
    for heaps in losses.filter(heaps => heaps.last() == last).last_items(6) {
      var steps = wrong_about(right, heaps)
      before = steps.class_of(heaps[..heaps.size - 1])
      for class, is_loss in right.is_loss {
        if is_loss { continue }
        steps.with_heap[before][last - 1] = class
        expect steps.first_mistake(solved) == collection_of(heaps)
      }
    }
  }
}
