import sim
import ./solver
import ./fixtures { RealHeap, any_full_position, collection_of, real_limits, rules_of }
import ./plain { Game, Player }
import ./limits { Limits }
import ./refine
import ./simplify { Simplified }

// Both lists are by class.
type Steps { is_loss: List<Bool>, with_heap: List<List<Size>> }

fn Steps.loses(self, heaps: [Int]) -> Bool {
  var class: Size = 0
  for heap in heaps { class = @with_heap[class][heap - 1] }
  @is_loss[class]
}

fn Steps.first_mistake(self, solved: Outcomes) -> Collection? {
  first_disagreement(solved, @is_loss, (class, heap) => @with_heap[class][heap - 1])
}

fn solved_with(game: Game, limits: Limits, small_kinds: Size) -> Outcomes {
  simplified = Simplified.new(rules_of(game), limits.heap)
  solver.solve_with(simplified, limits, min(small_kinds, simplified.ranked().size))
}

// Makes steps that are right, with as few classes as it takes when the largest heaps come first.
fn right_steps(edit player: Player, limits: Limits) -> Steps {
  var steps = Steps { is_loss: [], with_heap: [] }, known = Map<(Bool, List<Size>), Size>()
  _ = add_class(edit steps, edit known, edit player, [], limits)
  steps
}

// The empty collection is class 0, and any others share a class if all that follows them is alike.
fn add_class(
  edit steps: Steps,
  edit known: Map<(Bool, List<Size>), Size>,
  edit player: Player,
  heaps: List<Int>,
  limits: Limits,
) -> Size {
  if heaps.is_empty() {
    steps.is_loss.push(false)
    steps.with_heap.push([])
  }

  var row = List.filled(limits.heap, Size(0))
  for heap in 1..min(heaps.last() else limits.heap, limits.counters - heaps.sum()) + 1 {
    row[heap - 1] = add_class(edit steps, edit known, edit player, heaps + [heap], limits)
  }

  if heaps.is_empty() {
    steps.with_heap[0] = row
    return 0
  }

  class = known.get_or_insert((player.loses(heaps), row), steps.is_loss.size)
  if class == steps.is_loss.size {
    steps.is_loss.push(player.loses(heaps))
    steps.with_heap.push(row)
  }

  class
}

type SmallHeap = Int where 1 <= it <= 9
type FewKinds = Int where 0 <= it <= 3

test "the first mistake is the one that a plain search finds" (
  game: Game,
  heap: SmallHeap,
  small_kinds: FewKinds,
) {
  limits = Limits { heap, counters: 14 }
  solved = solved_with(game, limits, small_kinds)
  var player = Player { game }
  right = right_steps(edit player, limits)
  expect right.first_mistake(solved) is none

  positions = plain.collections(heap, limits.counters)
  for _ in 0..8 {
    var steps = copy right
    class = Sim.below(steps.is_loss.size)
    steps.with_heap[class][Sim.below(heap)] = Sim.below(steps.is_loss.size)
    first = positions.first_where(heaps => steps.loses(heaps) != player.loses(heaps))
    expect steps.first_mistake(solved) == first.map(heaps => collection_of(heaps))
  }
}

// Gives a position, and each that it begins with, a class of its own, and makes that one wrong.
fn wrong_about(right: Steps, heaps: [Int]) -> Steps {
  var steps = right, class = 0
  for heap in heaps {
    next = steps.with_heap[class][heap - 1]
    steps.with_heap[class][heap - 1] = steps.is_loss.size
    class = steps.is_loss.size
    steps.is_loss.push(steps.is_loss[next])
    steps.with_heap.push(steps.with_heap[next])
  }

  steps.is_loss[class] = not steps.is_loss[class]
  steps
}

test "no position escapes, even if it's like one that was tried" {
  game = Game.of(each("0.77", "0.07", "0.0", "0.52"))
  limits = Limits { heap: 9, counters: 13 }
  solved = solved_with(game, limits, each(0, 1))
  var player = Player { game }
  right = right_steps(edit player, limits)
  for heaps in plain.collections(limits.heap, limits.counters) {
    expect wrong_about(right, heaps).first_mistake(solved) == collection_of(heaps)
  }
}

// Takes the steps of the finished table, if there is one, and hides a mistake in some full
// positions. Returns whether there was a table.
fn expect_mistakes_at_the_limit(game: Game, limits: Limits) -> Bool {
  solved = solver.solve(rules_of(game), limits)
  table = refine.refine(solved).finished.table catch _ { return false }
  right = Steps {
    is_loss: table.classes.map(class => class.is_loss),
    with_heap: table.products.map(row => table.of_heap.map(class => row[class])),
  }

  ones = List.filled(limits.counters, 1)
  largest = List.filled(limits.counters / limits.heap, Int(limits.heap))
  for heaps in [ones, largest] + List.filled_by(4, _ => any_full_position(limits)) {
    expect wrong_about(right, heaps).first_mistake(solved) == collection_of(heaps)
  }

  expect wrong_about(right, ones + [1]).first_mistake(solved) is none
  true
}

test "no position escapes in well-known games, up to the most counters" {
  (code, heap, counters) = each(
    ("0.77", 27, 88),
    ("0.07", 24, 120),
    ("0.123", 6, 400),
    ("0.31", 3, 3000),
    ("0.3...", 2, 65_535),
  )
  expect expect_mistakes_at_the_limit(Game.of(code), Limits { heap, counters })
}

test "no position escapes in any game at a real size" (game: Game, heap: RealHeap) {
  _ = expect_mistakes_at_the_limit(game, real_limits(game, heap))
}
