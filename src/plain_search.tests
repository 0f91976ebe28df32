// The whole search for a table, done the slow and obvious way. It calls nothing of the program's,
// which has to end with the same table or the same reason for having none.
import ./plain { Game, Player }

type Heaps = List<Int>  // largest first

pub data Table {
  examples: List<Heaps>,
  of_heap: List<Int>,
  products: List<List<Int>>,
  companions: List<Int>,
}

pub type Flaw =
  | wrong_outcome(position: Heaps, is_loss: Bool)
  | inconsistent
  | wrong_example
  | untested_companion
  | not_separated

pub type Ending =
  | finished(table: Table, companion_counters: Int)
  | out_of_room(collection: Heaps, companion_counters: Int, last_draft: (Int, Flaw)?)

type Untestable { collection: Heaps }
type Search { player: Player, heap: Int, counters: Int }

// steps[class][heap - 1] is the class after adding that heap.
type Draft { examples: List<Heaps>, steps: List<List<Int>> }

pub fn search(game: Game, heap: Int, counters: Int) -> Ending {
  var state = Search { player: Player { game }, heap, counters }
  var last_draft: (Int, Flaw)? = none, reach = 0
  loop {
    draft = state.group(reach) catch stop {
      return :out_of_room(stop.collection, reach, last_draft)
    }

    table = state.finish(draft, reach, last_draft.map(last => last.1)) catch flaw {
      last_draft = (Int(draft.examples.size), flaw)
      reach += 1
      continue
    }

    return :finished(table, reach)
  }
}

fn joined(a: [Int], b: [Int]) -> Heaps { (a + b).sorted().reversed() }

fn Search.group(edit self, reach: Int) -> Draft {
  companions = plain.collections(@heap, reach)
  var examples = List<Heaps>(), signatures = List<List<Bool>>(), class_of = Map<Heaps, Int>()
  var waiting: List<Heaps> = [[]]
  while waiting.find_min_by(heaps => (heaps.sum(), heaps[..])) is some(first) {
    heaps = waiting.remove(first)
    if class_of.has(heaps) { continue }
    if simpler(heaps, examples, class_of) is some(other) {
      class_of[heaps] = known(class_of, other)
      continue
    }

    if heaps.sum() + reach > @counters { fail Untestable { collection: heaps } }
    signature = companions.map(companion => @player.loses(heaps + companion))
    class_of[heaps] = signatures.find(signature) else signatures.size
    if signatures.has(signature) { continue }
    signatures.push(signature)
    examples.push(heaps)
    for heap in 1..=@heap { waiting.push(joined(heaps, [heap])) }
  }

  steps = examples.map(heaps => List.filled_by(@heap, i => known(class_of, joined(heaps, [i + 1]))))
  Draft { examples, steps }
}

fn known(class_of: Map<Heaps, Int>, heaps: Heaps) -> Int {
  class_of.get(heaps) else panic("not grouped yet")
}

// Swaps in the example for the first part of the collection that isn't one.
fn simpler(heaps: Heaps, examples: [Heaps], class_of: Map<Heaps, Int>) -> Heaps? {
  for i, heap in heaps {
    part = heaps[..i] + heaps[i + 1..]
    example = examples[known(class_of, part)]
    if example != part { return joined(example, [heap]) }
  }

  none
}

fn Draft.walk(self, start: Int, heaps: [Int]) -> Int {
  var class = start
  for heap in heaps { class = @steps[class][heap - 1] }
  class
}

// Fails at the first of these positions that the draft gets wrong.
fn Search.compare(edit self, draft: Draft, positions: [Heaps]) {
  for position in positions {
    is_loss = @player.loses(position)
    if @player.loses(draft.examples[draft.walk(0, position)]) != is_loss {
      fail Flaw.wrong_outcome(position, is_loss)
    }
  }
}

fn Search.finish(edit self, draft: Draft, reach: Int, last_flaw: Flaw?) -> Table {
  if last_flaw is some(:wrong_outcome(position, _)) { @compare(draft, [position]) }
  positions = plain.collections(@heap, @counters)
  @compare(draft, positions)

  examples = draft.examples
  products = List.filled_by(examples.size, a => examples.map(heaps => draft.walk(a, heaps)))
  of_heap = draft.steps[0]
  by_table = Draft { examples, steps: products.map(row => of_heap.map(class => row[class])) }
  @compare(by_table, positions)
  for a, row in products {
    for b, ab in row {
      associates = products[ab] == products[b].map(bc => row[bc])
      if row[0] != a or products[b][a] != ab or not associates { fail Flaw.inconsistent }
    }
  }

  for class, heaps in examples {
    if by_table.walk(0, heaps) != class { fail Flaw.wrong_example }
  }

  var companions = List<Int>(), seen = List.filled(examples.size, List<Bool>()), told_apart = 0
  for companion, beside in examples {
    if beside.sum() > reach { break }
    for class, heaps in examples { seen[class].push(@player.loses(heaps + beside)) }
    if Set.of(seen).size == told_apart { continue }
    told_apart = Set.of(seen).size
    companions.push(companion)
    for class, heaps in examples {
      if @player.loses(heaps + beside) != @player.loses(examples[products[class][companion]]) {
        fail Flaw.untested_companion
      }
    }
  }

  if told_apart < examples.size { fail Flaw.not_separated }
  Table { examples, of_heap, products, companions }
}
