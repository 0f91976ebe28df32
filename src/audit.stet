// Checks a table against the rules of the game alone, without any of the solver's bits.
//
// By induction, a table is right about every position if it never contradicts itself over one move:
// no move leads from one of its losses to another, each of its losses has a move, and each of its
// wins has a move to a loss or has no move. That depends only on the class of a position and the
// classes that it can move to, so a few "profiles" can stand for billions of positions.
part proofs/audit

import ./limits { Limits }
import ./play
import ./quotient { Table, is_consistent }
import ./rules { Move, Rules }

// The table names the winner of every position within the limits, with its heaps in any order.
pub spec fn is_right(table: Table, game: Rules, limits: Limits) -> Bool {
  every heaps: List<Int> {
    if limits.admits(heaps) { table.read_loss(heaps) == play.loses(game, heaps) }
  }
}

// Stands for the positions of a class that have at least this many counters, and can move to each
// of these classes and perhaps to more. With no options, it stands only for those with no move.
type Profile {
  class: Size,
  counters: Size,
  options: List<Size>,
  largest: Size,  // the heap that was being added when it was found
}

pub fn follows_rules(table: Table, game: Rules, limits: Limits) -> Bool {
  require table.of_heap.size == limits.heap
  proved require is_consistent(table)
  claim if result { is_right(table, game, limits) }

  singles = List.filled_by(limits.heap + 1, heap => single(table, game, heap))
  profiles = all_profiles(table, singles, limits.counters)
  if not profiles.all(profile => holds_up(table, singles, limits.counters, profile)) {
    return false
  }

  prove every heaps: List<Int> {
    if limits.admits(heaps) { table.read_loss(heaps) == play.loses(game, heaps) }
  } by {
    by_induction(table, game, limits, singles, profiles, heaps)
  }

  true
}

// Returns the profile of one heap, with the class of each of its moves.
fn single(table: Table, game: Rules, heap: Size) -> Profile {
  require heap <= table.of_heap.size
  claim describes_heap(table, game, result, heap)

  var options = List<Size>()
  moves = game.moves(heap)
  for done, move in moves {
    invariant every i in 0..done {
      any option in options { option == left_by(table, moves[i]) }
    }

    options.push_unique(
      table.times(heap_class(table, move.larger), heap_class(table, move.smaller))
    )
  }

  Profile { class: heap_class(table, heap), counters: heap, options, largest: heap }
}

fn heap_class(table: Table, heap: Int) -> Size {
  claim result == table.read_heap(heap)

  if heap == 0 { 0 } else { table.of_heap[heap - 1] }
}

// Starts with the empty position, and adds each size of heap for as long as that gives new
// profiles. One is enough if it has no more counters and no other options than the new one.
fn all_profiles(table: Table, singles: [Profile], most_counters: Size) -> List<Profile> {
  proved require are_classes(table, singles), singles.size > 0
  claim is_closed(table, singles, most_counters, result)

  var profiles: List<Profile> = [Profile { class: 0, counters: 0, options: [], largest: 0 }]
  var by_class = List.filled(table.classes.size, List<Size>()), options = List<Size>()
  by_class[0].push(0)
  for heap in 1..singles.size {
    // Each smaller heap has been added to every profile that it may be.
    invariant every i in 0..profiles.size {
      every size in 1..heap {
        is_followed(table, singles, most_counters, profiles, i, size)
      }
    }

    single = singles[heap]
    var next = 0
    while next < profiles.size {
      invariant are_classes(table, profiles), starts_empty(profiles)
      invariant every profile in profiles { profile.largest <= heap }
      invariant every i in 0..profiles.size {
        every size in 1..heap {
          is_followed(table, singles, most_counters, profiles, i, size)
        }
      }

      invariant every i in 0..next {
        is_followed(table, singles, most_counters, profiles, i, heap)
      }

      from = profiles[next]
      next += 1
      counters = from.counters + single.counters
      if counters > most_counters { continue }
      class = table.times(from.class, single.class)
      join_options(table, from, single, edit options)
      if by_class[class].any(i => profiles[i].is_enough(class, counters, options)) { continue }
      by_class[class].push(profiles.size)
      profiles.push(Profile { class, counters, options: Set.of(options).keys(), largest: heap })
    }
  }

  profiles
}

// Lists the classes that two positions side by side can move to, by a move in either one.
fn join_options(table: Table, a: Profile, b: Profile, edit options: List<Size>) {
  proved require is_class(table, a), is_class(table, b)
  claim every option in options { is_joint_option(table, a, b, option) }
  claim options.is_empty() == (a.options.is_empty() and b.options.is_empty())

  options.clear()
  for option in a.options { options.push(table.times(option, b.class)) }
  for option in b.options { options.push(table.times(a.class, option)) }
}

// Whether it stands for all that a profile of this class, counters and options would.
fn Profile.is_enough(self, class: Size, counters: Size, options: [Size]) -> Bool {
  @class == class
    and @counters <= counters
    and @options.is_empty() == options.is_empty()
    and @options.all(option => options.has(option))
}

// Tests the profile's own outcome, and the moves on one more heap beside it.
fn holds_up(table: Table, singles: [Profile], most_counters: Size, profile: Profile) -> Bool {
  proved require is_class(table, profile), are_classes(table, singles)
  claim result == passes(table, singles, most_counters, profile)

  has_reason(table, profile) and singles.all(single => {
    profile.counters + single.counters > most_counters
      or not joins_losses(table, profile.class, single)
  })
}

// A loss has to have a move, and a win has to have a move to a loss, or no move at all.
fn has_reason(table: Table, profile: Profile) -> Bool {
  if table.classes[profile.class].is_loss { return not profile.options.is_empty() }
  profile.options.is_empty() or profile.options.any(option => table.classes[option].is_loss)
}

// Whether a move on this heap, beside the rest of a position, leads from a loss to a loss.
fn joins_losses(table: Table, rest: Size, single: Profile) -> Bool {
  table.loses_beside(rest, single.class)
    and single.options.any(option => table.loses_beside(rest, option))
}
