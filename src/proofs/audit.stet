// Why a table that passes the audit is right about every position.
part of audit

spec fn is_class(table: Table, profile: Profile) -> Bool {
  profile.class < table.classes.size
    and every option in profile.options { option < table.classes.size }
}

spec fn are_classes(table: Table, profiles: [Profile]) -> Bool {
  every profile in profiles { is_class(table, profile) }
}

spec fn times(table: Table, a: Int, b: Int) -> Int {
  claim 0 <= result < table.classes.size

  if 0 <= a < table.classes.size and 0 <= b < table.classes.size { table.products[a][b] } else { 0 }
}

// The class of the heaps that a move leaves.
spec fn left_by(table: Table, move: Move) -> Int {
  times(table, table.read_heap(move.larger), table.read_heap(move.smaller))
}

// Its options are just those of the heap's legal moves.
spec fn describes_heap(table: Table, game: Rules, profile: Profile, heap: Int) -> Bool {
  is_class(table, profile)
    and profile.class == table.read_heap(heap)
    and profile.counters == heap
    and (every move: Move {
      if game.is_legal(heap, move) {
        any option in profile.options { option == left_by(table, move) }
      }
    })
    and every option in profile.options {
      any move: Move { game.is_legal(heap, move) and left_by(table, move) == option }
    }
}

spec fn describe_heaps(table: Table, game: Rules, singles: [Profile]) -> Bool {
  every heap in 0..singles.size { describes_heap(table, game, singles[heap], heap) }
}

spec fn is_joint_option(table: Table, a: Profile, b: Profile, option: Int) -> Bool {
  (any own in a.options { option == times(table, own, b.class) })
    or any own in b.options { option == times(table, a.class, own) }
}

// `whole` stands for every position of `a` beside every one of `b`.
spec fn stands_for_both(table: Table, whole: Profile, a: Profile, b: Profile) -> Bool {
  whole.class == times(table, a.class, b.class)
    and whole.counters <= a.counters + b.counters
    and whole.options.is_empty() == (a.options.is_empty() and b.options.is_empty())
    and every option in whole.options { is_joint_option(table, a, b, option) }
}

spec fn starts_empty(profiles: [Profile]) -> Bool {
  profiles.first() is some(first)
    and first.class == 0
    and first.counters == 0
    and first.options.is_empty()
    and first.largest == 0
}

// If a heap may be added to the profile at this place, then another stands for the result.
spec fn is_followed(
  table: Table,
  singles: [Profile],
  most_counters: Int,
  profiles: [Profile],
  at: Int,
  heap: Int,
) -> Bool {
  if not (0 <= at < profiles.size and 0 <= heap < singles.size) { return false }
  (from, single) = (profiles[at], singles[heap])
  heap < from.largest or from.counters + single.counters > most_counters or any whole in profiles {
    whole.largest <= heap and stands_for_both(table, whole, from, single)
  }
}

spec fn is_closed(
  table: Table,
  singles: [Profile],
  most_counters: Int,
  profiles: [Profile],
) -> Bool {
  are_classes(table, profiles) and starts_empty(profiles) and every at in 0..profiles.size {
    every heap in 1..singles.size {
      is_followed(table, singles, most_counters, profiles, at, heap)
    }
  }
}

spec fn can_reach(table: Table, game: Rules, heaps: [Int], class: Int) -> Bool {
  any at in 0..heaps.size {
    any move: Move {
      game.is_legal(heaps[at], move) and table.read_class(play.after(heaps, at, move)) == class
    }
  }
}

spec fn stands_for(table: Table, game: Rules, profile: Profile, heaps: [Int]) -> Bool {
  profile.class == table.read_class(heaps)
    and profile.counters <= heaps.sum()
    and profile.options.is_empty() == not play.can_move(game, heaps)
    and every option in profile.options { can_reach(table, game, heaps, option) }
}

proof fn class_after(table: Table, heaps: [Int], at: Int, move: Move) {
  require is_consistent(table), 0 <= at < heaps.size
  claim table.read_class(play.after(heaps, at, move))
    == times(table, table.read_class(heaps.without(at)), left_by(table, move))
}

// A move on the rest of a position is a move on the whole of it.
proof fn move_in_rest(table: Table, game: Rules, heaps: [Int], at: Int, class: Int) {
  require is_consistent(table), 0 <= at < heaps.size
  require can_reach(table, game, heaps.without(at), class)
  claim can_reach(table, game, heaps, times(table, class, table.read_heap(heaps[at])))

  rest = heaps.without(at)
  prove every i in 0..rest.size {
    every move: Move {
      if game.is_legal(rest[i], move) and table.read_class(play.after(rest, i, move)) == class {
        can_reach(table, game, heaps, times(table, class, table.read_heap(heaps[at])))
      }
    }
  } by {
    same_move(table, heaps, at, i, move)
  }
}

proof fn same_move(table: Table, heaps: [Int], at: Int, i: Int, move: Move) {
  require is_consistent(table), 0 <= at < heaps.size, 0 <= i < heaps.size - 1

  spec place = if i < at { i } else { i + 1 }
  claim heaps[place] == heaps.without(at)[i]
  claim table.read_class(play.after(heaps, place, move)) == times(
    table,
    table.read_class(play.after(heaps.without(at), i, move)),
    table.read_heap(heaps[at]),
  )

  other = if i < at { at - 1 } else { at }
  prove play.after(heaps, place, move).without(other) == play.after(heaps.without(at), i, move)
  quotient.any_heap_can_go_last(table, play.after(heaps, place, move), other)
}

proof fn adding_a_heap(
  table: Table,
  game: Rules,
  heaps: [Int],
  at: Int,
  rest: Profile,
  single: Profile,
  whole: Profile,
) {
  require is_consistent(table), 0 <= at < heaps.size
  require stands_for(table, game, rest, heaps.without(at))
  require describes_heap(table, game, single, heaps[at])
  require stands_for_both(table, whole, rest, single)
  claim stands_for(table, game, whole, heaps)

  quotient.any_heap_can_go_last(table, heaps, at)
  prove every own in rest.options {
    can_reach(table, game, heaps, times(table, own, single.class))
  } by {
    move_in_rest(table, game, heaps, at, own)
  }

  prove every move: Move {
    if game.is_legal(heaps[at], move) {
      can_reach(table, game, heaps, times(table, rest.class, left_by(table, move)))
    }
  } by {
    class_after(table, heaps, at, move)
  }

  prove every option in whole.options { can_reach(table, game, heaps, option) }

  prove if not whole.options.is_empty() { can_reach(table, game, heaps, whole.options[0]) }
}

spec fn is_listed(
  table: Table,
  game: Rules,
  profiles: [Profile],
  heaps: [Int],
  largest: Int,
) -> Bool {
  any profile in profiles {
    profile.largest <= largest and stands_for(table, game, profile, heaps)
  }
}

// Takes away a heap of the largest size, until there's none, and then goes on to the next size.
proof fn every_position_is_listed(
  table: Table,
  game: Rules,
  singles: [Profile],
  most_counters: Int,
  profiles: [Profile],
  heaps: [Int],
  largest: Int,
) {
  require is_consistent(table), describe_heaps(table, game, singles)
  require is_closed(table, singles, most_counters, profiles)
  require 0 <= largest < singles.size, heaps.sum() <= most_counters
  require every heap in heaps { 0 <= heap <= largest }
  decreases (largest, heaps.size)
  claim is_listed(table, game, profiles, heaps, largest)

  if largest == 0 { return }

  if heaps.find(largest) is some(at) {
    every_position_is_listed(
      table,
      game,
      singles,
      most_counters,
      profiles,
      heaps.without(at),
      largest,
    )
    prove every i in 0..profiles.size {
      if profiles[i].largest <= largest
          and stands_for(table, game, profiles[i], heaps.without(at)) {
        is_listed(table, game, profiles, heaps, largest)
      }
    } by {
      prove is_followed(table, singles, most_counters, profiles, i, largest)
      prove every whole in profiles {
        if stands_for_both(table, whole, profiles[i], singles[largest]) {
          stands_for(table, game, whole, heaps)
        }
      } by {
        adding_a_heap(table, game, heaps, at, profiles[i], singles[largest], whole)
      }
    }
  } else {
    every_position_is_listed(table, game, singles, most_counters, profiles, heaps, largest - 1)
  }
}

spec fn is_explained(table: Table, profile: Profile) -> Bool {
  if not is_class(table, profile) { return false }
  if table.classes[profile.class].is_loss { return not profile.options.is_empty() }
  profile.options.is_empty() or any option in profile.options { table.classes[option].is_loss }
}

spec fn keeps_losses_apart(table: Table, rest: Int, single: Profile) -> Bool {
  not table.classes[times(table, rest, single.class)].is_loss
    or every option in single.options { not table.classes[times(table, rest, option)].is_loss }
}

spec fn passes(table: Table, singles: [Profile], most_counters: Int, profile: Profile) -> Bool {
  is_explained(table, profile) and every single in singles {
    profile.counters + single.counters > most_counters
      or keeps_losses_apart(table, profile.class, single)
  }
}

spec fn is_audit(
  table: Table,
  game: Rules,
  limits: Limits,
  singles: [Profile],
  profiles: [Profile],
) -> Bool {
  is_consistent(table)
    and singles.size == limits.heap + 1
    and describe_heaps(table, game, singles)
    and is_closed(table, singles, limits.counters, profiles)
    and every profile in profiles { passes(table, singles, limits.counters, profile) }
}

proof fn no_loss_leads_to_a_loss(
  table: Table,
  game: Rules,
  limits: Limits,
  singles: [Profile],
  profiles: [Profile],
  heaps: [Int],
  at: Int,
  move: Move,
) {
  require is_audit(table, game, limits, singles, profiles), limits.admits(heaps)
  require 0 <= at < heaps.size, game.is_legal(heaps[at], move)
  claim not (table.read_loss(heaps) and table.read_loss(play.after(heaps, at, move)))

  every_position_is_listed(
    table,
    game,
    singles,
    limits.counters,
    profiles,
    heaps.without(at),
    limits.heap,
  )
  quotient.any_heap_can_go_last(table, heaps, at)
  class_after(table, heaps, at, move)
  prove keeps_losses_apart(table, table.read_class(heaps.without(at)), singles[heaps[at]])
}

proof fn by_induction(
  table: Table,
  game: Rules,
  limits: Limits,
  singles: [Profile],
  profiles: [Profile],
  heaps: [Int],
) {
  require is_audit(table, game, limits, singles, profiles), limits.admits(heaps)
  decreases play.moves_left(heaps)
  claim table.read_loss(heaps) == play.loses(game, heaps)

  prove every at in 0..heaps.size {
    every move: Move {
      if game.is_legal(heaps[at], move) {
        table.read_loss(play.after(heaps, at, move))
            == play.loses(game, play.after(heaps, at, move))
          and not (table.read_loss(heaps) and table.read_loss(play.after(heaps, at, move)))
      }
    }
  } by {
    by_induction(table, game, limits, singles, profiles, play.after(heaps, at, move))
    no_loss_leads_to_a_loss(table, game, limits, singles, profiles, heaps, at, move)
  }

  every_position_is_listed(table, game, singles, limits.counters, profiles, heaps, limits.heap)
}
