// Shows that what's proved about the search's lineups holds for repairs.

part of repair

spec fn stands_for_workshop(whole: Group, pack: [Graded], stock: [Graded], named: [Text]) -> Bool {
  not pack.is_empty()
    and whole.seats.size == pack.size
    and are_spares(whole.spares, pack, stock)
    and every at, seat in whole.seats {
      is_seat(seat, at, pack) and (seat.holder is not none) == may_stay(pack[at], stock, named)
    }
}

proof fn same_evenness(lineup: [Piece], modules: [Graded], allowed: AllowedSpread) {
  require modules.size == lineup.size
    and every at, piece in lineup { stands_for(piece, modules[at]) }

  claim is_even(lineup, allowed) == spread.is_even(modules, allowed)
}

proof fn lowest_limits_decide(modules: [Graded], pack: Batch) {
  require not pack.modules.is_empty() and modules.size == pack.modules.size
  require modules.all(each => each.corrected is not none)

  claim spread.is_even(modules, spread.allowed_in(pack.modules))
    == pack.modules.all(each => spread.is_even(modules, each.limits.pack_spread))
}

// What a lineup and the modules that it stands for have in common.
proof fn lineup_matches_modules(
  lineup: [Piece],
  modules: [Graded],
  whole: Group,
  pack: Batch,
  stock: Batch,
  named: [Text],
) {
  require stands_for_workshop(whole, pack.modules, stock.modules, named)
  require whole.admits(lineup) and are_modules_of(modules, lineup, pack.modules, stock.modules)

  claim swap_count(lineup) == swaps_in(modules, pack.modules)
  claim is_even(lineup, spread.allowed_in(pack.modules))
    == pack.modules.all(each => spread.is_even(modules, each.limits.pack_spread))

  same_evenness(lineup, modules, spread.allowed_in(pack.modules))
  lowest_limits_decide(modules, pack)
  prove every at, piece in lineup { piece.in_stock == (modules[at].key != pack.modules[at].key) }
  places = range_list(0, pack.modules.size)
  group.count_at_most(
    lineup,
    piece => piece.in_stock,
    places,
    at => modules.get(at)?.key != pack.modules.get(at)?.key,
  )
}

proof fn lineup_is_a_repair(
  lineup: [Piece],
  modules: [Graded],
  whole: Group,
  pack: Batch,
  stock: Batch,
  named: [Text],
) {
  require stands_for_workshop(whole, pack.modules, stock.modules, named)
  require whole.admits(lineup) and are_modules_of(modules, lineup, pack.modules, stock.modules)
  require is_even(lineup, spread.allowed_in(pack.modules))

  claim is_repair(modules, pack.modules, stock.modules, named)
  claim swap_count(lineup) == swaps_in(modules, pack.modules)

  lineup_matches_modules(lineup, modules, whole, pack, stock, named)
  prove every at, piece in lineup {
    if piece.in_stock {
      can_replace(modules[at], pack.modules[at], pack.modules, stock.modules)
    } else {
      modules[at] == pack.modules[at] and may_stay(modules[at], stock.modules, named)
    }
  }
}

// The piece for the module that a repair has in one place.
spec fn piece_at(
  at: Int,
  repaired: [Graded],
  whole: Group,
  pack: [Graded],
  stock: [Graded],
) -> Piece? {
  if repaired.get(at) == pack.get(at) { return whole.seats.get(at)?.holder }
  whole.spares.first_where(spare => stock.get(spare.at) == repaired.get(at))
}

proof fn place_has_a_piece(
  at: Int,
  repaired: [Graded],
  whole: Group,
  pack: Batch,
  stock: Batch,
  named: [Text],
) {
  require stands_for_workshop(whole, pack.modules, stock.modules, named)
  require is_repair(repaired, pack.modules, stock.modules, named) and 0 <= at < repaired.size

  claim piece_at(at, repaired, whole, pack.modules, stock.modules) is some(piece)
    and group.can_take(whole.seats[at], piece, whole.spares)
    and (if piece.in_stock { stock.modules.get(piece.at) } else { pack.modules.get(at) })
      == repaired[at]

  if repaired[at] != pack.modules[at] {
    prove can_replace(repaired[at], pack.modules[at], pack.modules, stock.modules)
    prove is_usable(repaired[at], pack.modules)
    prove whole.spares.any(spare => stock.modules.get(spare.at) == repaired[at])
  }
}

proof fn bound_holds_for_repair(
  repaired: [Graded],
  whole: Group,
  pack: Batch,
  stock: Batch,
  named: [Text],
  swaps: Int,
) {
  require stands_for_workshop(whole, pack.modules, stock.modules, named)
  require whole.needs_at_least(swaps, spread.allowed_in(pack.modules))
  require is_repair(repaired, pack.modules, stock.modules, named)

  claim swaps_in(repaired, pack.modules) >= swaps

  nothing = Span { low: 0, high: 0 }
  unused = Piece {
    in_stock: false,
    at: 0,
    kind: 0,
    grade: :retest,
    capacity: 0,
    resistance: nothing,
    voltage: nothing,
  }

  lineup = range_list(0, repaired.size)
    .map(at => piece_at(at, repaired, whole, pack.modules, stock.modules) else unused)
  prove every at in 0..repaired.size {
    group.can_take(whole.seats[at], lineup[at], whole.spares)
      and (if lineup[at].in_stock {
        stock.modules.get(lineup[at].at)
      } else {
        pack.modules.get(at)
      }) == repaired[at]
  } by {
    place_has_a_piece(at, repaired, whole, pack, stock, named)
  }

  lineup_matches_modules(lineup, repaired, whole, pack, stock, named)
}

proof fn bound_holds_for_repairs(
  whole: Group,
  pack: Batch,
  stock: Batch,
  named: [Text],
  swaps: Int,
) {
  require stands_for_workshop(whole, pack.modules, stock.modules, named)
  require whole.needs_at_least(swaps, spread.allowed_in(pack.modules))

  claim every other: List<Graded> {
    if is_repair(other, pack.modules, stock.modules, named) {
      swaps_in(other, pack.modules) >= swaps
    }
  } by {
    bound_holds_for_repair(other, whole, pack, stock, named, swaps)
  }
}
