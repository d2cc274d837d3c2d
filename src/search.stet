// Chooses which modules come out of a pack, and which go in.
//
// Modules are within the allowed spread just when they fit in one window on each of the three axes.
// So the search tries windows, and not sets of modules, of which there are far too many. Once the
// windows are chosen, it never pays to take out a module that's inside them.

must only panic explicitly

import ./group { Group, Piece }
import ./standards { AllowedSpread }

// Choices are compared by these fields in turn, and lower is better.
data Rank {
  cost: Cost,
  negated_capacity: Int,
  highest_capacity: Int,  // Of two packs with the same capacity, this decides which spreads less.
  taken_out: List<Size>,
  put_in: List<Size>,
}

// The part of a rank that only depends on which modules stay.
data Cost { swaps: Int, recycle: Int, stationary: Int }

Rank is Ordered
Cost is Ordered

// Returns the best repaired pack, or none if no repair takes at most `max_swaps`.
pub fn find_repair(whole: Group, allowed: AllowedSpread, max_swaps: Int) -> List<Piece>? {
  var best: Choice? = none
  for resistance in whole.floors(:resistance, allowed) {
    by_resistance = whole.within(:resistance, resistance, allowed)
    if not can_repair(by_resistance, best?.rank.cost.swaps else max_swaps) { continue }

    for voltage in by_resistance.floors(:voltage, allowed) {
      by_voltage = by_resistance.within(:voltage, voltage, allowed)
      limit = best?.rank.cost.swaps else max_swaps
      chosen = find_capacity_window(by_voltage, allowed, limit) else continue
      lineup = line_up_best(chosen)
      found = Choice { lineup, rank: rank(chosen, lineup) }
      if best is not some(other) or found.rank < other.rank { best = found }
    }
  }

  best?.lineup
}

data Choice { lineup: List<Piece>, rank: Rank }

fn can_repair(group: Group, max_swaps: Int) -> Bool {
  group.vacancy_count() <= max_swaps and group.has_enough_spares()
}

// Returns the highest of the cheapest windows that a repair can be made from. A repair that's only
// in a lower one has less capacity, so the others needn't be lined up.
fn find_capacity_window(group: Group, allowed: AllowedSpread, max_swaps: Int) -> Group? {
  if not can_repair(group, max_swaps) { return none }

  var best: Group? = none
  for floor in reverse group.floors(:capacity, allowed) {
    found = group.within(:capacity, floor, allowed)
    if not can_repair(found, max_swaps) { continue }
    if best is not some(other) or cost(found) < cost(other) { best = found }
  }

  best
}

// Fills the vacant seats for the most capacity, then the least spread in it, and then from the
// earliest in stock. The largest spares show how high the lowest capacity can be, and the smallest
// of those that reach it show how low the highest can be.
fn line_up_best(group: Group) -> List<Piece> {
  largest = Group { ..group, spares: group.spares.sorted_by(spare => -spare.capacity) }.line_up()
  lowest = largest.map(piece => piece.capacity).min() else return []

  large_enough = group.spares.filter(spare => spare.capacity >= lowest)
  closest = Group { ..group, spares: large_enough.sorted_by(spare => spare.capacity) }.line_up()
  highest = closest.map(piece => piece.capacity).max() else never

  Group { ..group, spares: large_enough.filter(spare => spare.capacity <= highest) }.line_up()
}

// Returns the positions of the vacant seats, and of as few others as leave the rest within the
// allowed spread, whatever could go in.
pub fn find_culprits(whole: Group, allowed: AllowedSpread) -> List<Size> {
  pack = Group { ..whole, spares: [] }
  var best = rank(Group { ..pack, seats: pack.seats.map(seat => seat.vacated()) }, [])
  for resistance in pack.floors(:resistance, allowed) {
    by_resistance = pack.within(:resistance, resistance, allowed)
    if by_resistance.vacancy_count() > best.cost.swaps { continue }

    for voltage in by_resistance.floors(:voltage, allowed) {
      by_voltage = by_resistance.within(:voltage, voltage, allowed)
      if by_voltage.vacancy_count() > best.cost.swaps { continue }

      for capacity in by_voltage.floors(:capacity, allowed) {
        rest = by_voltage.within(:capacity, capacity, allowed)
        found = rank(rest, rest.holders())
        if found < best { best = found }
      }
    }
  }

  best.taken_out
}

// `pieces` has the modules that stay, and any that go in, in the pack's order.
fn rank(chosen: Group, pieces: [Piece]) -> Rank {
  capacities = pieces.map(piece => piece.capacity)
  Rank {
    cost: cost(chosen),
    negated_capacity: -(capacities.min() else 0),
    highest_capacity: capacities.max() else 0,
    taken_out: chosen.vacancies(),
    put_in: pieces.filter(piece => piece.in_stock).map(piece => piece.at),
  }
}

fn cost(chosen: Group) -> Cost {
  Cost {
    swaps: chosen.vacancy_count(),
    recycle: chosen.seats.count(seat => seat.holder?.grade == :recycle),
    stationary: chosen.seats.count(seat => seat.holder?.grade == :stationary),
  }
}
