// Chooses which modules come out of a pack.
//
// Modules are within the allowed spread just when they fit in one window on each of the three axes.
// So the search tries windows, and not sets of modules, of which there are far too many. Once the
// windows are chosen, it never pays to take out a module that's inside them.

must only panic explicitly

import ./group { Group, Piece }
import ./standards { AllowedSpread }

// Choices are compared by these fields in turn, and lower is better.
data Rank {
  cost: Cost,
  negated_capacity: Int,
  highest_capacity: Int,  // Of two packs with the same capacity, this decides which spreads less.
  taken_out: List<Size>,
  put_in: List<Size>,
}

// The part of a rank that only depends on which modules stay.
data Cost { swaps: Int, recycle: Int, stationary: Int }

Rank is Ordered
Cost is Ordered

// Returns the positions of the vacant seats, and of as few others as leave the rest within the
// allowed spread, whatever could go in.
pub fn find_culprits(whole: Group, allowed: AllowedSpread) -> List<Size> {
  pack = Group { ..whole, spares: [] }
  var best = rank(Group { ..pack, seats: pack.seats.map(seat => seat.vacated()) }, [])
  for resistance in pack.floors(:resistance, allowed) {
    by_resistance = pack.within(:resistance, resistance, allowed)
    if by_resistance.vacancy_count() > best.cost.swaps { continue }

    for voltage in by_resistance.floors(:voltage, allowed) {
      by_voltage = by_resistance.within(:voltage, voltage, allowed)
      if by_voltage.vacancy_count() > best.cost.swaps { continue }

      for capacity in by_voltage.floors(:capacity, allowed) {
        rest = by_voltage.within(:capacity, capacity, allowed)
        found = rank(rest, rest.holders())
        if found < best { best = found }
      }
    }
  }

  best.taken_out
}

// `pieces` has the modules that stay, and any that go in, in the pack's order.
fn rank(chosen: Group, pieces: [Piece]) -> Rank {
  capacities = pieces.map(piece => piece.capacity)
  Rank {
    cost: cost(chosen),
    negated_capacity: -(capacities.min() else 0),
    highest_capacity: capacities.max() else 0,
    taken_out: chosen.vacancies(),
    put_in: pieces.filter(piece => piece.in_stock).map(piece => piece.at),
  }
}

fn cost(chosen: Group) -> Cost {
  Cost {
    swaps: chosen.vacancy_count(),
    recycle: chosen.seats.count(seat => seat.holder?.grade == :recycle),
    stationary: chosen.seats.count(seat => seat.holder?.grade == :stationary),
  }
}
