// Chooses which modules come out of a pack, and which go in.
//
// Modules are within the allowed spread just when they fit in one window on each of the three axes.
// So the search tries windows, and not sets of modules, of which there are far too many. Once the
// windows are chosen, it never pays to take out a module that's inside them.

must not panic

import ./group {
  Group, Piece, can_fill, is_even, swap_count, vacancies_bound_swaps, vacancies_need_spares,
  windows_cover,
}
import ./standards { AllowedSpread }

// Choices are compared by these fields in turn, and lower is better.
data Rank {
  cost: Cost,
  negated_capacity: Int,
  highest_capacity: Int,  // Of two packs with the same capacity, this decides which spreads less.
  taken_out: List<Size>,
  put_in: List<Size>,
}

// The part of a rank that only depends on which modules stay.
data Cost { swaps: Int, recycle: Int, stationary: Int }

Rank is Ordered
Cost is Ordered

// Returns the best repaired pack, or none if no repair takes at most `max_swaps`.
pub fn find_repair(whole: Group, allowed: AllowedSpread, max_swaps: Int) -> List<Piece>? {
  proved require whole.is_well_formed() and not whole.seats.is_empty()

  claim if result is some(lineup) {
    whole.admits(lineup) and is_even(lineup, allowed) and swap_count(lineup) <= max_swaps
  }

  claim if result is some(lineup) {
    whole.needs_at_least(swap_count(lineup), allowed)
  } else {
    whole.needs_at_least(max_swaps + 1, allowed)
  }

  var best: Choice? = none
  resistances = whole.floors(:resistance, allowed)
  for i, resistance in resistances {
    invariant is_sound(best, whole, allowed, max_swaps)
    invariant every done in resistances[..i] {
      whole.within(:resistance, done, allowed).needs_at_least(to_beat(best, max_swaps), allowed)
    }

    by_resistance = whole.within(:resistance, resistance, allowed)
    proof vacancies_bound_swaps(by_resistance, allowed)
    if not can_repair(by_resistance, best?.rank.cost.swaps else max_swaps) { continue }

    spec bar = to_beat(best, max_swaps)
    voltages = by_resistance.floors(:voltage, allowed)
    for j, voltage in voltages {
      invariant is_sound(best, whole, allowed, max_swaps) and to_beat(best, max_swaps) <= bar
      invariant every done in voltages[..j] {
        by_resistance.within(:voltage, done, allowed)
          .needs_at_least(to_beat(best, max_swaps), allowed)
      }

      by_voltage = by_resistance.within(:voltage, voltage, allowed)
      limit = best?.rank.cost.swaps else max_swaps
      chosen = find_capacity_window(by_voltage, allowed, limit) else continue
      lineup = line_up_best(chosen)
      found = Choice { lineup, rank: rank(chosen, lineup) }
      prove is_sound(found, whole, allowed, max_swaps)
      if best is not some(other) or found.rank < other.rank { best = found }
    }

    proof windows_cover(by_resistance, :voltage, allowed, to_beat(best, max_swaps))
  }

  // No window has a repair with fewer swaps, and every repair is in some window.
  proof windows_cover(whole, :resistance, allowed, to_beat(best, max_swaps))
  best?.lineup
}

data Choice { lineup: List<Piece>, rank: Rank }

fn can_repair(group: Group, max_swaps: Int) -> Bool {
  proved require group.is_well_formed()

  group.vacancy_count() <= max_swaps and group.has_enough_spares()
}

// Returns the highest of the cheapest windows that a repair can be made from. A repair that's only
// in a lower one has less capacity, so the others needn't be lined up.
fn find_capacity_window(group: Group, allowed: AllowedSpread, max_swaps: Int) -> Group? {
  proved require group.is_well_formed() and not group.seats.is_empty()

  claim if result is some(found) { is_usable(found, group, allowed, max_swaps) }
  claim group.needs_at_least(window_to_beat(result, max_swaps), allowed)

  proof vacancies_bound_swaps(group, allowed)
  if not can_repair(group, max_swaps) { return none }

  var best: Group? = none
  capacities = group.floors(:capacity, allowed)
  for i, floor in reverse capacities {
    invariant if best is some(other) { is_usable(other, group, allowed, max_swaps) }
    invariant every done in capacities[i..] {
      group.within(:capacity, done, allowed)
        .needs_at_least(window_to_beat(best, max_swaps), allowed)
    }

    found = group.within(:capacity, floor, allowed)
    proof vacancies_bound_swaps(found, allowed)
    if not can_repair(found, max_swaps) { continue }
    if best is not some(other) or cost(found) < cost(other) { best = found }
  }

  proof windows_cover(group, :capacity, allowed, window_to_beat(best, max_swaps))
  best
}

// Fills the vacant seats for the most capacity, then the least spread in it, and then from the
// earliest in stock. The largest spares show how high the lowest capacity can be, and the smallest
// of those that reach it show how low the highest can be.
fn line_up_best(group: Group) -> List<Piece> {
  proved require group.is_well_formed() and can_fill(group.seats, group.spares)

  claim group.admits(result) and swap_count(result) == group.vacancy_count()

  largest = group.ordered_by(spare => -spare.capacity).line_up()
  lowest = largest.map(piece => piece.capacity).min() else return []

  large_enough = group.keeping(spare => spare.capacity >= lowest)
  proof vacancies_need_spares(large_enough, largest)
  closest = large_enough.ordered_by(spare => spare.capacity).line_up()
  highest = closest.map(piece => piece.capacity).max() else never

  between = large_enough.keeping(spare => spare.capacity <= highest)
  proof vacancies_need_spares(between, closest)
  between.line_up()
}

// Returns the positions of the vacant seats, and of as few others as leave the rest within the
// allowed spread, whatever could go in.
pub fn find_culprits(whole: Group, allowed: AllowedSpread) -> List<Size> {
  proved require whole.is_well_formed()

  claim result.all(at => at < whole.seats.size)
  claim every at, seat in whole.seats {
    if seat.holder is none { result.has(at) }
  }

  claim leaves_even(result, whole, allowed)

  pack = Group { ..whole, spares: [] }
  var best = rank(Group { ..pack, seats: pack.seats.map(seat => seat.vacated()) }, [])
  for resistance in pack.floors(:resistance, allowed) {
    invariant has_the_vacancies(best.taken_out, whole)
      and leaves_even(best.taken_out, whole, allowed)

    by_resistance = pack.within(:resistance, resistance, allowed)
    if by_resistance.vacancy_count() > best.cost.swaps { continue }

    for voltage in by_resistance.floors(:voltage, allowed) {
      invariant has_the_vacancies(best.taken_out, whole)
        and leaves_even(best.taken_out, whole, allowed)

      by_voltage = by_resistance.within(:voltage, voltage, allowed)
      if by_voltage.vacancy_count() > best.cost.swaps { continue }

      for capacity in by_voltage.floors(:capacity, allowed) {
        invariant has_the_vacancies(best.taken_out, whole)
          and leaves_even(best.taken_out, whole, allowed)

        rest = by_voltage.within(:capacity, capacity, allowed)
        found = rank(rest, rest.holders())
        if found < best { best = found }
      }
    }
  }

  best.taken_out
}

// `pieces` has the modules that stay, and any that go in, in the pack's order.
fn rank(chosen: Group, pieces: [Piece]) -> Rank {
  capacities = pieces.map(piece => piece.capacity)
  Rank {
    cost: cost(chosen),
    negated_capacity: -(capacities.min() else 0),
    highest_capacity: capacities.max() else 0,
    taken_out: chosen.vacancies(),
    put_in: pieces.filter(piece => piece.in_stock).map(piece => piece.at),
  }
}

fn cost(chosen: Group) -> Cost {
  Cost {
    swaps: chosen.vacancy_count(),
    recycle: chosen.seats.count(seat => seat.holder?.grade == :recycle),
    stationary: chosen.seats.count(seat => seat.holder?.grade == :stationary),
  }
}

// The rest of this file has terms for the proofs above.

spec fn is_sound(best: Choice?, whole: Group, allowed: AllowedSpread, max_swaps: Int) -> Bool {
  best is not some(choice)
    or (whole.admits(choice.lineup)
      and is_even(choice.lineup, allowed)
      and swap_count(choice.lineup) == choice.rank.cost.swaps
      and choice.rank.cost.swaps <= max_swaps)
}

spec fn is_usable(window: Group, group: Group, allowed: AllowedSpread, max_swaps: Int) -> Bool {
  window.is_well_formed()
    and window.narrows(group, :capacity, allowed)
    and can_fill(window.seats, window.spares)
    and window.vacancy_count() <= max_swaps
}

// The search would have to have found any repair that takes fewer swaps than this.
spec fn to_beat(best: Choice?, max_swaps: Int) -> Int {
  if best is some(choice) { choice.rank.cost.swaps } else { max_swaps + 1 }
}

spec fn window_to_beat(best: Group?, max_swaps: Int) -> Int {
  if best is some(window) { window.vacancy_count() } else { max_swaps + 1 }
}

spec fn has_the_vacancies(taken_out: [Size], whole: Group) -> Bool {
  taken_out.all(at => at < whole.seats.size) and every at, seat in whole.seats {
    if seat.holder is none { taken_out.has(at) }
  }
}

pub spec fn leaves_even(taken_out: [Size], whole: Group, allowed: AllowedSpread) -> Bool {
  every i, first in whole.seats {
    every j, second in whole.seats {
      taken_out.has(i)
        or taken_out.has(j)
        or (first.holder is some(a) and second.holder is some(b) and a.is_near(b, allowed))
    }
  }
}
