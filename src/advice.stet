// Says what to take out of a pack when there's no repair, and what replacements would have to suit.
//
// The modules that stay are within the allowed spread just when they fit in one window of that
// width on each of the three axes. So this tries the few windows that are worth it, and not sets of
// modules, of which there are far too many.

must not panic

part proofs/advice

import ./grading { Graded }
import ./group { Axis, Group, Piece, Span, Units, is_even_on }
import ./ranking { rank }
import ./seating { is_seat, seats_of }
import ./spread { Extremes, Readings }
import ./standards { AllowedSpread, Limits }

// What to take out when there's no repair, and the readings that replacements would have to suit.
pub data Shortage {
  taken_out: List<Size>,
  rest: Extremes?,  // This is none if no module is left.
}

// Takes out the modules that are forced out or too worn, and as few others as leave the rest even.
pub fn find_shortage(pack: [Graded], forced: [Bool]) -> Shortage {
  proved require forced.size == pack.size and not pack.is_empty()
  proved require every at, each in pack { forced[at] or each.is_known_safe() }

  claim result.taken_out.all(at => at < pack.size) and is_good_advice(result, pack)
  claim every at, each in pack {
    if forced[at] or is_too_worn(each, pack) { result.taken_out.has(at) }
  }

  // This is a loop since, inside a closure, the indexes aren't proved safe on every run.
  var leaving = List<Bool>()
  for at, each in pack {
    invariant leaving.size == at
    invariant every i in 0..at { leaving[i] == (forced[i] or is_too_worn(pack[i], pack)) }

    leaving.push(forced[at] or is_too_worn(each, pack))
  }

  whole = Group { seats: seats_of(pack, leaving), spares: [] }
  taken_out = find_culprits(whole, spread.allowed_in(pack))

  var rest = List<Graded>()
  for at, each in pack {
    invariant rest
      == range_list(0, at).filter_map(i => if taken_out.has(i) { none } else { pack.get(i) })

    if not taken_out.has(at) { rest.push(each) }
  }

  proof rest_is_even(rest, taken_out, whole, pack)
  extremes = spread.extremes(rest)
  if extremes is some(found) {
    proof rest_can_be_completed(found, rest, pack)
  }

  Shortage { taken_out, rest: extremes }
}

// Whether no vehicle-grade module, of any type in the pack, could be within the spread of this one.
fn is_too_worn(graded: Graded, pack: [Graded]) -> Bool {
  proved require not pack.is_empty()

  readings = graded.corrected else return false
  allowed = spread.allowed_in(pack)
  pack.all(each => {
    needed = each.limits.vehicle
    needed.min_capacity_ah - readings.capacity_ah > allowed.capacity_ah
      or readings.resistances_mohm.any(
        cell => cell - needed.max_cell_resistance_mohm > allowed.resistance_mohm
      )
  })
}

// Returns the positions of the vacant seats, and of as few others as leave the rest within the
// allowed spread, whatever could go in.
fn find_culprits(whole: Group, allowed: AllowedSpread) -> List<Size> {
  proved require whole.is_well_formed() and whole.spares.is_empty()

  claim has_the_vacancies(result, whole)
  claim leaves_even(result, whole, allowed)

  var best = rank(Group { ..whole, seats: whole.seats.map(seat => seat.vacated()) }, [])
  for resistance in floors(whole, :resistance, allowed) {
    by_resistance = within(whole, :resistance, resistance, allowed)
    if by_resistance.vacancy_count() > best.swaps { continue }

    for voltage in floors(by_resistance, :voltage, allowed) {
      by_voltage = within(by_resistance, :voltage, voltage, allowed)
      if by_voltage.vacancy_count() > best.swaps { continue }

      for capacity in floors(by_voltage, :capacity, allowed) {
        rest = within(by_voltage, :capacity, capacity, allowed)
        found = rank(rest, rest.holders())
        prove has_the_vacancies(found.taken_out, whole)
        prove leaves_even(found.taken_out, whole, allowed)
        if found < best { best = found }
      }
    }
  }

  best.taken_out
}

// Where it's worth putting a window on this axis, from low to high.
fn floors(whole: Group, axis: Axis, allowed: AllowedSpread) -> List<Units> {
  // No window that matters is missed.
  claim every kept: List<Piece> {
    if is_even_part(kept, whole, axis, allowed) {
      any floor in result { all_fit(kept, axis, floor, allowed) }
    }
  }

  spans = whole.pieces().map(piece => piece.span(axis))
  found = fullest_windows(spans, axis.width(allowed))
  prove every kept: List<Piece> {
    if is_even_part(kept, whole, axis, allowed) {
      any floor in found { all_fit(kept, axis, floor, allowed) }
    }
  } by {
    even_part_has_a_floor(kept, axis, allowed, spans, found)
  }

  found
}

// Leaves out the modules that don't fit in a window.
fn within(whole: Group, axis: Axis, floor: Units, allowed: AllowedSpread) -> Group {
  proved require whole.is_well_formed()

  claim result.is_well_formed() and result.seats.size == whole.seats.size
  claim every at, seat in result.seats {
    if seat.holder is some(held) {
      whole.seats[at].holder == held and held.span(axis).fits(floor, axis.width(allowed))
    }
  }

  whole.between(axis, floor, floor + axis.width(allowed))
}

// Returns the floors of the fullest windows, from low to high. Whatever fits together in any window
// fits in one of these. If there are k of them, each leaves out at least k - 1 of the spans, so
// there can't be many windows that all hold a lot.
fn fullest_windows(spans: [Span], width: Units) -> List<Units> {
  claim every floor: Units {
    if spans.any(span => span.fits(floor, width)) {
      any other in result { holds_as_much(other, floor, spans, width) }
    }
  }

  lows = spans.map(span => span.low).sorted()

  // A window only gains a span when its top reaches it. It can then go on up to the next low
  // without losing any.
  var found = List<Units>()
  for at, span in spans {
    invariant every done in spans[..at] { has_floor_for(done, found, spans, width) }

    first = lows.partition_point(low => low < span.high - width)
    if first < lows.size { found.push(lows[first]) }
  }

  found.sort()
  found.dedup()
  prove every span in spans { has_floor_for(span, found, spans, width) }
  prove every floor: Units {
    if spans.any(span => span.fits(floor, width)) {
      any other in found { holds_as_much(other, floor, spans, width) }
    }
  } by {
    highest_sets_the_floor(floor, found, spans, width)
  }

  found
}

// The rest of this file states the rules for the claims above.

// It gives the readings of the modules that stay. If the whole pack has the same limits, as one of
// a single type does, there are readings that would complete it.
pub spec fn is_good_advice(short: Shortage, pack: [Graded]) -> Bool {
  kept = kept_by(short.taken_out, pack)
  rest = short.rest else return kept.is_empty()
  rest.are_extremes_of(kept) and every first in pack {
    if pack.all(each => each.limits == first.limits) {
      any new: Readings { completes(new, rest, first.limits) }
    }
  }
}

spec fn kept_by(taken_out: [Size], pack: [Graded]) -> [Graded] {
  range_list(0, pack.size).filter_map(at => if taken_out.has(at) { none } else { pack.get(at) })
}

// A module whose cells all read like this is safe and vehicle grade, and any number of them would
// be within the allowed spread together with the rest.
spec fn completes(new: Readings, rest: Extremes, limits: Limits) -> Bool {
  all = [new, rest.lowest, rest.highest]
  new.capacity_ah >= limits.vehicle.min_capacity_ah
    and new.resistance_mohm <= limits.vehicle.max_cell_resistance_mohm
    and new.resistance_mohm <= limits.safety.max_cell_resistance_mohm
    and limits.safety.min_cell_voltage_v <= new.voltage_v <= limits.safety.max_cell_voltage_v
    and all.all(a => all.all(b => are_close(a, b, limits.pack_spread)))
}

spec fn are_close(a: Readings, b: Readings, allowed: AllowedSpread) -> Bool {
  a.capacity_ah - b.capacity_ah <= allowed.capacity_ah
    and a.resistance_mohm - b.resistance_mohm <= allowed.resistance_mohm
    and a.voltage_v - b.voltage_v <= allowed.voltage_v
}

spec fn has_the_vacancies(taken_out: [Size], whole: Group) -> Bool {
  taken_out.all(at => at < whole.seats.size) and every at, seat in whole.seats {
    if seat.holder is none { taken_out.has(at) }
  }
}

spec fn leaves_even(taken_out: [Size], whole: Group, allowed: AllowedSpread) -> Bool {
  every i, first in whole.seats {
    every j, second in whole.seats {
      taken_out.has(i)
        or taken_out.has(j)
        or (first.holder is some(a) and second.holder is some(b) and a.is_near(b, allowed))
    }
  }
}

// They're some of the group's modules, and are within the allowed spread on this axis.
spec fn is_even_part(kept: [Piece], whole: Group, axis: Axis, allowed: AllowedSpread) -> Bool {
  not kept.is_empty()
    and kept.all(piece => whole.pieces().has(piece))
    and is_even_on(axis, kept, allowed)
}

spec fn all_fit(kept: [Piece], axis: Axis, floor: Units, allowed: AllowedSpread) -> Bool {
  kept.all(piece => piece.span(axis).fits(floor, axis.width(allowed)))
}

spec fn holds_as_much(floor: Units, other: Units, spans: [Span], width: Units) -> Bool {
  every span in spans {
    if span.fits(other, width) { span.fits(floor, width) }
  }
}
