// Lemmas that show that the advice can be followed, and that the windows miss nothing.

part of advice

proof fn rest_is_even(rest: [Graded], taken_out: [Size], whole: Group, pack: [Graded]) {
  require not pack.is_empty() and whole.seats.size == pack.size
  require every at, seat in whole.seats { is_seat(seat, at, pack) }
  require leaves_even(taken_out, whole, spread.allowed_in(pack))
  require rest.all(kept => any at, each in pack { not taken_out.has(at) and each == kept })

  claim spread.is_even(rest, spread.allowed_in(pack))
}

// A module would do that has the rest's best readings, or the vehicle limits where those are
// better.
proof fn rest_can_be_completed(ends: Extremes, rest: [Graded], pack: [Graded]) {
  require not pack.is_empty() and ends.are_extremes_of(rest)
  require rest.all(each => pack.has(each) and each.is_known_safe() and not is_too_worn(each, pack))
  require spread.is_even(rest, spread.allowed_in(pack))

  claim every first in pack {
    if pack.all(each => each.limits == first.limits) {
      any new: Readings { completes(new, ends, first.limits) }
    }
  }

  limits = pack[0].limits
  if pack.all(each => each.limits == limits) {
    prove spread.allowed_in(pack) == limits.pack_spread
    prove are_close(ends.highest, ends.lowest, limits.pack_spread)
    new = Readings {
      capacity_ah: max(ends.highest.capacity_ah, limits.vehicle.min_capacity_ah),
      resistance_mohm: min(ends.lowest.resistance_mohm, limits.vehicle.max_cell_resistance_mohm),
      voltage_v: ends.lowest.voltage_v,
    }

    prove completes(new, ends, limits)
  }
}

proof fn even_part_has_a_floor(
  kept: [Piece],
  axis: Axis,
  allowed: AllowedSpread,
  spans: [Span],
  found: [Units],
) {
  require not kept.is_empty() and is_even_on(axis, kept, allowed)
  require kept.all(piece => spans.has(piece.span(axis)))
  require every floor: Units {
    if spans.any(span => span.fits(floor, axis.width(allowed))) {
      any other in found { holds_as_much(other, floor, spans, axis.width(allowed)) }
    }
  }

  claim any floor in found { all_fit(kept, axis, floor, allowed) }

  if kept.min_by(piece => piece.span(axis).low) is some(lowest) {
    prove all_fit(kept, axis, lowest.span(axis).low, allowed)
    prove spans.any(span => span.fits(lowest.span(axis).low, axis.width(allowed)))
  }
}

// One of the windows reaches up to `top`, and starts no higher than any span that's near enough.
spec fn has_floor_for(top: Span, found: [Units], spans: [Span], width: Units) -> Bool {
  spans.all(span => span.low < top.high - width) or any floor in found {
    top.high - width <= floor
      and spans.all(span => span.low < top.high - width or floor <= span.low)
  }
}

proof fn highest_sets_the_floor(floor: Units, found: [Units], spans: [Span], width: Units) {
  require every span in spans { has_floor_for(span, found, spans, width) }

  claim if spans.any(span => span.fits(floor, width)) {
    any other in found { holds_as_much(other, floor, spans, width) }
  }

  if spans.filter(span => span.fits(floor, width)).max_by(span => span.high) is some(top) {
    prove has_floor_for(top, found, spans, width)
  }
}
