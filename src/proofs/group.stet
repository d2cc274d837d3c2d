// Lemmas about which packs can be made from a group.

part of group

// Every vacant seat takes a swap, and a spare of its own.
pub proof fn vacancies_need_spares(group: Group, lineup: [Piece]) {
  require group.admits(lineup)

  claim group.vacancy_count() <= swap_count(lineup)
  claim can_fill(group.seats, group.spares)

  prove every kind: Kind {
    vacant_of(kind, group.seats) <= spares_of(kind, group.spares)
  } by {
    kind_needs_spares(group, lineup, kind)
  }
}

proof fn kind_needs_spares(group: Group, lineup: [Piece], kind: Kind) {
  require group.admits(lineup)

  claim vacant_of(kind, group.seats) <= spares_of(kind, group.spares)

  used = lineup.filter(piece => piece.in_stock and piece.kind == kind)
  pigeonhole(used, piece => piece, group.spares.filter(spare => spare.kind == kind))
}

pub proof fn count_at_most<A: Exact, B: Exact>(
  xs: [A],
  f: fn(A) -> Bool,
  ys: [B],
  g: fn(B) -> Bool,
) {
  require xs.size == ys.size and every at in 0..xs.size {
    if f(xs[at]) { g(ys[at]) }
  }

  claim xs.count(f) <= ys.count(g)
}

proof fn even_lineup_has_a_floor(
  lineup: [Piece],
  axis: Axis,
  allowed: AllowedSpread,
  spans: [Span],
  floors: [Units],
) {
  require not lineup.is_empty() and is_even_on(axis, lineup, allowed)
  require lineup.all(piece => spans.has(piece.span(axis)))
  require every floor: Units {
    if spans.any(span => span.fits(floor, axis.width(allowed))) {
      any other in floors {
        windows.holds_as_much(other, floor, spans, axis.width(allowed))
      }
    }
  }

  claim any floor in floors { all_fit(lineup, axis, floor, allowed) }

  if lineup.min_by(piece => piece.span(axis).low) is some(lowest) {
    prove all_fit(lineup, axis, lowest.span(axis).low, allowed)
    prove spans.any(span => span.fits(lowest.span(axis).low, axis.width(allowed)))
  }
}

// A bound that holds in each of the windows on an axis holds for the whole group.
pub proof fn windows_cover(group: Group, axis: Axis, allowed: AllowedSpread, swaps: Int) {
  require group.is_well_formed() and not group.seats.is_empty()
  require every floor in group.floors(axis, allowed) {
    group.within(axis, floor, allowed).needs_at_least(swaps, allowed)
  }

  claim group.needs_at_least(swaps, allowed)
}

pub proof fn vacancies_bound_swaps(group: Group, allowed: AllowedSpread) {
  claim group.needs_at_least(group.vacancy_count(), allowed)
  claim if not can_fill(group.seats, group.spares) {
    every lineup: List<Piece> { not group.admits(lineup) }
  }

  prove every lineup: List<Piece> {
    if group.admits(lineup) {
      group.vacancy_count() <= swap_count(lineup) and can_fill(group.seats, group.spares)
    }
  } by {
    vacancies_need_spares(group, lineup)
  }
}
