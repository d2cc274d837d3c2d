// Lemmas about which packs can be made from a group.

part of group

// Every vacant seat takes a swap, and a spare of its own.
pub proof fn vacancies_need_spares(group: Group, lineup: [Piece]) {
  require group.admits(lineup)

  claim group.vacancy_count() <= swap_count(lineup)
  claim can_fill(group.seats, group.spares)

  prove every kind: Kind {
    vacant_of(kind, group.seats) <= spares_of(kind, group.spares)
  } by {
    kind_needs_spares(group, lineup, kind)
  }
}

proof fn kind_needs_spares(group: Group, lineup: [Piece], kind: Kind) {
  require group.admits(lineup)

  claim vacant_of(kind, group.seats) <= spares_of(kind, group.spares)

  used = lineup.filter(piece => piece.in_stock and piece.kind == kind)
  pigeonhole(used, piece => piece, group.spares.filter(spare => spare.kind == kind))
}

pub proof fn count_at_most<A: Exact, B: Exact>(
  xs: [A],
  f: fn(A) -> Bool,
  ys: [B],
  g: fn(B) -> Bool,
) {
  require xs.size == ys.size and every at in 0..xs.size {
    if f(xs[at]) { g(ys[at]) }
  }

  claim xs.count(f) <= ys.count(g)
}

pub proof fn vacancies_bound_swaps(group: Group, allowed: AllowedSpread) {
  claim group.needs_at_least(group.vacancy_count(), allowed)
  claim if not can_fill(group.seats, group.spares) {
    every lineup: List<Piece> { not group.admits(lineup) }
  }

  prove every lineup: List<Piece> {
    if group.admits(lineup) {
      group.vacancy_count() <= swap_count(lineup) and can_fill(group.seats, group.spares)
    }
  } by {
    vacancies_need_spares(group, lineup)
  }
}
