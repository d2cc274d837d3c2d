// Says which of two ways to deal with a pack is the better. Repairs are chosen by this, and so is
// the advice when there's no repair.

must not panic

import ./group { Group, Piece }

// Ranks are compared by these fields in turn, and lower is better.
pub data Rank {
  swaps: Int,
  recycle_kept: Int,
  stationary_kept: Int,
  negated_capacity: Int,
  highest_capacity: Int,  // Of two packs with the same capacity, this decides which spreads less.
  taken_out: List<Size>,
  put_in: List<Size>,
}

pub Rank is Ordered

// `pieces` has the modules that stay, and any that go in, in the pack's order.
pub fn rank(chosen: Group, pieces: [Piece]) -> Rank {
  capacities = pieces.map(piece => piece.capacity)
  Rank {
    swaps: chosen.vacancy_count(),
    recycle_kept: chosen.seats.count(seat => seat.holder?.grade == :recycle),
    stationary_kept: chosen.seats.count(seat => seat.holder?.grade == :stationary),
    negated_capacity: -(capacities.min() else 0),
    highest_capacity: capacities.max() else 0,
    taken_out: chosen.vacancies(),
    put_in: pieces.filter(piece => piece.in_stock).map(piece => piece.at),
  }
}
