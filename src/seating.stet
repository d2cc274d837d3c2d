// Turns graded modules into the seats and pieces that the searches work on, and back again.

must not panic

import ./batch { Batch }
import ./grading { Graded }
import ./group { Kind, Piece, Seat, Span }
import ./spread { Extremes }

// A seat is vacant if its module is `leaving`.
pub fn seats_of(pack: [Graded], leaving: [Bool]) -> List<Seat> {
  proved require leaving.size == pack.size
  proved require every at, each in pack { leaving[at] or each.is_known_safe() }

  claim result.size == pack.size
  claim every at, seat in result {
    is_seat(seat, at, pack) and (seat.holder is none) == leaving[at]
  }

  var seats = List<Seat>()
  for at, each in pack {
    kind = kind_of(each, pack) else never
    holder: Piece? = if leaving[at] { none } else { piece_of(each, kind, false, at) }
    seats.push(Seat { kind, holder })
  }

  seats
}

pub fn spares_for(pack: [Graded], stock: Batch) -> List<Piece> {
  claim are_spares(result, pack, stock.modules)

  var spares = List<Piece>()
  for at, each in stock.modules {
    invariant spares.all(spare => spare.at < at and is_spare(spare, pack, stock.modules))

    if each.grade != :vehicle or pack.any(listed => listed.key == each.key) { continue }
    if kind_of(each, pack) is some(kind) { spares.push(piece_of(each, kind, true, at)) }
  }

  spares
}

pub fn modules_of(lineup: [Piece], pack: [Graded], stock: [Graded]) -> List<Graded> {
  proved require lineup.size == pack.size
  proved require every at, piece in lineup { is_placed(piece, at, pack, stock) }

  claim are_modules_of(result, lineup, pack, stock)

  lineup.map(piece => if piece.in_stock { stock[piece.at] } else { pack[piece.at] })
}

// Returns none if the pack has no module of this type and cell count.
fn kind_of(graded: Graded, pack: [Graded]) -> Kind? {
  claim if result is some(kind) {
    is_kind(kind, graded, pack)
  } else {
    not pack.any(each => are_alike(each, graded))
  }

  pack.find_where(each => {
    each.module.type_name == graded.module.type_name
      and each.module.cell_count == graded.module.cell_count
  })
}

fn piece_of(graded: Graded, kind: Kind, in_stock: Bool, at: Size) -> Piece {
  proved require graded.is_known_safe()

  claim stands_for(result, graded)
  claim result.kind == kind and result.in_stock == in_stock and result.at == at

  Extremes { lowest, highest } = spread.extremes([graded]) else never
  Piece {
    in_stock,
    at,
    kind,
    grade: graded.grade,
    capacity: lowest.capacity_ah.units,
    resistance: Span { low: lowest.resistance_mohm.units, high: highest.resistance_mohm.units },
    voltage: Span { low: lowest.voltage_v.units, high: highest.voltage_v.units },
  }
}

// The rest of this file says when a seat or a piece is a true picture of a module.

pub spec fn are_alike(a: Graded, b: Graded) -> Bool {
  a.module.type_name == b.module.type_name and a.module.cell_count == b.module.cell_count
}

pub spec fn is_listed(key: Text, pack: [Graded]) -> Bool { pack.any(each => each.key == key) }

// The piece has the module's capacity, and the lowest and highest readings of its cells.
pub spec fn stands_for(piece: Piece, graded: Graded) -> Bool {
  x = graded.corrected else return false
  cells = graded.module.cells
  piece.capacity == x.capacity_ah.units
    and x.resistances_mohm.all(each => piece.resistance.low <= each.units <= piece.resistance.high)
    and x.resistances_mohm.any(each => each.units == piece.resistance.low)
    and x.resistances_mohm.any(each => each.units == piece.resistance.high)
    and cells.all(cell => piece.voltage.low <= cell.voltage_v.units <= piece.voltage.high)
    and cells.any(cell => cell.voltage_v.units == piece.voltage.low)
    and cells.any(cell => cell.voltage_v.units == piece.voltage.high)
}

spec fn is_kind(kind: Kind, graded: Graded, pack: [Graded]) -> Bool {
  kind < pack.size
    and are_alike(pack[kind], graded)
    and every i in 0..kind { not are_alike(pack[i], graded) }
}

pub spec fn is_seat(seat: Seat, at: Int, pack: [Graded]) -> Bool {
  0 <= at < pack.size
    and is_kind(seat.kind, pack[at], pack)
    and (seat.holder is not some(held)
      or (not held.in_stock and held.at == at and stands_for(held, pack[at])))
}

pub spec fn is_usable(graded: Graded, pack: [Graded]) -> Bool {
  graded.grade == :vehicle
    and not is_listed(graded.key, pack)
    and pack.any(each => are_alike(each, graded))
}

spec fn is_spare(spare: Piece, pack: [Graded], stock: [Graded]) -> Bool {
  spare.in_stock
    and spare.at < stock.size
    and is_usable(stock[spare.at], pack)
    and is_kind(spare.kind, stock[spare.at], pack)
    and stands_for(spare, stock[spare.at])
}

pub spec fn are_spares(spares: [Piece], pack: [Graded], stock: [Graded]) -> Bool {
  spares.all(spare => is_spare(spare, pack, stock))
    and spares.all_distinct(spare => spare.at)
    and every at, each in stock {
      if is_usable(each, pack) { spares.any(spare => spare.at == at) }
    }
}

spec fn is_placed(piece: Piece, at: Int, pack: [Graded], stock: [Graded]) -> Bool {
  if piece.in_stock { piece.at < stock.size } else { piece.at == at and at < pack.size }
}

pub spec fn are_modules_of(
  modules: [Graded],
  lineup: [Piece],
  pack: [Graded],
  stock: [Graded],
) -> Bool {
  modules.size == lineup.size and every at, piece in lineup {
    (if piece.in_stock { stock.get(piece.at) } else { pack.get(at) }) == modules[at]
  }
}
