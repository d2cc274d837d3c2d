// Plans the repair of a pack that may have several bad modules.

must only panic explicitly

import ./batch { Batch }
import ./bench { Name }
import ./grading { Graded }
import ./group { Group, Kind, Piece, Seat }
import ./search
import ./spelling
import ./spread { Extremes, Spread }
import ./units { CorrectedCapacity }
import ./windows { Span }

pub const default_max_swaps = 6

pub data Plan {
  taken_out: List<Size>,   // Their positions in the pack, in its order.
  repaired: List<Graded>,  // The whole pack, with each replacement in its place.
  limiting_id: Name,
  capacity_ah: CorrectedCapacity,
  spread: Spread,
}

pub type NoPlan =
  | empty_pack
  | not_in_pack(id: Text)
  | needs_retest(ids: List<Name>)
  | no_repair(Shortage)

// What has to come out whatever goes in, and the readings that replacements would have to suit.
pub data Shortage {
  taken_out: List<Size>,
  rest: Extremes?,  // This is none if no module is left.
}

// Takes out the modules that are `named`, those that either batch shows to be unsafe, and as few
// others as it can. NOTES.md says which of several such repairs is chosen.
pub fn plan(pack: Batch, stock: Batch, named: [Text], max_swaps: Int) -> Plan fails NoPlan {
  require max_swaps >= 0

  if named.first_where(id => not pack.modules.any(each => each.key == spelling.key(id)))
      is some(id) {
    fail :not_in_pack(id)
  }

  if pack.modules.is_empty() { fail :empty_pack }

  forced = find_forced(pack, stock, named)
  untested = find_untested(pack.modules, forced)
  if not untested.is_empty() { fail :needs_retest(untested) }

  whole = Group { seats: seats_of(pack.modules, forced), spares: spares_for(pack.modules, stock) }
  allowed = spread.allowed_in(pack.modules)
  lineup = search.find_repair(whole, allowed, max_swaps)
    else fail NoPlan.no_repair(shortage(pack.modules, search.find_culprits(whole, allowed)))
  describe(lineup, pack.modules, stock.modules)
}

// For each module of the pack, whether it has to come out.
fn find_forced(pack: Batch, stock: Batch, named: [Text]) -> List<Bool> {
  condemned = stock.unsafe_keys()
  keys = named.map(id => spelling.key(id))
  pack.modules.map(each => each.is_unsafe() or condemned.has(each.key) or keys.has(each.key))
}

fn find_untested(pack: [Graded], forced: [Bool]) -> List<Name> {
  var ids = List<Name>()
  for at, each in pack {
    if each.grade == :retest and not forced[at] { ids.push(each.module.id) }
  }

  ids
}

fn seats_of(pack: [Graded], forced: [Bool]) -> List<Seat> {
  var seats = List<Seat>()
  for at, each in pack {
    kind = kind_of(each, pack) else never
    holder: Piece? = if forced[at] { none } else { piece_of(each, kind, false, at) }
    seats.push(Seat { kind, holder })
  }

  seats
}

fn spares_for(pack: [Graded], stock: Batch) -> List<Piece> {
  var spares = List<Piece>()
  for at, each in stock.modules {
    if each.grade != :vehicle or pack.any(listed => listed.key == each.key) { continue }
    if kind_of(each, pack) is some(kind) { spares.push(piece_of(each, kind, true, at)) }
  }

  spares
}

// Returns none if the pack has no module of this type and cell count.
fn kind_of(graded: Graded, pack: [Graded]) -> Kind? {
  pack.find_where(each => {
    each.module.type_name == graded.module.type_name
      and each.module.cell_count == graded.module.cell_count
  })
}

fn piece_of(graded: Graded, kind: Kind, in_stock: Bool, at: Size) -> Piece {
  Extremes { lowest, highest } = spread.extremes([graded]) else never
  Piece {
    in_stock,
    at,
    kind,
    grade: graded.grade,
    capacity: lowest.capacity_ah.units,
    resistance: Span { low: lowest.resistance_mohm.units, high: highest.resistance_mohm.units },
    voltage: Span { low: lowest.voltage_v.units, high: highest.voltage_v.units },
  }
}

fn describe(lineup: [Piece], pack: [Graded], stock: [Graded]) -> Plan {
  var taken_out = List<Size>()
  for at, piece in lineup {
    if piece.in_stock { taken_out.push(at) }
  }

  repaired = lineup.map(piece => if piece.in_stock { stock[piece.at] } else { pack[piece.at] })
  limiting = repaired.min_by(each => each.readings().capacity_ah) else never
  Plan {
    taken_out,
    limiting_id: limiting.module.id,
    capacity_ah: limiting.readings().capacity_ah,
    spread: spread.measure(repaired),
    repaired,
  }
}

fn shortage(pack: [Graded], taken_out: [Size]) -> Shortage {
  var rest = List<Graded>()
  for at, each in pack {
    if not taken_out.has(at) { rest.push(each) }
  }

  Shortage { taken_out, rest: spread.extremes(rest) }
}
