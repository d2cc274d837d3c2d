// The modules that a repaired pack could be made from, cut down to what the search needs of them.

must not panic

part proofs/group

import ./grading { Grade }
import ./standards { AllowedSpread }

// A capacity, a resistance or a voltage, counted in its last decimal place.
pub type Units = Int where -10_000_000_000_000 <= it <= 10_000_000_000_000

// The lowest and the highest of one module's readings.
pub data Span { low: Units, high: Units }

pub fn Span.size(self) -> Int { @high - @low }

pub fn Span.is_between(self, low: Int, high: Int) -> Bool { low <= @low and @high <= high }

pub fn Span.fits(self, floor: Units, width: Units) -> Bool { @is_between(floor, floor + width) }

// The three readings whose spread is limited.
pub type Axis = capacity | resistance | voltage

// Modules of one kind have the same type and cell count. A kind is given as the position of the
// first such module in the pack.
pub type Kind = Size

// A module that's known to be safe.
pub data Piece {
  in_stock: Bool,
  at: Size,  // Its position in the stock, or else in the pack.
  kind: Kind,
  grade: Grade,
  capacity: Units,
  resistance: Span,
  voltage: Span,
}

// A place in the pack. It has no holder if its module has to come out.
pub data Seat { kind: Kind, holder: Piece? }

// The seats are in the pack's order, and the spares start out in the stock's.
pub data Group { seats: List<Seat>, spares: List<Piece> }

pub fn Piece.span(self, axis: Axis) -> Span {
  match axis {
    :capacity => Span { low: @capacity, high: @capacity }
    :resistance => @resistance
    :voltage => @voltage
  }
}

pub fn Axis.width(self, allowed: AllowedSpread) -> Units {
  match self {
    :capacity => allowed.capacity_ah.units
    :resistance => allowed.resistance_mohm.units
    :voltage => allowed.voltage_v.units
  }
}

// The lowest and the highest of these modules' readings on an axis.
pub fn extent(pieces: [Piece], axis: Axis) -> Span {
  proved require not pieces.is_empty()

  claim pieces.all(piece => piece.span(axis).is_between(result.low, result.high))
  claim pieces.any(piece => piece.span(axis).low == result.low)
  claim pieces.any(piece => piece.span(axis).high == result.high)

  Span {
    low: pieces.map(piece => piece.span(axis).low).min() else never,
    high: pieces.map(piece => piece.span(axis).high).max() else never,
  }
}

pub fn Group.holders(self) -> List<Piece> { @seats.filter_map(seat => seat.holder) }

pub fn Group.pieces(self) -> List<Piece> { @holders() + @spares }

pub fn Group.vacancy_count(self) -> Int { @seats.count(seat => seat.holder is none) }

// The positions of the modules that come out, in the pack's order.
pub fn Group.vacancies(self) -> List<Size> {
  claim every at: Size {
    result.has(at) == (at < @seats.size and @seats[at].holder is none)
  }

  var found = List<Size>()
  for at, seat in @seats {
    if seat.holder is none { found.push(at) }
  }

  found
}

// Whether there are as many spares of each kind as there are vacant seats.
pub fn Group.has_enough_spares(self) -> Bool {
  proved require @is_well_formed()

  claim result == can_fill(@seats, @spares)

  var lacking = List.filled(@seats.size, 0)
  for at, seat in @seats {
    invariant every kind in 0..@seats.size { lacking[kind] == vacant_of(kind, @seats[..at]) }

    if seat.holder is none { lacking[seat.kind] += 1 }
  }

  for at, spare in @spares {
    invariant every kind in 0..@seats.size {
      lacking[kind] == vacant_of(kind, @seats) - spares_of(kind, @spares[..at])
    }

    lacking[spare.kind] -= 1
  }

  lacking.all(count => count <= 0)
}

// Returns a module for each seat. A vacant one gets the first spare of its kind that's left.
pub fn Group.line_up(self) -> List<Piece> {
  proved require @is_well_formed() and can_fill(@seats, @spares)

  claim @admits(result) and swap_count(result) == @vacancy_count()

  var lineup = List<Piece>(), left = copy @spares
  for at, seat in @seats {
    invariant lineup.size == at and can_fill(@seats[at..], left)
    invariant left.all_distinct(spare => spare.at) and left.all(spare => @spares.has(spare))
    invariant every used in lineup {
      if used.in_stock { left.all(spare => spare.at != used.at) }
    }

    invariant swap_count(lineup) == @seats[..at].count(each => each.holder is none)

    if seat.holder is some(holder) {
      lineup.push(holder)
    } else {
      first = left.find_where(spare => spare.kind == seat.kind) else never
      lineup.push(left.remove(first))
    }
  }

  lineup
}

// Returns the modules that are low on an axis, and those that are high. The two overlap by just
// enough that any pack that's within the allowed spread is in one of them.
pub fn Group.split(self, axis: Axis, allowed: AllowedSpread) -> [Group; 2] {
  proved require @is_well_formed() and not is_even_on(axis, @pieces(), allowed)

  claim every half in result { half.is_well_formed() and half.narrows(self) }
  claim every half in result { half.size() < @size() }
  claim every lineup: List<Piece> {
    if @admits(lineup) and is_even(lineup, allowed) { result.any(half => half.admits(lineup)) }
  }

  Span { low, high } = extent(@pieces(), axis)
  width = axis.width(allowed)
  middle = low + (high - low - width - 1) / 2
  [@between(axis, low, middle + width), @between(axis, middle + 1, high)]
}

// Leaves out the modules that have a reading outside these two.
pub fn Group.between(self, axis: Axis, low: Int, high: Int) -> Group {
  proved require @is_well_formed()

  claim result.is_well_formed() and result.seats.size == @seats.size
  claim if @pieces().any(piece => not piece.span(axis).is_between(low, high)) {
    result.size() < @size()
  }

  claim every lineup: List<Piece> {
    result.admits(lineup)
      == (@admits(lineup) and lineup.all(piece => piece.span(axis).is_between(low, high)))
  }

  seats = @seats.map(seat => {
    stays = seat.holder is some(piece) and piece.span(axis).is_between(low, high)
    if stays { seat } else { seat.vacated() }
  })

  Group { seats, spares: @spares.filter(piece => piece.span(axis).is_between(low, high)) }
}

// Leaves out the spares that don't pass a test.
pub fn Group.keeping(self, passes: pure fn(Piece) -> Bool) -> Group {
  proved require @is_well_formed()

  claim result.is_well_formed() and result.seats == @seats
  claim every spare: Piece {
    result.spares.has(spare) == (@spares.has(spare) and passes(spare))
  }

  Group { ..self, spares: @spares.filter(passes) }
}

// Sorts the spares, so that `line_up` takes those with the lowest key.
pub fn Group.ordered_by(self, key: pure fn(Piece) -> Int) -> Group {
  proved require @is_well_formed() and can_fill(@seats, @spares)

  claim result.is_well_formed() and result.seats == @seats and can_fill(@seats, result.spares)
  claim every spare: Piece { result.spares.has(spare) == @spares.has(spare) }

  Group { ..self, spares: @spares.sorted_by(key) }
}

pub fn Seat.vacated(self) -> Seat { Seat { kind: @kind, holder: none } }

// The rest of this file states the rules for the claims here and in the search.

pub spec fn Group.is_well_formed(self) -> Bool {
  @seats.all(seat => seat.kind < @seats.size)
    and (every at, seat in @seats {
      if seat.holder is some(held) { not held.in_stock and held.at == at }
    })
    and @spares.all(spare => spare.in_stock and spare.kind < @seats.size)
    and @spares.all_distinct(spare => spare.at)
}

pub spec fn Group.size(self) -> Int { @seats.count(seat => seat.holder is not none) + @spares.size }

// Whether this pack can be made from the group, however far it spreads.
pub spec fn Group.admits(self, lineup: [Piece]) -> Bool {
  lineup.size == @seats.size
    and (every at, seat in @seats { can_take(seat, lineup[at], @spares) })
    and uses_each_once(lineup)
}

pub spec fn can_take(seat: Seat, piece: Piece, spares: [Piece]) -> Bool {
  if piece.in_stock { spares.has(piece) and piece.kind == seat.kind } else { seat.holder == piece }
}

pub spec fn uses_each_once(lineup: [Piece]) -> Bool {
  every j in 0..lineup.size {
    every i in 0..j {
      if lineup[i].in_stock and lineup[j].in_stock { lineup[i].at != lineup[j].at }
    }
  }
}

pub spec fn swap_count(lineup: [Piece]) -> Int { lineup.count(piece => piece.in_stock) }

pub spec fn is_even(lineup: [Piece], allowed: AllowedSpread) -> Bool {
  is_even_on(:capacity, lineup, allowed)
    and is_even_on(:resistance, lineup, allowed)
    and is_even_on(:voltage, lineup, allowed)
}

pub spec fn is_even_on(axis: Axis, lineup: [Piece], allowed: AllowedSpread) -> Bool {
  every a in lineup {
    every b in lineup { a.span(axis).high - b.span(axis).low <= axis.width(allowed) }
  }
}

// None of its readings is further above the other's than is allowed.
pub spec fn Piece.is_near(self, other: Piece, allowed: AllowedSpread) -> Bool {
  @capacity - other.capacity <= allowed.capacity_ah.units
    and @resistance.high - other.resistance.low <= allowed.resistance_mohm.units
    and @voltage.high - other.voltage.low <= allowed.voltage_v.units
}

// Any pack that's made from this group can be made from the wider one.
pub spec fn Group.narrows(self, wider: Group) -> Bool {
  every lineup: List<Piece> {
    if @admits(lineup) { wider.admits(lineup) }
  }
}

// No pack that's within the allowed spread can be made from the group with fewer swaps.
pub spec fn Group.needs_at_least(self, swaps: Int, allowed: AllowedSpread) -> Bool {
  every lineup: List<Piece> {
    if @admits(lineup) and is_even(lineup, allowed) { swap_count(lineup) >= swaps }
  }
}

pub spec fn can_fill(seats: [Seat], spares: [Piece]) -> Bool {
  every kind: Kind { vacant_of(kind, seats) <= spares_of(kind, spares) }
}

spec fn vacant_of(kind: Int, seats: [Seat]) -> Int {
  seats.count(seat => seat.holder is none and seat.kind == kind)
}

spec fn spares_of(kind: Int, spares: [Piece]) -> Int { spares.count(spare => spare.kind == kind) }
