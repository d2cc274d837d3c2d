// The modules that a repaired pack could be made from, cut down to what the search needs of them.

must only panic explicitly

import ./grading { Grade }
import ./standards { AllowedSpread }
import ./windows { Span, Units }

// The three readings whose spread is limited.
pub type Axis = capacity | resistance | voltage

// Modules of one kind have the same type and cell count. A kind is given as the position of the
// first such module in the pack.
pub type Kind = Size

// A module that's known to be safe.
pub data Piece {
  in_stock: Bool,
  at: Size,  // Its position in the stock, or else in the pack.
  kind: Kind,
  grade: Grade,
  capacity: Units,
  resistance: Span,
  voltage: Span,
}

// A place in the pack. It has no holder if its module has to come out.
pub data Seat { kind: Kind, holder: Piece? }

// The seats are in the pack's order, and the spares in the stock's.
pub data Group { seats: List<Seat>, spares: List<Piece> }

pub fn Piece.span(self, axis: Axis) -> Span {
  match axis {
    :capacity => Span { low: @capacity, high: @capacity }
    :resistance => @resistance
    :voltage => @voltage
  }
}

pub fn Axis.width(self, allowed: AllowedSpread) -> Units {
  match self {
    :capacity => allowed.capacity_ah.units
    :resistance => allowed.resistance_mohm.units
    :voltage => allowed.voltage_v.units
  }
}

pub fn Group.holders(self) -> List<Piece> { @seats.filter_map(seat => seat.holder) }

pub fn Group.vacancy_count(self) -> Int { @seats.count(seat => seat.holder is none) }

// The positions of the modules that come out, in the pack's order.
pub fn Group.vacancies(self) -> List<Size> {
  var found = List<Size>()
  for at, seat in @seats {
    if seat.holder is none { found.push(at) }
  }

  found
}

// Whether there are as many spares of each kind as there are vacant seats.
pub fn Group.has_enough_spares(self) -> Bool {
  var lacking = List.filled(@seats.size, 0)
  for seat in @seats {
    if seat.holder is none { lacking[seat.kind] += 1 }
  }

  for spare in @spares { lacking[spare.kind] -= 1 }
  lacking.all(count => count <= 0)
}

// Returns a module for each seat. A vacant one gets the first spare of its kind that's left.
pub fn Group.line_up(self) -> List<Piece> {
  var lineup = List<Piece>(), left = copy @spares
  for seat in @seats {
    if seat.holder is some(holder) {
      lineup.push(holder)
    } else {
      first =
        left.find_where(spare => spare.kind == seat.kind) else panic("there are enough spares")
      lineup.push(left.remove(first))
    }
  }

  lineup
}

// Where it's worth putting a window on this axis, from low to high.
pub fn Group.floors(self, axis: Axis, allowed: AllowedSpread) -> List<Units> {
  windows.floors((@holders() + @spares).map(piece => piece.span(axis)), axis.width(allowed))
}

// Leaves out the modules that don't fit in a window.
pub fn Group.within(self, axis: Axis, floor: Units, allowed: AllowedSpread) -> Group {
  width = axis.width(allowed)
  seats = @seats.map(seat => {
    stays = seat.holder is some(piece) and piece.span(axis).fits(floor, width)
    if stays { seat } else { seat.vacated() }
  })

  Group { seats, spares: @spares.filter(piece => piece.span(axis).fits(floor, width)) }
}

pub fn Seat.vacated(self) -> Seat { Seat { kind: @kind, holder: none } }
