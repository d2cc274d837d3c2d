// The helpers make small groups for the tests of the search and of the advice.

pub const four_units = AllowedSpread {
  capacity_ah: 0.004,
  resistance_mohm: 0.0004,
  voltage_v: 0.00004,
}

pub fn piece(
  capacity: Units,
  resistance: Units = 0,
  voltage: Units = 0,
  grade: Grade = :vehicle,
) -> Piece {
  Piece {
    in_stock: false,
    at: 0,
    kind: 0,
    grade,
    capacity,
    resistance: Span { low: resistance, high: resistance },
    voltage: Span { low: voltage, high: voltage },
  }
}

// A module that has to come out is none.
pub fn group_of(pack: [Piece?], stock: [Piece] = []) -> Group {
  var seats = List<Seat>()
  for at, holder in pack {
    seats.push(Seat { kind: holder?.kind else 0, holder: holder.map(held => Piece { ..held, at }) })
  }

  Group {
    seats,
    spares: List.filled_by(stock.size, at => Piece { ..stock[at], in_stock: true, at }),
  }
}

test "a reading that's right on either end of a window fits" {
  expect Span { low: 10, high: 14 }.fits(10, 4)
  expect not Span { low: 9, high: 13 }.fits(10, 4)
  expect not Span { low: 11, high: 15 }.fits(10, 4)
}
