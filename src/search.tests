import ./grading { Grade }
import ./group { Seat }
import ./windows { Span, Units }

// Each reading may spread by 4 units.
const allowed = AllowedSpread { capacity_ah: 0.004, resistance_mohm: 0.0004, voltage_v: 0.00004 }

fn piece(
  capacity: Units,
  resistance: Units = 0,
  voltage: Units = 0,
  grade: Grade = :vehicle,
) -> Piece {
  Piece {
    in_stock: false,
    at: 0,
    kind: 0,
    grade,
    capacity,
    resistance: Span { low: resistance, high: resistance },
    voltage: Span { low: voltage, high: voltage },
  }
}

// A module that has to come out is none.
fn group_of(pack: [Piece?]) -> Group {
  var seats = List<Seat>()
  for at, holder in pack {
    seats.push(Seat { kind: holder?.kind else 0, holder: holder.map(held => Piece { ..held, at }) })
  }

  Group { seats, spares: [] }
}

fn culprits(pack: [Piece?]) -> List<Size> { find_culprits(group_of(pack), allowed) }

test "the culprits are those that have to come out, and the fewest others" {
  expect culprits([piece(50), piece(54, 4, 4)]).is_empty()
  expect culprits([piece(50), none, piece(55), piece(50, 5), piece(50, 0, 5), piece(50)])
    == [1, 2, 3, 4]
}

test "of as few culprits, the rest has the least recycle, and then the least stationary" {
  stationary = piece(40, grade: :stationary)
  expect culprits([stationary, stationary, piece(50, grade: :recycle), piece(50)]) == [2, 3]
  expect culprits([piece(30), stationary]) == [1]
}

test "then the rest has the most capacity, then the least spread, and then they come first" {
  expect culprits([piece(50), piece(54), piece(49, 5), piece(49, 5)]) == [2, 3]
  expect culprits([piece(50), piece(53), piece(50, 5), piece(54, 5)]) == [2, 3]
  expect culprits([piece(50, each(-5, 5)), piece(50)]) == [0]
}

test "a module whose own cells spread too far is a culprit, even if it's the last" {
  expect culprits([none, Piece { ..piece(50), voltage: Span { low: 0, high: 5 } }]) == [0, 1]
}
