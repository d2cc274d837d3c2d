const stationary = Acceptance {
  min_capacity_ah: 30,
  max_cell_resistance_mohm: 3,
  max_weak_cells: 1,
}

test "the vehicle limits may equal the stationary ones, but none may be looser" {
  expect stationary.is_as_strict_as(stationary)
  vehicle = each(
    Acceptance { ..stationary, min_capacity_ah: 29.999 },
    Acceptance { ..stationary, max_cell_resistance_mohm: 3.0001 },
    Acceptance { ..stationary, max_weak_cells: 2 },
  )

  expect not vehicle.is_as_strict_as(stationary)
  expect stationary.is_as_strict_as(vehicle)
}
