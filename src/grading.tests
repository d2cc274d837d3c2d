import ./samples { cell, leaf, leaf_module }

fn expect_grade(module: Module, expected: Grade, reasons: [Reason] = []) {
  graded = grade(module, leaf)
  expect graded.grade == expected
  expect graded.reasons == reasons
}

test "capacity decides between the grades, and a reading on a limit passes" {
  expect_grade(leaf_module(capacity_ah: 45), :vehicle)
  expect_grade(leaf_module(capacity_ah: 44.999), :stationary, [:low_capacity])
  expect_grade(leaf_module(capacity_ah: 30), :stationary, [:low_capacity])
  expect_grade(leaf_module(capacity_ah: 29.999), :recycle, [:low_capacity])
}

test "so does resistance" {
  both: List<Reason> = [:high_resistance(0), :high_resistance(1)]
  expect_grade(leaf_module(resistance_mohm: 2), :vehicle)
  expect_grade(leaf_module(resistance_mohm: 2.0001), :stationary, both)
  expect_grade(leaf_module(resistance_mohm: 3), :stationary, both)
  expect_grade(leaf_module(resistance_mohm: 5), :recycle, both)
}

test "so does the number of weak cells" {
  one = Module { ..leaf_module(), cells: [cell(1), cell(1.5)] }
  two = Module { ..leaf_module(), cells: [cell(1, 3.7), cell(1.5, 3.8)] }
  expect_grade(one, :stationary, [:too_many_weak_cells])
  expect_grade(two, :recycle, [:too_many_weak_cells])
  expect grade(one, leaf).weak_cells == [1]
}

test "a failed safety measurement rules out reuse, whatever the capacity" {
  module = leaf_module(capacity_ah: each(0, 50, 1_000_000))
  with_cell = each(
    (cell(voltage_v: 2.99999), Reason.unsafe_low_voltage(1)),
    (cell(voltage_v: -0.3), Reason.unsafe_low_voltage(1)),
    (cell(voltage_v: 4.20001), Reason.unsafe_high_voltage(1)),
    (cell(5.0001), Reason.unsafe_resistance(1)),
  )

  expect_grade(Module { ..module, cells: [cell(), with_cell.0] }, :recycle, [with_cell.1])
}

test "a voltage on a safety limit is safe" {
  expect_grade(leaf_module(voltage_v: each(3, 4.2)), :vehicle)
}

test "cold readings are corrected before they're judged" {
  cold = leaf_module(capacity_ah: 36, resistance_mohm: 4, temperature_c: 0)
  expect_grade(cold, :vehicle)
  expect grade(cold, leaf).corrected == Corrected { capacity_ah: 45, resistances_mohm: [2, 2] }
}

test "readings outside the table need a retest, however good or bad they look" {
  module = leaf_module(capacity_ah: each(1, 50), resistance_mohm: each(1, 99))
  expect_grade(Module { ..module, temperature_c: each(-0.01, 25.01) }, :retest, [:outside_table])
}

test "a module needs one reading for each cell" {
  cells = List.filled(each(0, 1, 3), cell())
  expect_grade(Module { ..leaf_module(), cells }, :retest, [:wrong_number_of_readings])
}

test "an unsafe voltage is recycled and not retested" {
  module = Module { ..leaf_module(), temperature_c: -20, cells: [cell(voltage_v: 1)] }
  expect_grade(module, :recycle, [:unsafe_low_voltage(0)])
}
