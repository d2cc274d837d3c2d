import ./units { Resistance, Voltage }

const tolerance = Tolerance { max_resistance_rise_percent: 25, max_voltage_drop_v: 0.05 }

fn weak_by_resistance(readings: [Resistance]) -> List<Int> {
  find(readings.map(resistance_mohm => Cell { resistance_mohm, voltage_v: 3.7 }), tolerance)
}

fn weak_by_voltage(readings: [Voltage]) -> List<Int> {
  find(readings.map(voltage_v => Cell { resistance_mohm: 1, voltage_v }), tolerance)
}

test "a cell is weak once it's past the tolerance, and not when it's on it" {
  expect weak_by_resistance([2, 2.5, 2.5001]) == [2]
  expect weak_by_voltage([3.64999, 3.65, 3.7]) == [0]
}

test "weak cells don't hide each other" {
  expect weak_by_resistance([3, 3, 1, 3]) == [0, 1, 3]
  expect weak_by_voltage([3.2, 3.2, 3.2, 3.7]) == [0, 1, 2]
}

test "a cell that's weak in both ways is listed once" {
  cells = [Cell { resistance_mohm: 1, voltage_v: 3.7 }, Cell { resistance_mohm: 2, voltage_v: 3 }]
  expect find(cells, tolerance) == [1]
}

test "a cell with nothing to be compared with isn't weak" {
  expect weak_by_resistance([]) == []
  expect weak_by_resistance([900]) == []
}
