const workshop: Table = [
  Row { temperature_c: -5, capacity_factor: 1.2, resistance_factor: 0.4 },
  Row { temperature_c: 10, capacity_factor: 1.05, resistance_factor: 0.7 },
  Row { temperature_c: 25, capacity_factor: 1, resistance_factor: 1 },
]

fn at(temperature: Temperature) -> Correction {
  look_up(workshop, temperature) else panic("the table covers it")
}

test "a temperature with a row of its own takes that row's factors" {
  expect at(-5).capacity(50) == 60
  expect at(10).capacity(50) == 52.5
  expect at(10).resistance(2) == 1.4
  expect at(25).resistance(2) == 2
}

test "a factor between two rows is on the line between them" {
  expect at(0).capacity(50) == 57.5
  expect at(0).resistance(2) == 1
  expect at(17.5).capacity(40) == 41
}

test "capacity is rounded down, and resistance up" {
  expect at(20).capacity(40) == 40.666
  expect at(10).resistance(1.0003) == 0.7003
}

test "the table isn't extrapolated" {
  expect look_up(workshop, -5.01) is none
  expect look_up(workshop, 25.01) is none
}

test "a table of one row covers just that temperature" {
  rows: Table = [workshop[1]]
  expect look_up(rows, 10)?.capacity(100) == 105
  expect look_up(rows, 10.01) is none
}

test "a table can't be empty, out of order or have a temperature twice" {
  expect Table.of([]) is none
  expect Table.of([workshop[1], workshop[0]]) is none
  expect Table.of([workshop[1], workshop[1]]) is none
  expect Table.of(workshop + [workshop[each(0..3)]]) is none
}

test "the largest readings can be corrected by the widest table" {
  rows: Table = [
    Row { temperature_c: -273.15, capacity_factor: 1000, resistance_factor: 1000 },
    Row { temperature_c: 1000, capacity_factor: 1000, resistance_factor: 1000 },
  ]

  expect look_up(rows, 20)?.capacity(1_000_000) == 1_000_000_000
  expect look_up(rows, 20)?.resistance(1_000_000) == 1_000_000_000
}
