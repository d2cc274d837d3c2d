// Corrects readings from a cold workshop to what they'd be at the table's reference temperature.

must not panic

import ./units { AmpHours, Capacity, CorrectedCapacity, CorrectedResistance, Factor, Milliohms }
import ./units { Resistance, Temperature }

// A reading that's taken at this temperature is multiplied by its factor.
pub data Row { temperature_c: Temperature, capacity_factor: Factor, resistance_factor: Factor }

pub type Table = List<Row>
  where it.size > 0, "needs at least one row",
    is_rising(it), "must go from cold to warm, with one row for each temperature"

fn is_rising(rows: [Row]) -> Bool {
  every i in 1..rows.size { rows[i - 1].temperature_c < rows[i].temperature_c }
}

// A temperature's place in a table, between two neighboring rows. If it has a row of its own, that
// is both of them.
pub type Correction {
  pub readonly colder: Row,
  pub readonly warmer: Row,
  pub readonly temperature: Temperature,
} where colder.temperature_c <= temperature <= warmer.temperature_c

// Returns none outside the table, which is never extrapolated.
pub fn look_up(rows: Table, temperature: Temperature) -> Correction? {
  claim (result is not none) == covers(rows, temperature)
  claim if result is some(found) {
    found.temperature == temperature and rows.has(found.colder) and rows.has(found.warmer)
  }

  // No row is closer to the temperature than the two that are used.
  claim if result is some(found) {
    not rows.any(row => found.colder.temperature_c < row.temperature_c <= temperature)
      and not rows.any(row => temperature <= row.temperature_c < found.warmer.temperature_c)
  }

  colder = try rows.last_where(row => row.temperature_c <= temperature)
  warmer = try rows.first_where(row => row.temperature_c >= temperature)
  Correction { colder, warmer, temperature }
}

pub spec fn covers(rows: [Row], temperature: Temperature) -> Bool {
  (any row in rows { row.temperature_c <= temperature })
    and (any row in rows { row.temperature_c >= temperature })
}

// Rounds down, so that a module is never credited with capacity that it doesn't have.
pub fn Correction.capacity(self, measured: Capacity) -> CorrectedCapacity {
  spec exact = measured.units * @on_line(@colder.capacity_factor, @warmer.capacity_factor)
  claim result.units * @scale() <= exact < (result.units + 1) * @scale()

  factor = @interpolate(@colder.capacity_factor, @warmer.capacity_factor)
  AmpHours.units(Int(i128(measured.units) * factor.numerator / factor.denominator))
}

// Rounds up, so that rounding never brings a cell under a limit.
pub fn Correction.resistance(self, measured: Resistance) -> CorrectedResistance {
  spec exact = measured.units * @on_line(@colder.resistance_factor, @warmer.resistance_factor)
  claim (result.units - 1) * @scale() < exact <= result.units * @scale()

  factor = @interpolate(@colder.resistance_factor, @warmer.resistance_factor)
  scaled = i128(measured.units) * factor.numerator
  Milliohms.units(Int((scaled + factor.denominator - 1) / factor.denominator))
}

// A factor between two rows stays a fraction, so that a corrected reading is only rounded once.
type Fraction { numerator: Int, denominator: Int }
  where 0 < denominator <= 10_000_000_000 and 0 < numerator <= 1000 * denominator

const units_in_one = 10_000  // A Factor has four decimal places.

fn Correction.interpolate(self, colder_factor: Factor, warmer_factor: Factor) -> Fraction {
  above = (@temperature - @colder.temperature_c).units
  below = (@warmer.temperature_c - @temperature).units
  if above + below == 0 {
    return Fraction { numerator: colder_factor.units, denominator: units_in_one }
  }

  Fraction {
    numerator: colder_factor.units * below + warmer_factor.units * above,
    denominator: (above + below) * units_in_one,
  }
}

// The factor on the straight line between the two rows is exactly `on_line` divided by `scale`.
spec fn Correction.on_line(self, from: Factor, to: Factor) -> Int {
  from.units * @run() + (to.units - from.units) * (@temperature.units - @colder.temperature_c.units)
}

spec fn Correction.scale(self) -> Int { 10_000 * @run() }

spec fn Correction.run(self) -> Int {
  max(@warmer.temperature_c.units - @colder.temperature_c.units, 1)
}
