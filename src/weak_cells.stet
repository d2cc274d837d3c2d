// Finds the cells that have fallen behind the rest of their module. Each is compared with the best
// cell and not with an average, which several weak cells would pull down with them.
//
// The readings aren't corrected first, since all of a module's cells have the same factor.

must not panic

import ./bench { Cell }
import ./units { Percent, VoltageGap }

// How far a cell may be behind the best one without being weak.
pub data Tolerance { max_resistance_rise_percent: Percent, max_voltage_drop_v: VoltageGap }

// Returns the positions of the weak cells, in order and counted from 0.
pub fn find(cells: [Cell], tolerance: Tolerance) -> List<Int> {
  claim result == range_list(0, cells.size).filter(at => is_weak(cells[at], cells, tolerance))

  lowest_resistance = cells.map(cell => cell.resistance_mohm).min() else return []
  highest_voltage = cells.map(cell => cell.voltage_v).max() else return []

  var weak = List<Int>()
  for at, cell in cells {
    rise = cell.resistance_mohm - lowest_resistance
    allowed_rise = i128(lowest_resistance.units) * tolerance.max_resistance_rise_percent.units
    if i128(rise.units) * units_in_whole > allowed_rise
        or highest_voltage - cell.voltage_v > tolerance.max_voltage_drop_v {
      weak.push(at)
    }
  }

  weak
}

const units_in_whole = 10_000  // This is 100%, with a Percent's two decimal places.

pub spec fn is_weak(cell: Cell, cells: [Cell], tolerance: Tolerance) -> Bool {
  any other in cells {
    cell.resistance_mohm.units * 10_000
        > other.resistance_mohm.units * (10_000 + tolerance.max_resistance_rise_percent.units)
      or cell.voltage_v < other.voltage_v - tolerance.max_voltage_drop_v
  }
}
