// What the technician measured on the bench.

import json { Json }
import ./units { Capacity, Resistance, Temperature, Voltage }

pub type Name = Text where not it.is_blank(), "can't be blank"
pub type CellCount = Int where it >= 1, "must be at least 1"

// Cells that are welded in parallel can only be measured together, and count as one.
pub data Cell { resistance_mohm: Resistance, voltage_v: Voltage }

pub data Module {
  id: Name,
  type_name: Name,
  cell_count: CellCount,  // How many cells it has, which shows whether all of them were measured.
  temperature_c: Temperature,
  capacity_ah: Capacity,
  cells: List<Cell>,
}

Module is Json
