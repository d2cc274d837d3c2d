// The correction table and the acceptance limits that the technician sets for each type of module.
// A reading that's right on a limit passes.

import json { Json }
import ./bench { Name }
import ./correction
import ./units { Capacity, Resistance, ResistanceGap, Voltage, VoltageGap }
import ./weak_cells

pub data ModuleType { name: Name, correction: correction.Table, limits: Limits }

ModuleType is Json

pub data Limits {
  safety: Safety,
  weak_cell: weak_cells.Tolerance,
  vehicle: Acceptance,
  stationary: Acceptance,
  pack_spread: AllowedSpread,
} where vehicle.is_as_strict_as(stationary), "a vehicle limit is looser than the stationary one"

// A module with a cell outside these is never reused.
pub data Safety {
  min_cell_voltage_v: Voltage,
  max_cell_voltage_v: Voltage,
  max_cell_resistance_mohm: Resistance,
} where min_cell_voltage_v <= max_cell_voltage_v, "the lowest voltage is above the highest"

// What a safe module needs for one kind of use.
pub data Acceptance {
  min_capacity_ah: Capacity,
  max_cell_resistance_mohm: Resistance,
  max_weak_cells: Size,
}

// How far the highest reading in a pack may be above the lowest. Capacity is compared between its
// modules, and the other two between all of its cells.
pub data AllowedSpread {
  capacity_ah: Capacity,
  resistance_mohm: ResistanceGap,
  voltage_v: VoltageGap,
}

fn Acceptance.is_as_strict_as(self, other: Acceptance) -> Bool {
  @min_capacity_ah >= other.min_capacity_ah
    and @max_cell_resistance_mohm <= other.max_cell_resistance_mohm
    and @max_weak_cells <= other.max_weak_cells
}
