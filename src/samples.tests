// A type of module, and modules of that type, for the tests to share.

import ./bench { Cell, Module, Name }
import ./correction { Row }
import ./standards { Acceptance, AllowedSpread, Limits, ModuleType, Safety }
import ./units { Capacity, Resistance, Voltage }
import ./weak_cells { Tolerance }

pub const leaf = ModuleType {
  name: "leaf",
  correction: [
    Row { temperature_c: 0, capacity_factor: 1.25, resistance_factor: 0.5 },
    Row { temperature_c: 25, capacity_factor: 1, resistance_factor: 1 },
  ],
  limits: Limits {
    safety: Safety { min_cell_voltage_v: 3, max_cell_voltage_v: 4.2, max_cell_resistance_mohm: 5 },
    weak_cell: Tolerance { max_resistance_rise_percent: 25, max_voltage_drop_v: 0.05 },
    vehicle: Acceptance { min_capacity_ah: 45, max_cell_resistance_mohm: 2, max_weak_cells: 0 },
    stationary: Acceptance { min_capacity_ah: 30, max_cell_resistance_mohm: 3, max_weak_cells: 1 },
    pack_spread: AllowedSpread { capacity_ah: 4, resistance_mohm: 0.5, voltage_v: 0.05 },
  },
}

pub fn type_allowing(name: Text, pack_spread: AllowedSpread) -> ModuleType {
  ModuleType { ..leaf, name, limits: Limits { ..leaf.limits, pack_spread } }
}

pub fn cell(resistance_mohm: Resistance = 1, voltage_v: Voltage = 3.8) -> Cell {
  Cell { resistance_mohm, voltage_v }
}

// A module of two equal cells, measured at a temperature that needs no correction.
pub fn leaf_module(
  id: Name = "A",
  capacity_ah: Capacity = 50,
  resistance_mohm: Resistance = 1,
  voltage_v: Voltage = 3.8,
) -> Module {
  cells: List<Cell> = [cell(resistance_mohm, voltage_v), cell(resistance_mohm, voltage_v)]
  Module { id, type_name: "leaf", cell_count: 2, temperature_c: 25, capacity_ah, cells }
}
