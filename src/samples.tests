// Types of module, and modules of those types, for the tests to share.

import ./bench { Cell, CellCount, Module, Name }
import ./correction { Row }
import ./standards { Acceptance, AllowedSpread, Limits, ModuleType, Safety }
import ./units { Capacity, Resistance, Temperature, Voltage }
import ./weak_cells { Tolerance }

pub const leaf = ModuleType {
  name: "leaf",
  correction: [
    Row { temperature_c: 0, capacity_factor: 1.25, resistance_factor: 0.5 },
    Row { temperature_c: 25, capacity_factor: 1, resistance_factor: 1 },
  ],
  limits: Limits {
    safety: Safety { min_cell_voltage_v: 3, max_cell_voltage_v: 4.2, max_cell_resistance_mohm: 5 },
    weak_cell: Tolerance { max_resistance_rise_percent: 25, max_voltage_drop_v: 0.05 },
    vehicle: Acceptance { min_capacity_ah: 45, max_cell_resistance_mohm: 2, max_weak_cells: 0 },
    stationary: Acceptance { min_capacity_ah: 30, max_cell_resistance_mohm: 3, max_weak_cells: 1 },
    pack_spread: AllowedSpread { capacity_ah: 4, resistance_mohm: 0.5, voltage_v: 0.05 },
  },
}

pub fn type_allowing(name: Text, pack_spread: AllowedSpread) -> ModuleType {
  ModuleType { ..leaf, name, limits: Limits { ..leaf.limits, pack_spread } }
}

pub fn cell(resistance_mohm: Resistance = 1.5, voltage_v: Voltage = 3.85) -> Cell {
  Cell { resistance_mohm, voltage_v }
}

// A module whose cells are all alike. By default it's vehicle grade, and needs no correction.
pub fn leaf_module(
  id: Name = "A",
  capacity_ah: Capacity = 50,
  resistance_mohm: Resistance = 1.5,
  voltage_v: Voltage = 3.85,
  temperature_c: Temperature = 25,
  cell_count: CellCount = 2,
) -> Module {
  cells = List.filled(cell_count, cell(resistance_mohm, voltage_v))
  Module { id, type_name: "leaf", cell_count, temperature_c, capacity_ah, cells }
}

pub fn zoe_module(id: Name = "A", capacity_ah: Capacity = 50, cell_count: CellCount = 2) -> Module {
  Module { ..leaf_module(id, capacity_ah, cell_count: cell_count), type_name: "zoe" }
}

// A module with these cells, all of which were measured.
pub fn with_cells(id: Name, capacity_ah: Capacity, cells: List<Cell>) -> Module {
  Module { ..leaf_module(id, capacity_ah), cell_count: cells.size, cells }
}

// An unsafe module, since one of its two cells has been drained too far.
pub fn drained(id: Name, capacity_ah: Capacity) -> Module {
  with_cells(id, capacity_ah, [cell(), cell(voltage_v: 2.1)])
}

// A pack that needs P2 replaced.
pub const one_worn: List<Module> = [
  leaf_module("P1", 48),
  leaf_module("P2", 36),
  leaf_module("P3", 49),
]

// A stock that would suit that pack once it's charged.
pub const at_storage_charge: List<Module> = [
  leaf_module("S1", 48, voltage_v: 3.7),
  leaf_module("S2", 48, voltage_v: 3.7),
  leaf_module("S3", 50, voltage_v: 3.7),
]
