[
  {
    "name": "leaf-24",
    "correction": [
      {"temperature_c": 0, "capacity_factor": 1.15, "resistance_factor": 0.5},
      {"temperature_c": 10, "capacity_factor": 1.06, "resistance_factor": 0.7},
      {"temperature_c": 25, "capacity_factor": 1, "resistance_factor": 1}
    ],
    "limits": {
      "safety": {"min_cell_voltage_v": 3.0, "max_cell_voltage_v": 4.2, "max_cell_resistance_mohm": 5},
      "weak_cell": {"max_resistance_rise_percent": 25, "max_voltage_drop_v": 0.05},
      "vehicle": {"min_capacity_ah": 45, "max_cell_resistance_mohm": 2, "max_weak_cells": 0},
      "stationary": {"min_capacity_ah": 30, "max_cell_resistance_mohm": 3, "max_weak_cells": 1},
      "pack_spread": {"capacity_ah": 4, "resistance_mohm": 0.5, "voltage_v": 0.05}
    }
  }
]
