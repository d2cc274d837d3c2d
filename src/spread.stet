// Measures how uneven a pack is.

must not panic

import ./grading { Graded }
import ./standards { AllowedSpread }
import ./units { AmpHours, CorrectedCapacity, CorrectedResistance, Milliohms, Voltage, Volts }

// The highest reading in a pack minus the lowest.
pub data Spread { capacity_ah: AmpHours, resistance_mohm: Milliohms, voltage_v: Volts }

// The lowest and the highest of the readings that a spread is measured on.
pub data Extremes { lowest: Readings, highest: Readings }

pub data Readings {
  capacity_ah: CorrectedCapacity,
  resistance_mohm: CorrectedResistance,
  voltage_v: Voltage,
}

pub fn measure(pack: [Graded]) -> Spread {
  proved require pack.all(each => each.corrected is not none)

  claim every allowed: AllowedSpread { result.is_within(allowed) == is_even(pack, allowed) }
  claim result.is_spread_of(pack)

  Spread {
    capacity_ah: capacity_spread(pack),
    resistance_mohm: resistance_spread(pack),
    voltage_v: voltage_spread(pack),
  }
}

// Returns none if there are no modules.
pub fn extremes(modules: [Graded]) -> Extremes? {
  proved require modules.all(each => each.is_known_safe())

  claim (result is none) == modules.is_empty()
  claim if result is some(found) { found.are_extremes_of(modules) }

  capacities = modules.map(each => each.readings().capacity_ah)
  resistances = modules.flat_map(each => each.readings().resistances_mohm)
  voltages = modules.flat_map(each => each.module.cells.map(cell => cell.voltage_v))
  Extremes {
    lowest: Readings {
      capacity_ah: try capacities.min(),
      resistance_mohm: try resistances.min(),
      voltage_v: try voltages.min(),
    },
    highest: Readings {
      capacity_ah: try capacities.max(),
      resistance_mohm: try resistances.max(),
      voltage_v: try voltages.max(),
    },
  }
}

// For each of the three readings, the lowest limit that any type in the pack has.
pub fn allowed_in(pack: [Graded]) -> AllowedSpread {
  proved require not pack.is_empty()

  claim every measured: Spread {
    measured.is_within(result) == pack.all(each => measured.is_within(each.limits.pack_spread))
  }

  limits = pack.map(each => each.limits.pack_spread)
  AllowedSpread {
    capacity_ah: limits.map(each => each.capacity_ah).min() else never,
    resistance_mohm: limits.map(each => each.resistance_mohm).min() else never,
    voltage_v: limits.map(each => each.voltage_v).min() else never,
  }
}

pub fn Spread.is_within(self, allowed: AllowedSpread) -> Bool {
  @capacity_ah <= allowed.capacity_ah
    and @resistance_mohm <= allowed.resistance_mohm
    and @voltage_v <= allowed.voltage_v
}

fn capacity_spread(pack: [Graded]) -> AmpHours {
  proved require pack.all(each => each.corrected is not none)

  claim is_capacity_spread(result, pack)

  capacities = pack.map(each => each.readings().capacity_ah)
  lowest = capacities.min() else return 0
  highest = capacities.max() else never
  highest - lowest
}

fn resistance_spread(pack: [Graded]) -> Milliohms {
  proved require pack.all(each => each.corrected is not none)

  claim is_resistance_spread(result, pack)

  resistances = pack.flat_map(each => each.readings().resistances_mohm)
  lowest = resistances.min() else return 0
  highest = resistances.max() else never
  highest - lowest
}

fn voltage_spread(pack: [Graded]) -> Volts {
  claim is_voltage_spread(result, pack)

  cells = pack.flat_map(each => each.module.cells)
  lowest = cells.min_by(cell => cell.voltage_v) else return 0
  highest = cells.max_by(cell => cell.voltage_v) else never
  highest.voltage_v - lowest.voltage_v
}

// No two modules, and no two cells, are further apart than is allowed.
pub spec fn is_even(pack: [Graded], allowed: AllowedSpread) -> Bool {
  has_even_capacity(pack, allowed.capacity_ah)
    and has_even_resistance(pack, allowed.resistance_mohm)
    and has_even_voltage(pack, allowed.voltage_v)
}

// Each figure is the smallest limit that the pack would stay within.
pub spec fn Spread.is_spread_of(self, pack: [Graded]) -> Bool {
  is_capacity_spread(@capacity_ah, pack)
    and is_resistance_spread(@resistance_mohm, pack)
    and is_voltage_spread(@voltage_v, pack)
}

// No reading is outside them, and each of the six is a reading.
pub spec fn Extremes.are_extremes_of(self, modules: [Graded]) -> Bool {
  modules.all(each => @enclose(each)) and [@lowest, @highest].all(end => {
    modules.any(each => each.corrected?.capacity_ah == end.capacity_ah)
      and modules.any(
        each => each.corrected is some(x) and x.resistances_mohm.has(end.resistance_mohm)
      )
      and modules.any(each => each.module.cells.any(cell => cell.voltage_v == end.voltage_v))
  })
}

spec fn Extremes.enclose(self, graded: Graded) -> Bool {
  graded.corrected is some(x)
    and @lowest.capacity_ah <= x.capacity_ah <= @highest.capacity_ah
    and x.resistances_mohm.all(each => @lowest.resistance_mohm <= each <= @highest.resistance_mohm)
    and graded.module.cells.all(cell => @lowest.voltage_v <= cell.voltage_v <= @highest.voltage_v)
}

spec fn is_capacity_spread(gap: AmpHours, pack: [Graded]) -> Bool {
  every limit: AmpHours {
    (gap <= limit) == (limit >= 0 and has_even_capacity(pack, limit))
  }
}

spec fn is_resistance_spread(gap: Milliohms, pack: [Graded]) -> Bool {
  every limit: Milliohms {
    (gap <= limit) == (limit >= 0 and has_even_resistance(pack, limit))
  }
}

spec fn is_voltage_spread(gap: Volts, pack: [Graded]) -> Bool {
  every limit: Volts {
    (gap <= limit) == (limit >= 0 and has_even_voltage(pack, limit))
  }
}

spec fn has_even_capacity(pack: [Graded], allowed: AmpHours) -> Bool {
  every a in pack {
    every b in pack {
      a.corrected is some(x) and b.corrected is some(y) and x.capacity_ah - y.capacity_ah <= allowed
    }
  }
}

spec fn has_even_resistance(pack: [Graded], allowed: Milliohms) -> Bool {
  every a in pack {
    every b in pack {
      a.corrected is some(x)
        and b.corrected is some(y)
        and x.resistances_mohm.all(p => y.resistances_mohm.all(q => p - q <= allowed))
    }
  }
}

spec fn has_even_voltage(pack: [Graded], allowed: Volts) -> Bool {
  every a in pack {
    every b in pack {
      a.module.cells.all(p => b.module.cells.all(q => p.voltage_v - q.voltage_v <= allowed))
    }
  }
}
