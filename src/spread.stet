// Measures how uneven a pack is.

must not panic

import ./grading { Graded }
import ./standards { AllowedSpread }
import ./units { AmpHours, Capacity, Milliohms, ResistanceGap, VoltageGap, Volts }

// The highest reading in a pack minus the lowest.
pub data Spread { capacity_ah: AmpHours, resistance_mohm: Milliohms, voltage_v: Volts }

pub fn measure(pack: [Graded]) -> Spread {
  proved require pack.all(each => each.corrected is not none)

  claim every allowed: AllowedSpread { result.is_within(allowed) == is_even(pack, allowed) }

  Spread {
    capacity_ah: capacity_spread(pack),
    resistance_mohm: resistance_spread(pack),
    voltage_v: voltage_spread(pack),
  }
}

pub fn Spread.is_within(self, allowed: AllowedSpread) -> Bool {
  @capacity_ah <= allowed.capacity_ah
    and @resistance_mohm <= allowed.resistance_mohm
    and @voltage_v <= allowed.voltage_v
}

fn capacity_spread(pack: [Graded]) -> AmpHours {
  proved require pack.all(each => each.corrected is not none)

  claim every allowed: Capacity { (result <= allowed) == has_even_capacity(pack, allowed) }

  capacities = pack.map(each => each.readings().capacity_ah)
  lowest = capacities.min() else return 0
  highest = capacities.max() else never
  highest - lowest
}

fn resistance_spread(pack: [Graded]) -> Milliohms {
  proved require pack.all(each => each.corrected is not none)

  claim every allowed: ResistanceGap { (result <= allowed) == has_even_resistance(pack, allowed) }

  resistances = pack.flat_map(each => each.readings().resistances_mohm)
  lowest = resistances.min() else return 0
  highest = resistances.max() else never
  highest - lowest
}

fn voltage_spread(pack: [Graded]) -> Volts {
  claim every allowed: VoltageGap { (result <= allowed) == has_even_voltage(pack, allowed) }

  cells = pack.flat_map(each => each.module.cells)
  lowest = cells.min_by(cell => cell.voltage_v) else return 0
  highest = cells.max_by(cell => cell.voltage_v) else never
  highest.voltage_v - lowest.voltage_v
}

// No two modules, and no two cells, are further apart than is allowed.
pub spec fn is_even(pack: [Graded], allowed: AllowedSpread) -> Bool {
  has_even_capacity(pack, allowed.capacity_ah)
    and has_even_resistance(pack, allowed.resistance_mohm)
    and has_even_voltage(pack, allowed.voltage_v)
}

spec fn has_even_capacity(pack: [Graded], allowed: Capacity) -> Bool {
  every a in pack {
    every b in pack {
      a.corrected is some(x) and b.corrected is some(y) and x.capacity_ah - y.capacity_ah <= allowed
    }
  }
}

spec fn has_even_resistance(pack: [Graded], allowed: ResistanceGap) -> Bool {
  every a in pack {
    every b in pack {
      a.corrected is some(x)
        and b.corrected is some(y)
        and x.resistances_mohm.all(p => y.resistances_mohm.all(q => p - q <= allowed))
    }
  }
}

spec fn has_even_voltage(pack: [Graded], allowed: VoltageGap) -> Bool {
  every a in pack {
    every b in pack {
      a.module.cells.all(p => b.module.cells.all(q => p.voltage_v - q.voltage_v <= allowed))
    }
  }
}
