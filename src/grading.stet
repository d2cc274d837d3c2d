// Grades a module for vehicle use, stationary use or recycling, or sends it back for a retest.

must not panic

import ./bench { Module }
import ./correction
import ./spelling
import ./standards { Acceptance, Limits, ModuleType, Safety }
import ./units { CorrectedCapacity, CorrectedResistance, Resistance }
import ./weak_cells

pub type Grade = vehicle | stationary | recycle | retest

// The readings that depend on temperature, with one resistance for each measured cell.
pub data Corrected { capacity_ah: CorrectedCapacity, resistances_mohm: List<CorrectedResistance> }

// Why a module missed a better grade. A cell is given by its position, counted from 0.
pub type Reason =
  | unsafe_low_voltage(cell: Int)
  | unsafe_high_voltage(cell: Int)
  | unsafe_resistance(cell: Int)
  | outside_table
  | wrong_number_of_readings
  | low_capacity
  | high_resistance(cell: Int)
  | too_many_weak_cells

// Only this module can make one, so other code can rely on its grade.
pub type Graded {
  pub readonly module: Module,
  pub readonly key: Text,  // Two records are of the same module if they have the same key.
  pub readonly limits: Limits,
  pub readonly corrected: Corrected?,  // This is none outside the correction table.
  pub readonly weak_cells: List<Int>,
  pub readonly grade: Grade,
  pub readonly reasons: List<Reason>,
}
  claim @key == spelling.key(@module.id)

  // Nothing is reused unless every one of its cells was measured and found safe.
  claim if @grade is :vehicle | :stationary { @is_known_safe() }

  // Whatever its wear, a module is known to be safe unless it needs a retest or failed on safety.
  claim @is_known_safe() == (@grade != :retest and not @failed_safety())

  // The reasons are all of those that apply, and no others.
  claim every reason: Reason { @reasons.has(reason) == @is_explained_by(reason) }

  claim every at in @weak_cells { 0 <= at < @module.cells.size }

pub fn grade(module: Module, module_type: ModuleType) -> Graded {
  require module.type_name == module_type.name

  claim result.module == module and result.limits == module_type.limits
  claim result.weak_cells == weak_cells.find(module.cells, module_type.limits.weak_cell)
  claim result.corrected == correct(module, module_type.correction)
  claim result.grade == deserved_grade(result)
  claim result.reasons.is_empty() == (result.grade == :vehicle)

  // Nothing goes into a car that isn't even fit for stationary use.
  claim if result.grade == :vehicle {
    result.corrected is some(readings)
      and meets(readings, result.weak_cells.size, result.limits.stationary)
  }

  // Without a correction, the only verdict is to recycle a module for its voltage.
  claim if not correction.covers(module_type.correction, module.temperature_c) {
    result.grade == if has_safe_voltages(module, result.limits.safety) { :retest } else { :recycle }
  }

  limits = module_type.limits
  corrected = correct(module, module_type.correction)
  weak = weak_cells.find(module.cells, limits.weak_cell)
  (verdict, reasons) = decide(module, corrected, weak.size, limits)
  key = spelling.key(module.id)
  Graded { module, key, limits, corrected, weak_cells: weak, grade: verdict, reasons }
}

pub fn Graded.is_unsafe(self) -> Bool {
  claim result == @failed_safety()

  not find_hazards(@module, @corrected, @limits.safety).is_empty()
}

pub fn Graded.readings(self) -> read Corrected {
  require @corrected is not none

  @corrected else never
}

fn correct(module: Module, rows: correction.Table) -> Corrected? {
  claim (result is not none) == correction.covers(rows, module.temperature_c)
  claim if result is some(corrected) {
    correction.look_up(rows, module.temperature_c) is some(found)
      and corrected.capacity_ah == found.capacity(module.capacity_ah)
      and corrected.resistances_mohm.size == module.cells.size
      and every at, cell in module.cells {
        corrected.resistances_mohm[at] == found.resistance(cell.resistance_mohm)
      }
  }

  found = try correction.look_up(rows, module.temperature_c)
  Corrected {
    capacity_ah: found.capacity(module.capacity_ah),
    resistances_mohm: module.cells.map(cell => found.resistance(cell.resistance_mohm)),
  }
}

fn decide(
  module: Module,
  corrected: Corrected?,
  weak_count: Int,
  limits: Limits,
) -> (Grade, List<Reason>) {
  // Safety comes before a retest, which would mean charging a module that's known to be unsafe.
  hazards = find_hazards(module, corrected, limits.safety)
  if not hazards.is_empty() { return (:recycle, hazards) }

  var gaps = List<Reason>()
  if corrected is none { gaps.push(:outside_table) }
  if module.cells.size != module.cell_count { gaps.push(:wrong_number_of_readings) }
  if corrected is not some(readings) or not gaps.is_empty() { return (:retest, gaps) }

  short_of_vehicle = find_shortfalls(readings, weak_count, limits.vehicle)
  if short_of_vehicle.is_empty() { return (:vehicle, []) }

  short_of_stationary = find_shortfalls(readings, weak_count, limits.stationary)
  if short_of_stationary.is_empty() { return (:stationary, short_of_vehicle) }

  (:recycle, short_of_stationary)
}

fn find_hazards(module: Module, corrected: Corrected?, safety: Safety) -> List<Reason> {
  claim result.is_empty() == not has_hazard(module, corrected, safety)
  claim every reason: Reason {
    result.has(reason) == is_hazard(reason, module, corrected, safety)
  }

  var hazards = List<Reason>()
  for at, cell in module.cells {
    if cell.voltage_v < safety.min_cell_voltage_v { hazards.push(:unsafe_low_voltage(at)) }
    if cell.voltage_v > safety.max_cell_voltage_v { hazards.push(:unsafe_high_voltage(at)) }
  }

  // A cold cell's resistance reads high, so an uncorrected one can't condemn it.
  readings = corrected else return hazards
  for at, resistance in readings.resistances_mohm {
    if resistance > safety.max_cell_resistance_mohm { hazards.push(:unsafe_resistance(at)) }
  }

  hazards
}

fn find_shortfalls(readings: Corrected, weak_count: Int, needed: Acceptance) -> List<Reason> {
  claim result.is_empty() == meets(readings, weak_count, needed)
  claim every reason: Reason {
    result.has(reason) == is_shortfall(reason, readings, weak_count, needed)
  }

  var shortfalls = List<Reason>()
  if readings.capacity_ah < needed.min_capacity_ah { shortfalls.push(:low_capacity) }
  for at, resistance in readings.resistances_mohm {
    if resistance > needed.max_cell_resistance_mohm { shortfalls.push(:high_resistance(at)) }
  }

  if weak_count > needed.max_weak_cells { shortfalls.push(:too_many_weak_cells) }
  shortfalls
}

// The rest of this file states the rules for the claims above.

pub spec fn Graded.is_known_safe(self) -> Bool {
  @corrected is some(readings)
    and @module.cells.size == @module.cell_count
    and readings.resistances_mohm.size == @module.cell_count
    and has_safe_voltages(@module, @limits.safety)
    and readings.resistances_mohm.all(each => each <= @limits.safety.max_cell_resistance_mohm)
}

spec fn deserved_grade(graded: Graded) -> Grade {
  if graded.failed_safety() { return :recycle }
  readings = graded.corrected else return :retest
  if graded.module.cells.size != graded.module.cell_count { return :retest }
  if meets(readings, graded.weak_cells.size, graded.limits.vehicle) { return :vehicle }
  if meets(readings, graded.weak_cells.size, graded.limits.stationary) { return :stationary }
  :recycle
}

// Every claim on a graded module says this, and not `is_unsafe`, which is the code that it checks.
pub spec fn Graded.failed_safety(self) -> Bool { has_hazard(@module, @corrected, @limits.safety) }

// The same, for a module that's still being graded.
spec fn has_hazard(module: Module, corrected: Corrected?, safety: Safety) -> Bool {
  not has_safe_voltages(module, safety)
    or (corrected is some(readings)
      and readings.resistances_mohm.any(each => each > safety.max_cell_resistance_mohm))
}

spec fn has_safe_voltages(module: Module, safety: Safety) -> Bool {
  module.cells.all(cell => safety.min_cell_voltage_v <= cell.voltage_v <= safety.max_cell_voltage_v)
}

spec fn meets(readings: Corrected, weak_count: Int, needed: Acceptance) -> Bool {
  readings.capacity_ah >= needed.min_capacity_ah
    and readings.resistances_mohm.all(each => each <= needed.max_cell_resistance_mohm)
    and weak_count <= needed.max_weak_cells
}

// A shortfall is measured against the grade above the one that the module got.
spec fn Graded.is_explained_by(self, reason: Reason) -> Bool {
  if @failed_safety() {
    return is_hazard(reason, @module, @corrected, @limits.safety)
  }

  if @grade == :retest {
    return (reason == :outside_table and @corrected is none)
      or (reason == :wrong_number_of_readings and @module.cells.size != @module.cell_count)
  }

  needed = if @grade == :recycle { @limits.stationary } else { @limits.vehicle }
  @corrected is some(readings) and is_shortfall(reason, readings, @weak_cells.size, needed)
}

spec fn is_hazard(reason: Reason, module: Module, corrected: Corrected?, safety: Safety) -> Bool {
  match reason {
    :unsafe_low_voltage(at) =>
      module.cells.get(at) is some(cell) and cell.voltage_v < safety.min_cell_voltage_v
    :unsafe_high_voltage(at) =>
      module.cells.get(at) is some(cell) and cell.voltage_v > safety.max_cell_voltage_v
    :unsafe_resistance(at) =>
      corrected is some(readings) and is_over(readings, at, safety.max_cell_resistance_mohm)
    else => false
  }
}

spec fn is_shortfall(
  reason: Reason,
  readings: Corrected,
  weak_count: Int,
  needed: Acceptance,
) -> Bool {
  match reason {
    :low_capacity => readings.capacity_ah < needed.min_capacity_ah
    :high_resistance(at) => is_over(readings, at, needed.max_cell_resistance_mohm)
    :too_many_weak_cells => weak_count > needed.max_weak_cells
    else => false
  }
}

spec fn is_over(readings: Corrected, at: Int, limit: Resistance) -> Bool {
  readings.resistances_mohm.get(at) is some(resistance) and resistance > limit
}
