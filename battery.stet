// Grades used battery modules, finds replacements for a customer's pack, and plans its repair.
// This is all that another project sees. The rules and their claims are in src/.

pub module

import ./src/advice
import ./src/batch
import ./src/bench
import ./src/conflicts
import ./src/correction
import ./src/grading
import ./src/matching
import ./src/repair
import ./src/spread
import ./src/standards
import ./src/units
import ./src/weak_cells

// Grades a whole pack or a whole stock, each module by its own type, and keeps their order.
pub fn grade_all(modules: [Module], types: [ModuleType]) -> Batch fails Problem {
  batch.grade_all(modules, types)
}

// Returns the stock with each new record in the place of the old one. A record that failed on
// safety is only replaced by one that fails too. Grade both by the same limits.
pub fn apply_remeasured(stock: Batch, remeasured: Batch) -> Batch fails NotInStock {
  batch.apply_remeasured(stock, remeasured)
}

// Lists the modules whose records disagree, in the stock's order. Pass the stock as it was before
// `apply_remeasured`, which keeps only one record of each module. Grade all by the same limits.
pub fn find_conflicts(
  pack: Batch,
  stock: Batch,
  remeasured: Batch = batch.empty,
) -> List<Conflict> {
  conflicts.find(pack, stock, remeasured)
}

// Returns the position of the module that most needs replacing, or none if the pack is empty.
// The stock is needed since it may have a record that shows a module of the pack to be unsafe.
pub fn find_worst(pack: Batch, stock: Batch) -> Size? { matching.find_worst(pack.modules, stock) }

// Lists what could replace the module at `slot`, best first, and why the rest of the stock can't.
// Grade the pack and the stock by the same limits.
pub fn find_replacements(pack: Batch, slot: Size, stock: Batch) -> Matches fails Blocked {
  require slot < pack.modules.size

  matching.find_replacements(pack, slot, stock)
}

// Plans the fewest swaps that take out the unsafe modules and the `named` ones, and leave the pack
// within its allowed spread. Grade the pack and the stock by the same limits.
pub fn plan_repair(
  pack: Batch,
  stock: Batch,
  named: [Text] = [],
  max_swaps: Int = repair.default_max_swaps,
) -> Plan fails NoPlan {
  require max_swaps >= 0

  repair.plan(pack, stock, named, max_swaps)
}

// What the technician measured.
pub type Module = bench.Module
pub type Cell = bench.Cell
pub type Name = bench.Name
pub type CellCount = bench.CellCount

// The correction table and the limits.
pub type ModuleType = standards.ModuleType
pub type Table = correction.Table
pub type Row = correction.Row
pub type Limits = standards.Limits
pub type Safety = standards.Safety
pub type Tolerance = weak_cells.Tolerance
pub type Acceptance = standards.Acceptance
pub type AllowedSpread = standards.AllowedSpread

// Grades.
pub type Batch = batch.Batch
pub type Problem = batch.Problem
pub type NotInStock = batch.NotInStock
pub type Conflict = conflicts.Conflict
pub type Graded = grading.Graded
pub type Grade = grading.Grade
pub type Corrected = grading.Corrected
pub type Reason = grading.Reason

// Replacements.
pub type Matches = matching.Matches
pub type Offer = matching.Offer
pub type Rejection = matching.Rejection
pub type Objection = matching.Objection
pub type Blocked = matching.Blocked
pub type Spread = spread.Spread

// Repairs.
pub type Plan = repair.Plan
pub type NoPlan = repair.NoPlan
pub type Shortage = advice.Shortage
pub type Extremes = spread.Extremes
pub type Readings = spread.Readings

// Quantities.
pub type AmpHours = units.AmpHours
pub type Milliohms = units.Milliohms
pub type Volts = units.Volts
pub type Celsius = units.Celsius
pub type Ratio = units.Ratio
pub type Percentage = units.Percentage
pub type Capacity = units.Capacity
pub type Temperature = units.Temperature
pub type Factor = units.Factor
pub type Resistance = units.Resistance
pub type Voltage = units.Voltage
pub type Percent = units.Percent
pub type ResistanceGap = units.ResistanceGap
pub type VoltageGap = units.VoltageGap
pub type CorrectedCapacity = units.CorrectedCapacity
pub type CorrectedResistance = units.CorrectedResistance
