// Puts the library's answers into words for the technician, who counts cells from 1.

import printf
import unicode
import ./grading { Graded, Reason }

// A table of the grades, and then the reasons for each module that isn't vehicle grade.
pub fn grades(modules: [Graded]) -> Text {
  if modules.is_empty() { return "There are no modules to grade.\n" }

  var rows: List<List<Text>> = [["Module", "Type", "Grade", "Ah", "Highest mΩ", "Weak cells"]]
  for graded in modules { rows.push(grade_row(graded)) }
  var text = unicode.format_table(rows, [:left, :left, :left, :right, :right])

  for graded in modules {
    if graded.reasons.is_empty() { continue }
    text.add("\n{printf.replace_control_chars(graded.module.id)}: {graded.grade.name}\n")
    for reason in graded.reasons { text.add("  {explain(graded, reason)}\n") }
  }

  text
}

fn grade_row(graded: Graded) -> List<Text> {
  capacity = graded.corrected.map(readings => readings.capacity_ah)
  resistance = graded.corrected?.resistances_mohm.max()
  weak = graded.weak_cells.map(cell => "{cell + 1}").join(", ")
  [
    graded.module.id,
    graded.module.type_name,
    graded.grade.name,
    capacity.map(each => "{each}") else "-",
    resistance.map(each => "{each}") else "-",
    if weak.is_empty() { "-" } else { weak },
  ]
}

fn explain(graded: Graded, reason: Reason) -> Text {
  module = graded.module
  safety = graded.limits.safety

  // A shortfall is measured against the grade above the one that the module got.
  (use, needed) = if graded.grade == :stationary {
    ("vehicle", graded.limits.vehicle)
  } else {
    ("stationary", graded.limits.stationary)
  }

  match reason {
    :unsafe_low_voltage(cell) =>
      "UNSAFE: {voltage_of(graded, cell)}, under {short(safety.min_cell_voltage_v.text())} V"
    :unsafe_high_voltage(cell) =>
      "UNSAFE: {voltage_of(graded, cell)}, over {short(safety.max_cell_voltage_v.text())} V"
    :unsafe_resistance(cell) => {
      limit = short(safety.max_cell_resistance_mohm.text())
      "UNSAFE: {resistance_of(graded, cell)}, over {limit} mΩ"
    }
    :outside_table => "{short(module.temperature_c.text())} °C is outside the correction table"
    :wrong_number_of_readings =>
      "it has {module.cell_count.with_noun("cell", "cells")}, but readings for {module.cells.size}"
    :low_capacity => {
      capacity = short(graded.readings().capacity_ah.text())
      "it holds {capacity} Ah, and {use} use needs {short(needed.min_capacity_ah.text())} Ah"
    }
    :high_resistance(cell) => {
      limit = short(needed.max_cell_resistance_mohm.text())
      "{resistance_of(graded, cell)}, and {use} use allows {limit} mΩ"
    }
    :too_many_weak_cells => {
      count = graded.weak_cells.size.with_noun("weak cell", "weak cells")
      "it has {count}, and {use} use allows {needed.max_weak_cells}"
    }
  }
}

fn voltage_of(graded: Graded, cell: Int) -> Text {
  "cell {cell + 1} rests at {short(graded.module.cells[cell].voltage_v.text())} V"
}

fn resistance_of(graded: Graded, cell: Int) -> Text {
  "cell {cell + 1} has {short(graded.readings().resistances_mohm[cell].text())} mΩ"
}

fn short(number: Str) -> Text { number.without_trailing_zeros() }
