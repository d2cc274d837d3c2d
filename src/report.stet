// Puts the library's answers into words for the technician, who counts cells from 1.

must only panic explicitly

import printf
import unicode
import ./advice { Shortage }
import ./batch { Batch }
import ./bench { Name }
import ./conflicts { Conflict }
import ./grading { Graded, Reason }
import ./matching { Blocked, Matches, Objection }
import ./repair { Plan }
import ./repaired_pack { Figures }
import ./spread { Extremes, Spread }
import ./standards { AllowedSpread }

// A table of the grades, and then the reasons for each module that isn't vehicle grade.
pub fn grades(modules: [Graded]) -> Text {
  if modules.is_empty() { return "There are no modules to grade.\n" }

  var rows: List<List<Text>> = [["Module", "Type", "Grade", "Ah", "Highest mΩ", "Weak cells"]]
  for graded in modules { rows.push(grade_row(graded)) }
  var text = unicode.format_table(rows, [:left, :left, :left, :right, :right])

  for graded in modules {
    if graded.reasons.is_empty() { continue }
    text.add("\n{printable(graded.module.id)}: {graded.grade.name}\n")
    for reason in graded.reasons { text.add("  {explain(graded, reason)}\n") }
  }

  text
}

fn grade_row(graded: Graded) -> List<Text> {
  capacity = graded.corrected.map(readings => readings.capacity_ah)
  resistance = graded.corrected?.resistances_mohm.max()
  weak = graded.weak_cells.map(cell => "{cell + 1}").join(", ")
  [
    graded.module.id,
    graded.module.type_name,
    graded.grade.name,
    capacity.map(each => "{each}") else "-",
    resistance.map(each => "{each}") else "-",
    if weak.is_empty() { "-" } else { weak },
  ]
}

fn explain(graded: Graded, reason: Reason) -> Text {
  proved require graded.reasons.has(reason)

  module = graded.module
  safety = graded.limits.safety

  // A shortfall is measured against the grade above the one that the module got.
  (use, needed) = if graded.grade == :stationary {
    ("vehicle", graded.limits.vehicle)
  } else {
    ("stationary", graded.limits.stationary)
  }

  match reason {
    :unsafe_low_voltage(cell) =>
      "UNSAFE: {voltage_of(graded, cell)}, under {short(safety.min_cell_voltage_v.text())} V"
    :unsafe_high_voltage(cell) =>
      "UNSAFE: {voltage_of(graded, cell)}, over {short(safety.max_cell_voltage_v.text())} V"
    :unsafe_resistance(cell) => {
      limit = short(safety.max_cell_resistance_mohm.text())
      "UNSAFE: {resistance_of(graded, cell)}, over {limit} mΩ"
    }
    :outside_table => "{short(module.temperature_c.text())} °C is outside the correction table"
    :wrong_number_of_readings =>
      "it has {module.cell_count.with_noun("cell", "cells")}, but readings for {module.cells.size}"
    :low_capacity => {
      capacity = short(graded.readings().capacity_ah.text())
      "it holds {capacity} Ah, and {use} use needs {short(needed.min_capacity_ah.text())} Ah"
    }
    :high_resistance(cell) => {
      limit = short(needed.max_cell_resistance_mohm.text())
      "{resistance_of(graded, cell)}, and {use} use allows {limit} mΩ"
    }
    :too_many_weak_cells => {
      count = graded.weak_cells.size.with_noun("weak cell", "weak cells")
      "it has {count}, and {use} use allows {needed.max_weak_cells}"
    }
  }
}

fn voltage_of(graded: Graded, cell: Int) -> Text {
  proved require 0 <= cell < graded.module.cells.size

  "cell {cell + 1} rests at {short(graded.module.cells[cell].voltage_v.text())} V"
}

fn resistance_of(graded: Graded, cell: Int) -> Text {
  proved require graded.corrected is some(readings) and 0 <= cell < readings.resistances_mohm.size

  "cell {cell + 1} has {short(graded.readings().resistances_mohm[cell].text())} mΩ"
}

// The warnings that come before any report of replacements or of a repair.
pub fn conflicts(found: [Conflict]) -> Text { warnings(found.map(explain_conflict)) }

fn explain_conflict(conflict: Conflict) -> Text {
  match conflict {
    :unsafe_by_new_readings(id) =>
      "{printable(id)} is unsafe by its new readings. Copy them into the stock file."
    :new_readings_ignored(id) =>
      "{printable(id)} is unsafe in the stock file, so its new readings are ignored."
    :grades_differ(id, in_pack, in_stock) =>
      "{printable(id)} is graded {in_pack.name} in the pack, but {in_stock.name} in the stock."
  }
}

// Any warnings, a table of the offers, and then why each other module in stock isn't offered.
pub fn replacements(pack: Batch, slot: Size, stock: Batch, matches: Matches) -> Text {
  proved require slot < pack.modules.size

  var text = "{heading(pack.modules[slot], stock)}\n{recycle_warnings(pack, [slot])}"
  if matches.offers.is_empty() {
    text.add("Nothing in stock is compatible.\n")
  } else {
    var rows: List<List<Text>> = [["Replacement"] + figure_titles]
    for offer in matches.offers { rows.push([offer.id] + figure_cells(offer.figures())) }
    text.add(unicode.format_table(rows, [:left, :left, :right, :right, :right, :right]))
  }

  allowed = spread.allowed_in(pack.modules)
  if not matches.rejections.is_empty() { text.add("\nNot offered:\n") }
  for rejection in matches.rejections {
    why = explain_objection(rejection.objection, allowed)
    text.add("  {printable(rejection.id)}: {why}\n")
  }

  text
}

pub fn blocked(pack: Batch, slot: Size, stock: Batch, why: Blocked) -> Text {
  proved require slot < pack.modules.size

  allowed = spread.allowed_in(pack.modules)
  cause = match why {
    :keeps_unsafe(id) => "{printable(id)} would stay in the pack, and it's unsafe"
    :keeps_unsafe_in_stock(id) =>
      "{printable(id)} would stay in the pack, and its readings in the stock are unsafe"
    :keeps_untested(id) => "{printable(id)} would stay in the pack, and it needs a retest"
    :keeps_uneven(measured) =>
      "the rest of the pack already spreads by {excesses(measured, allowed)}"
  }

  "{heading(pack.modules[slot], stock)}\nNothing can be offered: {cause}.\n"
}

// The number of swaps, any warnings, a table of the swaps, and the repaired pack's figures.
pub fn plan(pack: Batch, stock: Batch, found: Plan) -> Text {
  proved require found.repaired.size == pack.modules.size
  proved require found.taken_out.all(slot => slot < pack.modules.size)

  var text = "Swaps: {found.taken_out.size}\n\n{recycle_warnings(pack, found.taken_out)}"
  if not found.taken_out.is_empty() {
    var rows: List<List<Text>> = [["Take out", "State", "Put in"]]
    for slot in found.taken_out {
      removed = pack.modules[slot]
      rows.push([removed.module.id, state(removed, stock), found.repaired[slot].module.id])
    }

    text.add("{unicode.format_table(rows, [])}\n")
  }

  row = figure_cells(found.figures())
  text + unicode.format_table([figure_titles, row], [:left, :right, :right, :right, :right])
}

pub fn retests(ids: [Name]) -> Text { ids.map(id => "{printable(id)} needs a retest.\n").join("") }

// A table of what has to come out, and the readings of the rest, if any module is left.
pub fn no_repair(pack: Batch, stock: Batch, max_swaps: Int, shortage: Shortage) -> Text {
  proved require shortage.taken_out.all(slot => slot < pack.modules.size)

  var rows: List<List<Text>> = [["Take out", "State"]]
  for slot in shortage.taken_out {
    removed = pack.modules[slot]
    rows.push([removed.module.id, state(removed, stock)])
  }

  var text = "No repair is possible from this stock (swaps allowed: {max_swaps}).\n\n"
  text.add(unicode.format_table(rows, []))
  if shortage.rest is some(rest) { text.add("\nThe rest has {ranges(rest)}.\n") }
  text
}

fn ranges(extremes: Extremes) -> Text {
  Extremes { lowest, highest } = extremes
  capacity = range(lowest.capacity_ah.text(), highest.capacity_ah.text())
  resistance = range(lowest.resistance_mohm.text(), highest.resistance_mohm.text())
  voltage = range(lowest.voltage_v.text(), highest.voltage_v.text())
  "{capacity} Ah, {resistance} mΩ and {voltage} V"
}

fn range(lowest: Str, highest: Str) -> Text { "{short(lowest)} to {short(highest)}" }

fn heading(removed: Graded, stock: Batch) -> Text {
  module = removed.module
  cells = module.cell_count.with_noun("cell", "cells")
  details = "{printable(module.type_name)}, {cells}, {state(removed, stock)}"
  "Replacing {printable(module.id)} ({details})\n"
}

fn state(removed: Graded, stock: Batch) -> Text {
  if removed.is_unsafe() {
    "unsafe"
  } else if stock.shows_unsafe(removed) {
    "unsafe by the stock's readings"
  } else {
    removed.grade.name
  }
}

fn recycle_warnings(pack: Batch, taken_out: [Size]) -> Text {
  kept = repaired_pack.find_kept_recycle(pack.modules, taken_out)
  warnings(kept.map(id => "{printable(id)} would stay in the pack, and it's graded recycle."))
}

// A line for each message, and then an empty one, or nothing if there's no message.
fn warnings(messages: [Text]) -> Text {
  var text = ""
  for message in messages { text.add("Warning: {message}\n") }
  if not text.is_empty() { text.add("\n") }
  text
}

const figure_titles: List<Text> = ["Limited by", "Pack Ah", "Spread Ah", "Spread mΩ", "Spread V"]

fn figure_cells(figures: Figures) -> List<Text> {
  [
    figures.limiting_id,
    "{figures.capacity_ah}",
    "{figures.spread.capacity_ah}",
    "{figures.spread.resistance_mohm}",
    "{figures.spread.voltage_v}",
  ]
}

fn explain_objection(objection: Objection, allowed: AllowedSpread) -> Text {
  match objection {
    :already_in_pack => "it's listed in this pack too"
    :other_type => "it's of another type"
    :other_cell_count => "it has another number of cells"
    :not_for_vehicles(grade) => "it's graded {grade.name}"
    :too_uneven(measured) => "the pack would spread by {excesses(measured, allowed)}"
  }
}

// Names each part of the spread that's over its limit.
fn excesses(measured: Spread, allowed: AllowedSpread) -> Text {
  var parts = List<Text>()
  if measured.capacity_ah > allowed.capacity_ah {
    parts.push(excess(measured.capacity_ah.text(), allowed.capacity_ah.text(), "Ah"))
  }

  if measured.resistance_mohm > allowed.resistance_mohm {
    parts.push(excess(measured.resistance_mohm.text(), allowed.resistance_mohm.text(), "mΩ"))
  }

  if measured.voltage_v > allowed.voltage_v {
    parts.push(excess(measured.voltage_v.text(), allowed.voltage_v.text(), "V"))
  }

  parts.join(" and ")
}

fn excess(measured: Str, allowed: Str, unit: Str) -> Text {
  "{short(measured)} {unit} ({short(allowed)} allowed)"
}

fn printable(name: Str) -> Text { printf.replace_control_chars(name) }

fn short(number: Str) -> Text { number.without_trailing_zeros() }
