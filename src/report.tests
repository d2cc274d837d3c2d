import ./batch
import ./bench { Module }
import ./matching { Offer, Rejection }
import ./samples { cell, leaf, leaf_module }
import ./standards { ModuleType }

const no_stock = batch.grade_all([], [])

fn explanations(module: Module) -> List<Text> {
  graded = grading.grade(module, leaf)
  graded.reasons.map(reason => explain(graded, reason))
}

test "a shortfall is explained by the limit of the next grade up" {
  expect explanations(leaf_module(capacity_ah: 40))
    == ["it holds 40 Ah, and vehicle use needs 45 Ah"]
  expect explanations(Module { ..leaf_module(capacity_ah: 20.5), cells: [cell(3), cell(3.1)] }) == [
    "it holds 20.5 Ah, and stationary use needs 30 Ah",
    "cell 2 has 3.1 mΩ, and stationary use allows 3 mΩ",
  ]
}

test "every hazard is named, with the corrected reading" {
  module = Module { ..leaf_module(), temperature_c: 0, cells: [cell(11), cell(voltage_v: 4.3)] }
  expect explanations(module)
    == ["UNSAFE: cell 2 rests at 4.3 V, over 4.2 V", "UNSAFE: cell 1 has 5.5 mΩ, over 5 mΩ"]
}

test "every reason for a retest is named" {
  expect explanations(Module { ..leaf_module(), temperature_c: 30.5, cells: [] })
    == ["30.5 °C is outside the correction table", "it has 2 cells, but readings for 0"]
}

test "an id can't forge a line of the report" {
  graded = grading.grade(leaf_module("A\nB: vehicle", capacity_ah: 1), leaf)
  expect not grades([graded]).contains("\nB")
}

// Every report that can be printed, with this name in each place that has an id or a type.
fn reports_naming(name: Text) -> List<Text> {
  module = Module { ..leaf_module(name, capacity_ah: 1), type_name: name }
  types = [ModuleType { ..leaf, name }]
  pack = batch.grade_all([module], types)
  worn_pack = batch.grade_all([Module { ..module, id: "other" }, module], types)
  even = Spread { capacity_ah: 0, resistance_mohm: 0, voltage_v: 0 }
  matches = Matches {
    offers: [Offer { id: name, limiting_id: name, capacity_ah: 50, spread: even }],
    rejections: [Rejection { id: name, objection: :other_type }],
  }

  planned = Plan {
    taken_out: [0],
    repaired: pack.modules,
    limiting_id: name,
    capacity_ah: 50,
    spread: even,
  }

  [
    grades(pack.modules),
    replacements(pack, 0, no_stock, matches),
    replacements(worn_pack, 0, no_stock, matches),
    blocked(pack, 0, no_stock, :keeps_unsafe(name)),
    blocked(pack, 0, no_stock, :keeps_unsafe_in_stock(name)),
    blocked(pack, 0, no_stock, :keeps_untested(name)),
    plan(pack, no_stock, planned),
    plan(worn_pack, no_stock, Plan { ..planned, repaired: worn_pack.modules }),
    retests([name]),
    no_repair(pack, no_stock, 6, Shortage { taken_out: [0], rest: none }),
    conflicts([:unsafe_by_new_readings(name), :new_readings_ignored(name)]),
    conflicts([:grades_differ(name, :vehicle, :retest)]),
  ]
}

test "no id or type can break a line, move the cursor or reverse the text of any report" {
  control = each("\n", "\r", "\t", "\u{8}", "\u{1b}", "\u{7f}", "\u{85}", "\u{2028}", "\u{202e}")
  expect reports_naming("A{control}B") == reports_naming("A\u{fffd}B")
}

test "whatever a name holds, the reports have the same number of lines" (name: Text) {
  expect reports_naming("A{name}").map(text => text.count("\n"))
    == [5, 7, 9, 3, 3, 3, 7, 9, 1, 4, 3, 2]
}

test "a Norwegian name is printed as it is" {
  expect reports_naming("Blå-Ærø").all(text => text.contains("Blå-Ærø"))
}

test "a row lists every weak cell, and the highest resistance wherever it is" {
  var cells = List.filled(12, cell(1))
  cells[0] = cell(1.3)
  cells[4] = cell(1.9)
  cells[5] = cell(1, 3.7)
  cells[11] = cell(1.4)
  graded = grading.grade(Module { ..leaf_module(), cell_count: 12, cells }, leaf)
  expect grade_row(graded) == ["A", "leaf", "recycle", "50.000", "1.9000", "1, 5, 6, 12"]
  expect explanations(graded.module) == ["it has 4 weak cells, and stationary use allows 1"]
}

test "every reason gets a line, with the corrected reading" {
  module = Module {
    ..leaf_module(capacity_ah: 32),
    temperature_c: 0,
    cells: [cell(4.2), cell(5.4)],
  }

  expected = """
    Module  Type  Grade           Ah  Highest mΩ  Weak cells
    A       leaf  stationary  40.000      2.7000  2

    A: stationary
      it holds 40 Ah, and vehicle use needs 45 Ah
      cell 1 has 2.1 mΩ, and vehicle use allows 2 mΩ
      cell 2 has 2.7 mΩ, and vehicle use allows 2 mΩ
      it has 1 weak cell, and vehicle use allows 0

    """

  expect grades([grading.grade(module, leaf)]) == expected
}

test "a part of the spread is named when it's over its limit, and not when it's on it" {
  allowed = AllowedSpread { capacity_ah: 4, resistance_mohm: 0.5, voltage_v: 0.05 }
  on_limit = Spread { capacity_ah: 4, resistance_mohm: 0.5, voltage_v: 0.05 }
  expect excesses(Spread { ..on_limit, capacity_ah: 4.001 }, allowed) == "4.001 Ah (4 allowed)"
  expect excesses(Spread { ..on_limit, resistance_mohm: 0.5001 }, allowed)
    == "0.5001 mΩ (0.5 allowed)"
  expect excesses(Spread { ..on_limit, voltage_v: 0.05001 }, allowed) == "0.05001 V (0.05 allowed)"
}

test "an empty file says so" { expect grades([]) == "There are no modules to grade.\n" }

test "a module that blocks the repair is named" {
  pack = batch.grade_all([leaf_module("A", voltage_v: 1)], [leaf])
  start = "Replacing A (leaf, 2 cells, unsafe)\n\nNothing can be offered: B would stay in the pack"
  expect blocked(pack, 0, no_stock, :keeps_unsafe("B")) == "{start}, and it's unsafe.\n"
  expect blocked(pack, 0, no_stock, :keeps_untested("B")) == "{start}, and it needs a retest.\n"
  expect blocked(pack, 0, no_stock, :keeps_unsafe_in_stock("B"))
    == "{start}, and its readings in the stock are unsafe.\n"
}

test "a mismatch says what differs" {
  allowed = leaf.limits.pack_spread
  expect explain_objection(:other_type, allowed) == "it's of another type"
  expect explain_objection(:other_cell_count, allowed) == "it has another number of cells"
  expect explain_objection(:already_in_pack, allowed) == "it's listed in this pack too"
}
