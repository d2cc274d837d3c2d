import ./bench { Module }
import ./samples { cell, leaf, leaf_module }

fn explanations(module: Module) -> List<Text> {
  graded = grading.grade(module, leaf)
  graded.reasons.map(reason => explain(graded, reason))
}

test "a shortfall is explained by the limit of the next grade up" {
  expect explanations(leaf_module(capacity_ah: 40))
    == ["it holds 40 Ah, and vehicle use needs 45 Ah"]
  expect explanations(Module { ..leaf_module(capacity_ah: 20.5), cells: [cell(3), cell(3.1)] }) == [
    "it holds 20.5 Ah, and stationary use needs 30 Ah",
    "cell 2 has 3.1 mΩ, and stationary use allows 3 mΩ",
  ]
}

test "every hazard is named, with the corrected reading" {
  module = Module { ..leaf_module(), temperature_c: 0, cells: [cell(11), cell(voltage_v: 4.3)] }
  expect explanations(module)
    == ["UNSAFE: cell 2 rests at 4.3 V, over 4.2 V", "UNSAFE: cell 1 has 5.5 mΩ, over 5 mΩ"]
}

test "every reason for a retest is named" {
  expect explanations(Module { ..leaf_module(), temperature_c: 30.5, cells: [] })
    == ["30.5 °C is outside the correction table", "it has 2 cells, but readings for 0"]
}

test "an id can't forge a line of the report" {
  graded = grading.grade(leaf_module("A\nB: vehicle", capacity_ah: 1), leaf)
  expect not grades([graded]).contains("\nB")
}

test "an empty file says so" { expect grades([]) == "There are no modules to grade.\n" }

test "a module that blocks the repair is named" {
  removed = grading.grade(leaf_module("A", voltage_v: 1), leaf)
  start = "Replacing A (leaf, 2 cells, unsafe)\n\nNothing can be offered: B would stay in the pack"
  expect blocked(removed, :keeps_unsafe("B")) == "{start}, and it's unsafe.\n"
  expect blocked(removed, :keeps_untested("B")) == "{start}, and it needs a retest.\n"
  expect blocked(removed, :keeps_unsafe_in_stock("B"))
    == "{start}, and its readings in the stock are unsafe.\n"
}

test "a mismatch says what differs" {
  allowed = leaf.limits.pack_spread
  expect explain_objection(:other_type, allowed) == "it's of another type"
  expect explain_objection(:other_cell_count, allowed) == "it has another number of cells"
  expect explain_objection(:already_in_pack, allowed) == "it's listed in this pack too"
}
