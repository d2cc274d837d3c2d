import ./samples { leaf, leaf_module, zoe_module }
import ./standards { Acceptance, Limits }

test "each module is graded by the limits of its own type" {
  vehicle = Acceptance { ..leaf.limits.vehicle, min_capacity_ah: 90 }
  large = ModuleType { ..leaf, name: "large", limits: Limits { ..leaf.limits, vehicle } }
  modules = [Module { ..leaf_module("A"), type_name: "large" }, leaf_module("B")]
  expect grade_all(modules, [leaf, large]).modules.map(each => each.grade)
    == [:stationary, :vehicle]
}

test "an empty batch has no grades" { expect grade_all([], []).modules.is_empty() }

test "a module that's listed twice is refused, so that a pass can't hide a failure" {
  modules = [leaf_module("A", voltage_v: 1), leaf_module("B"), leaf_module("A")]
  expect grade_all(modules, [leaf]) fails :repeated_id("A")
}

test "a type needs exactly one set of limits" {
  expect grade_all([leaf_module()], []) fails :unknown_type("A", "leaf")
  expect grade_all([leaf_module()], [leaf, leaf]) fails :repeated_type("leaf")
}

test "a repeat is found wherever it is in a long list" {
  names = List.filled_by(300, n => "N{n}")
  modules = names.map(name => leaf_module(name))
  types = [leaf] + names.map(name => ModuleType { ..leaf, name })
  expect grade_all(modules, types).modules.size == 300

  name = each("N0", "N150", "N299")
  expect grade_all(modules + [leaf_module(name, voltage_v: 1)], types) fails :repeated_id(name)
  expect grade_all(modules, types + [ModuleType { ..leaf, name }]) fails :repeated_type(name)
}

test "case doesn't count in an id, but a module's type has to be spelled exactly" {
  expect grade_all([leaf_module("s1"), leaf_module("S1")], [leaf]) fails :repeated_id("S1")
  type_name = each("Leaf", "leaf ", "lea", "leaf-24")
  expect grade_all([Module { ..leaf_module(), type_name }], [leaf]) fails :unknown_type(
    "A",
    type_name,
  )
}

const types_in_stock: List<ModuleType> = [leaf, ModuleType { ..leaf, name: "zoe" }]

fn graded(modules: [Module]) -> Batch { grade_all(modules, types_in_stock) }

fn expect_applied(stock: [Module], remeasured: [Module], expected: [Module]) {
  expect apply_remeasured(graded(stock), graded(remeasured)).modules == graded(expected).modules
}

test "a new record is used whole and in the old one's place, whether it's better or worse" {
  stock = [leaf_module("Å1", 40), leaf_module("B"), leaf_module("C")]
  better = zoe_module("å1 ")
  worse = each(
    leaf_module("C", 20),
    leaf_module("c", voltage_v: 2.1),
    leaf_module("C", temperature_c: -4),
  )

  expect_applied(stock, [worse, better], [better, stock[1], worse])
  expect_applied(stock, [better, worse], [better, stock[1], worse])
  expect_applied(stock, [], stock)
}

test "the first new id that the stock doesn't list is refused" {
  remeasured = graded([leaf_module("a"), leaf_module("z"), leaf_module("B")])
  expect apply_remeasured(graded([leaf_module("A")]), remeasured) fails NotInStock { id: "z" }
  expect apply_remeasured(graded([]), remeasured) fails NotInStock { id: "a" }
}

test "new readings don't clear a safety failure" {
  failed = each(
    leaf_module("A", voltage_v: 2.99999),
    leaf_module("A", voltage_v: 4.20001),
    leaf_module("A", resistance_mohm: 5.0001),
  )

  // There's one for each grade.
  not_failed = each(
    leaf_module("a"),
    leaf_module("a", 40),
    leaf_module("a", 20),
    leaf_module("a", temperature_c: -4),
  )

  expect_applied([failed], [not_failed], [failed])
}

test "a record that failed on safety is replaced by one that fails too" {
  again = leaf_module("a", resistance_mohm: 6)
  expect_applied([leaf_module("A", voltage_v: 2.1)], [again], [again])
}

test "a module that was graded recycle, but was safe, can earn a better grade" {
  expect_applied([leaf_module("A", 20)], [leaf_module("A")], [leaf_module("A")])
}
