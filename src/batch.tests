import ./samples { leaf, leaf_module }
import ./standards { Acceptance, Limits }

test "each module is graded by the limits of its own type" {
  vehicle = Acceptance { ..leaf.limits.vehicle, min_capacity_ah: 90 }
  large = ModuleType { ..leaf, name: "large", limits: Limits { ..leaf.limits, vehicle } }
  modules = [Module { ..leaf_module("A"), type_name: "large" }, leaf_module("B")]
  expect grade_all(modules, [leaf, large]).modules.map(each => each.grade)
    == [:stationary, :vehicle]
}

test "an empty batch has no grades" { expect grade_all([], []).modules.is_empty() }

test "a module that's listed twice is refused, so that a pass can't hide a failure" {
  modules = [leaf_module("A", voltage_v: 1), leaf_module("B"), leaf_module("A")]
  expect grade_all(modules, [leaf]) fails :repeated_id("A")
}

test "a type needs exactly one set of limits" {
  expect grade_all([leaf_module()], []) fails :unknown_type("A", "leaf")
  expect grade_all([leaf_module()], [leaf, leaf]) fails :repeated_type("leaf")
}

test "a repeat is found wherever it is in a long list" {
  names = List.filled_by(300, n => "N{n}")
  modules = names.map(name => leaf_module(name))
  types = [leaf] + names.map(name => ModuleType { ..leaf, name })
  expect grade_all(modules, types).modules.size == 300

  name = each("N0", "N150", "N299")
  expect grade_all(modules + [leaf_module(name, voltage_v: 1)], types) fails :repeated_id(name)
  expect grade_all(modules, types + [ModuleType { ..leaf, name }]) fails :repeated_type(name)
}

test "case doesn't count in an id, but a module's type has to be spelled exactly" {
  expect grade_all([leaf_module("s1"), leaf_module("S1")], [leaf]) fails :repeated_id("S1")
  type_name = each("Leaf", "leaf ", "lea", "leaf-24")
  expect grade_all([Module { ..leaf_module(), type_name }], [leaf]) fails :unknown_type(
    "A",
    type_name,
  )
}
