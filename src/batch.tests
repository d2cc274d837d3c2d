import ./samples { leaf, leaf_module }
import ./standards { Acceptance, Limits }

test "each module is graded by the limits of its own type" {
  vehicle = Acceptance { ..leaf.limits.vehicle, min_capacity_ah: 90 }
  large = ModuleType { ..leaf, name: "large", limits: Limits { ..leaf.limits, vehicle } }
  modules = [Module { ..leaf_module("A"), type_name: "large" }, leaf_module("B")]
  expect grade_all(modules, [leaf, large]).map(each => each.grade) == [:stationary, :vehicle]
}

test "an empty batch has no grades" { expect grade_all([], []).is_empty() }

test "a module that's listed twice is refused, so that a pass can't hide a failure" {
  modules = [leaf_module("A", voltage_v: 1), leaf_module("B"), leaf_module("A")]
  expect grade_all(modules, [leaf]) fails :repeated_id("A")
}

test "a type needs exactly one set of limits" {
  expect grade_all([leaf_module()], []) fails :unknown_type("A", "leaf")
  expect grade_all([leaf_module()], [leaf, leaf]) fails :repeated_type("leaf")
}
