import ./batch
import ./bench { Module }
import ./samples { cell, leaf, leaf_module, type_allowing, zoe_module }
import ./standards { AllowedSpread, ModuleType }

fn graded(modules: [Module]) -> Batch {
  batch.grade_all(modules, [leaf, ModuleType { ..leaf, name: "zoe" }])
}

// The pack's first module is the one that's replaced.
fn replace_first(pack: [Module], stock: [Module]) -> Matches {
  find_replacements(graded(pack), 0, graded(stock))
}

const dead = leaf_module("dead", 5, voltage_v: 1)

// Its resistance is low enough that a module can be too far above it, and still be vehicle grade.
const customer: List<Module> = [dead, leaf_module("P1", 49, 1.2), leaf_module("P2", 51, 1.2)]

fn objection_to(candidate: Module) -> Objection? {
  replace_first(customer, [candidate]).rejections.first()?.objection
}

test "the type and the cell count have to match" {
  expect objection_to(leaf_module()) is none
  expect objection_to(zoe_module()) == :other_type
  expect objection_to(leaf_module(cell_count: 3)) == :other_cell_count
}

test "only vehicle grade is offered, however close the readings are" {
  expect objection_to(Module { ..leaf_module(), cells: [cell(1.2), cell(1.55)] })
    == :not_for_vehicles(:stationary)
  expect objection_to(leaf_module(temperature_c: 26)) == :not_for_vehicles(:retest)
  expect objection_to(leaf_module(voltage_v: 2)) == :not_for_vehicles(:recycle)
}

test "a replacement can take the spread up to its limit, in either direction" {
  candidate = each(
    leaf_module(capacity_ah: each(47, 53)),
    leaf_module(resistance_mohm: each(0.7, 1.7)),
    leaf_module(voltage_v: each(3.8, 3.9)),
  )

  expect objection_to(candidate) is none
}

test "but not past it" {
  candidate = each(
    leaf_module(capacity_ah: each(46.999, 53.001)),
    leaf_module(resistance_mohm: each(0.6999, 1.7001)),
    leaf_module(voltage_v: each(3.79999, 3.90001)),
  )

  expect objection_to(candidate) is some(:too_uneven(_))
}

test "a module can't be fitted twice, or replace itself" {
  expect objection_to(leaf_module(each("P1", "dead"))) == :already_in_pack
}

test "the offers name the limiting module, with the most capacity and then the closest first" {
  stock = [leaf_module("low", 48), leaf_module("high", 53), leaf_module("close", 50)]
  offers = replace_first(customer, stock).offers
  expect offers.map(offer => "{offer.id} {offer.limiting_id} {offer.capacity_ah}")
    == ["close P1 49.000", "high P1 49.000", "low low 48.000"]
}

test "of modules that tie, the first in the pack limits it" {
  stock = graded([leaf_module("new")])
  pack = graded([leaf_module("P1"), leaf_module("P2")])
  expect find_replacements(pack, 0, stock).offers[0].limiting_id == "new"
  expect find_replacements(pack, 1, stock).offers[0].limiting_id == "P1"
}

test "the only module of a pack can be replaced, even if it needs a retest" {
  pack = [Module { ..leaf_module("P1"), cells: [] }]
  expect replace_first(pack, [leaf_module("new")]).offers[0].limiting_id == "new"
}

test "a worn module can stay in the pack" {
  pack = [dead, leaf_module("worn", 43)]
  expect replace_first(pack, [leaf_module("new", 46)]).offers[0].limiting_id == "worn"
}

test "nothing is offered while the rest of the pack is unsafe, untested or uneven" {
  stock = [leaf_module()]
  cold = leaf_module("cold", temperature_c: -9)
  expect replace_first(
    [dead, cold, leaf_module("hot", resistance_mohm: 6)],
    stock,
  ) fails :keeps_unsafe("hot")
  expect replace_first([dead, cold], stock) fails :keeps_untested("cold")
  expect replace_first(
    [dead, leaf_module("P1", 47), leaf_module("P2", 52)],
    stock,
  ) fails :keeps_uneven(_)
}

test "the limits of the module that's taken out count, even if no other is of its type" {
  types = [leaf, type_allowing("zoe", AllowedSpread { ..leaf.limits.pack_spread, voltage_v: 0.01 })]
  zoe = Module { ..dead, type_name: "zoe" }
  pack = batch.grade_all([zoe, leaf_module("P1"), leaf_module("P2", voltage_v: 3.86001)], types)
  expect find_replacements(pack, 0, graded([])) fails :keeps_uneven(_)
}

test "a pass in the pack doesn't hide a safety failure of the same module in stock" {
  stock = [leaf_module("new"), leaf_module("P2", voltage_v: 1)]
  expect replace_first(customer, stock) fails :keeps_unsafe_in_stock("P2")
}

test "a record in stock blocks nothing if it's safe, or is of the module that's taken out" {
  record = each(dead, leaf_module("P2", 1), leaf_module("P2", temperature_c: -9))
  expect replace_first(customer, [record, leaf_module("new")]).offers.size == 1
}

fn worst_of(pack: [Module], stock: [Module] = []) -> Size? {
  find_worst(graded(pack).modules, graded(stock))
}

test "the worst module is an unsafe one, or else the emptiest of the lowest grade" {
  cold = leaf_module("cold", temperature_c: -9)
  modules = [
    leaf_module("good", 50),
    leaf_module("lower", 46),
    leaf_module("resistive", 60, resistance_mohm: 2.5),
    leaf_module("spent", 10),
    leaf_module("unsafe", 70, voltage_v: 2),
  ]

  // Each is worse than all of those before it.
  for count in 1..=modules.size { expect worst_of([cold] + modules[..count]) == count }

  expect worst_of([]) is none
}

test "the worst module is chosen by its corrected capacity" {
  cold = leaf_module("cold", 40, temperature_c: 0)  // This is 50 Ah when it's warm.
  expect worst_of([cold, leaf_module("warm", 49.999)]) == 1
  expect worst_of([leaf_module("warm", 50.001), cold]) == 1
}

test "of equally bad modules the first is the worst, even if they all need a retest" {
  module = leaf_module(temperature_c: each(25, -9))
  expect worst_of([module, Module { ..module, id: "B" }]) == 0
}

test "an unsafe record in stock comes after an unsafe reading in the pack, and before any wear" {
  stock = [leaf_module("P2", voltage_v: 1), leaf_module("P3", voltage_v: 1)]
  pack = [leaf_module("P1", 10), leaf_module("P2", 50), leaf_module("P3", 20)]
  expect worst_of(pack, stock) == 1
  expect worst_of(pack + [leaf_module("P4", 60, voltage_v: 1), dead], stock) == 4
}

test "a record in stock doesn't change the choice if it's safe, or is of another module" {
  record = each(dead, leaf_module("P2", 1), leaf_module("P2", temperature_c: -9))
  expect worst_of([leaf_module("P1", 49), leaf_module("P2")], [record]) == 0
}
