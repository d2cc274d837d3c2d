import ./bench { Module }
import ./samples { leaf, leaf_module, type_allowing, zoe_module }
import ./spread { Extremes, Readings }
import ./standards { AllowedSpread }

fn plan_for(pack: [Module], stock: [Module], named: [Text] = []) -> Plan {
  zoe = type_allowing("zoe", AllowedSpread { ..leaf.limits.pack_spread, capacity_ah: 2 })
  plan(batch.grade_all(pack, [leaf, zoe]), batch.grade_all(stock, [leaf, zoe]), named, 6)
}

fn ids_after(pack: [Module], stock: [Module], named: [Text] = []) -> Text {
  plan_for(pack, stock, named).repaired.map(each => each.module.id).join(" ")
}

fn cold(id: Text) -> Module { leaf_module(id, temperature_c: -9) }

test "a plan has the repaired pack and its figures, and the first of a tie limits it" {
  pack = [leaf_module("P1", 36), leaf_module("P2", 49, 1.7), leaf_module("P3", 38)]
  found = plan_for(pack, [leaf_module("S1", 49), leaf_module("S2", 51, voltage_v: 3.86)])
  expect found.taken_out == [0, 2]
  expect found.repaired.map(each => each.module.id) == ["S1", "P2", "S2"]
  expect found.limiting_id == "S1" and found.capacity_ah == 49
  expect found.spread == Spread { capacity_ah: 2, resistance_mohm: 0.2, voltage_v: 0.01 }
}

test "a module comes out if it's named or either file shows it's unsafe, however it's spelled" {
  pack = [leaf_module("P1", voltage_v: 1), cold("P2"), cold("P3"), leaf_module("P4")]
  stock = [leaf_module("p2 ", voltage_v: 1), leaf_module("A"), leaf_module("B"), leaf_module("C")]
  expect ids_after(pack, stock, ["p3", "P3", "P1"]) == "A B C P4"
}

test "a record in stock that's safe changes nothing about a module of the pack" {
  expect ids_after([leaf_module("P1")], [each(cold("P1"), leaf_module("P1", 1))]) == "P1"
}

test "only a vehicle grade module of the same kind goes in, and none that's listed in the pack" {
  unfit = each(
    leaf_module("p1"),
    leaf_module("S1", 44.999),
    leaf_module("S1", voltage_v: 1),
    cold("S1"),
    zoe_module("S1"),
    leaf_module("S1", cell_count: 1),
  )

  expect plan_for([leaf_module("P1", voltage_v: 1)], [unfit]) fails NoPlan.no_repair(Shortage {
    taken_out: [0],
    rest: none,
  })
}

test "a retest is called for, even of a module that a swap could take out" {
  pack = [cold("P1"), leaf_module("P2"), cold("P3"), Module { ..leaf_module("P4"), cells: [] }]
  stock = [leaf_module("S1"), leaf_module("S2"), leaf_module("S3")]
  expect plan_for(pack, stock, ["P3"]) fails NoPlan.needs_retest(["P1", "P4"])
}

test "the rest is held to the spread of a type that's taken out, since that type goes back in" {
  zoe = Module { ..leaf_module("P1", voltage_v: 1), type_name: "zoe" }
  readings = Readings { capacity_ah: 52.001, resistance_mohm: 1.5, voltage_v: 3.85 }
  _ = plan_for([zoe, leaf_module("P2", 50), leaf_module("P3", 52.001)], []) catch NoPlan(why) {
    rest = Extremes { lowest: readings, highest: readings }
    expect why == :no_repair(Shortage { taken_out: [0, 1], rest })
    return
  }

  panic("there's nothing to put in")
}

test "the pack has to have modules, and all of those that are named" {
  expect plan_for([], [leaf_module()]) fails NoPlan.empty_pack
  expect plan_for([cold("P1")], [leaf_module("S1")], ["P1", "S1"]) fails NoPlan.not_in_pack("S1")
}
