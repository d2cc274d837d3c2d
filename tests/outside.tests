// Uses the library as another project would, so it can only reach what battery.stet offers.

import battery { Module, ModuleType }
import json

const limits_json: Str = embed "../demo/limits.json"
const stock_json: Str = embed "../demo/stock.json"
const pack_json: Str = embed "../demo/pack.json"

fn graded(modules_json: Str) -> battery.Batch {
  types = json.decode_strict<List<ModuleType>>(limits_json)
  battery.grade_all(json.decode_strict<List<Module>>(modules_json), types)
}

test "another project can grade modules and find replacements" {
  pack = graded(pack_json)
  stock = graded(stock_json)
  expect stock.modules.map(each => each.grade)
    == [:vehicle, :vehicle, :vehicle, :stationary, :recycle, :retest]

  expect battery.find_worst(pack, stock) == 2
  offers = battery.find_replacements(pack, 2, stock).offers
  expect offers.map(offer => "{offer.id} {offer.limiting_id}") == ["S1 P2", "S2 S2"]
}

test "it's told to take out a module that the stock shows to be unsafe" {
  expect battery.find_worst(graded(pack_json), graded(stock_json.replace("S5", "p1"))) == 0
}

test "it can ask which modules a batch shows to be unsafe" {
  stock = graded(stock_json.replace("S5", "p1"))
  pack = graded(pack_json)
  expect pack.modules.map(each => stock.shows_unsafe(each)) == [true, false, false, false]
  expect stock.unsafe_keys() == Set.of([pack.modules[0].key])
}

test "it can compare batches" {
  expect graded(stock_json) == graded(stock_json) and graded(stock_json) != graded(pack_json)
}

test "it can get a plan for several modules" {
  plan = battery.plan_repair(graded(pack_json), graded(stock_json), ["p1"])
  expect plan.taken_out == [0, 2]
  expect plan.repaired.map(each => each.module.id) == ["S1", "P2", "S2", "P4"]
  expect plan.limiting_id == "S2" and plan.capacity_ah == 47.515
}

test "or the reason that there's none" {
  _ = battery.plan_repair(
    graded(pack_json),
    graded(stock_json),
    max_swaps: 0,
  ) catch battery.NoPlan(why) {
    expect why is :no_repair(shortage)
      and shortage.taken_out == [2]
      and shortage.rest?.lowest.capacity_ah == 48.76
    return
  }

  panic("P3 has to come out")
}

test "it can apply new readings to a stock" {
  remeasured = graded(stock_json.replace(": -4,", ": 0,"))
  stock = battery.apply_remeasured(graded(stock_json), remeasured)
  offers = battery.find_replacements(graded(pack_json), 2, stock).offers
  expect offers.map(offer => offer.id) == ["S1", "S6", "S2"]

  expect battery.apply_remeasured(stock, graded(pack_json)) fails battery.NotInStock { id: "P1" }
}

test "it can find where new readings and the stock disagree on safety" {
  remeasured = graded(stock_json.replace("S1", "S0").replace("S5", "s1").replace("S0", "s5"))
  expect battery.find_conflicts(graded(pack_json), graded(stock_json), remeasured)
    == [:unsafe_by_new_readings("s1"), :new_readings_ignored("S5")]
}

test "and where the pack and the stock disagree on a grade" {
  expect battery.find_conflicts(graded(pack_json), graded(stock_json.replace("S4", "p1")))
    == [:grades_differ("p1", :vehicle, :stationary)]
}
