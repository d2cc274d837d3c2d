// Compares the library's grades, offers and plans with the model's.

import random
import ./batch
import ./bench { Module }
import ./draws { draw, draw_pack, draw_remeasured, draw_stock, draw_workshop, draw_worn_module }
import ./matching
import ./model {
  ModelAnswer, ModelOffer, Workshop, has_unsafe_record, model_grade, model_offers, model_remeasured,
  model_types,
}
import ./repair
import ./samples { leaf_module }
import ./units { AmpHours, Milliohms }

// Returns how many offers there were.
fn compare_with_model(pack: [Module], slot: Int, stock: [Module]) -> Int {
  graded_pack = batch.grade_all(pack, model_types)
  graded_stock = batch.grade_all(stock, model_types)
  expect graded_pack.modules.map(each => each.grade) == pack.map(model_grade)
  expect graded_stock.modules.map(each => each.grade) == stock.map(model_grade)

  expected = model_offers(pack, slot, stock)
  matches = matching.find_replacements(graded_pack, slot, graded_stock) catch _ {
    expect expected.is_empty()
    return 0
  }

  actual = matches.offers.map(offer => ModelOffer {
    id: offer.id,
    limiting_id: offer.limiting_id,
    capacity: offer.capacity_ah.units,
    spread: offer.spread.capacity_ah.units,
  })

  expect actual == expected
  actual.size
}

fn library_answer(workshop: Workshop) -> ModelAnswer {
  pack = batch.grade_all(workshop.pack, model_types)
  stock = batch.grade_all(workshop.stock, model_types)
  plan = repair.plan(pack, stock, workshop.named, workshop.max_swaps) catch why {
    return match why {
      :needs_retest(ids) => :retest(ids.map(id => "{id}"))
      :no_repair(shortage) => :no_repair(shortage.taken_out.map(slot => workshop.pack[slot].id))
      :empty_pack | :not_in_pack(_) => panic("the request is a valid one")
    }
  }

  repaired = plan.repaired.map(each => "{each.module.id}")
  :plan(plan.taken_out.map(slot => workshop.pack[slot].id), repaired)
}

// Whether vehicle-grade modules that are all alike can go in for just the modules that are named.
fn can_buy_for(pack: [Module], named: [Text]) -> Bool {
  for capacity_ah in [45] + pack.map(each => AmpHours.units(model.capacity(each))) {
    for resistance_mohm in [2]
        + pack.flat_map(model.resistances).map(each => Milliohms.units(each)) {
      for voltage_v in pack.map(each => each.cells[0].voltage_v) + [3.8] {
        stock = named.map(id => leaf_module("for {id}", capacity_ah, resistance_mohm, voltage_v))
        bought = Workshop { pack, stock, named, max_swaps: named.size }
        if library_answer(bought) is :plan(_, _) { return true }
      }
    }
  }

  false
}

test "grades and offers agree with the model in a thousand workshops" {
  var rng = random.new(1), offer_count = 0
  for _ in 0..1000 {
    pack = draw_pack(edit rng, max_size: 4)
    stock_size = rng.below(9)
    stock = draw_stock(edit rng, stock_size)
    offer_count += compare_with_model(pack, rng.below(pack.size), stock)
  }

  expect offer_count > 500  // Otherwise the two could agree just by refusing everything.
}

test "they agree on any readings at all" (first: Module, second: Module) {
  pack = [Module { ..first, id: "P", type_name: "leaf" }]
  _ = compare_with_model(pack, 0, [Module { ..second, id: "S", type_name: "leaf" }])
}

test "new readings are applied as the model does it, in a thousand stocks" {
  var rng = random.new(8), ignored_count = 0, failed_twice_count = 0
  for _ in 0..1000 {
    stock_size = rng.below(9)
    stock = draw_stock(edit rng, stock_size)
    remeasured = draw_remeasured(edit rng, stock)
    applied = batch.apply_remeasured(
      batch.grade_all(stock, model_types),
      batch.grade_all(remeasured, model_types),
    )

    expect applied.modules.map(each => each.module) == model_remeasured(stock, remeasured)
    for record in remeasured.filter(each => has_unsafe_record(each.id, stock)) {
      if model.is_unsafe(record) { failed_twice_count += 1 } else { ignored_count += 1 }
    }
  }

  expect ignored_count > 50 and failed_twice_count > 5
}

test "plans agree with trying every repair, in five thousand workshops" {
  var rng = random.new(6), retest_count = 0, several_count = 0, no_repair_count = 0
  for _ in 0..5000 {
    workshop = draw_workshop(edit rng)
    expected = workshop.model_answer()
    expect library_answer(workshop) == expected
    match expected {
      :retest(_) => retest_count += 1
      :plan(taken_out, _) => if taken_out.size >= 2 { several_count += 1 }
      :no_repair(_) => no_repair_count += 1
    }
  }

  expect retest_count > 10 and several_count > 300 and no_repair_count > 300
}

test "they agree from any seed" (seed: u64) {
  var rng = random.new(seed)
  workshop = draw_workshop(edit rng)
  expect library_answer(workshop) == workshop.model_answer()
}

test "plans agree on any readings at all" (first: Module, second: Module, third: Module) {
  [a, b, c] = [first, second, third].map(each => Module { ..each, type_name: "leaf" }) else never
  pack: List<Module> = [Module { ..a, id: "P1" }, Module { ..b, id: "P2" }]
  workshop = Workshop { pack, stock: [Module { ..c, id: "S" }], named: [], max_swaps: 6 }
  expect library_answer(workshop) == workshop.model_answer()
}

test "plans and advice agree with the model in worn packs, of one type or two" {
  var rng = random.new(12), no_repair_count = 0
  for _ in 0..1000 {
    var pack = draw_pack(edit rng, max_size: 5, draw_worn_module)
    for edit module in pack { module.type_name = draw<Text>(edit rng, ["leaf"], ["zoe"]) }
    if rng.below(4) == 0 {
      for edit module in pack { module.type_name = "zoe" }
    }

    workshop = Workshop { pack, stock: [leaf_module("S1", 45, 2, 3.8)], named: [], max_swaps: 6 }
    expected = workshop.model_answer()
    expect library_answer(workshop) == expected
    if expected is :no_repair(_) { no_repair_count += 1 }
  }

  expect 300 < no_repair_count < 900
}

test "in a pack of one type, the advice can be followed by buying vehicle-grade modules" {
  var rng = random.new(11), followed_count = 0
  for _ in 0..500 {
    pack = draw_pack(edit rng, max_size: 5, draw_worn_module)
    workshop = Workshop { pack, stock: [], named: [], max_swaps: 6 }
    :no_repair(taken_out) = library_answer(workshop) else continue
    expect can_buy_for(pack, taken_out)
    if taken_out.size < pack.size { followed_count += 1 }
  }

  expect followed_count > 100  // Otherwise it could pass just by taking everything out.
}
