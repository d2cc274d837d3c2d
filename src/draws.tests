// Draws modules, packs and stocks at random, for the tests that compare with the model.

import random
import ./bench { Cell, Module }
import ./model { Workshop }
import ./samples { leaf_module }
import ./units { Capacity, Resistance, Temperature, Voltage }

// Most readings are ordinary, so that packs can be repaired. The rest are on or just past a limit.
pub fn draw<T: Copy>(edit rng: random.Rng, ordinary: [T], odd: [T]) -> T {
  choices = if rng.below(12) == 0 { odd } else { ordinary }
  choices[rng.below(choices.size)]
}

pub fn draw_module(edit rng: random.Rng, id: Text) -> Module {
  cell_count = draw<Int>(edit rng, [2], [1, 3])
  var cells = List<Cell>()
  for _ in 0..draw<Int>(edit rng, [cell_count], [0, 2, 3]) {
    cells.push(Cell {
      resistance_mohm: draw<Resistance>(edit rng, [1.6, 1.7, 2], [1.4999, 2.0001, 3, 5, 5.0001]),
      voltage_v: draw<Voltage>(edit rng, [3.8, 3.82, 3.85], [2.99999, 3, 3.79999, 4.2, 4.20001]),
    })
  }

  Module {
    id,
    type_name: draw<Text>(edit rng, ["leaf"], ["zoe"]),
    cell_count,
    temperature_c: draw<Temperature>(edit rng, [25, 25, 23.33], [-0.01, 0, 7.77, 25.01]),
    capacity_ah: draw<Capacity>(edit rng, [45, 46.5, 47, 49], [0, 29.999, 30, 44.999, 49.001]),
    cells,
  }
}

// Its readings come from a few steps that span a little more than is allowed, so there are many
// ties, and modules that suit some of the others. It may have one or two weak cells.
fn draw_near_module(edit rng: random.Rng, id: Text, weak_odds: Int) -> Module {
  if rng.below(20) == 0 { return draw_module(edit rng, id) }

  resistance_mohm = draw<Resistance>(edit rng, [1, 1.2, 1.2, 1.3, 1.6], [0.9999, 1.7])
  voltage_v = draw<Voltage>(edit rng, [3.8, 3.82, 3.83, 3.85, 3.86], [3.79999, 3.88])
  var cells = List.filled(3, Cell { resistance_mohm, voltage_v })
  for edit cell in cells[1..] {
    if rng.below(weak_odds) == 0 { cell.resistance_mohm += 0.35 }
    if rng.below(8) == 0 { cell.voltage_v += 0.01 }
  }

  Module {
    id,
    type_name: draw<Text>(edit rng, ["leaf"], ["zoe"]),
    cell_count: 3,
    temperature_c: 25,
    capacity_ah: draw<Capacity>(edit rng, [45, 46, 47, 47, 48, 49, 50], [44, 36, 51.001]),
    cells,
  }
}

// Its readings are around the most worn that a vehicle-grade module could suit.
pub fn draw_worn_module(edit rng: random.Rng, id: Text) -> Module {
  capacity_ah = draw<Capacity>(edit rng, [38, 40.999, 41, 42.5, 44, 46], [42.499, 29])
  resistance_mohm = draw<Resistance>(edit rng, [1.9, 2.1, 2.2, 2.5, 2.5001], [1.4, 2.6, 2.6001])
  voltage_v = draw<Voltage>(edit rng, [3.8, 3.85], [2.1, 3.86])
  var module = leaf_module(id, capacity_ah, resistance_mohm, voltage_v)
  if rng.below(4) == 0 { module.cells[rng.below(2)].resistance_mohm = 2.1 }
  if rng.below(4) == 0 { module.temperature_c = 23.33 }
  module
}

// Draws a record for each id.
pub fn draw_records(
  edit rng: random.Rng,
  ids: [Text],
  draw_one: fn(edit random.Rng, Text) -> Module = draw_module,
) -> List<Module> {
  var records = List<Module>()
  for id in ids { records.push(draw_one(edit rng, id)) }
  records
}

// Its ids are P0, P1 and so on, and it has at least one module.
pub fn draw_pack(
  edit rng: random.Rng,
  max_size: Int,
  draw_one: fn(edit random.Rng, Text) -> Module = draw_module,
) -> List<Module> {
  ids = List.filled_by(1 + rng.below(max_size), n => "P{n}")
  draw_records(edit rng, ids, draw_one)
}

// Its ids are S0, S1 and so on.
pub fn draw_stock(
  edit rng: random.Rng,
  size: Int,
  draw_one: fn(edit random.Rng, Text) -> Module = draw_module,
) -> List<Module> {
  draw_records(edit rng, List.filled_by(size, n => "S{n}"), draw_one)
}

fn draw_customers_module(edit rng: random.Rng, id: Text) -> Module {
  draw_near_module(edit rng, id, weak_odds: 4)
}

pub fn draw_spare(edit rng: random.Rng, id: Text) -> Module {
  draw_near_module(edit rng, id, weak_odds: 20)
}

// A pack that may take several swaps. Some of its modules are named, or are in the stock too.
pub fn draw_workshop(edit rng: random.Rng) -> Workshop {
  pack = draw_pack(edit rng, max_size: 5, draw_customers_module)
  stock_size = rng.below(9)
  var stock = draw_stock(edit rng, stock_size, draw_spare), named = List<Text>()
  for each in pack {
    if rng.below(8) == 0 { named.push(each.id) }
    if rng.below(8) == 0 { stock.push(draw_module(edit rng, each.id)) }
  }

  Workshop { pack, stock, named, max_swaps: draw<Int>(edit rng, [2, 6, 6], [0, 1]) }
}

// New records for about half of the stock, in any order.
pub fn draw_remeasured(
  edit rng: random.Rng,
  stock: [Module],
  draw_one: fn(edit random.Rng, Text) -> Module = draw_module,
) -> List<Module> {
  var records = List<Module>()
  for each in stock {
    if rng.below(2) == 0 { records.push(draw_one(edit rng, each.id)) }
  }

  rng.shuffle(edit records)
  records
}
