// Compares the library with a slow, plain model, from the bench results to the ordered offers. The
// model calls none of the library, and has the limits of `model_types` written into it.

import random
import ./batch
import ./bench { Cell, Module }
import ./grading { Grade }
import ./matching
import ./samples { leaf, type_allowing }
import ./standards { AllowedSpread, ModuleType }
import ./units { Capacity, Resistance, Temperature, Voltage }

// The two differ only in their spread, where each is the stricter about something.
pub const model_types: List<ModuleType> = [
  leaf,
  type_allowing("zoe", AllowedSpread { capacity_ah: 2.5, resistance_mohm: 0.6, voltage_v: 0.03 }),
]

// From 0 °C to 25 °C, the capacity factor falls by 0.01 a degree, from 1.25.
fn capacity(module: Module) -> Int {
  module.capacity_ah.units * (12_500 - module.temperature_c.units) / 10_000
}

// The resistance factor rises by 0.02 a degree, from 0.5.
fn resistances(module: Module) -> List<Int> {
  factor = 5000 + 2 * module.temperature_c.units
  module.cells.map(cell => (cell.resistance_mohm.units * factor).ceil_div(10_000))
}

fn is_in_table(module: Module) -> Bool { 0 <= module.temperature_c <= 25 }

fn is_unsafe(module: Module) -> Bool {
  module.cells.any(cell => cell.voltage_v < 3 or cell.voltage_v > 4.2)
    or (is_in_table(module) and resistances(module).any(each => each > 50_000))
}

pub fn model_grade(module: Module) -> Grade {
  if is_unsafe(module) { return :recycle }
  if not is_in_table(module) or module.cells.size != module.cell_count { return :retest }

  weak = module.cells.count(cell => module.cells.any(other => {
    cell.resistance_mohm * 4 > other.resistance_mohm * 5 or other.voltage_v - cell.voltage_v > 0.05
  }))

  highest = resistances(module).max() else panic("every cell was measured")
  if capacity(module) >= 45_000 and highest <= 20_000 and weak == 0 { return :vehicle }
  if capacity(module) >= 30_000 and highest <= 30_000 and weak <= 1 { return :stationary }
  :recycle
}

fn are_within(values: [Int], gap: Int) -> Bool { values.all(a => values.all(b => a - b <= gap)) }

fn is_even_for(type_name: Str, pack: [Module]) -> Bool {
  (ah, mohm, volts) = if type_name == "zoe" { (2500, 6000, 3000) } else { (4000, 5000, 5000) }
  are_within(pack.map(capacity), ah)
    and are_within(pack.flat_map(resistances), mohm)
    and are_within(pack.flat_map(each => each.cells.map(cell => cell.voltage_v.units)), volts)
}

fn has_unsafe_record(id: Str, records: [Module]) -> Bool {
  records.any(record => record.id == id and is_unsafe(record))
}

// The first word of what the report should say about the module that's taken out.
pub fn model_state(removed: Module, stock: [Module]) -> Text {
  if has_unsafe_record(removed.id, stock + [removed]) {
    "unsafe"
  } else {
    model_grade(removed).name
  }
}

// The modules that may be taken out when none is named.
pub fn model_choices(pack: [Module], stock: [Module]) -> List<Module> {
  if pack.any(is_unsafe) { return pack.filter(is_unsafe) }
  if pack.first_where(each => has_unsafe_record(each.id, stock)) is some(first) { return [first] }
  copy pack
}

pub data ModelOffer { id: Text, limiting_id: Text, capacity: Int, spread: Int }

pub fn model_offers(pack: [Module], slot: Int, stock: [Module]) -> List<ModelOffer> {
  var offers = List<ModelOffer>()
  for candidate in stock {
    repaired = pack[..slot] + [candidate] + pack[slot + 1..]
    fits = model_grade(candidate) == :vehicle
      and candidate.type_name == pack[slot].type_name
      and candidate.cell_count == pack[slot].cell_count
      and not pack.any(each => each.id == candidate.id)
      and repaired.all(each => not is_unsafe(each) and model_grade(each) != :retest)
      and not repaired.any(each => has_unsafe_record(each.id, stock))
      and repaired.all(each => is_even_for(each.type_name, repaired))
    if not fits { continue }

    sorted = repaired.sorted_by(capacity)
    lowest = capacity(sorted[0])
    spread = capacity(sorted[sorted.size - 1]) - lowest
    offers.push(ModelOffer {
      id: candidate.id,
      limiting_id: sorted[0].id,
      capacity: lowest,
      spread,
    })
  }

  offers.sorted_by(offer => (-offer.capacity, offer.spread))
}

// Returns how many offers there were.
fn compare_with_model(pack: [Module], slot: Int, stock: [Module]) -> Int {
  graded_pack = batch.grade_all(pack, model_types)
  graded_stock = batch.grade_all(stock, model_types)
  expect graded_pack.modules.map(each => each.grade) == pack.map(model_grade)
  expect graded_stock.modules.map(each => each.grade) == stock.map(model_grade)

  expected = model_offers(pack, slot, stock)
  matches = matching.find_replacements(graded_pack, slot, graded_stock) catch _ {
    expect expected.is_empty()
    return 0
  }

  actual = matches.offers.map(offer => ModelOffer {
    id: offer.id,
    limiting_id: offer.limiting_id,
    capacity: offer.capacity_ah.units,
    spread: offer.spread.capacity_ah.units,
  })

  expect actual == expected
  actual.size
}

// Most readings are ordinary, so that packs can be repaired. The rest are on or just past a limit.
fn draw<T: Copy>(edit rng: random.Rng, ordinary: [T], odd: [T]) -> T {
  choices = if rng.below(12) == 0 { odd } else { ordinary }
  choices[rng.below(choices.size)]
}

pub fn draw_module(edit rng: random.Rng, id: Text) -> Module {
  cell_count = draw<Int>(edit rng, [2], [1, 3])
  var cells = List<Cell>()
  for _ in 0..draw<Int>(edit rng, [cell_count], [0, 2, 3]) {
    cells.push(Cell {
      resistance_mohm: draw<Resistance>(edit rng, [1.6, 1.7, 2], [1.4999, 2.0001, 3, 5, 5.0001]),
      voltage_v: draw<Voltage>(edit rng, [3.8, 3.82, 3.85], [2.99999, 3, 3.79999, 4.2, 4.20001]),
    })
  }

  Module {
    id,
    type_name: draw<Text>(edit rng, ["leaf"], ["zoe"]),
    cell_count,
    temperature_c: draw<Temperature>(edit rng, [25, 25, 23.33], [-0.01, 0, 7.77, 25.01]),
    capacity_ah: draw<Capacity>(edit rng, [45, 46.5, 47, 49], [0, 29.999, 30, 44.999, 49.001]),
    cells,
  }
}

test "grades and offers agree with the model in a thousand workshops" {
  var rng = random.new(1), offer_count = 0
  for _ in 0..1000 {
    var pack = List<Module>(), stock = List<Module>()
    for n in 0..=rng.below(4) { pack.push(draw_module(edit rng, "P{n}")) }
    for n in 0..rng.below(9) { stock.push(draw_module(edit rng, "S{n}")) }
    offer_count += compare_with_model(pack, rng.below(pack.size), stock)
  }

  expect offer_count > 500  // Otherwise the two could agree just by refusing everything.
}

test "they agree on any readings at all" (first: Module, second: Module) {
  pack = [Module { ..first, id: "P", type_name: "leaf" }]
  _ = compare_with_model(pack, 0, [Module { ..second, id: "S", type_name: "leaf" }])
}
