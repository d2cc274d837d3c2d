// A slow, plain model of the program, from the bench results to the offers, the warnings and the
// plans. It calls none of the library, and has the limits of `model_types` written into it.

import ./bench { Module }
import ./grading { Grade }
import ./samples { leaf, type_allowing }
import ./standards { AllowedSpread, ModuleType }
import ./units { AmpHours, Milliohms, Volts }

// The two differ only in their spread, where each is the stricter about something.
pub const model_types: List<ModuleType> = [
  leaf,
  type_allowing("zoe", AllowedSpread { capacity_ah: 2.5, resistance_mohm: 0.6, voltage_v: 0.03 }),
]

// From 0 °C to 25 °C, the capacity factor falls by 0.01 a degree, from 1.25.
pub fn capacity(module: Module) -> Int {
  module.capacity_ah.units * (12_500 - module.temperature_c.units) / 10_000
}

// The resistance factor rises by 0.02 a degree, from 0.5.
pub fn resistances(module: Module) -> List<Int> {
  factor = 5000 + 2 * module.temperature_c.units
  module.cells.map(cell => (cell.resistance_mohm.units * factor).ceil_div(10_000))
}

fn is_in_table(module: Module) -> Bool { 0 <= module.temperature_c <= 25 }

pub fn is_unsafe(module: Module) -> Bool {
  module.cells.any(cell => cell.voltage_v < 3 or cell.voltage_v > 4.2)
    or (is_in_table(module) and resistances(module).any(each => each > 50_000))
}

pub fn model_grade(module: Module) -> Grade {
  if is_unsafe(module) { return :recycle }
  if not is_in_table(module) or module.cells.size != module.cell_count { return :retest }

  weak = module.cells.count(cell => module.cells.any(other => {
    cell.resistance_mohm * 4 > other.resistance_mohm * 5 or other.voltage_v - cell.voltage_v > 0.05
  }))

  highest = resistances(module).max() else panic("every cell was measured")
  if capacity(module) >= 45_000 and highest <= 20_000 and weak == 0 { return :vehicle }
  if capacity(module) >= 30_000 and highest <= 30_000 and weak <= 1 { return :stationary }
  :recycle
}

fn are_within(values: [Int], gap: Int) -> Bool { values.all(a => values.all(b => a - b <= gap)) }

fn spread_for(type_name: Str) -> (Int, Int, Int) {
  if type_name == "zoe" { (2500, 6000, 3000) } else { (4000, 5000, 5000) }
}

fn is_even_for(type_name: Str, pack: [Module]) -> Bool {
  (ah, mohm, volts) = spread_for(type_name)
  are_within(pack.map(capacity), ah)
    and are_within(pack.flat_map(resistances), mohm)
    and are_within(pack.flat_map(each => each.cells.map(cell => cell.voltage_v.units)), volts)
}

pub fn has_unsafe_record(id: Str, records: [Module]) -> Bool {
  records.any(record => record.id == id and is_unsafe(record))
}

// The first word of what the report should say about the module that's taken out.
pub fn model_state(removed: Module, stock: [Module]) -> Text {
  if has_unsafe_record(removed.id, stock + [removed]) {
    "unsafe"
  } else {
    model_grade(removed).name
  }
}

// The modules that may be taken out when none is named.
pub fn model_choices(pack: [Module], stock: [Module]) -> List<Module> {
  if pack.any(is_unsafe) { return pack.filter(is_unsafe) }
  if pack.first_where(each => has_unsafe_record(each.id, stock)) is some(first) { return [first] }
  copy pack
}

pub data ModelOffer { id: Text, limiting_id: Text, capacity: Int, spread: Int }

pub fn model_offers(pack: [Module], slot: Int, stock: [Module]) -> List<ModelOffer> {
  var offers = List<ModelOffer>()
  for candidate in stock {
    repaired = pack[..slot] + [candidate] + pack[slot + 1..]
    fits = model_grade(candidate) == :vehicle
      and candidate.type_name == pack[slot].type_name
      and candidate.cell_count == pack[slot].cell_count
      and not pack.any(each => each.id == candidate.id)
      and repaired.all(each => not is_unsafe(each) and model_grade(each) != :retest)
      and not repaired.any(each => has_unsafe_record(each.id, stock))
      and repaired.all(each => is_even_for(each.type_name, repaired))
    if not fits { continue }

    sorted = repaired.sorted_by(capacity)
    lowest = capacity(sorted[0])
    spread = capacity(sorted[sorted.size - 1]) - lowest
    offers.push(ModelOffer {
      id: candidate.id,
      limiting_id: sorted[0].id,
      capacity: lowest,
      spread,
    })
  }

  offers.sorted_by(offer => (-offer.capacity, offer.spread))
}

// Pastes each new record over the old one, as the technician did by hand, but never a passing one
// over a safety failure.
pub fn model_remeasured(stock: [Module], remeasured: [Module]) -> List<Module> {
  var pasted = copy stock
  for record in remeasured {
    for edit module in pasted {
      if module.id == record.id and (is_unsafe(record) or not is_unsafe(module)) { module = record }
    }
  }

  pasted
}

// The lines that a report of `replace` or `repair` should begin with.
pub fn model_warnings(pack: [Module], stock: [Module], remeasured: [Module] = []) -> List<Text> {
  var lines = List<Text>()
  for used in model_remeasured(stock, remeasured) {
    records = (stock + remeasured).filter(each => each.id == used.id)
    if records.size == 2 and records.count(is_unsafe) == 1 {
      lines.push(
        if is_unsafe(records[0]) {
          "Warning: {used.id} is unsafe in the stock file, so its new readings are ignored."
        } else {
          "Warning: {used.id} is unsafe by its new readings. Copy them into the stock file."
        }
      )
    }

    listed = pack.first_where(each => each.id == used.id) else continue
    (in_pack, in_stock) = (model_grade(listed).name, model_grade(used).name)
    if in_pack != in_stock and not is_unsafe(listed) and not is_unsafe(used) {
      lines.push("Warning: {used.id} is graded {in_pack} in the pack, but {in_stock} in the stock.")
    }
  }

  lines
}

// What `repair` is given.
pub data Workshop { pack: List<Module>, stock: List<Module>, named: List<Text>, max_swaps: Int }

// The modules are given by their ids.
pub type ModelAnswer =
  | retest(untested: List<Text>)
  | plan(taken_out: List<Text>, repaired: List<Text>)
  | no_repair(taken_out: List<Text>)

// One way to deal with the first few modules of the pack.
data Way { modules: List<Module> = [], taken_out: List<Int> = [], put_in: List<Int> = [] }

fn Workshop.must_remove(self, module: Module) -> Bool {
  has_unsafe_record(module.id, @pack + @stock) or @named.has(module.id)
}

// Both types have the same vehicle limits, and the pack has to be within the spread of each.
fn Workshop.is_too_worn(self, module: Module) -> Bool {
  @pack.any(each => {
    (ah, mohm, _) = spread_for(each.type_name)
    capacity(module) < 45_000 - ah or resistances(module).any(cell => cell > 20_000 + mohm)
  })
}

fn Workshop.can_replace(self, module: Module, spare: Module) -> Bool {
  model_grade(spare) == :vehicle
    and (spare.type_name, spare.cell_count) == (module.type_name, module.cell_count)
    and not @pack.any(each => each.id == spare.id)
}

// Tries every way to keep or take out each module, and to fill its place if `refills` is true.
fn Workshop.best_way(self, refills: Bool) -> Way? {
  var ways: List<Way> = [Way {}]
  for slot, module in @pack {
    var next = List<Way>()
    for way in ways {
      may_stay = not @must_remove(module) and (refills or not @is_too_worn(module))
      if may_stay { next.push(Way { ..way, modules: way.modules + [module] }) }
      taken_out = way.taken_out + [slot]
      if not refills { next.push(Way { ..way, taken_out }) }
      for at, spare in @stock {
        if refills and not way.put_in.has(at) and @can_replace(module, spare) {
          next.push(Way { modules: way.modules + [spare], taken_out, put_in: way.put_in + [at] })
        }
      }
    }

    ways = next.filter(way => @pack.all(each => is_even_for(each.type_name, way.modules)))
  }

  ways.min_by(way => {
    grades = way.modules.map(model_grade)
    capacities = way.modules.map(capacity)
    lowest = capacities.min() else 0
    figures: List<Int> = [
      way.taken_out.size,
      grades.count(each => each == :recycle),
      grades.count(each => each == :stationary),
      -lowest,
      (capacities.max() else 0) - lowest,
    ]

    figures + way.taken_out + way.put_in
  })
}

pub fn Workshop.model_answer(self) -> ModelAnswer {
  untested = @pack.filter(each => model_grade(each) == :retest and not @must_remove(each))
  if not untested.is_empty() { return :retest(untested.map(each => each.id)) }

  if @best_way(true) is some(way) and way.taken_out.size <= @max_swaps {
    return :plan(@ids_at(way.taken_out), way.modules.map(each => each.id))
  }

  rest = @best_way(false) else panic("every module can come out")
  :no_repair(@ids_at(rest.taken_out))
}

fn Workshop.ids_at(self, slots: [Int]) -> List<Text> { slots.map(slot => @pack[slot].id) }

// The lines that the command should print, with one space between the columns of a table.
pub fn Workshop.model_report(self) -> List<Text> {
  var warnings = model_warnings(@pack, @stock)
  if not warnings.is_empty() { warnings.push("") }
  warnings + match @model_answer() {
    :retest(untested) => untested.map(id => "{id} needs a retest.")
    :plan(taken_out, repaired) => @plan_lines(taken_out, repaired.map(id => @module(id)))
    :no_repair(taken_out) => @no_repair_lines(taken_out)
  }
}

fn Workshop.plan_lines(self, taken_out: [Text], repaired: [Module]) -> List<Text> {
  var warnings = List<Text>(), swaps: List<Text> = ["Take out State Put in"]
  for slot, each in @pack {
    if taken_out.has(each.id) {
      swaps.push("{@id_and_state(each)} {repaired[slot].id}")
    } else if model_grade(each) == :recycle {
      warnings.push("Warning: {each.id} would stay in the pack, and it's graded recycle.")
    }
  }

  var lines: List<Text> = ["Swaps: {taken_out.size}", ""]
  if not warnings.is_empty() { lines += warnings + [""] }
  if not taken_out.is_empty() { lines += swaps + [""] }

  (ah, mohm, volts) = ends(repaired)
  limiting = repaired.sorted_by(capacity)[0]
  lines + [
    "Limited by Pack Ah Spread Ah Spread mΩ Spread V",
    "{limiting.id} {ah.0} {ah.1 - ah.0} {mohm.1 - mohm.0} {volts.1 - volts.0}",
  ]
}

fn Workshop.no_repair_lines(self, taken_out: [Text]) -> List<Text> {
  var lines: List<Text> = [
    "No repair is possible from this stock (swaps allowed: {@max_swaps}).",
    "",
    "Take out State",
  ]

  for id in taken_out { lines.push(@id_and_state(@module(id))) }
  rest = @pack.filter(each => not taken_out.has(each.id))
  if rest.is_empty() { return lines }

  (ah, mohm, volts) = ends(rest)
  lines + ["", "The rest has {from_to(ah)} Ah, {from_to(mohm)} mΩ and {from_to(volts)} V."]
}

fn Workshop.module(self, id: Str) -> Module {
  (@pack + @stock).first_where(each => each.id == id) else panic("it's in one of the files")
}

fn Workshop.id_and_state(self, module: Module) -> Text {
  only_in_stock = not is_unsafe(module) and has_unsafe_record(module.id, @stock)
  source = if only_in_stock { " by the stock's readings" } else { "" }
  "{module.id} {model_state(module, @stock)}{source}"
}

// The lowest and the highest of each reading.
fn ends(modules: [Module]) -> ((AmpHours, AmpHours), (Milliohms, Milliohms), (Volts, Volts)) {
  ah = modules.map(each => AmpHours.units(capacity(each))).sorted()
  mohm = modules.flat_map(resistances).map(each => Milliohms.units(each)).sorted()
  volts = modules.flat_map(each => each.cells.map(cell => cell.voltage_v)).sorted()
  ((ah[0], ah[ah.size - 1]), (mohm[0], mohm[mohm.size - 1]), (volts[0], volts[volts.size - 1]))
}

fn from_to<T: Decimal>(pair: (T, T)) -> Text {
  "{pair.0.text().without_trailing_zeros()} to {pair.1.text().without_trailing_zeros()}"
}
