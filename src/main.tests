// These tests run the real main on a simulated machine.

import random
import server/scenarios { CommandResult, read_file, run_command, start_command, write_file }
import ./draws {
  draw_module, draw_pack, draw_records, draw_remeasured, draw_spare, draw_stock, draw_workshop,
}
import ./model {
  ModelOffer, model_choices, model_grade, model_offers, model_remeasured, model_state, model_types,
  model_warnings,
}
import ./samples {
  at_storage_charge, cell, drained, leaf, leaf_module, one_worn, type_allowing, with_cells,
}
import ./standards { AllowedSpread }
import ./units { AmpHours, Capacity }

pub const demo_limits: Str = embed "../demo/limits.json"
pub const demo_stock: Str = embed "../demo/stock.json"
pub const demo_pack: Str = embed "../demo/pack.json"

pub const grade_stock = "grade stock --limits limits"
pub const replace_in_pack = "replace pack --stock stock --limits limits"
pub const repair_pack = "repair pack --stock stock --limits limits"

// Both types have the demo's table and limits, except that a zoe may only spread by 2 Ah.
fn shop_types() -> List<ModuleType> {
  correction = json.decode_strict<List<ModuleType>>(demo_limits)[0].correction
  zoe = type_allowing("zoe", AllowedSpread { ..leaf.limits.pack_spread, capacity_ah: 2 })
  [ModuleType { ..leaf, correction }, ModuleType { ..zoe, correction }]
}

pub fn with_demo(scene: fn()) {
  scenarios.run(
    main,
    autostart: false,
    files: [("limits", demo_limits), ("stock", demo_stock), ("pack", demo_pack)],
    scene,
  )
}

// For a test that writes one workshop after another.
pub fn with_no_files(scene: fn()) { scenarios.run(main, autostart: false, scene) }

pub fn write_workshop(
  pack: List<Module>,
  stock: List<Module>,
  types: List<ModuleType> = shop_types(),
) {
  write_file("limits", json.encode(types))
  write_file("pack", json.encode(pack))
  write_file("stock", json.encode(stock))
}

pub fn with_workshop(
  pack: List<Module>,
  stock: List<Module>,
  types: List<ModuleType> = shop_types(),
  scene: fn(),
) {
  with_no_files(() => {
    write_workshop(pack, stock, types)
    scene()
  })
}

pub fn run_remeasured(command: Str, records: List<Module>) -> CommandResult {
  write_file("new", json.encode(records))
  run_command("{command} --remeasured new")
}

pub fn expect_refusal(arguments: Str, message: Str) {
  expect run_command(arguments) == CommandResult { exit_code: 2, stderr: "battery: {message}\n" }
}

// The warnings that a report begins with, and what follows the blank line after them.
pub fn split_warnings(printed: Str) -> (List<Text>, Text) {
  if not printed.starts_with("Warning") { return ([], printed) }
  (warnings, some(rest)) = printed.cut_text("\n\n") else panic("a blank line follows them")
  (warnings.lines().map(line => "{line}"), rest)
}

// The first three columns of each row of the report's table that's about a module in stock.
pub fn stock_rows(printed: Str) -> List<Text> {
  rows = printed.lines().filter(line => line.starts_with("S") and not line.contains(":"))
  rows.map(row => row.words().list()[..3].join(" "))
}

test "the demo's stock is graded" with scenarios {
  expected = """
    Module  Type     Grade           Ah  Highest mΩ  Weak cells
    S1      leaf-24  vehicle     50.350      1.4000  -
    S2      leaf-24  vehicle     47.515      1.5000  -
    S3      leaf-24  vehicle     58.000      1.2500  -
    S4      leaf-24  stationary  50.880      1.8900  2
    S5      leaf-24  recycle     58.300      1.3300  2
    S6      leaf-24  retest           -           -  -

    S4: stationary
      it has 1 weak cell, and vehicle use allows 0

    S5: recycle
      UNSAFE: cell 2 rests at 2.1 V, under 3 V

    S6: retest
      -4 °C is outside the correction table

    """

  with_demo(() => {
    expect run_command(grade_stock) == CommandResult { stdout: expected }
  })
}

test "the demo's pack is offered two replacements for its worst module" with scenarios {
  expected = """
    Replacing P3 (leaf-24, 2 cells, stationary)

    Replacement  Limited by  Pack Ah  Spread Ah  Spread mΩ  Spread V
    S1           P2           48.760      1.590     0.2100   0.02000
    S2           S2           47.515      2.305     0.1400   0.02000

    Not offered:
      S3: the pack would spread by 9.24 Ah (4 allowed)
      S4: it's graded stationary
      S5: it's graded recycle
      S6: it's graded retest

    """

  with_demo(() => {
    expect run_command(replace_in_pack) == CommandResult { stdout: expected }
    expect run_command("{replace_in_pack} --module P3") == CommandResult { stdout: expected }
    expect run_command("{replace_in_pack} --module p3") == CommandResult { stdout: expected }
  })
}

// A safe module of four cells, of which this many are weak.
fn with_weak_cells(id: Text, capacity_ah: Capacity, weak_count: Int) -> Module {
  cells = List.filled_by(4, n => cell(if n < weak_count { 1.55 } else { 1.2 }))
  with_cells(id, capacity_ah, cells)
}

test "each module graded recycle that would stay in the pack gets a warning" with scenarios {
  pack = [
    with_weak_cells("P1", 47, 2),
    with_weak_cells("P2", 28, 0),
    with_weak_cells("P3", 46, 1),
    with_weak_cells("P4", 48, 2),
  ]

  expected = """
    Replacing P2 (leaf, 4 cells, recycle)

    Warning: P1 would stay in the pack, and it's graded recycle.
    Warning: P4 would stay in the pack, and it's graded recycle.

    Replacement  Limited by  Pack Ah  Spread Ah  Spread mΩ  Spread V
    S1           P3           46.000      2.000     0.3500   0.00000

    """

  with_workshop(pack, [with_weak_cells("S1", 47.5, 0)], () => {
    expect run_command(replace_in_pack) == CommandResult { stdout: expected }
  })
}

test "the warning is given even if nothing in stock is compatible" with scenarios {
  pack = [with_weak_cells("P1", 47, 2), with_weak_cells("P2", 46, 2)]
  expected = """
    Replacing P2 (leaf, 4 cells, recycle)

    Warning: P1 would stay in the pack, and it's graded recycle.

    Nothing in stock is compatible.

    Not offered:
      S1: the pack would spread by 11 Ah (4 allowed)

    """

  with_workshop(pack, [with_weak_cells("S1", 58, 0)], () => {
    expect run_command(replace_in_pack) == CommandResult { exit_code: 1, stdout: expected }
  })
}

fn offer_columns(offer: ModelOffer) -> Text {
  "{offer.id} {offer.limiting_id} {AmpHours.units(offer.capacity)}"
}

test "what the command prints agrees with the model, in mixed workshops" with scenarios {
  with_no_files(() => {
    var rng = random.new(2), offer_count = 0
    for _ in 0..60 {
      var pack = draw_pack(edit rng, max_size: 3), stock = draw_stock(edit rng, 24)
      for edit module in pack { module.type_name = ["leaf", "zoe"][rng.below(2)] }
      for edit module in stock { module.type_name = ["leaf", "zoe"][rng.below(2)] }
      write_workshop(pack, stock, model_types)

      graded = run_command(grade_stock)
      expect graded.exit_code == 0
      expect stock_rows(graded.stdout)
        == stock.map(each => "{each.id} {each.type_name} {model_grade(each).name}")

      slot = rng.below(pack.size)
      offers = model_offers(pack, slot, stock)
      replaced = run_command("{replace_in_pack} --module P{slot}")
      expect replaced.exit_code == if offers.is_empty() { 1 } else { 0 }
      expect stock_rows(replaced.stdout) == offers.map(offer_columns)
      offer_count += offers.size
    }

    expect offer_count > 50  // Otherwise the two could agree just by refusing everything.
  })
}

test "it agrees with the model when the stock lists the pack's modules too" with scenarios {
  with_no_files(() => {
    var rng = random.new(3), offer_count = 0, unsafe_count = 0
    for _ in 0..100 {
      pack = draw_pack(edit rng, max_size: 3)
      second_records = draw_records(edit rng, pack.map(each => "{each.id}"))
      stock = second_records + draw_stock(edit rng, 8)
      write_workshop(pack, stock, model_types)

      slot = rng.below(pack.size)
      offers = model_offers(pack, slot, stock)
      state = model_state(pack[slot], stock)
      replaced = run_command("{replace_in_pack} --module P{slot}")
      (warnings, rest) = split_warnings(replaced.stdout)
      expect warnings == model_warnings(pack, stock)
      expect rest.lines()[0].contains(", {state}")
      expect replaced.exit_code == if offers.is_empty() { 1 } else { 0 }
      expect stock_rows(replaced.stdout) == offers.map(offer_columns)
      offer_count += offers.size
      if state == "unsafe" { unsafe_count += 1 }

      (_, unnamed) = split_warnings(run_command(replace_in_pack).stdout)
      expect model_choices(pack, stock).any(each => unnamed.starts_with("Replacing {each.id} "))
    }

    expect offer_count > 50 and unsafe_count > 10
  })
}

test "in any worn pack, the warnings are of just the recycle modules that stay" with scenarios {
  capacities: List<Capacity> = [29.999, 30]  // One is just too low for stationary use.
  with_no_files(() => {
    var rng = random.new(5), warning_count = 0, blocked_count = 0
    for _ in 0..100 {
      var pack = draw_pack(edit rng, max_size: 4), stock = List<Module>()
      for edit module in pack { module.capacity_ah = capacities[rng.below(2)] }
      for each in pack {
        stock.push(Module { ..each, capacity_ah: capacities[rng.below(2)] })
      }

      write_workshop(pack, stock, model_types)

      slot = rng.below(pack.size)
      kept = pack[..slot] + pack[slot + 1..]
      warnings = kept
        .filter(each => model_grade(each) == :recycle)
        .map(each => "Warning: {each.id} would stay in the pack, and it's graded recycle.")
      (first_warnings, printed) =
        split_warnings(run_command("{replace_in_pack} --module P{slot}").stdout)
      expect first_warnings == model_warnings(pack, stock)
      warned = printed.lines().filter(line => line.starts_with("Warning"))
      if printed.contains("Nothing can be offered") {
        expect warned.is_empty()
        blocked_count += warnings.size
      } else {
        expect warned.join("\n") == warnings.join("\n")
        warning_count += warnings.size
      }
    }

    expect warning_count > 20 and blocked_count > 20
  })
}

test "what repair prints agrees with the model" with scenarios {
  with_no_files(() => {
    var rng = random.new(7), codes = List<Int>()
    for _ in 0..200 {
      workshop = draw_workshop(edit rng)
      write_workshop(workshop.pack, workshop.stock, model_types)
      named = workshop.named.map(id => " --module {id}").join("")
      ran = run_command("{repair_pack}{named} --max-swaps {workshop.max_swaps}")
      printed = ran.stdout.lines().map(line => line.words().list().join(" "))
      expect printed == workshop.model_report()
      expect ran.exit_code == if workshop.model_answer() is :plan(_, _) { 0 } else { 1 }
      codes.push(ran.exit_code)
    }

    expect codes.count(code => code == 0) > 50 and codes.count(code => code == 1) > 50
  })
}

test "a module is offered once it's charged and measured again, and no file changes"
    with scenarios {
  expected = """
    Replacing P2 (leaf, 2 cells, stationary)

    Replacement  Limited by  Pack Ah  Spread Ah  Spread mΩ  Spread V
    S2           P1           48.000      1.000     0.1000   0.01000

    Not offered:
      S1: the pack would spread by 0.15 V (0.05 allowed)
      S3: the pack would spread by 0.15 V (0.05 allowed)

    """

  with_workshop(one_worn, at_storage_charge, () => {
    charged = [leaf_module("S2", 48.5, 1.6, 3.86)]
    expect run_remeasured(replace_in_pack, charged) == CommandResult { stdout: expected }
    expect read_file("stock") == json.encode(at_storage_charge)
    expect read_file("new") == json.encode(charged.list())
  })
}

test "new records are used in the stock's order and their own spelling, even if they're worse"
    with scenarios {
  stock = [
    leaf_module("S1", 44, temperature_c: -4),
    leaf_module("S2", 49),
    leaf_module("Å3", 49, voltage_v: 3.7),
    leaf_module("S4", 47),
  ]

  expected = """
    Replacing P2 (leaf, 2 cells, stationary)

    Replacement  Limited by  Pack Ah  Spread Ah  Spread mΩ  Spread V
    S1           P1           48.000      1.000     0.0000   0.00000
    å3           P1           48.000      1.000     0.0000   0.00000
    S4           S4           47.000      2.000     0.0000   0.00000

    Not offered:
      S2: it's graded stationary

    """

  with_workshop(one_worn, stock, () => {
    expect run_remeasured(replace_in_pack, [
      leaf_module("å3", 49),
      leaf_module("S2", 40),
      leaf_module("S1", 49),
    ]) == CommandResult { stdout: expected }
  })
}

test "a plan uses the new readings, and an empty list changes nothing" with scenarios {
  refused = """
    No repair is possible from this stock (swaps allowed: 6).

    Take out  State
    P2        stationary
    P4        stationary

    The rest has 48 to 49 Ah, 1.5 to 1.5 mΩ and 3.85 to 3.85 V.

    """

  planned = """
    Swaps: 2

    Take out  State       Put in
    P2        stationary  S1
    P4        stationary  S3

    Limited by  Pack Ah  Spread Ah  Spread mΩ  Spread V
    P1           48.000      2.000     0.0000   0.03000

    """

  charged = [leaf_module("S3", 50, voltage_v: 3.84), leaf_module("S1", 48, voltage_v: 3.87)]
  with_workshop(one_worn + [leaf_module("P4", 38)], at_storage_charge, () => {
    expect run_remeasured(repair_pack, []) == CommandResult { exit_code: 1, stdout: refused }
    expect run_remeasured(repair_pack, charged) == CommandResult { stdout: planned }
  })
}

test "a module that failed on safety isn't put in or left in, however well it reads now"
    with scenarios {
  command = each(replace_in_pack, "{replace_in_pack} --module P2", repair_pack)
  id = each("S1", "P1")
  with_workshop(one_worn, [leaf_module(id, 48, voltage_v: 2.1)], () => {
    without = run_command(command)
    expect without.exit_code == 1
    warning = "Warning: {id} is unsafe in the stock file, so its new readings are ignored.\n\n"
    expect run_remeasured(command, [leaf_module(id.lower_ascii(), 48)])
      == CommandResult { ..without, stdout: warning + without.stdout }
  })
}

test "a safety failure in the new readings counts against the pack's module" with scenarios {
  expected = "Warning: p1 is unsafe by its new readings. Copy them into the stock file.\n\n"
    + "Replacing P1 (leaf, 2 cells, unsafe by the stock's readings)\n"
  with_workshop(one_worn, [leaf_module("P1", 48)], () => {
    expect run_remeasured(replace_in_pack, [leaf_module("p1", 48, voltage_v: 2.1)]).stdout
      .starts_with(expected)
  })
}

test "a safety failure that's only in the new readings gets a warning" with scenarios {
  expected = """
    Warning: S1 is unsafe by its new readings. Copy them into the stock file.

    Swaps: 1

    Take out  State       Put in
    P2        stationary  S2

    Limited by  Pack Ah  Spread Ah  Spread mΩ  Spread V
    S2           47.000      2.000     0.0000   0.00000

    """

  with_workshop(one_worn, [leaf_module("S1", 49), leaf_module("S2", 47)], () => {
    expect run_remeasured(repair_pack, [drained("S1", 49)]) == CommandResult { stdout: expected }
  })
}

test "warnings on safety are in the stock's order, and spelled as in the record that's used"
    with scenarios {
  stock = [drained("S1", 49), leaf_module("S2", 49), drained("S3", 49), leaf_module("S4", 48)]
  expected = """
    Warning: S1 is unsafe in the stock file, so its new readings are ignored.
    Warning: s2 is unsafe by its new readings. Copy them into the stock file.

    Replacing P2 (leaf, 2 cells, stationary)

    Replacement  Limited by  Pack Ah  Spread Ah  Spread mΩ  Spread V
    S4           P1           48.000      1.000     0.0000   0.00000

    Not offered:
      S1: it's graded recycle
      s2: it's graded recycle
      S3: it's graded recycle

    """

  with_workshop(one_worn, stock, () => {
    expect run_remeasured(replace_in_pack, [
      drained("S3", 48),
      leaf_module("s2", 49, 6),
      leaf_module("s1", 49),
    ]) == CommandResult { stdout: expected }
  })
}

test "a module that gets another grade in the stock, after new readings, gets a warning"
    with scenarios {
  stock = [leaf_module("P1", 48), drained("P2", 36), leaf_module("P3", 40), leaf_module("S1", 49)]
  expected = """
    Warning: P1 is graded vehicle in the pack, but recycle in the stock.

    Swaps: 1

    Take out  State                           Put in
    P2        unsafe by the stock's readings  S1

    Limited by  Pack Ah  Spread Ah  Spread mΩ  Spread V
    P1           48.000      1.000     0.0000   0.00000

    """

  with_workshop(one_worn, stock, () => {
    expect run_remeasured(repair_pack, [leaf_module("P1", 20), leaf_module("P3", 46)])
      == CommandResult { stdout: expected }
  })
}

test "it gets one without new readings too, in the stock's order and spelling" with scenarios {
  pack = [leaf_module("P1", 48), leaf_module("P2", 44, temperature_c: -4), leaf_module("P3", 49)]
  expected = """
    Warning: p3 is graded vehicle in the pack, but retest in the stock.
    Warning: P2 is graded retest in the pack, but vehicle in the stock.

    P2 needs a retest.

    """

  with_workshop(pack, [leaf_module("p3", 49, temperature_c: 30), leaf_module("P2", 48)], () => {
    expect run_command(repair_pack) == CommandResult { exit_code: 1, stdout: expected }
  })
}

test "below its warnings, a report is as if the new records had been pasted into the stock"
    with scenarios {
  command = each(replace_in_pack, repair_pack)
  with_no_files(() => {
    var rng = random.new(9), changed_count = 0
    for _ in 0..60 {
      workshop = draw_workshop(edit rng)
      remeasured = draw_remeasured(edit rng, workshop.stock, draw_spare)
      write_workshop(workshop.pack, workshop.stock, model_types)
      without = run_command(command)
      ran = run_remeasured(command, remeasured)
      (warnings, rest) = split_warnings(ran.stdout)
      expect warnings == model_warnings(workshop.pack, workshop.stock, remeasured)

      write_file("stock", json.encode(model_remeasured(workshop.stock, remeasured)))
      pasted = run_command(command)
      expect CommandResult { ..ran, stdout: rest }
        == CommandResult { ..pasted, stdout: split_warnings(pasted.stdout).1 }
      if pasted != without { changed_count += 1 }
    }

    expect changed_count > 10  // Otherwise the two could agree just by ignoring the new file.
  })
}

test "every kind of report begins with just the warnings that the model gives" with scenarios {
  (command, outcomes) = each(
    (replace_in_pack, ["Limited by", "Nothing in stock", "Nothing can be offered"]),
    (repair_pack, ["Limited by", "No repair is possible", "needs a retest"]),
  )

  with_no_files(() => {
    var rng = random.new(10), warned = List<Text>()
    for _ in 0..150 {
      pack = draw_pack(edit rng, max_size: 3)
      var stock = List<Module>(), remeasured = List<Module>()
      for n in 0..8 {
        id = if n < 2 { "P{n}" } else { "S{n}" }
        if rng.below(4) == 0 { continue }
        stock.push(draw_module(edit rng, id))
        if rng.below(3) > 0 { remeasured.push(draw_module(edit rng, id)) }
      }

      rng.shuffle(edit stock)
      write_workshop(pack, stock, model_types)
      (warnings, rest) = split_warnings(run_remeasured(command, remeasured).stdout)
      expect warnings == model_warnings(pack, stock, remeasured)
      if not warnings.is_empty() { warned.push(rest) }
    }

    for outcome in outcomes { expect warned.count(rest => rest.contains(outcome)) >= 3 }
  })
}

test "a reader that goes away ends the command with 141" with scenarios {
  with_demo(() => {
    process = start_command(grade_stock)
    process.close_output()
    expect process.wait_for_exit(1m) == 141
  })
}
