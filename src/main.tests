// Runs the real main on a simulated machine. This file has the helpers and the tests of the demo,
// and command/ has the other tests of the command, with a file for each topic.

import server/scenarios { CommandResult, run_command, start_command, write_file }
import ./samples { leaf, type_allowing }
import ./standards { AllowedSpread }

pub const demo_limits: Str = embed "../demo/limits.json"
pub const demo_stock: Str = embed "../demo/stock.json"
pub const demo_pack: Str = embed "../demo/pack.json"

pub const grade_stock = "grade stock --limits limits"
pub const replace_in_pack = "replace pack --stock stock --limits limits"
pub const repair_pack = "repair pack --stock stock --limits limits"

// Both types have the demo's table and limits, except that a zoe may only spread by 2 Ah.
fn shop_types() -> List<ModuleType> {
  correction = json.decode_strict<List<ModuleType>>(demo_limits)[0].correction
  zoe = type_allowing("zoe", AllowedSpread { ..leaf.limits.pack_spread, capacity_ah: 2 })
  [ModuleType { ..leaf, correction }, ModuleType { ..zoe, correction }]
}

pub fn with_demo(scene: fn()) {
  scenarios.run(
    main,
    autostart: false,
    files: [("limits", demo_limits), ("stock", demo_stock), ("pack", demo_pack)],
    scene,
  )
}

// For a test that writes one workshop after another.
pub fn with_no_files(scene: fn()) { scenarios.run(main, autostart: false, scene) }

pub fn write_workshop(
  pack: List<Module>,
  stock: List<Module>,
  types: List<ModuleType> = shop_types(),
) {
  write_file("limits", json.encode(types))
  write_file("pack", json.encode(pack))
  write_file("stock", json.encode(stock))
}

pub fn with_workshop(
  pack: List<Module>,
  stock: List<Module>,
  types: List<ModuleType> = shop_types(),
  scene: fn(),
) {
  with_no_files(() => {
    write_workshop(pack, stock, types)
    scene()
  })
}

pub fn run_remeasured(command: Str, records: List<Module>) -> CommandResult {
  write_file("new", json.encode(records))
  run_command("{command} --remeasured new")
}

pub fn expect_refusal(arguments: Str, message: Str) {
  expect run_command(arguments) == CommandResult { exit_code: 2, stderr: "battery: {message}\n" }
}

// The warnings that a report begins with, and what follows the blank line after them.
pub fn split_warnings(printed: Str) -> (List<Text>, Text) {
  if not printed.starts_with("Warning") { return ([], printed) }
  (warnings, some(rest)) = printed.cut_text("\n\n") else panic("a blank line follows them")
  (warnings.lines().map(line => "{line}"), rest)
}

// The first three columns of each row of the report's table that's about a module in stock.
pub fn stock_rows(printed: Str) -> List<Text> {
  rows = printed.lines().filter(line => line.starts_with("S") and not line.contains(":"))
  rows.map(row => row.words().list()[..3].join(" "))
}

test "the demo's stock is graded" with scenarios {
  expected = """
    Module  Type     Grade           Ah  Highest mΩ  Weak cells
    S1      leaf-24  vehicle     50.350      1.4000  -
    S2      leaf-24  vehicle     47.515      1.5000  -
    S3      leaf-24  vehicle     58.000      1.2500  -
    S4      leaf-24  stationary  50.880      1.8900  2
    S5      leaf-24  recycle     58.300      1.3300  2
    S6      leaf-24  retest           -           -  -

    S4: stationary
      it has 1 weak cell, and vehicle use allows 0

    S5: recycle
      UNSAFE: cell 2 rests at 2.1 V, under 3 V

    S6: retest
      -4 °C is outside the correction table

    """

  with_demo(() => {
    expect run_command(grade_stock) == CommandResult { stdout: expected }
  })
}

test "the demo's pack is offered two replacements for its worst module" with scenarios {
  expected = """
    Replacing P3 (leaf-24, 2 cells, stationary)

    Replacement  Limited by  Pack Ah  Spread Ah  Spread mΩ  Spread V
    S1           P2           48.760      1.590     0.2100   0.02000
    S2           S2           47.515      2.305     0.1400   0.02000

    Not offered:
      S3: the pack would spread by 9.24 Ah (4 allowed)
      S4: it's graded stationary
      S5: it's graded recycle
      S6: it's graded retest

    """

  with_demo(() => {
    expect run_command(replace_in_pack) == CommandResult { stdout: expected }
    expect run_command("{replace_in_pack} --module P3") == CommandResult { stdout: expected }
    expect run_command("{replace_in_pack} --module p3") == CommandResult { stdout: expected }
  })
}

test "a reader that goes away ends the command with 141" with scenarios {
  with_demo(() => {
    process = start_command(grade_stock)
    process.close_output()
    expect process.wait_for_exit(1m) == 141
  })
}
