// These tests run the real main on a simulated machine.

import server/scenarios { CommandResult, run_command, start_command, write_file }

const limits: Str = embed "../demo/limits.json"
const stock: Str = embed "../demo/stock.json"
const pack: Str = embed "../demo/pack.json"

fn with_demo(scene: fn()) {
  scenarios.run(
    main,
    autostart: false,
    files: [("limits", limits), ("stock", stock), ("pack", pack)],
    scene,
  )
}

fn expect_refusal(arguments: Str, message: Str) {
  expect run_command(arguments) == CommandResult { exit_code: 2, stderr: "battery: {message}\n" }
}

test "the demo's stock is graded" with scenarios {
  expected = """
    Module  Type     Grade           Ah  Highest mΩ  Weak cells
    S1      leaf-24  vehicle     50.350      1.4000  -
    S2      leaf-24  vehicle     47.515      1.5000  -
    S3      leaf-24  vehicle     58.000      1.2500  -
    S4      leaf-24  stationary  50.880      1.8900  2
    S5      leaf-24  recycle     58.300      1.3300  2
    S6      leaf-24  retest           -           -  -

    S4: stationary
      it has 1 weak cell, and vehicle use allows 0

    S5: recycle
      UNSAFE: cell 2 rests at 2.1 V, under 3 V

    S6: retest
      -4 °C is outside the correction table

    """

  with_demo(() => {
    expect run_command("grade stock --limits limits") == CommandResult { stdout: expected }
  })
}

const replace_in_pack = "replace pack --stock stock --limits limits"

test "the demo's pack is offered two replacements for its worst module" with scenarios {
  expected = """
    Replacing P3 (leaf-24, 2 cells, stationary)

    Replacement  Limited by  Pack Ah  Spread Ah  Spread mΩ  Spread V
    S1           P2           48.760      1.590     0.2100   0.02000
    S2           S2           47.515      2.305     0.1400   0.02000

    Not offered:
      S3: the pack would spread by 9.24 Ah (4 allowed)
      S4: it's graded stationary
      S5: it's graded recycle
      S6: it's graded retest

    """

  with_demo(() => {
    expect run_command(replace_in_pack) == CommandResult { stdout: expected }
    expect run_command("{replace_in_pack} --module P3") == CommandResult { stdout: expected }
  })
}

test "taking out a good module and leaving the bad one offers nothing" with scenarios {
  expected = "Replacing P1 (leaf-24, 2 cells, vehicle)\n\n"
    + "Nothing can be offered: the rest of the pack already spreads by 11.13 Ah (4 allowed)"
    + " and 0.77 mΩ (0.5 allowed) and 0.08 V (0.05 allowed).\n"

  with_demo(() => {
    expect run_command("{replace_in_pack} --module P1")
      == CommandResult { exit_code: 1, stdout: expected }
  })
}

test "an empty stock exits with 1" with scenarios {
  expected = "Replacing P3 (leaf-24, 2 cells, stationary)\n\nNothing in stock is compatible.\n"
  with_demo(() => {
    write_file("stock", "[]")
    expect run_command(replace_in_pack) == CommandResult { exit_code: 1, stdout: expected }
  })
}

test "there has to be a module to take out" with scenarios {
  with_demo(() => {
    expect_refusal("{replace_in_pack} --module S1", "pack: the pack has no module S1")
    write_file("pack", "[]")
    expect_refusal(replace_in_pack, "pack: the pack is empty")
  })
}

// Makes one edit to a file of the demo, and expects it to be refused with this message.
fn expect_bad_edit(file: Str, from: Str, to: Str, message: Str) {
  with_demo(() => {
    write_file(file, (if file == "stock" { stock } else { limits }).replace(from, to))
    expect_refusal("grade stock --limits limits", message)
  })
}

test "bench results that can't be trusted are refused" with scenarios {
  (from, to, message) = each(
    (`"capacity_ah": 47.5,`, "", `stock:2: "[0].capacity_ah": is needed`),
    (`"id"`, `"ohm": 0, "id"`, `stock:3: "[0]": line 3: the name at column 5 isn't allowed here`),
    ("47.5", "-1", `stock:3: "[0].capacity_ah": must be 0 to 1000000`),
    ("47.5", "1e30", `stock:3: "[0].capacity_ah": is out of range`),
    ("47.5", "47.5001", `stock:3: "[0].capacity_ah": must have at most 3 digits after the point`),
    (
      "1.9",
      "0",
      `stock:4: "[0].cells[0].resistance_mohm": must be more than 0 and at most 1000000`,
    ),
    ("1.9", "1,9", "stock:4: must be JSON, but has a syntax error at line 4, column 37"),
    ("S1", " ", `stock:3: "[0].id": can't be blank`),
    ("S2", "S1", "stock: module S1 is listed more than once"),
    ("leaf-24", "zoe", "stock: module S1 is of type zoe, which has no limits"),
  )

  expect_bad_edit("stock", from, to, message)
}

test "limits that make no sense are refused" with scenarios {
  looser = `9: "[0].limits": a vehicle limit is looser than the stationary one`
  (from, to, message) = each(
    (
      ": 10,",
      ": 30,",
      `4: "[0].correction": must go from cold to warm, with one row for each temperature`,
    ),
    ("1.15", "0", `5: "[0].correction[0].capacity_factor": must be more than 0 and at most 1000`),
    ("4.2", "2.9", `10: "[0].limits.safety": the lowest voltage is above the highest`),
    ("45", "29", looser),
    (`ohm": 2,`, `ohm": 3.0001,`, looser),
    (`cells": 0`, `cells": 2`, looser),
  )

  expect_bad_edit("limits", from, to, "limits:{message}")
}

test "a missing file is named" with scenarios {
  with_demo(() => expect_refusal("grade lost --limits limits", "lost: no such file or folder"))
}

test "a reader that goes away ends the command with 141" with scenarios {
  with_demo(() => {
    process = start_command("grade stock --limits limits")
    process.close_output()
    expect process.wait_for_exit(1m) == 141
  })
}
