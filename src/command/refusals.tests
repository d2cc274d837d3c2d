// The arguments and the files that the command refuses. Those that turn on an id are in ids.tests.

import json
import server/scenarios { CommandResult, run_command, write_file }
import ../bench { Module }
import ../main {
  demo_limits, demo_pack, demo_stock, expect_refusal, grade_stock, repair_pack, replace_in_pack,
  run_remeasured, with_demo, with_workshop,
}
import ../samples { at_storage_charge, drained, leaf, leaf_module, one_worn }

const number_bytes = ascii_set("0123456789.")

// Every way to leave one number out of a JSON object in this text.
fn without_one_number(text: Str) -> List<Text> {
  var variants = List<Text>()
  for colon in 0..text.size - 1 {
    if text[colon] != ':' or not text[colon + 1].is_digit() { continue }
    start = text[..colon - 1].find_last('"') else panic("a name comes before a colon")
    end = text.bytes.skip(colon + 1, number_bytes)
    variants.push(
      if text[end] == ',' {
        text[..start] + text[end + 1..]
      } else {
        text[..start - 1] + text[end..]
      }
    )
  }

  variants
}

// Makes one edit to a file of the demo, and expects it to be refused with this message.
fn expect_bad_edit(file: Str, from: Str, to: Str, message: Str) {
  with_demo(() => {
    write_file(file, (if file == "stock" { demo_stock } else { demo_limits }).replace(from, to))
    expect_refusal(grade_stock, message)
  })
}

test "a missing file is named" with scenarios {
  arguments = each("grade lost --limits limits", "{repair_pack} --remeasured lost")
  with_demo(() => expect_refusal(arguments, "lost: no such file or folder"))
}

test "a refusal begins with the file that needs mending" with scenarios {
  (arguments, file, contents) = each(
    (grade_stock, "stock", demo_stock),
    (grade_stock, "limits", demo_limits),
    (replace_in_pack, "pack", demo_pack),
    (replace_in_pack, "stock", demo_stock),
    (replace_in_pack, "limits", demo_limits),
    (repair_pack, "pack", demo_pack),
    (repair_pack, "stock", demo_stock),
    (repair_pack, "limits", demo_limits),
    ("{replace_in_pack} --remeasured new", "new", demo_stock),
    ("{repair_pack} --remeasured new", "new", demo_stock),
  )

  entries = contents.trim().trim_prefix("[").trim_suffix("]")
  spoiled = each(
    "[{entries}, {entries}]",
    "[{entries}",
    "[{entries}, \{}]",
    contents.replace(": 10,", ": -300,"),
  )

  with_demo(() => {
    write_file(file, spoiled)
    refused = run_command(arguments)
    expect refused.exit_code == 2 and refused.stderr.starts_with("battery: {file}:")
  })
}

test "bench results that can't be trusted are refused" with scenarios {
  (from, to, message) = each(
    (`"capacity_ah": 47.5,`, "", `stock:2: "[0].capacity_ah": is needed`),
    (`"id"`, `"ohm": 0, "id"`, `stock:3: "[0]": line 3: the name at column 5 isn't allowed here`),
    ("47.5", "-1", `stock:3: "[0].capacity_ah": must be 0 to 1000000`),
    ("47.5", "1e30", `stock:3: "[0].capacity_ah": is out of range`),
    ("47.5", "47.5001", `stock:3: "[0].capacity_ah": must have at most 3 digits after the point`),
    (
      "1.9",
      "0",
      `stock:4: "[0].cells[0].resistance_mohm": must be more than 0 and at most 1000000`,
    ),
    ("1.9", "1,9", "stock:4: must be JSON, but has a syntax error at line 4, column 37"),
    ("S1", " ", `stock:3: "[0].id": can't be blank`),
    ("S2", "S1", "stock: module S1 is listed more than once"),
    (`"S1"`, `"S1", "id": "S7"`, `stock:3: "[0].id": appears twice`),
    (`"cell_count": 2`, `"cell_count": 0`, `stock:3: "[0].cell_count": must be at least 1`),
    (
      `"S1", "type_name": "leaf-24"`,
      `"A\nB", "type_name": "zoe"`,
      `stock: module A\x0aB is of type zoe, which has no limits`,
    ),
    ("leaf-24", "zoe", "stock: module S1 is of type zoe, which has no limits"),
  )

  expect_bad_edit("stock", from, to, message)
}

test "a number with too many places is refused, and not rounded into a limit" with scenarios {
  (from, to, field, places) = each(
    (": 10,", ": -0.001,", `3: "[0].temperature_c"`, 2),
    ("1.9", "1.90001", `4: "[0].cells[0].resistance_mohm"`, 4),
    ("3.85", "2.999999", `4: "[0].cells[0].voltage_v"`, 5),
  )

  expect_bad_edit(
    "stock",
    from,
    to,
    "stock:{field}: must have at most {places} digits after the point",
  )
}

test "no reading or limit is filled in if it's left out" with scenarios {
  (file, complete, count) =
    each(("stock", json.encode([leaf_module()]), 7), ("limits", json.encode([leaf]), 20))
  variants = without_one_number(complete)
  expect variants.size == count
  with_workshop([], [leaf_module()], () => {
    for variant in variants {
      write_file(file, variant)
      refused = run_command(grade_stock)
      expect refused.exit_code == 2 and refused.stderr.ends_with("is needed\n")
    }
  })
}

test "limits that make no sense are refused" with scenarios {
  looser = `9: "[0].limits": a vehicle limit is looser than the stationary one`
  (from, to, message) = each(
    (
      ": 10,",
      ": 30,",
      `4: "[0].correction": must go from cold to warm, with one row for each temperature`,
    ),
    ("1.15", "0", `5: "[0].correction[0].capacity_factor": must be more than 0 and at most 1000`),
    ("4.2", "2.9", `10: "[0].limits.safety": the lowest voltage is above the highest`),
    ("45", "29", looser),
    (`ohm": 2,`, `ohm": 3.0001,`, looser),
    (`cells": 0`, `cells": 2`, looser),
  )

  expect_bad_edit("limits", from, to, "limits:{message}")
}

test "the lowest safe voltage may equal the highest" with scenarios {
  with_demo(() => {
    write_file("limits", demo_limits.replace("4.2", "3.0"))
    expect run_command(grade_stock).exit_code == 0
  })
}

test "a type that has two sets of limits is refused" with scenarios {
  with_workshop([], [], [leaf, leaf], () => {
    expect_refusal(grade_stock, "limits: the limits list the type leaf more than once")
  })
}

test "new readings that can't be used are refused, and the error names their file" with scenarios {
  command = each(replace_in_pack, repair_pack)
  (second, message) = each(
    (leaf_module("P2", 48), "the stock has no module P2"),
    (leaf_module("S\n1", 48), `the stock has no module S\x0a1`),
    (leaf_module("s1", 49), "module s1 is listed more than once"),
    (
      Module { ..leaf_module("S2", 48), type_name: "lef" },
      "module S2 is of type lef, which has no limits",
    ),
  )

  with_workshop(one_worn + [leaf_module("P4", 38)], at_storage_charge, () => {
    expect run_remeasured(command, [leaf_module("S1", 48), second])
      == CommandResult { exit_code: 2, stderr: "battery: new: {message}\n" }
  })
}

test "a bad record in stock is refused even if it has been measured again" with scenarios {
  command = each(replace_in_pack, repair_pack)
  message = "battery: stock: module S1 is of type lef, which has no limits\n"
  with_workshop(one_worn, [Module { ..leaf_module("S1", 48), type_name: "lef" }], () => {
    expect run_remeasured(command, [leaf_module("S1", 48)])
      == CommandResult { exit_code: 2, stderr: message }
  })
}

test "there has to be a module to take out" with scenarios {
  with_demo(() => {
    expect_refusal("{replace_in_pack} --module S1", "pack: the pack has no module S1")
    expect_refusal("{replace_in_pack} --module P", "pack: the pack has no module P")
    expect_refusal("{replace_in_pack} --module p03", "pack: the pack has no module p03")
    write_file("pack", "[]")
    expect_refusal(replace_in_pack, "pack: the pack is empty")
  })
}

test "repair refuses a bad number of swaps, and a module that isn't there" with scenarios {
  with_demo(() => {
    expect_refusal("{repair_pack} --max-swaps -1", "--max-swaps: must be at least 0 (see --help)")
    for count in ["1.5", "two", "''"] {
      expect_refusal(
        "{repair_pack} --max-swaps {count}",
        "--max-swaps has to be an integer (see --help)",
      )
    }

    expect_refusal("{repair_pack} --module P1 --module S1", "pack: the pack has no module S1")
    write_file("pack", "[]")
    expect_refusal(repair_pack, "pack: the pack is empty")
  })
}

test "grade takes no new readings" with scenarios {
  with_demo(() => {
    expect_refusal("{grade_stock} --remeasured stock", "unknown option --remeasured (see --help)")
  })
}

test "an option that's given twice is refused, and its first value isn't dropped" with scenarios {
  (arguments, option) = each(
    ("{replace_in_pack} --module P1 --module P3", "--module"),
    ("{replace_in_pack} --stock pack", "--stock"),
    ("{replace_in_pack} --limits limits", "--limits"),
    ("{repair_pack} --stock pack", "--stock"),
    ("{repair_pack} --limits limits", "--limits"),
    ("{repair_pack} --max-swaps 1 --max-swaps 2", "--max-swaps"),
    ("{replace_in_pack} --remeasured stock --remeasured stock", "--remeasured"),
    ("{repair_pack} --remeasured stock --remeasured stock", "--remeasured"),
    ("grade stock --limits lost --limits limits", "--limits"),
  )

  with_demo(() => expect_refusal(arguments, "{option} was given twice (see --help)"))
}

test "a run that's refused prints no warning" with scenarios {
  command = each(replace_in_pack, repair_pack)
  with_workshop(one_worn, [leaf_module("S1", 49)], () => {
    expect run_remeasured("{command} --module P9", [drained("S1", 49)])
      == CommandResult { exit_code: 2, stderr: "battery: pack: the pack has no module P9\n" }
  })
}
