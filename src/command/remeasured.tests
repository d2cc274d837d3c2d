// How `replace` and `repair` use new readings of the stock.

import json
import server/scenarios { CommandResult, read_file, run_command }
import ../main { repair_pack, replace_in_pack, run_remeasured, with_workshop }
import ../samples { at_storage_charge, leaf_module, one_worn }

test "a module is offered once it's charged and measured again, and no file changes"
    with scenarios {
  expected = """
    Replacing P2 (leaf, 2 cells, stationary)

    Replacement  Limited by  Pack Ah  Spread Ah  Spread mΩ  Spread V
    S2           P1           48.000      1.000     0.1000   0.01000

    Not offered:
      S1: the pack would spread by 0.15 V (0.05 allowed)
      S3: the pack would spread by 0.15 V (0.05 allowed)

    """

  with_workshop(one_worn, at_storage_charge, () => {
    charged = [leaf_module("S2", 48.5, 1.6, 3.86)]
    expect run_remeasured(replace_in_pack, charged) == CommandResult { stdout: expected }
    expect read_file("stock") == json.encode(at_storage_charge)
    expect read_file("new") == json.encode(charged.list())
  })
}

test "new records are used in the stock's order and their own spelling, even if they're worse"
    with scenarios {
  stock = [
    leaf_module("S1", 44, temperature_c: -4),
    leaf_module("S2", 49),
    leaf_module("Å3", 49, voltage_v: 3.7),
    leaf_module("S4", 47),
  ]

  expected = """
    Replacing P2 (leaf, 2 cells, stationary)

    Replacement  Limited by  Pack Ah  Spread Ah  Spread mΩ  Spread V
    S1           P1           48.000      1.000     0.0000   0.00000
    å3           P1           48.000      1.000     0.0000   0.00000
    S4           S4           47.000      2.000     0.0000   0.00000

    Not offered:
      S2: it's graded stationary

    """

  with_workshop(one_worn, stock, () => {
    expect run_remeasured(replace_in_pack, [
      leaf_module("å3", 49),
      leaf_module("S2", 40),
      leaf_module("S1", 49),
    ]) == CommandResult { stdout: expected }
  })
}

test "a plan uses the new readings, and an empty list changes nothing" with scenarios {
  refused = """
    No repair is possible from this stock (swaps allowed: 6).

    Take out  State
    P2        stationary
    P4        stationary

    The rest has 48 to 49 Ah, 1.5 to 1.5 mΩ and 3.85 to 3.85 V.

    """

  planned = """
    Swaps: 2

    Take out  State       Put in
    P2        stationary  S1
    P4        stationary  S3

    Limited by  Pack Ah  Spread Ah  Spread mΩ  Spread V
    P1           48.000      2.000     0.0000   0.03000

    """

  charged = [leaf_module("S3", 50, voltage_v: 3.84), leaf_module("S1", 48, voltage_v: 3.87)]
  with_workshop(one_worn + [leaf_module("P4", 38)], at_storage_charge, () => {
    expect run_remeasured(repair_pack, []) == CommandResult { exit_code: 1, stdout: refused }
    expect run_remeasured(repair_pack, charged) == CommandResult { stdout: planned }
  })
}

test "a module that failed on safety isn't put in or left in, however well it reads now"
    with scenarios {
  command = each(replace_in_pack, "{replace_in_pack} --module P2", repair_pack)
  id = each("S1", "P1")
  with_workshop(one_worn, [leaf_module(id, 48, voltage_v: 2.1)], () => {
    without = run_command(command)
    expect without.exit_code == 1
    warning = "Warning: {id} is unsafe in the stock file, so its new readings are ignored.\n\n"
    expect run_remeasured(command, [leaf_module(id.lower_ascii(), 48)])
      == CommandResult { ..without, stdout: warning + without.stdout }
  })
}

test "a safety failure in the new readings counts against the pack's module" with scenarios {
  expected = "Warning: p1 is unsafe by its new readings. Copy them into the stock file.\n\n"
    + "Replacing P1 (leaf, 2 cells, unsafe by the stock's readings)\n"
  with_workshop(one_worn, [leaf_module("P1", 48)], () => {
    expect run_remeasured(replace_in_pack, [leaf_module("p1", 48, voltage_v: 2.1)]).stdout
      .starts_with(expected)
  })
}
