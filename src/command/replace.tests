// What `replace` takes out, and what it offers.

import server/scenarios { CommandResult, run_command, write_file }
import ../bench { Module }
import ../main { demo_stock, replace_in_pack, with_demo, with_workshop, write_workshop }
import ../samples { drained, leaf, leaf_module, type_allowing, zoe_module }
import ../standards { AllowedSpread }

const healthy_pack: List<Module> = [
  leaf_module("P1", 47),
  leaf_module("P2", 46),
  leaf_module("P3", 48),
]

test "taking out a good module and leaving the bad one offers nothing" with scenarios {
  expected = "Replacing P1 (leaf-24, 2 cells, vehicle)\n\n"
    + "Nothing can be offered: the rest of the pack already spreads by 11.13 Ah (4 allowed)"
    + " and 0.77 mΩ (0.5 allowed) and 0.08 V (0.05 allowed).\n"

  with_demo(() => {
    expect run_command("{replace_in_pack} --module P1")
      == CommandResult { exit_code: 1, stdout: expected }
  })
}

test "an empty stock exits with 1" with scenarios {
  expected = "Replacing P3 (leaf-24, 2 cells, stationary)\n\nNothing in stock is compatible.\n"
  with_demo(() => {
    write_file("stock", "[]")
    expect run_command(replace_in_pack) == CommandResult { exit_code: 1, stdout: expected }
  })
}

test "in a mixed pack, the module that's taken out sets the type and the cells" with scenarios {
  zoe = type_allowing("zoe", AllowedSpread { ..leaf.limits.pack_spread, capacity_ah: 6 })
  pack = [leaf_module("P1", 50), zoe_module("P2", 46, cell_count: 1), leaf_module("P3", 49)]
  stock = [
    leaf_module("L1", 50),
    zoe_module("Z1", 53, cell_count: 1),
    leaf_module("L2", 51),
    zoe_module("Z2", 53.001, cell_count: 1),
    zoe_module("Z3", 50),
  ]

  for_zoe = """
    Replacing P2 (zoe, 1 cell, vehicle)

    Replacement  Limited by  Pack Ah  Spread Ah  Spread mΩ  Spread V
    Z1           P3           49.000      4.000     0.0000   0.00000

    Not offered:
      L1: it's of another type
      L2: it's of another type
      Z2: the pack would spread by 4.001 Ah (4 allowed)
      Z3: it has another number of cells

    """

  for_leaf = """
    Replacing P3 (leaf, 2 cells, vehicle)

    Replacement  Limited by  Pack Ah  Spread Ah  Spread mΩ  Spread V
    L1           P2           46.000      4.000     0.0000   0.00000

    Not offered:
      Z1: it's of another type
      L2: the pack would spread by 5 Ah (4 allowed)
      Z2: it's of another type
      Z3: it's of another type

    """

  with_workshop(pack, stock, [leaf, zoe], () => {
    expect run_command(replace_in_pack) == CommandResult { stdout: for_zoe }
    expect run_command("{replace_in_pack} --module P3") == CommandResult { stdout: for_leaf }
  })
}

test "a mixed pack is held to the lowest of each limit that its types have" with scenarios {
  types = [
    type_allowing("leaf", AllowedSpread { capacity_ah: 4, resistance_mohm: 0.3, voltage_v: 0.05 }),
    type_allowing("zoe", AllowedSpread { capacity_ah: 2, resistance_mohm: 0.5, voltage_v: 0.05 }),
    type_allowing("egolf", AllowedSpread { capacity_ah: 1, resistance_mohm: 0.1, voltage_v: 0.01 }),
  ]

  pack = [leaf_module("P1", 36), zoe_module("P2", 47, cell_count: 1), leaf_module("P3", 48)]
  stock = [leaf_module("S1", 49), leaf_module("S2", 49.001), leaf_module("S3", 48, 1.85)]
  offered = """
    Replacing P1 (leaf, 2 cells, stationary)

    Replacement  Limited by  Pack Ah  Spread Ah  Spread mΩ  Spread V
    S1           P2           47.000      2.000     0.0000   0.00000

    Not offered:
      S2: the pack would spread by 2.001 Ah (2 allowed)
      S3: the pack would spread by 0.35 mΩ (0.3 allowed)

    """

  blocked = """
    Replacing P1 (leaf, 2 cells, stationary)

    Nothing can be offered: the rest of the pack already spreads by 2.001 Ah (2 allowed).

    """

  with_workshop(pack, stock, types, () => {
    expect run_command(replace_in_pack) == CommandResult { stdout: offered }

    write_workshop(pack + [leaf_module("P4", 49.001)], stock, types)
    expect run_command(replace_in_pack) == CommandResult { exit_code: 1, stdout: blocked }
  })
}

test "a module in the pack that the stock shows to be unsafe stops the repair" with scenarios {
  expected = "Replacing P3 (leaf-24, 2 cells, stationary)\n\n"
    + "Nothing can be offered: P1 would stay in the pack, and its readings in the stock are unsafe.\n"

  with_demo(() => {
    write_file("stock", demo_stock.replace("S5", "P1"))
    expect run_command("{replace_in_pack} --module P3")
      == CommandResult { exit_code: 1, stdout: expected }
  })
}

test "a module that's taken out isn't called fit for a car if the stock shows it's unsafe"
    with scenarios {
  pack = [leaf_module("P1", 49), leaf_module("P2")]
  with_workshop(pack, [leaf_module("P1", voltage_v: 1), leaf_module("S1")], () => {
    replaced = run_command(replace_in_pack)
    expect replaced.exit_code == 0
    expect replaced.stdout.lines()[0]
      == "Replacing P1 (leaf, 2 cells, unsafe by the stock's readings)"
  })
}

test "a module with an unsafe record in stock is taken out before a healthy one" with scenarios {
  (removed, record, spread_ah) = each(("P3", "P3", "1.500"), ("P1", "p1", "2.000"))
  stock = [leaf_module(record, voltage_v: 2.1), leaf_module("S1", 47.5)]
  expected = """
    Replacing {removed} (leaf, 2 cells, unsafe by the stock's readings)

    Replacement  Limited by  Pack Ah  Spread Ah  Spread mΩ  Spread V
    S1           P2           46.000      {spread_ah}     0.0000   0.00000

    Not offered:
      {record}: it's listed in this pack too

    """

  with_workshop(healthy_pack, stock, () => {
    expect run_command(replace_in_pack) == CommandResult { stdout: expected }
  })
}

test "of two with unsafe records in stock, the first in the pack is taken out" with scenarios {
  stock = [
    leaf_module("P3", voltage_v: 2.1),
    leaf_module("P1", voltage_v: 2.1),
    leaf_module("S1", 47.5),
  ]
  expected = "Replacing P1 (leaf, 2 cells, unsafe by the stock's readings)\n\n"
    + "Nothing can be offered: P3 would stay in the pack, and its readings in the stock are unsafe.\n"

  with_workshop(healthy_pack, stock, () => {
    expect run_command(replace_in_pack) == CommandResult { exit_code: 1, stdout: expected }
  })
}

test "the stock's first unsafe record is named as it's spelled there, ahead of a retest"
    with scenarios {
  pack = [
    leaf_module("P1", 48, temperature_c: -4),
    leaf_module("P2", 48),
    leaf_module("P3", 48),
    leaf_module("P4", 36),
  ]

  stock = [leaf_module("S1", 48), drained("p3", 48), drained("P2", 48)]
  expected = """
    Replacing P4 (leaf, 2 cells, stationary)

    Nothing can be offered: p3 would stay in the pack, and its readings in the stock are unsafe.

    """

  with_workshop(pack, stock, () => {
    expect run_command("{replace_in_pack} --module P4")
      == CommandResult { exit_code: 1, stdout: expected }
  })
}

test "nothing is offered if the rest is just over each limit on its spread" with scenarios {
  pack = [
    leaf_module("P1", 36),
    leaf_module("P2", 45, 1.4, 3.8),
    leaf_module("P3", 49.001, 1.9001, 3.85001),
  ]
  expected = "Replacing P1 (leaf, 2 cells, stationary)\n\n"
    + "Nothing can be offered: the rest of the pack already spreads by 4.001 Ah (4 allowed)"
    + " and 0.5001 mΩ (0.5 allowed) and 0.05001 V (0.05 allowed).\n"

  with_workshop(pack, [leaf_module("S1", 47)], () => {
    expect run_command(replace_in_pack) == CommandResult { exit_code: 1, stdout: expected }
  })
}

test "of offers that leave the same capacity, the closest comes first" with scenarios {
  pack = [leaf_module("P1", 49), leaf_module("P2", 36), leaf_module("P3", 47)]
  stock = [
    leaf_module("S1", 50),
    leaf_module("S2", 47),
    zoe_module("S3", 48),
    leaf_module("S4", 48, cell_count: 3),
    leaf_module("S5", 48, temperature_c: 30),
  ]

  expected = """
    Replacing P2 (leaf, 2 cells, stationary)

    Replacement  Limited by  Pack Ah  Spread Ah  Spread mΩ  Spread V
    S2           S2           47.000      2.000     0.0000   0.00000
    S1           P3           47.000      3.000     0.0000   0.00000

    Not offered:
      S3: it's of another type
      S4: it has another number of cells
      S5: it's graded retest

    """

  with_workshop(pack, stock, () => {
    expect run_command(replace_in_pack) == CommandResult { stdout: expected }
  })
}
