// The plans that `repair` prints. What it says when there's none is in advice.tests.

import server/scenarios { CommandResult, run_command }
import ../main { repair_pack, with_workshop, write_workshop }
import ../samples { cell, drained, leaf_module, with_cells, zoe_module }

test "a plan has replacements that suit each other" with scenarios {
  pack = [
    leaf_module("P1", 49),
    leaf_module("P2", 36),
    leaf_module("P3", 48.5),
    leaf_module("P4", 38),
    leaf_module("P5", 50),
  ]
  stock = [
    leaf_module("S1", 49, voltage_v: 3.81),
    leaf_module("S2", 49.5, voltage_v: 3.89),
    leaf_module("S3", 45, 2.1, 3.86, temperature_c: 10),
    leaf_module("S4", 58),
    with_cells("S5", 49, [cell(1.5), cell(1.9)]),
  ]

  expected = """
    Swaps: 2

    Take out  State       Put in
    P2        stationary  S1
    P4        stationary  S3

    Limited by  Pack Ah  Spread Ah  Spread mΩ  Spread V
    S3           47.700      2.300     0.0300   0.05000

    """

  with_workshop(pack, stock, () => {
    expect run_command(repair_pack) == CommandResult { stdout: expected }
  })
}

test "a plan takes out the unsafe and the named, and warns of what stays" with scenarios {
  pack = [
    with_cells("P1", 47, [cell(1.5), cell(1.9), cell(1.9)]),
    drained("P2", 47),
    leaf_module("P3", 47),
    leaf_module("Å4", 47, temperature_c: -4),
    leaf_module("P5", 48),
  ]

  stock = [
    leaf_module("p3", 47, voltage_v: 2.5),
    leaf_module("P5", 48),
    leaf_module("S1", 47),
    leaf_module("S2", 48),
    leaf_module("S3", 47),
    leaf_module("S4", 47, temperature_c: 30),
    leaf_module("S5", 46),
  ]

  expected = """
    Swaps: 3

    Warning: P1 would stay in the pack, and it's graded recycle.

    Take out  State                           Put in
    P2        unsafe                          S1
    P3        unsafe by the stock's readings  S2
    Å4        retest                          S3

    Limited by  Pack Ah  Spread Ah  Spread mΩ  Spread V
    P1           47.000      1.000     0.4000   0.00000

    """

  with_workshop(pack, stock, () => {
    expect run_command("{repair_pack} --module å4 --module Å4")
      == CommandResult { stdout: expected }
  })
}

test "a sound module comes out to suit the stock, if enough swaps are allowed" with scenarios {
  pack = [
    leaf_module("P1", 46),
    with_cells("P2", 48, [cell(1.4, 3.84), cell(1.54, 3.86)]),
    leaf_module("P3", 36),
    leaf_module("P4", 49),
  ]

  stock = [leaf_module("S1", 51), leaf_module("S2", 50.5), leaf_module("S3", 47, voltage_v: 3.7)]
  planned = """
    Swaps: 2

    Take out  State       Put in
    P1        vehicle     S1
    P3        stationary  S2

    Limited by  Pack Ah  Spread Ah  Spread mΩ  Spread V
    P2           48.000      3.000     0.1400   0.02000

    """

  refused = """
    No repair is possible from this stock (swaps allowed: 1).

    Take out  State
    P3        stationary

    The rest has 46 to 49 Ah, 1.4 to 1.54 mΩ and 3.84 to 3.86 V.

    """

  with_workshop(pack, stock, () => {
    expect run_command(repair_pack) == CommandResult { stdout: planned }
    expect run_command("{repair_pack} --max-swaps 1")
      == CommandResult { exit_code: 1, stdout: refused }
  })
}

test "an evenly worn pack needs no swaps" with scenarios {
  expected = """
    Swaps: 0

    Warning: P1 would stay in the pack, and it's graded recycle.

    Limited by  Pack Ah  Spread Ah  Spread mΩ  Spread V
    P1           29.000      4.000     0.0000   0.00000

    """

  with_workshop([leaf_module("P1", 29), leaf_module("P2", 31), leaf_module("P3", 33)], [], () => {
    expect run_command("{repair_pack} --max-swaps 0") == CommandResult { stdout: expected }
  })
}

test "only the retests are printed if any are called for" with scenarios {
  pack = [
    leaf_module("P1", 47, temperature_c: -4),
    leaf_module("P2", 47, voltage_v: 2.1, temperature_c: -4),
    leaf_module("P3", 47),
    leaf_module("P4", 47, temperature_c: 26),
  ]

  with_workshop(pack, [leaf_module("S1", 47), leaf_module("S2", 47), leaf_module("S3", 47)], () => {
    expect run_command(repair_pack)
      == CommandResult { exit_code: 1, stdout: "P1 needs a retest.\nP4 needs a retest.\n" }
  })
}

test "in a mixed pack, each replacement matches its own module" with scenarios {
  pack = [
    leaf_module("P1", 47),
    zoe_module("P2", 35),
    leaf_module("P3", 36, cell_count: 4),
    leaf_module("P4", 37),
  ]

  stock = [
    leaf_module("S1", 49.001, cell_count: 4),
    leaf_module("S2", 48),
    leaf_module("S3", 49, cell_count: 4),
    zoe_module("S4", 47, cell_count: 4),
    zoe_module("S5", 47.5),
  ]

  expected = """
    Swaps: 3

    Take out  State       Put in
    P2        stationary  S5
    P3        stationary  S3
    P4        stationary  S2

    Limited by  Pack Ah  Spread Ah  Spread mΩ  Spread V
    P1           47.000      2.000     0.0000   0.00000

    """

  with_workshop(pack, stock, () => {
    expect run_command(repair_pack) == CommandResult { stdout: expected }
  })
}

test "a stationary module comes out, though another swap would leave more capacity" with scenarios {
  pack = [leaf_module("P1", 46), leaf_module("P2", 48, 1.8), leaf_module("P3", 48, 2.1)]
  stock = [leaf_module("S1", 49, 1.8), leaf_module("S2", 47.5, 1.9), leaf_module("S3", 48, 1.8)]
  expected = """
    Swaps: 1

    Take out  State       Put in
    P3        stationary  S2

    Limited by  Pack Ah  Spread Ah  Spread mΩ  Spread V
    P1           46.000      2.000     0.4000   0.00000

    """

  with_workshop(pack, stock, () => {
    expect run_command(repair_pack) == CommandResult { stdout: expected }
  })
}

test "six swaps are allowed unless another number is given" with scenarios {
  pack = List.filled_by(7, n => leaf_module("P{n}", 50, voltage_v: 2))
  stock = List.filled_by(7, n => leaf_module("S{n}", 50))
  with_workshop(pack[..6], stock, () => {
    expect run_command(repair_pack).stdout.starts_with("Swaps: 6\n")

    write_workshop(pack, stock)
    expect run_command(repair_pack).stdout
      .starts_with("No repair is possible from this stock (swaps allowed: 6).\n")
    for count in [7, Int.max_value()] {
      expect run_command("{repair_pack} --max-swaps {count}").stdout.starts_with("Swaps: 7\n")
    }
  })
}

test "a recycle module comes out before a stationary one, though it holds more" with scenarios {
  pack = [
    with_cells("P1", 51, [cell(1.5), cell(1.9), cell(1.9)]),
    with_cells("P2", 46, [cell(1.5), cell(1.9)]),
  ]

  stock = [leaf_module("S1", 51), leaf_module("S2", 46, cell_count: 3)]
  expected = """
    Swaps: 1

    Take out  State    Put in
    P1        recycle  S2

    Limited by  Pack Ah  Spread Ah  Spread mΩ  Spread V
    S2           46.000      0.000     0.4000   0.00000

    """

  with_workshop(pack, stock, () => {
    expect run_command(repair_pack) == CommandResult { stdout: expected }
  })
}
