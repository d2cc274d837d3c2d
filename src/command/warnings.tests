// The warnings of records that disagree, and of modules graded recycle that stay in the pack.

import server/scenarios { CommandResult, run_command }
import ../bench { Module }
import ../main { repair_pack, replace_in_pack, run_remeasured, with_workshop }
import ../samples { cell, drained, leaf_module, one_worn, with_cells }
import ../units { Capacity }

// A safe module of four cells, of which this many are weak.
fn with_weak_cells(id: Text, capacity_ah: Capacity, weak_count: Int) -> Module {
  cells = List.filled_by(4, n => cell(if n < weak_count { 1.55 } else { 1.2 }))
  with_cells(id, capacity_ah, cells)
}

test "a safety failure that's only in the new readings gets a warning" with scenarios {
  expected = """
    Warning: S1 is unsafe by its new readings. Copy them into the stock file.

    Swaps: 1

    Take out  State       Put in
    P2        stationary  S2

    Limited by  Pack Ah  Spread Ah  Spread mΩ  Spread V
    S2           47.000      2.000     0.0000   0.00000

    """

  with_workshop(one_worn, [leaf_module("S1", 49), leaf_module("S2", 47)], () => {
    expect run_remeasured(repair_pack, [drained("S1", 49)]) == CommandResult { stdout: expected }
  })
}

test "warnings on safety are in the stock's order, and spelled as in the record that's used"
    with scenarios {
  stock = [drained("S1", 49), leaf_module("S2", 49), drained("S3", 49), leaf_module("S4", 48)]
  expected = """
    Warning: S1 is unsafe in the stock file, so its new readings are ignored.
    Warning: s2 is unsafe by its new readings. Copy them into the stock file.

    Replacing P2 (leaf, 2 cells, stationary)

    Replacement  Limited by  Pack Ah  Spread Ah  Spread mΩ  Spread V
    S4           P1           48.000      1.000     0.0000   0.00000

    Not offered:
      S1: it's graded recycle
      s2: it's graded recycle
      S3: it's graded recycle

    """

  with_workshop(one_worn, stock, () => {
    expect run_remeasured(replace_in_pack, [
      drained("S3", 48),
      leaf_module("s2", 49, 6),
      leaf_module("s1", 49),
    ]) == CommandResult { stdout: expected }
  })
}

test "a module that gets another grade in the stock, after new readings, gets a warning"
    with scenarios {
  stock = [leaf_module("P1", 48), drained("P2", 36), leaf_module("P3", 40), leaf_module("S1", 49)]
  expected = """
    Warning: P1 is graded vehicle in the pack, but recycle in the stock.

    Swaps: 1

    Take out  State                           Put in
    P2        unsafe by the stock's readings  S1

    Limited by  Pack Ah  Spread Ah  Spread mΩ  Spread V
    P1           48.000      1.000     0.0000   0.00000

    """

  with_workshop(one_worn, stock, () => {
    expect run_remeasured(repair_pack, [leaf_module("P1", 20), leaf_module("P3", 46)])
      == CommandResult { stdout: expected }
  })
}

test "it gets one without new readings too, in the stock's order and spelling" with scenarios {
  pack = [leaf_module("P1", 48), leaf_module("P2", 44, temperature_c: -4), leaf_module("P3", 49)]
  expected = """
    Warning: p3 is graded vehicle in the pack, but retest in the stock.
    Warning: P2 is graded retest in the pack, but vehicle in the stock.

    P2 needs a retest.

    """

  with_workshop(pack, [leaf_module("p3", 49, temperature_c: 30), leaf_module("P2", 48)], () => {
    expect run_command(repair_pack) == CommandResult { exit_code: 1, stdout: expected }
  })
}

test "each module graded recycle that would stay in the pack gets a warning" with scenarios {
  pack = [
    with_weak_cells("P1", 47, 2),
    with_weak_cells("P2", 28, 0),
    with_weak_cells("P3", 46, 1),
    with_weak_cells("P4", 48, 2),
  ]

  expected = """
    Replacing P2 (leaf, 4 cells, recycle)

    Warning: P1 would stay in the pack, and it's graded recycle.
    Warning: P4 would stay in the pack, and it's graded recycle.

    Replacement  Limited by  Pack Ah  Spread Ah  Spread mΩ  Spread V
    S1           P3           46.000      2.000     0.3500   0.00000

    """

  with_workshop(pack, [with_weak_cells("S1", 47.5, 0)], () => {
    expect run_command(replace_in_pack) == CommandResult { stdout: expected }
  })
}

test "the warning is given even if nothing in stock is compatible" with scenarios {
  pack = [with_weak_cells("P1", 47, 2), with_weak_cells("P2", 46, 2)]
  expected = """
    Replacing P2 (leaf, 4 cells, recycle)

    Warning: P1 would stay in the pack, and it's graded recycle.

    Nothing in stock is compatible.

    Not offered:
      S1: the pack would spread by 11 Ah (4 allowed)

    """

  with_workshop(pack, [with_weak_cells("S1", 58, 0)], () => {
    expect run_command(replace_in_pack) == CommandResult { exit_code: 1, stdout: expected }
  })
}
