// The table and the reasons that `grade` prints.

import server/scenarios { CommandResult, run_command }
import ../bench { Module }
import ../main { grade_stock, with_workshop }
import ../samples { cell, drained, leaf_module, with_cells }

test "each module gets its grade, and all of the reasons for it" with scenarios {
  stock = [
    leaf_module("A", 44.444, 1.7777, temperature_c: 3.33),
    with_cells("B", 44.999, [cell(2), cell(2.0001)]),
    with_cells("C", 29, [cell(1.5), cell(1.9), cell(1.9)]),
    with_cells("D", 60, [cell(5.0001), cell(voltage_v: 4.20001)]),
    Module { ..leaf_module("E", 50, temperature_c: 25.01), cell_count: 3 },
    Module { ..drained("F", 50), temperature_c: -4 },
  ]

  expected = """
    Module  Type  Grade           Ah  Highest mΩ  Weak cells
    A       leaf  vehicle     49.778      1.0073  -
    B       leaf  stationary  44.999      2.0001  -
    C       leaf  recycle     29.000      1.9000  2, 3
    D       leaf  recycle     60.000      5.0001  1
    E       leaf  retest           -           -  -
    F       leaf  recycle          -           -  2

    B: stationary
      it holds 44.999 Ah, and vehicle use needs 45 Ah
      cell 2 has 2.0001 mΩ, and vehicle use allows 2 mΩ

    C: recycle
      it holds 29 Ah, and stationary use needs 30 Ah
      it has 2 weak cells, and stationary use allows 1

    D: recycle
      UNSAFE: cell 2 rests at 4.20001 V, over 4.2 V
      UNSAFE: cell 1 has 5.0001 mΩ, over 5 mΩ

    E: retest
      25.01 °C is outside the correction table
      it has 3 cells, but readings for 2

    F: recycle
      UNSAFE: cell 2 rests at 2.1 V, under 3 V

    """

  with_workshop([], stock, () => {
    expect run_command(grade_stock) == CommandResult { stdout: expected }
  })
}

test "a stock with no modules isn't an error" with scenarios {
  with_workshop([], [], () => {
    expect run_command(grade_stock) == CommandResult { stdout: "There are no modules to grade.\n" }
  })
}
