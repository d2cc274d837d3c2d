// What `repair` says to take out when there's no plan.

import server/scenarios { CommandResult, run_command }
import ../bench { Module }
import ../main { repair_pack, with_workshop }
import ../samples { cell, drained, leaf, leaf_module, with_cells }
import ../standards { Acceptance, Limits, ModuleType }

const no_repair_heading = "No repair is possible from this stock (swaps allowed: 6).\n\n"

test "the rest's readings are given even if they're equal, but not if there's no rest"
    with scenarios {
  start = "No repair is possible from this stock (swaps allowed: 6).\n\nTake out  State\n"
    + "P1        unsafe\n"
  rest = "\nThe rest has 50 to 50 Ah, 1.5 to 1.5 mΩ and 3.85 to 3.85 V.\n"
  pack = [leaf_module("P1", voltage_v: 2), leaf_module("P2")]
  with_workshop(pack, [], () => {
    expect run_command(repair_pack) == CommandResult { exit_code: 1, stdout: start + rest }
    expect run_command("{repair_pack} --module P2")
      == CommandResult { exit_code: 1, stdout: "{start}P2        vehicle\n" }
  })
}

test "with no plan, modules that are too worn to match come out, and a good one stays"
    with scenarios {
  pack = [
    leaf_module("P1", 38),
    leaf_module("P2", 38),
    leaf_module("P3", 38),
    leaf_module("P4", 46),
    drained("P5", 40),
  ]
  advice = """
    Take out  State
    P1        stationary
    P2        stationary
    P3        stationary
    P5        unsafe

    The rest has 46 to 46 Ah, 1.5 to 1.5 mΩ and 3.85 to 3.85 V.

    """

  with_workshop(pack, [], () => {
    expect run_command(repair_pack)
      == CommandResult { exit_code: 1, stdout: no_repair_heading + advice }
  })
}

test "a module that's just the allowed spread from vehicle grade isn't too worn" with scenarios {
  pack = [
    leaf_module("P1", 41, 2.5),
    leaf_module("P2", 40.999, 2.4),
    with_cells("P3", 43, [cell(2.4), cell(2.5001)]),
    leaf_module("P4", 44, 2.2),
    drained("P5", 44),
  ]

  advice = """
    Take out  State
    P2        stationary
    P3        stationary
    P5        unsafe

    The rest has 41 to 44 Ah, 2.2 to 2.5 mΩ and 3.85 to 3.85 V.

    """

  with_workshop(pack, [], () => {
    expect run_command(repair_pack)
      == CommandResult { exit_code: 1, stdout: no_repair_heading + advice }
  })
}

test "if all are too worn, there's no rest" with scenarios {
  pack = [leaf_module("P1", 38), drained("P2", 39), leaf_module("P3", 40)]
  advice = "Take out  State\nP1        stationary\nP2        unsafe\nP3        stationary\n"
  with_workshop(pack, [leaf_module("S1", 45)], () => {
    expect run_command(repair_pack)
      == CommandResult { exit_code: 1, stdout: no_repair_heading + advice }
  })
}

test "in a mixed pack, a module has to be too worn for every type" with scenarios {
  vehicle = Acceptance { ..leaf.limits.vehicle, min_capacity_ah: 40 }
  zoe = ModuleType { ..leaf, name: "zoe", limits: Limits { ..leaf.limits, vehicle } }
  pack = [
    leaf_module("P1", 38),
    leaf_module("P2", 37),
    Module { ..drained("P3", 41), type_name: "zoe" },
    leaf_module("P4", 35),
  ]
  advice = """
    Take out  State
    P3        unsafe
    P4        stationary

    The rest has 37 to 38 Ah, 1.5 to 1.5 mΩ and 3.85 to 3.85 V.

    """

  with_workshop(pack, [], [leaf, zoe], () => {
    expect run_command(repair_pack)
      == CommandResult { exit_code: 1, stdout: no_repair_heading + advice }
  })
}

test "a named module doesn't count for the rest, and of two rests the fuller stays" with scenarios {
  pack = [
    leaf_module("P1", 46),
    leaf_module("P2", 47),
    leaf_module("P3", 52),
    leaf_module("P4", 54),
    leaf_module("P5", 53),
  ]

  expected = """
    No repair is possible from this stock (swaps allowed: 0).

    Take out  State
    P1        vehicle
    P2        vehicle
    P5        vehicle

    The rest has 52 to 54 Ah, 1.5 to 1.5 mΩ and 3.85 to 3.85 V.

    """

  with_workshop(pack, [leaf_module("S1", 53)], () => {
    expect run_command("{repair_pack} --module p5 --max-swaps 0")
      == CommandResult { exit_code: 1, stdout: expected }
  })
}
