// Which ids the command takes to be the same module, in the files and for --module.

import printf
import random
import system
import server/scenarios { CommandResult, run_command, write_file }
import ../main {
  demo_pack, demo_stock, expect_refusal, repair_pack, replace_in_pack, stock_rows, with_demo,
  with_no_files, with_workshop, write_workshop,
}
import ../samples { leaf_module }
import ../spelling { draw_spelling }

test "replace refuses a repeated id in the pack or in the stock" with scenarios {
  (file, contents, id) = each(
    ("pack", demo_pack.replace("P4", "P1"), "P1"),
    ("stock", demo_stock.replace("S5", "S1"), "S1"),
  )
  with_demo(() => {
    write_file(file, contents)
    expect_refusal(replace_in_pack, "{file}: module {id} is listed more than once")
  })
}

test "if both files repeat an id, repair names the pack" with scenarios {
  pack = [leaf_module("P1", 48), leaf_module("p1", 48)]
  with_workshop(pack, [leaf_module("S1", 48), leaf_module("s1", 48)], () => {
    expect_refusal(repair_pack, "pack: module p1 is listed more than once")
  })
}

test "a space after an id doesn't hide that the module failed on safety" with scenarios {
  with_demo(() => {
    write_file("stock", demo_stock.replace("S5", "S1 "))
    expect_refusal(replace_in_pack, "stock: module S1  is listed more than once")

    write_file("stock", demo_stock.replace("S5", "P1 "))
    replaced = run_command("{replace_in_pack} --module P3")
    expect replaced.stdout.contains("its readings in the stock are unsafe")
  })
}

test "a capital letter doesn't hide that the module failed on safety" with scenarios {
  pack = [leaf_module("P1", 47), leaf_module("P2", 36)]
  with_workshop(pack, [leaf_module("s1", 48, voltage_v: 2.1), leaf_module("S1", 48)], () => {
    expect_refusal(replace_in_pack, "stock: module S1 is listed more than once")
  })
}

test "an id is found in either case, and is printed as its own file spells it" with scenarios {
  pack = [leaf_module("Å1", 47), leaf_module("Å2", 46), leaf_module("Å3", 48)]
  expected = """
    Replacing Å1 (leaf, 2 cells, vehicle)

    Replacement  Limited by  Pack Ah  Spread Ah  Spread mΩ  Spread V
    A1           Å2           46.000      2.000     0.0000   0.00000

    Not offered:
      å2: it's listed in this pack too

    """

  with_workshop(pack, [leaf_module("å2", 47), leaf_module("A1", 47.5)], () => {
    expect run_command("{replace_in_pack} --module å1") == CommandResult { stdout: expected }
  })
}

test "--module finds an id however the pack spells it" with scenarios {
  with_no_files(() => {
    var rng = random.new(4)
    for _ in 0..20 {
      pack = [leaf_module("P1", 49), leaf_module(draw_spelling(edit rng))]
      write_workshop(pack, [leaf_module("S1")])
      replaced = run_command("{replace_in_pack} --module 'Blå 7'")
      expect stock_rows(replaced.stdout) == ["S1 P1 49.000"]
    }
  })
}

test "--module is refused if its bytes aren't UTF-8, whichever they are" with scenarios {
  command = each(replace_in_pack, repair_pack)
  message = "--module must be UTF-8 (see --help)"
  with_demo(() => {
    var rng = random.new(13)
    for _ in 0..100 {
      var id = copy "P3".bytes
      at = rng.below(3)
      for _ in 0..=rng.below(3) { id.insert(at, u8(0x80 + rng.below(0x80))) }
      arguments = "{command} --module '{system.decode_file_name(id)}'"
      if id.utf8() is none { expect_refusal(arguments, message) }
    }
  })
}

test "--module tells apart ids that differ by one character, even one that's used as an escape"
    with scenarios {
  ids: List<Text> = ["H1", "HØ1", "H\u{fffd}1", "H\u{10fed8}1"]
  with_workshop(ids.map(id => leaf_module(id)), [leaf_module("S1")], () => {
    for id in ids {
      named = "--module '{system.decode_file_name(id)}'"
      printed = printf.replace_control_chars(id)
      expect run_command("{replace_in_pack} {named}").stdout.starts_with("Replacing {printed} (")
    }
  })
}
