import ./grading { Grade }
import ./group { Span, four_units, group_of, piece }

// The repaired pack, where P0 is the pack's first module and S0 is the stock's.
fn repaired(pack: [Piece?], stock: [Piece], max_swaps: Int = 6) -> Text? {
  lineup = try find_repair(group_of(pack, stock), four_units, max_swaps)
  lineup.map(each => "{if each.in_stock { "S" } else { "P" }}{each.at}").join(" ")
}

test "a pack that's within its spread is left alone, however good the stock is" {
  expect repaired([piece(50, grade: :recycle)], [piece(54)], max_swaps: each(0, 6)) == "P0"
}

test "the replacements have to suit each other, and each is used once" {
  stock = [piece(50, 0, -4), piece(50, 0, 4), piece(50, 0, 1)]
  expect repaired([none, piece(50), none], stock) == "S1 P1 S2"
  expect repaired([none, piece(50), none], stock[..2]) is none
}

test "a sound module comes out if that lets a replacement fit, but only within the limit" {
  pack: List<Piece?> = [piece(46), piece(48), none]
  expect repaired(pack, [piece(51), piece(52)], max_swaps: 2) == "S0 P1 S1"
  expect repaired(pack, [piece(51), piece(52)], max_swaps: 1) is none
}

test "a spare whose own cells spread too far isn't used, however good it is" {
  too_wide = Piece { ..piece(54), voltage: Span { low: 0, high: 5 } }
  expect repaired([none], [too_wide, piece(50)]) == "S1"
  expect repaired([none], [too_wide]) is none
}

test "two spares that are just the allowed spread apart are found, wherever the split falls" {
  low = each(-12..=8)
  stock = [piece(50, -20), piece(50, low), piece(50, low + 4), piece(50, 20)]
  expect repaired([none, none], stock) == "S1 S2"
}

test "a seat only takes a spare of its own kind" {
  pack: List<Piece?> = [none, Piece { ..piece(10), kind: 1 }]
  expect repaired(pack, [Piece { ..piece(50), kind: 1 }, piece(50)]) == "S1 S0"
  expect repaired(pack, [piece(50), piece(50)]) is none
}

test "the worse grade comes out, even if that leaves less capacity" {
  (worse, better) = each((Grade.recycle, Grade.stationary), (Grade.stationary, Grade.vehicle))
  expect repaired([piece(40, grade: better), piece(50, grade: worse)], [piece(50), piece(40)])
    == "P0 S1"
}

test "then it's the most capacity, the least spread, and the earliest in the pack and the stock" {
  expect repaired([none, none], [piece(50), piece(50), piece(51), piece(55)]) == "S2 S3"
  expect repaired([piece(50), none], [piece(49), piece(53), piece(52)]) == "P0 S2"
  expect repaired([piece(50, each(-5, 5)), piece(50)], [piece(50, -5), piece(50, 5), piece(50)])
    == "S2 P1"
  expect repaired([piece(50), piece(54), none, none], [piece(53), piece(54), piece(50)])
    == "P0 P1 S0 S1"
}
