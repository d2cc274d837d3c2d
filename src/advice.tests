import ./batch
import ./bench { Module }
import ./group { four_units, group_of, piece }
import ./samples { leaf, leaf_module }
import ./standards { Acceptance, ModuleType }

type Small = Int where 0 <= it <= 12

fn culprits(pack: [Piece?]) -> List<Size> { find_culprits(group_of(pack), four_units) }

fn points(readings: [Units]) -> List<Span> { readings.map(each => Span { low: each, high: each }) }

test "a module can be too worn for one type by capacity, and for another by resistance" {
  vehicle = Acceptance { min_capacity_ah: 40, max_cell_resistance_mohm: 1, max_weak_cells: 0 }
  zoe = ModuleType { ..leaf, name: "zoe", limits: Limits { ..leaf.limits, vehicle } }
  modules = [
    leaf_module("P1", 40, 1.6),
    leaf_module("P2", 41, 1.6),
    Module { ..leaf_module("P3", 40, 1.5), type_name: "zoe" },
  ]

  pack = batch.grade_all(modules, [leaf, zoe]).modules
  expect pack.map(each => is_too_worn(each, pack)) == [true, false, false]
}

test "the culprits are those that have to come out, and the fewest others" {
  expect culprits([piece(50), piece(54, 4, 4)]).is_empty()
  expect culprits([piece(50), none, piece(55), piece(50, 5), piece(50, 0, 5), piece(50)])
    == [1, 2, 3, 4]
}

test "of as few culprits, the rest has the least recycle, and then the least stationary" {
  stationary = piece(40, grade: :stationary)
  expect culprits([stationary, stationary, piece(50, grade: :recycle), piece(50)]) == [2, 3]
  expect culprits([piece(30), stationary]) == [1]
}

test "then the rest has the most capacity, then the least spread, and then they come first" {
  expect culprits([piece(50), piece(54), piece(49, 5), piece(49, 5)]) == [2, 3]
  expect culprits([piece(50), piece(53), piece(50, 5), piece(54, 5)]) == [2, 3]
  expect culprits([piece(50, each(-5, 5)), piece(50)]) == [0]
}

test "a module whose own cells spread too far is a culprit, even if it's the last" {
  expect culprits([none, Piece { ..piece(50), voltage: Span { low: 0, high: 5 } }]) == [0, 1]
}

test "a window is left out if another holds all that it does" {
  expect fullest_windows(points([7, 1, 3, 2, 3, 20]), 4) == [1, 3, 20]
  expect fullest_windows(points([7, 1, 3]), 6) == [1]
  expect fullest_windows([], 4).is_empty()
}

test "whatever fits in any window fits in one that's found" (ends: [(Small, Small)], width: Small) {
  spans = ends.map(((low, size)) => Span { low, high: low + size })
  found = fullest_windows(spans, width)
  for floor in -12..=24 {
    inside = spans.filter(span => span.fits(floor, width))
    expect inside.is_empty() or found.any(other => inside.all(span => span.fits(other, width)))
  }
}
