fn points(readings: [Units]) -> List<Span> { readings.map(each => Span { low: each, high: each }) }

test "a reading that's right on either end of a window fits" {
  expect Span { low: 10, high: 14 }.fits(10, 4)
  expect not Span { low: 9, high: 13 }.fits(10, 4)
  expect not Span { low: 11, high: 15 }.fits(10, 4)
}

test "a window is left out if another holds all that it does" {
  expect floors(points([7, 1, 3, 2, 3, 20]), 4) == [1, 3, 20]
  expect floors(points([7, 1, 3]), 6) == [1]
  expect floors([], 4).is_empty()
}

type Small = Int where 0 <= it <= 12

test "whatever fits in any window fits in one that's found" (ends: [(Small, Small)], width: Small) {
  spans = ends.map(((low, size)) => Span { low, high: low + size })
  found = floors(spans, width)
  for floor in -12..=24 {
    inside = spans.filter(span => span.fits(floor, width))
    expect inside.is_empty() or found.any(other => inside.all(span => span.fits(other, width)))
  }
}
