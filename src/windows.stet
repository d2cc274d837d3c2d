// Readings are within an allowed spread just when they all fit in one window of that width. This
// finds the few places where it's worth putting the window.

must not panic

// A capacity, a resistance or a voltage, counted in its last decimal place.
pub type Units = Int where -10_000_000_000_000 <= it <= 10_000_000_000_000

// The lowest and the highest of one module's readings.
pub data Span { low: Units, high: Units }

pub fn Span.fits(self, floor: Units, width: Units) -> Bool {
  floor <= @low and @high <= floor + width
}

// Returns the floors of the fullest windows, from low to high. Whatever fits together in any window
// fits in one of these. If there are k of them, each leaves out at least k - 1 of the spans, so
// there can't be many windows that all hold a lot.
pub fn floors(spans: [Span], width: Units) -> List<Units> {
  lows = spans.map(span => span.low).sorted()

  // A window only gains a span when its top reaches it. It can then go on up to the next low
  // without losing any.
  var found = List<Units>()
  for span in spans {
    first = lows.partition_point(low => low < span.high - width)
    if first < lows.size { found.push(lows[first]) }
  }

  found.sort()
  found.dedup()
  found
}
