// Readings are within an allowed spread just when they all fit in one window of that width. This
// finds the few places where it's worth putting the window.

must not panic

// A capacity, a resistance or a voltage, counted in its last decimal place.
pub type Units = Int where -10_000_000_000_000 <= it <= 10_000_000_000_000

// The lowest and the highest of one module's readings.
pub data Span { low: Units, high: Units }

pub fn Span.size(self) -> Int { @high - @low }

pub fn Span.is_between(self, low: Int, high: Int) -> Bool { low <= @low and @high <= high }

pub fn Span.fits(self, floor: Units, width: Units) -> Bool { @is_between(floor, floor + width) }

// Returns the floors of the fullest windows, from low to high. Whatever fits together in any window
// fits in one of these. If there are k of them, each leaves out at least k - 1 of the spans, so
// there can't be many windows that all hold a lot.
pub fn floors(spans: [Span], width: Units) -> List<Units> {
  claim every floor: Units {
    if spans.any(span => span.fits(floor, width)) {
      any other in result { holds_as_much(other, floor, spans, width) }
    }
  }

  lows = spans.map(span => span.low).sorted()

  // A window only gains a span when its top reaches it. It can then go on up to the next low
  // without losing any.
  var found = List<Units>()
  for at, span in spans {
    invariant every done in spans[..at] { has_floor_for(done, found, spans, width) }

    first = lows.partition_point(low => low < span.high - width)
    if first < lows.size { found.push(lows[first]) }
  }

  found.sort()
  found.dedup()
  prove every span in spans { has_floor_for(span, found, spans, width) }
  prove every floor: Units {
    if spans.any(span => span.fits(floor, width)) {
      any other in found { holds_as_much(other, floor, spans, width) }
    }
  } by {
    highest_sets_the_floor(floor, found, spans, width)
  }

  found
}

pub spec fn holds_as_much(floor: Units, other: Units, spans: [Span], width: Units) -> Bool {
  every span in spans {
    if span.fits(other, width) { span.fits(floor, width) }
  }
}

// One of the windows reaches up to `top`, and starts no higher than any span that's near enough.
spec fn has_floor_for(top: Span, found: [Units], spans: [Span], width: Units) -> Bool {
  spans.all(span => span.low < top.high - width) or any floor in found {
    top.high - width <= floor
      and spans.all(span => span.low < top.high - width or floor <= span.low)
  }
}

proof fn highest_sets_the_floor(floor: Units, found: [Units], spans: [Span], width: Units) {
  require every span in spans { has_floor_for(span, found, spans, width) }

  claim if spans.any(span => span.fits(floor, width)) {
    any other in found { holds_as_much(other, floor, spans, width) }
  }

  if spans.filter(span => span.fits(floor, width)).max_by(span => span.high) is some(top) {
    prove has_floor_for(top, found, spans, width)
  }
}
