// Finds a series' runs, which are the stretches that can each be drawn as one unbroken line.

import ./span { Span }

// Returns the items whose x is in from..=to. The xs must be in order.
pub fn between(xs: [F64], from: F64, to: F64) -> Span {
  start = xs.partition_point(x => x < from)
  Span { start, end: start + xs[start..].partition_point(x => x <= to) }
}

// Splits the visible items at each long gap, and at each missing reading, which is left out.
pub fn find(xs: [F64], ys: [F64], visible: Span, max_gap: F64) -> List<Span> {
  require xs.size == ys.size, visible.end <= xs.size

  var runs = List<Span>(), start = visible.start
  while start < visible.end {
    if not ys[start].is_finite() {
      start += 1
      continue
    }

    var end = start + 1
    while end < visible.end and ys[end].is_finite() and xs[end] - xs[end - 1] <= max_gap {
      end += 1
    }

    runs.push(Span { start, end })
    start = end
  }

  runs
}
