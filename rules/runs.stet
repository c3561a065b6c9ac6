// Which items have readings, where the line goes on between them, and the runs and neighbors that
// follow from that.
part of rules

// Whether there's an item at this position that's visible and has a reading.
pub spec fn is_drawable(xs: [F64], ys: [F64], options: Options, at: Int) -> Bool {
  0 <= at < min(xs.size, ys.size) and options.from <= xs[at] <= options.to and ys[at].is_finite()
}

// How many of the items before end are visible and have a reading.
pub spec fn drawable_count(xs: [F64], ys: [F64], options: Options, end: Int) -> Int {
  range_list(0, end).count(at => is_drawable(xs, ys, options, at))
}

// A segment without its neighbors.
pub spec fn visible_points(xs: [F64], ys: [F64], options: Options, segment: [Int]) -> [Int] {
  segment.filter(at => is_drawable(xs, ys, options, at))
}

// Some segments with only their visible readings, leaving out any segment that has none.
pub spec fn visible_segments(
  xs: [F64],
  ys: [F64],
  options: Options,
  segments: [List<Int>],
) -> [[Int]] {
  segments
    .map(segment => visible_points(xs, ys, options, segment))
    .filter(points => points.size > 0)
}

// Whether the items at a and b have readings, and none between them does.
pub spec fn are_consecutive_readings(ys: [F64], a: Int, b: Int) -> Bool {
  0 <= a < b < ys.size
    and ys[a].is_finite()
    and ys[b].is_finite()
    and every at in a + 1..b { not ys[at].is_finite() }
}

// Whether the line goes straight from the reading at a to the one at b, visible or not. This is the
// one rule for where it goes on and where it breaks.
pub spec fn are_joined(xs: [F64], ys: [F64], options: Options, a: Int, b: Int) -> Bool {
  are_consecutive_readings(ys, a, b)
    and (options.skip_missing or b == a + 1)
    and b < xs.size
    and xs[b] - xs[a] <= options.max_gap
}

// Whether this item and the one before it are joined, and both visible.
pub spec fn continues_run(xs: [F64], ys: [F64], options: Options, at: Int) -> Bool {
  is_drawable(xs, ys, options, at - 1)
    and is_drawable(xs, ys, options, at)
    and are_joined(xs, ys, options, at - 1, at)
}

// Whether the items in first..=last make one whole run, with no break in it and one at each end.
pub spec fn is_run(xs: [F64], ys: [F64], options: Options, first: Int, last: Int) -> Bool {
  first <= last
    and is_drawable(xs, ys, options, first)
    and (every at in first + 1..last + 1 { continues_run(xs, ys, options, at) })
    and not continues_run(xs, ys, options, first)
    and not continues_run(xs, ys, options, last + 1)
}

// Whether neighbors are wanted, and a line crosses the left edge just after this item.
pub spec fn is_left_neighbor(xs: [F64], ys: [F64], options: Options, at: Int) -> Bool {
  options.keep_neighbors
    and are_joined(xs, ys, options, at, at + 1)
    and xs[at] < options.from < xs[at + 1]
}

// Whether neighbors are wanted, and a line crosses the right edge just before this item.
pub spec fn is_right_neighbor(xs: [F64], ys: [F64], options: Options, at: Int) -> Bool {
  options.keep_neighbors
    and are_joined(xs, ys, options, at - 1, at)
    and xs[at - 1] < options.to < xs[at]
}

pub spec fn is_neighbor(xs: [F64], ys: [F64], options: Options, at: Int) -> Bool {
  is_left_neighbor(xs, ys, options, at) or is_right_neighbor(xs, ys, options, at)
}

pub spec fn neighbor_count(xs: [F64], ys: [F64], options: Options) -> Int {
  has_left = any at in 0..xs.size { is_left_neighbor(xs, ys, options, at) }
  has_right = any at in 0..xs.size { is_right_neighbor(xs, ys, options, at) }
  (if has_left { 1 } else { 0 }) + if has_right { 1 } else { 0 }
}
