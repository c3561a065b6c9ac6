// The terms that the package's claims are written in. None of this is compiled, and none of it
// calls the code that it describes.

import ./fewerpoints { Grid, Options }

// Stet allows no longer list in a running program, so this limits no caller. A proof's lists can be
// of any size, so one that passes a list to real code has to say that it's within this.
pub const longest_list = 1 << 48

pub spec fn is_in_order(values: [F64]) -> Bool {
  every j in 0..values.size {
    every i in 0..j + 1 { values[i] <= values[j] }
  }
}

// Whether these could be a series' xs.
pub spec fn is_axis(xs: [F64]) -> Bool {
  is_in_order(xs) and every x in xs { x.is_finite() }
}

// The positions of the items that have readings, in order.
pub spec fn reading_positions(ys: [F64]) -> [Int] {
  opaque

  claim result.size <= ys.size
  claim every at in result { 0 <= at < ys.size and ys[at].is_finite() }
  claim every at in 0..ys.size {
    if ys[at].is_finite() { result.has(at) }
  }

  claim every j in 0..result.size {
    every i in 0..j { result[i] < result[j] }
  }

  range_list(0, ys.size).filter(at => ys[at].is_finite())
}

// A series' xs or ys, with the missing readings' items removed.
pub spec fn at_readings(values: [F64], ys: [F64]) -> [F64] {
  claim if values.size == ys.size and is_axis(values) { is_axis(result) }

  reading_positions(ys).map(at => values.get(at) else 0.0)
}

// Whether there's an item at this position that's visible and has a reading.
pub spec fn is_drawable(xs: [F64], ys: [F64], options: Options, at: Int) -> Bool {
  0 <= at < min(xs.size, ys.size) and options.from <= xs[at] <= options.to and ys[at].is_finite()
}

// How many of the items before end are visible and have a reading.
pub spec fn drawable_count(xs: [F64], ys: [F64], options: Options, end: Int) -> Int {
  range_list(0, end).count(at => is_drawable(xs, ys, options, at))
}

// Whether the line goes on from the item before this one.
pub spec fn is_joined(xs: [F64], ys: [F64], options: Options, at: Int) -> Bool {
  is_drawable(xs, ys, options, at - 1)
    and is_drawable(xs, ys, options, at)
    and xs[at] - xs[at - 1] <= options.max_gap
}

// Whether the items in first..=last make one whole run, with no break in it and one at each end.
pub spec fn is_run(xs: [F64], ys: [F64], options: Options, first: Int, last: Int) -> Bool {
  first <= last
    and is_drawable(xs, ys, options, first)
    and (every at in first + 1..last + 1 { is_joined(xs, ys, options, at) })
    and not is_joined(xs, ys, options, first)
    and not is_joined(xs, ys, options, last + 1)
}

// Whether this item and the one before it both have readings, and no long gap between them.
pub spec fn is_linked(xs: [F64], ys: [F64], options: Options, at: Int) -> Bool {
  1 <= at < min(xs.size, ys.size)
    and ys[at - 1].is_finite()
    and ys[at].is_finite()
    and xs[at] - xs[at - 1] <= options.max_gap
}

// Whether neighbors are wanted, and a line crosses the left edge just after this item.
pub spec fn is_left_neighbor(xs: [F64], ys: [F64], options: Options, at: Int) -> Bool {
  options.keep_neighbors
    and is_linked(xs, ys, options, at + 1)
    and xs[at] < options.from < xs[at + 1]
}

// Whether neighbors are wanted, and a line crosses the right edge just before this item.
pub spec fn is_right_neighbor(xs: [F64], ys: [F64], options: Options, at: Int) -> Bool {
  options.keep_neighbors and is_linked(xs, ys, options, at) and xs[at - 1] < options.to < xs[at]
}

pub spec fn is_neighbor(xs: [F64], ys: [F64], options: Options, at: Int) -> Bool {
  is_left_neighbor(xs, ys, options, at) or is_right_neighbor(xs, ys, options, at)
}

pub spec fn neighbor_count(xs: [F64], ys: [F64], options: Options) -> Int {
  has_left = any at in 0..xs.size { is_left_neighbor(xs, ys, options, at) }
  has_right = any at in 0..xs.size { is_right_neighbor(xs, ys, options, at) }
  (if has_left { 1 } else { 0 }) + if has_right { 1 } else { 0 }
}

// Whether point j of segment i is the first of all the points, or the last.
pub spec fn is_outermost(i: Int, segment_count: Int, j: Int, segment_size: Int) -> Bool {
  (i == 0 and j == 0) or (i == segment_count - 1 and j == segment_size - 1)
}

// Some segments with only their visible readings, leaving out any segment that has none.
pub spec fn visible_segments(
  xs: [F64],
  ys: [F64],
  options: Options,
  segments: [List<Int>],
) -> [[Int]] {
  segments
    .map(segment => segment.filter(at => is_drawable(xs, ys, options, at)))
    .filter(points => points.size > 0)
}

// Whether the items at a and b have readings, and none between them does.
pub spec fn are_consecutive_readings(ys: [F64], a: Int, b: Int) -> Bool {
  0 <= a < b < ys.size
    and ys[a].is_finite()
    and ys[b].is_finite()
    and every at in a + 1..b { not ys[at].is_finite() }
}

// Whether a line can go from one reading to the next.
pub spec fn may_be_joined(xs: [F64], options: Options, a: Int, b: Int) -> Bool {
  0 <= a < b < xs.size and (options.skip_missing or b == a + 1) and xs[b] - xs[a] <= options.max_gap
}

// Whether every point has a reading, and is visible unless it's where a neighbor may be.
pub spec fn has_only_readings(
  xs: [F64],
  ys: [F64],
  options: Options,
  segments: [List<Int>],
) -> Bool {
  every i, segment in segments {
    every j, at in segment {
      0 <= at < ys.size
        and ys[at].is_finite()
        and (is_drawable(xs, ys, options, at)
          or (options.keep_neighbors and is_outermost(i, segments.size, j, segment.size)))
    }
  }
}

// Whether a segment starts no later than a, and ends no earlier than b.
pub spec fn spans(segment: [Int], a: Int, b: Int) -> Bool {
  segment.size > 0 and segment[0] <= a and b <= last_of(segment)
}

pub spec fn crosses_no_break(
  xs: [F64],
  ys: [F64],
  options: Options,
  segments: [List<Int>],
) -> Bool {
  every segment in segments {
    every a in 0..ys.size {
      every b in 0..ys.size {
        if are_consecutive_readings(ys, a, b) and spans(segment, a, b) {
          may_be_joined(xs, options, a, b)
        }
      }
    }
  }
}

pub spec fn makes_up_no_break(
  xs: [F64],
  ys: [F64],
  options: Options,
  segments: [List<Int>],
) -> Bool {
  every a in 0..ys.size {
    every b in 0..ys.size {
      if is_drawable(xs, ys, options, a)
          and is_drawable(xs, ys, options, b)
          and are_consecutive_readings(ys, a, b)
          and may_be_joined(xs, options, a, b) {
        any segment in segments { spans(segment, a, b) }
      }
    }
  }
}

// Whether each visible reading's bucket keeps one that's at least as low, and one at least as high.
pub spec fn keeps_extremes(
  xs: [F64],
  ys: [F64],
  options: Options,
  boundaries: [F64],
  segments: [List<Int>],
) -> Bool {
  every at in 0..xs.size {
    if is_drawable(xs, ys, options, at) {
      any segment in segments {
        is_visibly_enclosed(xs, ys, options, boundaries, segment, at)
      }
    }
  }
}

// This is like is_enclosed, but a neighbor doesn't count.
pub spec fn is_visibly_enclosed(
  xs: [F64],
  ys: [F64],
  options: Options,
  boundaries: [F64],
  kept: [Int],
  at: Int,
) -> Bool {
  (any low in kept {
    is_drawable(xs, ys, options, low)
      and share_bucket(xs, ys, boundaries, low, at)
      and ys[low] <= ys[at]
  })
    and any high in kept {
      is_drawable(xs, ys, options, high)
        and share_bucket(xs, ys, boundaries, high, at)
        and ys[high] >= ys[at]
    }
}

// Whether some positions go from first to last, in order and with no repeats.
pub spec fn rises(positions: [Int], first: Int, last: Int) -> Bool {
  positions.size > 0
    and positions[0] == first
    and positions[positions.size - 1] == last
    and (every at in positions { first <= at <= last })
    and every i in 1..positions.size { positions[i - 1] < positions[i] }
}

pub spec fn last_of(positions: [Int]) -> Int { positions.last() else -1 }

// Whether some segments, read one after another, are rising positions in a list of this size.
pub spec fn is_subsequence(segments: [List<Int>], size: Int) -> Bool {
  (every segment in segments {
    segment.size > 0
      and rises(segment, segment[0], last_of(segment))
      and 0 <= segment[0]
      and last_of(segment) < size
  }) and every i in 1..segments.size { last_of(segments[i - 1]) < segments[i][0] }
}

// Whether x is this share of the way from from to to, apart from rounding.
pub spec fn is_at_share(x: F64, from: F64, to: F64, share: F64) -> Bool {
  (x - (from + (to - from) * share)).abs() <= 1e-14 * (from.abs() + to.abs()) + 1e-30
}

// Whether some boundaries cut from..=to into buckets of equal width, apart from rounding.
pub spec fn are_evenly_spaced(boundaries: [F64], from: F64, to: F64) -> Bool {
  every i, boundary in boundaries {
    is_at_share(boundary, from, to, F64(i + 1) / F64(boundaries.size + 1))
  }
}

// The number of the bucket that x is in, counting from 0.
pub spec fn bucket_of(boundaries: [F64], x: F64) -> Int {
  boundaries.find_where(boundary => x < boundary) else boundaries.size
}

// Whether this item is in another bucket than the one before it.
pub spec fn is_cut(xs: [F64], boundaries: [F64], at: Int) -> Bool {
  not (0 < at < xs.size and bucket_of(boundaries, xs[at - 1]) == bucket_of(boundaries, xs[at]))
}

// Where the items of this one's bucket start, looking no further back than first.
pub spec fn bucket_start(xs: [F64], boundaries: [F64], first: Int, at: Int) -> Int {
  decreases at - first

  claim min(first, at) <= result <= at and (result <= first or is_cut(xs, boundaries, result))
  claim every i in result + 1..at + 1 { not is_cut(xs, boundaries, i) }

  if at <= first or is_cut(xs, boundaries, at) { return at }
  bucket_start(xs, boundaries, first, at - 1)
}

// Where the items of this one's bucket end, looking no further on than end.
pub spec fn bucket_end(xs: [F64], boundaries: [F64], end: Int, at: Int) -> Int {
  decreases end - at

  claim at < result <= max(end, at + 1) and (result >= end or is_cut(xs, boundaries, result))
  claim every i in at + 1..result { not is_cut(xs, boundaries, i) }

  if at + 1 >= end or is_cut(xs, boundaries, at + 1) { return at + 1 }
  bucket_end(xs, boundaries, end, at + 1)
}

// Whether an item is the first, last, lowest or highest of start..end. The earliest wins a tie.
pub spec fn stands_out(ys: [F64], start: Int, end: Int, at: Int) -> Bool {
  if not (0 <= start <= at < end <= ys.size) { return false }
  is_lowest = (every i in start..at { ys[i] > ys[at] }) and every i in at..end { ys[i] >= ys[at] }
  is_highest = (every i in start..at { ys[i] < ys[at] }) and every i in at..end { ys[i] <= ys[at] }
  at == start or at == end - 1 or is_lowest or is_highest
}

// Whether an item of the run in first..end stands out among that run's items in its bucket.
pub spec fn is_extreme(
  xs: [F64],
  ys: [F64],
  boundaries: [F64],
  first: Int,
  end: Int,
  at: Int,
) -> Bool {
  stands_out(ys, bucket_start(xs, boundaries, first, at), bucket_end(xs, boundaries, end, at), at)
}

// Whether an item's bucket has a kept item that's at least as low, and one that's at least as high.
pub spec fn is_enclosed(xs: [F64], ys: [F64], boundaries: [F64], kept: [Int], at: Int) -> Bool {
  (any low in kept {
    share_bucket(xs, ys, boundaries, low, at) and ys[low] <= ys[at]
  })
    and any high in kept {
      share_bucket(xs, ys, boundaries, high, at) and ys[high] >= ys[at]
    }
}

// Whether an item and the one before it are in one bucket, or else are both kept.
pub spec fn is_edge_kept(xs: [F64], ys: [F64], boundaries: [F64], kept: [Int], at: Int) -> Bool {
  share_bucket(xs, ys, boundaries, at - 1, at) or (kept.has(at - 1) and kept.has(at))
}

// Whether an item's bucket has a kept item, other than the first and the last that are kept.
pub spec fn has_stand_in(xs: [F64], ys: [F64], boundaries: [F64], kept: [Int], at: Int) -> Bool {
  any i in 1..kept.size - 1 { share_bucket(xs, ys, boundaries, kept[i], at) }
}

pub spec fn share_bucket(xs: [F64], ys: [F64], boundaries: [F64], a: Int, b: Int) -> Bool {
  0 <= min(a, b)
    and max(a, b) < min(xs.size, ys.size)
    and bucket_of(boundaries, xs[a]) == bucket_of(boundaries, xs[b])
}

pub spec fn has_valid_range(options: Options) -> Bool {
  options.from.is_finite() and options.to.is_finite() and options.from <= options.to
}

pub spec fn are_valid(options: Options) -> Bool {
  has_valid_range(options)
    and options.max_gap >= 0.0
    and options.min_buckets >= 1
    and if options.grid is some(grid) { is_good_grid(grid, options.from, options.to) }
}

pub spec fn is_good_grid(grid: Grid, from: F64, to: F64) -> Bool {
  grid.width.is_finite()
    and grid.width > 0.0
    and is_in_reach(grid, grid.origin)
    and is_in_reach(grid, from)
    and is_in_reach(grid, to)
    and to - from <= 1e6 * grid.width
}

pub spec fn is_in_reach(grid: Grid, x: F64) -> Bool {
  x.is_finite() and x.abs() <= 1e40 and x.abs() <= 1e15 * grid.width
}

// The x of the grid line that's this many widths from the origin, for any number that fits an Int.
pub spec fn grid_line(grid: Grid, number: Int) -> F64 {
  if not (Int.min_value() <= number <= Int.max_value()) { return F64.nan() }
  grid.origin + F64(number) * grid.width
}

// The grid lines that are strictly inside a range, in order. Only those within 4e15 widths of the
// origin are listed, and proved.stet shows that the others are outside it.
pub spec fn grid_lines_inside(grid: Grid, from: F64, to: F64) -> [F64] {
  opaque
  range_list(-4_000_000_000_000_000, 4_000_000_000_000_000)
    .map(number => grid_line(grid, number))
    .filter(x => from < x < to)
}

// Whether this item's x isn't finite or is out of order, while all those before it are good.
pub spec fn is_first_bad_x(xs: [F64], at: Int) -> Bool {
  0 <= at < xs.size
    and (every i in 0..at { xs[i].is_finite() and (i == 0 or xs[i - 1] <= xs[i]) })
    and not (xs[at].is_finite() and (at == 0 or xs[at - 1] <= xs[at]))
}

// Whether an item is one of its run's first four, or first three in triangles mode.
pub spec fn is_early(xs: [F64], ys: [F64], options: Options, at: Int) -> Bool {
  has_three_before = is_joined(xs, ys, options, at)
    and is_joined(xs, ys, options, at - 1)
    and is_joined(xs, ys, options, at - 2)
  has_four_before = has_three_before and is_joined(xs, ys, options, at - 3)
  is_drawable(xs, ys, options, at)
    and not if options.mode == :extremes { has_four_before } else { has_three_before }
}

// What the items before end cost in one bucket. A run needs a point for each of its early items.
pub spec fn early_count(xs: [F64], ys: [F64], options: Options, end: Int) -> Int {
  range_list(0, end).count(at => is_early(xs, ys, options, at))
}

// What each bucket after the first costs.
pub spec fn bucket_cost(options: Options) -> Int {
  if options.mode == :extremes { 4 } else { 1 }
}

// Whether an item costs a point on a grid. In extremes mode, those are a run's first four in each
// bucket. In triangles mode, they're its two ends, and the first of its others in each bucket.
pub spec fn is_paid_for(
  xs: [F64],
  ys: [F64],
  options: Options,
  boundaries: [F64],
  at: Int,
) -> Bool {
  has_two_before = is_joined(xs, ys, options, at) and is_joined(xs, ys, options, at - 1)
  is_free = if options.mode == :extremes {
    has_two_before
      and is_joined(xs, ys, options, at - 2)
      and is_joined(xs, ys, options, at - 3)
      and share_bucket(xs, ys, boundaries, at - 4, at)
  } else {
    has_two_before
      and is_joined(xs, ys, options, at + 1)
      and share_bucket(xs, ys, boundaries, at - 1, at)
  }

  is_drawable(xs, ys, options, at) and not is_free
}

// What the items before end cost on a grid with these boundaries.
pub spec fn paid_count(xs: [F64], ys: [F64], options: Options, boundaries: [F64], end: Int) -> Int {
  range_list(0, end).count(at => is_paid_for(xs, ys, options, boundaries, at))
}

// How many buckets a grid gives the range, counting empty ones, if that's fewer than are accepted.
pub spec fn short_bucket_count(options: Options) -> Int? {
  grid = try options.grid
  count = grid_lines_inside(grid, options.from, options.to).size + 1
  if count < options.min_buckets { count } else { none }
}

// The least budget that pays for the fewest buckets to accept, or else for every visible reading,
// and for the neighbors too. On a grid, it pays for the buckets that have data, if the grid has
// enough buckets.
pub spec fn least_budget(xs: [F64], ys: [F64], options: Options) -> Int {
  if options.grid is some(grid) {
    boundaries = grid_lines_inside(grid, options.from, options.to)
    return neighbor_count(xs, ys, options)
      + if boundaries.size + 1 >= options.min_buckets {
        paid_count(xs, ys, options, boundaries, xs.size)
      } else {
        drawable_count(xs, ys, options, xs.size)
      }
  }

  more_buckets = (options.min_buckets - 1) * bucket_cost(options)
  neighbor_count(xs, ys, options) + min(
    early_count(xs, ys, options, xs.size) + more_buckets,
    drawable_count(xs, ys, options, xs.size),
  )
}

// Whether some segments hold exactly the items at these positions.
pub spec fn are_items_at<T: Exact>(
  segments: [List<T>],
  items: [T],
  positions: [List<Int>],
) -> Bool {
  segments.size == positions.size and every i, segment in segments {
    segment.size == positions[i].size
      and every j, at in positions[i] { 0 <= at < items.size and identical(segment[j], items[at]) }
  }
}
