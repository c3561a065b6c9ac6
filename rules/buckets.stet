// Where the boundaries are, which bucket an item is in, and what a bucket keeps.
part of rules

// Whether x is this share of the way from from to to, apart from rounding.
pub spec fn is_at_share(x: F64, from: F64, to: F64, share: F64) -> Bool {
  (x - (from + (to - from) * share)).abs() <= 1e-14 * (from.abs() + to.abs()) + 1e-30
}

// Whether some boundaries cut from..=to into buckets of equal width, apart from rounding.
pub spec fn are_evenly_spaced(boundaries: [F64], from: F64, to: F64) -> Bool {
  every i, boundary in boundaries {
    is_at_share(boundary, from, to, F64(i + 1) / F64(boundaries.size + 1))
  }
}

// The x of the grid line that's this many widths from the origin, for any number that fits an Int.
pub spec fn grid_line(grid: Grid, number: Int) -> F64 {
  if not (Int.min_value() <= number <= Int.max_value()) { return F64.nan() }
  grid.origin + F64(number) * grid.width
}

// The grid lines that are strictly inside a range, in order. Only those within 4e15 widths of the
// origin are listed, and proved.stet shows that the others are outside it.
pub spec fn grid_lines_inside(grid: Grid, from: F64, to: F64) -> [F64] {
  opaque
  range_list(-4_000_000_000_000_000, 4_000_000_000_000_000)
    .map(number => grid_line(grid, number))
    .filter(x => from < x < to)
}

// The boundaries that a call's grid gives its range. There are none if it has no grid.
pub spec fn grid_boundaries(options: Options) -> [F64] {
  if options.grid is some(grid) { grid_lines_inside(grid, options.from, options.to) } else { [] }
}

// This counts empty buckets too.
pub spec fn grid_bucket_count(options: Options) -> Int { grid_boundaries(options).size + 1 }

pub spec fn is_grid_too_coarse(options: Options) -> Bool {
  options.grid is not none and grid_bucket_count(options) < options.min_buckets
}

// The number of the bucket that x is in, counting from 0.
pub spec fn bucket_of(boundaries: [F64], x: F64) -> Int {
  boundaries.find_where(boundary => x < boundary) else boundaries.size
}

pub spec fn share_bucket(xs: [F64], ys: [F64], boundaries: [F64], a: Int, b: Int) -> Bool {
  0 <= min(a, b)
    and max(a, b) < min(xs.size, ys.size)
    and bucket_of(boundaries, xs[a]) == bucket_of(boundaries, xs[b])
}

// Whether this item is in another bucket than the one before it.
pub spec fn is_cut(xs: [F64], boundaries: [F64], at: Int) -> Bool {
  not (0 < at < xs.size and bucket_of(boundaries, xs[at - 1]) == bucket_of(boundaries, xs[at]))
}

// Where the items of this one's bucket start, looking no further back than first.
pub spec fn bucket_start(xs: [F64], boundaries: [F64], first: Int, at: Int) -> Int {
  decreases at - first

  claim min(first, at) <= result <= at and (result <= first or is_cut(xs, boundaries, result))
  claim every i in result + 1..at + 1 { not is_cut(xs, boundaries, i) }

  if at <= first or is_cut(xs, boundaries, at) { return at }
  bucket_start(xs, boundaries, first, at - 1)
}

// Where the items of this one's bucket end, looking no further on than end.
pub spec fn bucket_end(xs: [F64], boundaries: [F64], end: Int, at: Int) -> Int {
  decreases end - at

  claim at < result <= max(end, at + 1) and (result >= end or is_cut(xs, boundaries, result))
  claim every i in at + 1..result { not is_cut(xs, boundaries, i) }

  if at + 1 >= end or is_cut(xs, boundaries, at + 1) { return at + 1 }
  bucket_end(xs, boundaries, end, at + 1)
}

// Whether an item is the first, last, lowest or highest of start..end. The earliest wins a tie.
pub spec fn stands_out(ys: [F64], start: Int, end: Int, at: Int) -> Bool {
  if not (0 <= start <= at < end <= ys.size) { return false }
  is_lowest = (every i in start..at { ys[i] > ys[at] }) and every i in at..end { ys[i] >= ys[at] }
  is_highest = (every i in start..at { ys[i] < ys[at] }) and every i in at..end { ys[i] <= ys[at] }
  at == start or at == end - 1 or is_lowest or is_highest
}

// Whether an item of the run in first..end stands out among that run's items in its bucket.
pub spec fn is_extreme(
  xs: [F64],
  ys: [F64],
  boundaries: [F64],
  first: Int,
  end: Int,
  at: Int,
) -> Bool {
  stands_out(ys, bucket_start(xs, boundaries, first, at), bucket_end(xs, boundaries, end, at), at)
}

// Whether an item's bucket has a kept item that's at least as low, and one that's at least as high.
pub spec fn is_enclosed(xs: [F64], ys: [F64], boundaries: [F64], kept: [Int], at: Int) -> Bool {
  (any low in kept {
    share_bucket(xs, ys, boundaries, low, at) and ys[low] <= ys[at]
  })
    and any high in kept {
      share_bucket(xs, ys, boundaries, high, at) and ys[high] >= ys[at]
    }
}

// Whether an item and the one before it are in one bucket, or else are both kept.
pub spec fn is_edge_kept(xs: [F64], ys: [F64], boundaries: [F64], kept: [Int], at: Int) -> Bool {
  share_bucket(xs, ys, boundaries, at - 1, at) or (kept.has(at - 1) and kept.has(at))
}

// Whether an item's bucket has a kept item, other than the first and the last that are kept.
pub spec fn has_stand_in(xs: [F64], ys: [F64], boundaries: [F64], kept: [Int], at: Int) -> Bool {
  any i in 1..kept.size - 1 { share_bucket(xs, ys, boundaries, kept[i], at) }
}
