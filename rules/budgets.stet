// What a call costs without a grid and on one, and so the least budget that it needs.
part of rules

// Whether the budget has a point for every visible reading, and for the neighbors.
pub spec fn fits_whole(xs: [F64], ys: [F64], options: Options) -> Bool {
  drawable_count(xs, ys, options, xs.size) + neighbor_count(xs, ys, options) <= options.budget
}

// Whether an item is one of its run's first four, or first three in triangles mode.
pub spec fn is_early(xs: [F64], ys: [F64], options: Options, at: Int) -> Bool {
  has_three_before = continues_run(xs, ys, options, at)
    and continues_run(xs, ys, options, at - 1)
    and continues_run(xs, ys, options, at - 2)
  has_four_before = has_three_before and continues_run(xs, ys, options, at - 3)
  is_drawable(xs, ys, options, at)
    and not if options.mode == :extremes { has_four_before } else { has_three_before }
}

// What the items before end cost in one bucket. A run needs a point for each of its early items.
pub spec fn early_count(xs: [F64], ys: [F64], options: Options, end: Int) -> Int {
  range_list(0, end).count(at => is_early(xs, ys, options, at))
}

// What each bucket after the first costs.
pub spec fn bucket_cost(options: Options) -> Int {
  if options.mode == :extremes { 4 } else { 1 }
}

// Whether an item costs a point on a grid. In extremes mode, those are a run's first four in each
// bucket. In triangles mode, they're its two ends, and the first of its others in each bucket.
pub spec fn is_paid_for(
  xs: [F64],
  ys: [F64],
  options: Options,
  boundaries: [F64],
  at: Int,
) -> Bool {
  has_two_before = continues_run(xs, ys, options, at) and continues_run(xs, ys, options, at - 1)
  is_free = if options.mode == :extremes {
    has_two_before
      and continues_run(xs, ys, options, at - 2)
      and continues_run(xs, ys, options, at - 3)
      and share_bucket(xs, ys, boundaries, at - 4, at)
  } else {
    has_two_before
      and continues_run(xs, ys, options, at + 1)
      and share_bucket(xs, ys, boundaries, at - 1, at)
  }

  is_drawable(xs, ys, options, at) and not is_free
}

// What the items before end cost on a grid with these boundaries.
pub spec fn paid_count(xs: [F64], ys: [F64], options: Options, boundaries: [F64], end: Int) -> Int {
  range_list(0, end).count(at => is_paid_for(xs, ys, options, boundaries, at))
}

// The least budget that pays for the neighbors, and for either every visible reading or the
// buckets. Those are the fewest to accept, or on a grid, the ones that have data.
pub spec fn least_budget_without_skipping(xs: [F64], ys: [F64], options: Options) -> Int {
  all = drawable_count(xs, ys, options, xs.size)
  visible = if is_grid_too_coarse(options) {
    all
  } else if options.grid is not none {
    paid_count(xs, ys, options, grid_boundaries(options), xs.size)
  } else {
    more_buckets = (options.min_buckets - 1) * bucket_cost(options)
    min(early_count(xs, ys, options, xs.size) + more_buckets, all)
  }

  neighbor_count(xs, ys, options) + visible
}

pub spec fn least_budget(xs: [F64], ys: [F64], options: Options) -> Int {
  if not options.skip_missing { return least_budget_without_skipping(xs, ys, options) }
  least_budget_without_skipping(
    xs_of_readings(xs, ys),
    ys_of_readings(ys),
    without_skipping(options),
  )
}
