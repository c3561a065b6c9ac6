// Prices the buckets, and divides the range into them or refuses the budget.

import ./buckets
import ./extremes
import ./fewerpoints { Grid, Mode, Options, Problem }
import ./grids
import ./rules {
  are_valid, bucket_cost, drawable_count, is_axis, is_drawable, is_good_grid, is_in_order,
  is_paid_for, is_run, paid_count,
}
import ./span { Span, are_apart }
import ./triangles

part proofs/costs

// Returns the boundaries of as many buckets as the budget pays for, after the neighbors.
pub fn divide_evenly(
  runs: [Span],
  options: Options,
  reading_count: Size,
  neighbor_points: Size,
) -> List<F64> fails Problem {
  proved require are_valid(options)

  // This is what the runs cost in a single bucket. Each further bucket cuts at most one run in two.
  one_bucket = runs.sum(run => min(run.size(), options.mode.points_per_segment))
  needed = neighbor_points + cost_of_min_buckets(options, one_bucket, reading_count)
  if options.budget < needed { fail :budget_too_small(needed) }

  bucket_count =
    1 + (options.budget - neighbor_points - one_bucket) / options.mode.points_per_bucket
  buckets.boundaries(options.from, options.to, bucket_count)
}

// Returns a grid's boundaries, if there are enough buckets and the budget pays for those with data.
pub fn divide_on_grid(
  xs: [F64],
  runs: [Span],
  options: Options,
  grid: Grid,
  neighbor_points: Size,
) -> List<F64> fails Problem {
  proved require is_axis(xs), are_apart(runs, xs.size), is_good_grid(grid, options.from, options.to)

  boundaries = grids.boundaries(grid, options.from, options.to)
  if boundaries.size + 1 < options.min_buckets { fail :too_few_buckets(boundaries.size + 1) }

  needed = neighbor_points + cost_of_buckets(xs, runs, options.mode, boundaries)
  if options.budget < needed { fail :budget_too_small(needed) }
  boundaries
}

// Returns what the runs cost in these very buckets.
fn cost_of_buckets(xs: [F64], runs: [Span], mode: Mode, boundaries: [F64]) -> Size {
  proved require is_axis(xs), is_in_order(boundaries), are_apart(runs, xs.size)

  claim result == runs.sum(run => run_cost(xs, run, mode, boundaries))
  claim result <= xs.size

  var total = 0
  for done, run in runs {
    invariant 0 <= total <= if done == 0 { 0 } else { runs[done - 1].end }

    total += match mode {
      :extremes => extremes.cost(xs, run, boundaries)
      :triangles => triangles.cost(xs, run, boundaries)
    }
  }

  total
}

// Returns what the fewest buckets to accept cost, or what all the readings do if that's less.
fn cost_of_min_buckets(options: Options, one_bucket: Size, reading_count: Size) -> Size {
  proved require options.min_buckets >= 1

  claim result == min(one_bucket + (options.min_buckets - 1) * bucket_cost(options), reading_count)

  // Each bucket costs at least a point. Past this, the product could overflow.
  if options.min_buckets - 1 >= reading_count { return reading_count }
  min(one_bucket + (options.min_buckets - 1) * options.mode.points_per_bucket, reading_count)
}

// What one run costs in these very buckets.
pub spec fn run_cost(xs: [F64], run: Span, mode: Mode, boundaries: [F64]) -> Int {
  match mode {
    :extremes => buckets.leading_count(xs, run.start, run.end, boundaries, 4)
    :triangles => triangles.points_needed(xs, run, boundaries)
  }
}
