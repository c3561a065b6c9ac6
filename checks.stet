// Refuses the options and the xs that no chart can be made from.

import ./fewerpoints { Options, Problem }
import ./grids
import ./rules { are_valid, is_axis }

pub fn check_options(options: Options) fails Problem {
  claim succeeds == are_valid(options)

  is_finite = options.from.is_finite() and options.to.is_finite()
  if not is_finite or options.from > options.to { fail :bad_range }
  if options.max_gap.is_nan() or options.max_gap < 0.0 { fail :bad_max_gap }
  if options.min_buckets < 1 { fail :bad_min_buckets }
  if options.grid is some(grid) and not grids.suits(grid, options.from, options.to) {
    fail :bad_grid
  }
}

// This looks outside the visible range too, since one misplaced item there could mislead the
// binary search for that range.
pub fn check_xs(xs: [F64]) fails Problem {
  claim succeeds == is_axis(xs)

  for at, x in xs {
    if not x.is_finite() { fail :x_not_finite(at) }
    if at > 0 and x < xs[at - 1] { fail :x_out_of_order(at) }
  }
}
