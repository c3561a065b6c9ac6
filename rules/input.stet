// What makes options and xs valid.
part of rules

// Stet allows no longer list in a running program, so this limits no caller. A proof's lists can be
// of any size, so one that passes a list to real code has to say that it's within this.
pub const longest_list = 1 << 48

pub spec fn is_in_order(values: [F64]) -> Bool {
  every j in 0..values.size {
    every i in 0..j + 1 { values[i] <= values[j] }
  }
}

// Whether these could be a series' xs.
pub spec fn is_axis(xs: [F64]) -> Bool {
  is_in_order(xs) and every x in xs { x.is_finite() }
}

// Whether this item's x isn't finite or is out of order, while all those before it are good.
pub spec fn is_first_bad_x(xs: [F64], at: Int) -> Bool {
  0 <= at < xs.size
    and (every i in 0..at { xs[i].is_finite() and (i == 0 or xs[i - 1] <= xs[i]) })
    and not (xs[at].is_finite() and (at == 0 or xs[at - 1] <= xs[at]))
}

pub spec fn has_valid_range(options: Options) -> Bool {
  options.from.is_finite() and options.to.is_finite() and options.from <= options.to
}

pub spec fn is_in_reach(grid: Grid, x: F64) -> Bool {
  x.is_finite() and x.abs() <= 1e40 and x.abs() <= 1e15 * grid.width
}

pub spec fn is_good_grid(grid: Grid, from: F64, to: F64) -> Bool {
  grid.width.is_finite()
    and grid.width > 0.0
    and is_in_reach(grid, grid.origin)
    and is_in_reach(grid, from)
    and is_in_reach(grid, to)
    and to - from <= 1e6 * grid.width
}

pub spec fn are_valid(options: Options) -> Bool {
  has_valid_range(options)
    and options.max_gap >= 0.0
    and options.min_buckets >= 1
    and if options.grid is some(grid) { is_good_grid(grid, options.from, options.to) }
}
