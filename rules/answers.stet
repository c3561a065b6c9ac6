// What select promises, in terms of the whole input, whether or not missing readings are skipped.
part of rules

// Whether a refused call should get this problem. Just one fits any call: a bad range comes first,
// then a bad max_gap, min_buckets or grid, then the earliest bad x. For valid input, a grid that
// has too few buckets is to blame, and otherwise the budget is.
pub spec fn is_to_blame(problem: Problem, xs: [F64], ys: [F64], options: Options) -> Bool {
  has_valid_gap = has_valid_range(options) and options.max_gap >= 0.0
  is_valid = are_valid(options) and is_axis(xs)
  match problem {
    :bad_range => not has_valid_range(options)
    :bad_max_gap => has_valid_range(options) and not has_valid_gap
    :bad_min_buckets => has_valid_gap and options.min_buckets < 1
    :bad_grid => has_valid_gap and options.min_buckets >= 1 and not are_valid(options)
    :x_not_finite(at) => are_valid(options) and is_first_bad_x(xs, at) and not xs[at].is_finite()
    :x_out_of_order(at) => are_valid(options) and is_first_bad_x(xs, at) and xs[at].is_finite()
    :too_few_buckets(count) =>
      is_valid and is_grid_too_coarse(options) and count == grid_bucket_count(options)
    :budget_too_small(needed) =>
      is_valid and not is_grid_too_coarse(options) and needed == least_budget(xs, ys, options)
  }
}

// Whether every point has a reading, and is visible unless it's where a neighbor may be.
pub spec fn has_only_readings(
  xs: [F64],
  ys: [F64],
  options: Options,
  segments: [List<Int>],
) -> Bool {
  every i, segment in segments {
    every j, at in segment {
      0 <= at < ys.size
        and ys[at].is_finite()
        and (is_drawable(xs, ys, options, at)
          or (options.keep_neighbors and is_outermost(i, segments.size, j, segment.size)))
    }
  }
}

pub spec fn crosses_no_break(
  xs: [F64],
  ys: [F64],
  options: Options,
  segments: [List<Int>],
) -> Bool {
  every segment in segments {
    every a in 0..ys.size {
      every b in 0..ys.size {
        if are_consecutive_readings(ys, a, b) and spans(segment, a, b) {
          are_joined(xs, ys, options, a, b)
        }
      }
    }
  }
}

pub spec fn makes_up_no_break(
  xs: [F64],
  ys: [F64],
  options: Options,
  segments: [List<Int>],
) -> Bool {
  every a in 0..ys.size {
    every b in 0..ys.size {
      if is_drawable(xs, ys, options, a)
          and is_drawable(xs, ys, options, b)
          and are_joined(xs, ys, options, a, b) {
        any segment in segments { spans(segment, a, b) }
      }
    }
  }
}

// Whether each visible reading's bucket keeps one that's at least as low, and one at least as high.
// A neighbor doesn't count.
pub spec fn keeps_extremes(
  xs: [F64],
  ys: [F64],
  options: Options,
  boundaries: [F64],
  segments: [List<Int>],
) -> Bool {
  every at in 0..xs.size {
    if is_drawable(xs, ys, options, at) {
      any segment in segments {
        is_enclosed(xs, ys, boundaries, visible_points(xs, ys, options, segment), at)
      }
    }
  }
}
