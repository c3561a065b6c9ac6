// What select promises, in terms of the whole input, whether or not missing readings are skipped.
part of rules

// Whether every point has a reading, and is visible unless it's where a neighbor may be.
pub spec fn has_only_readings(
  xs: [F64],
  ys: [F64],
  options: Options,
  segments: [List<Int>],
) -> Bool {
  every i, segment in segments {
    every j, at in segment {
      0 <= at < ys.size
        and ys[at].is_finite()
        and (is_drawable(xs, ys, options, at)
          or (options.keep_neighbors and is_outermost(i, segments.size, j, segment.size)))
    }
  }
}

pub spec fn crosses_no_break(
  xs: [F64],
  ys: [F64],
  options: Options,
  segments: [List<Int>],
) -> Bool {
  every segment in segments {
    every a in 0..ys.size {
      every b in 0..ys.size {
        if are_consecutive_readings(ys, a, b) and spans(segment, a, b) {
          are_joined(xs, ys, options, a, b)
        }
      }
    }
  }
}

pub spec fn makes_up_no_break(
  xs: [F64],
  ys: [F64],
  options: Options,
  segments: [List<Int>],
) -> Bool {
  every a in 0..ys.size {
    every b in 0..ys.size {
      if is_drawable(xs, ys, options, a)
          and is_drawable(xs, ys, options, b)
          and are_joined(xs, ys, options, a, b) {
        any segment in segments { spans(segment, a, b) }
      }
    }
  }
}

// Whether each visible reading's bucket keeps one that's at least as low, and one at least as high.
// A neighbor doesn't count.
pub spec fn keeps_extremes(
  xs: [F64],
  ys: [F64],
  options: Options,
  boundaries: [F64],
  segments: [List<Int>],
) -> Bool {
  every at in 0..xs.size {
    if is_drawable(xs, ys, options, at) {
      any segment in segments {
        is_enclosed(xs, ys, boundaries, visible_points(xs, ys, options, segment), at)
      }
    }
  }
}
