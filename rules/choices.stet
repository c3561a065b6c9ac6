// What choose promises, of a series in which every missing reading breaks the line.
part of rules

// Whether only neighbors are outside the range, and they come first or last.
pub spec fn has_only_neighbors_outside(
  xs: [F64],
  ys: [F64],
  options: Options,
  segments: [List<Int>],
) -> Bool {
  every i, segment in segments {
    every j, at in segment {
      is_drawable(xs, ys, options, at)
        or (is_neighbor(xs, ys, options, at) and is_outermost(i, segments.size, j, segment.size))
    }
  }
}

// Whether no segment crosses a long gap or a missing reading, even to reach a neighbor.
pub spec fn spans_only_joined_items(
  xs: [F64],
  ys: [F64],
  options: Options,
  segments: [List<Int>],
) -> Bool {
  every segment in segments {
    segment.size > 0 and every at in segment[0] + 1..last_of(segment) + 1 {
      are_joined(xs, ys, options, at - 1, at)
    }
  }
}

// Whether the left neighbor begins the first segment and the right one ends the last, and neither
// is alone.
pub spec fn reaches_the_edges(
  xs: [F64],
  ys: [F64],
  options: Options,
  segments: [List<Int>],
) -> Bool {
  every at in 0..xs.size {
    (if is_left_neighbor(xs, ys, options, at) {
      segments.first() is some(first) and first.size >= 2 and first[0] == at
    })
      and if is_right_neighbor(xs, ys, options, at) {
        segments.last() is some(last) and last.size >= 2 and last_of(last) == at
      }
  }
}

// Whether some segments are whole runs in order, and leave out no visible reading.
pub spec fn are_all_runs(xs: [F64], ys: [F64], options: Options, visible: [List<Int>]) -> Bool {
  is_subsequence(visible, xs.size)
    and (every segment in visible { is_run(xs, ys, options, segment[0], last_of(segment)) })
    and every at in 0..xs.size {
      if is_drawable(xs, ys, options, at) {
        any segment in visible { segment[0] <= at <= last_of(segment) }
      }
    }
}

pub spec fn keeps_every_reading(
  xs: [F64],
  ys: [F64],
  options: Options,
  visible: [List<Int>],
) -> Bool {
  every at in 0..xs.size {
    if is_drawable(xs, ys, options, at) {
      any segment in visible { segment.has(at) }
    }
  }
}

// Whether there are as many buckets as the budget pays for after the neighbors. On a grid, they're
// the grid's own, whatever the budget.
pub spec fn are_the_boundaries_due(
  xs: [F64],
  ys: [F64],
  options: Options,
  boundaries: [F64],
) -> Bool {
  if options.grid is not none { return identical(boundaries, grid_boundaries(options)) }
  spare = options.budget - neighbor_count(xs, ys, options) - early_count(xs, ys, options, xs.size)
  boundaries.size == spare / bucket_cost(options)
}

// Whether some boundaries divide the visible range, and do so evenly if there's no grid. The prover
// can't follow rounding in numbers much larger than 1e40.
pub spec fn divide_the_range(options: Options, boundaries: [F64]) -> Bool {
  is_in_order(boundaries)
    and (every boundary in boundaries { options.from <= boundary <= options.to })
    and if options.grid is none and -1e40 <= options.from and options.to <= 1e40 {
      are_evenly_spaced(boundaries, options.from, options.to)
    }
}

// Whether one run keeps its lowest and highest values in every bucket, and its first and last items
// there, which are those beside a boundary.
pub spec fn keeps_each_extreme(xs: [F64], ys: [F64], boundaries: [F64], kept: [Int]) -> Bool {
  kept.size > 0
    and (every at in kept[0]..last_of(kept) + 1 { is_enclosed(xs, ys, boundaries, kept, at) })
    and every at in kept[0] + 1..last_of(kept) + 1 { is_edge_kept(xs, ys, boundaries, kept, at) }
}

// Whether one run keeps those and nothing else, with the earliest winning a tie.
pub spec fn keeps_just_the_extremes(xs: [F64], ys: [F64], boundaries: [F64], kept: [Int]) -> Bool {
  kept.size > 0 and every at in kept[0]..last_of(kept) + 1 {
    kept.has(at) == is_extreme(xs, ys, boundaries, kept[0], last_of(kept) + 1, at)
  }
}

// Whether one run keeps an item of every bucket that it has any in between its ends.
pub spec fn keeps_a_stand_in_for_each(
  xs: [F64],
  ys: [F64],
  boundaries: [F64],
  kept: [Int],
) -> Bool {
  kept.size > 0
    and every at in kept[0] + 1..last_of(kept) { has_stand_in(xs, ys, boundaries, kept, at) }
}
