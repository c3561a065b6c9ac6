// Thins each run in the caller's mode, to no more points than its buckets were priced at.

import ./budgets { run_cost }
import ./extremes
import ./fewerpoints { Options }
import ./rules {
  bucket_of, is_axis, is_in_order, keeps_a_stand_in_for_each, keeps_each_extreme,
  keeps_just_the_extremes, rises,
}
import ./span { Span, are_apart }
import ./triangles

// Returns the positions to keep from each run.
pub fn thin(
  xs: [F64],
  ys: [F64],
  runs: [Span],
  options: Options,
  boundaries: [F64],
) -> List<List<Int>> {
  require xs.size == ys.size
  proved require is_axis(xs), is_in_order(boundaries), are_apart(runs, xs.size)
  proved require every run in runs {
    every at in run.start..run.end { ys[at].is_finite() }
  }

  claim result.size == runs.size
  claim every i, run in runs { rises(result[i], run.start, run.end - 1) }
  claim every kept in result { keeps_enough(xs, ys, options, boundaries, kept) }
  claim every kept in result { keeps_no_more(xs, ys, options, boundaries, kept) }

  claim result.sum(segment => segment.size)
    <= runs.sum(run => min(run.size(), options.mode.points_per_segment))
      + options.mode.points_per_bucket * boundaries.size

  claim result.sum(segment => segment.size)
    <= runs.sum(run => run_cost(xs, run, options.mode, boundaries))

  var segments = List<List<Int>>()
  for done, run in runs {
    invariant segments.size == done

    invariant segments.sum(segment => segment.size)
      <= runs[..done].sum(each => run_cost(xs, each, options.mode, boundaries))

    // The runs so far have only used the boundaries up to their last item.
    invariant segments.sum(segment => segment.size)
      <= runs[..done].sum(each => min(each.size(), options.mode.points_per_segment))
        + options.mode.points_per_bucket
          * if done == 0 { 0 } else { bucket_of(boundaries, xs[runs[done - 1].end - 1]) }

    segments.push(match options.mode {
      :extremes => extremes.keep(xs, ys, run, boundaries)
      :triangles => triangles.keep(xs, ys, run, boundaries, is_on_grid: options.grid is not none)
    })
  }

  segments
}

// Whether one run keeps what its mode promises of every bucket.
pub spec fn keeps_enough(
  xs: [F64],
  ys: [F64],
  options: Options,
  boundaries: [F64],
  kept: [Int],
) -> Bool {
  match options.mode {
    :extremes => keeps_each_extreme(xs, ys, boundaries, kept)
    :triangles => keeps_a_stand_in_for_each(xs, ys, boundaries, kept)
  }
}

// Whether one run keeps just the items that its mode picks. For triangles, that's only said on a
// grid, where the pick rests on nothing but the bucket and those on either side of it.
pub spec fn keeps_no_more(
  xs: [F64],
  ys: [F64],
  options: Options,
  boundaries: [F64],
  kept: [Int],
) -> Bool {
  match options.mode {
    :extremes => keeps_just_the_extremes(xs, ys, boundaries, kept)
    :triangles => options.grid is none or triangles.keeps_just_the_apexes(xs, ys, boundaries, kept)
  }
}
