// Thins each run in the caller's mode, to no more points than its buckets were priced at.

import ./budgets { run_cost }
import ./extremes
import ./fewerpoints { Options }
import ./rules {
  bucket_of, has_stand_in, is_axis, is_edge_kept, is_enclosed, is_extreme, is_in_order, rises,
}
import ./span { Span, are_apart }
import ./triangles

// Returns the positions to keep from each run.
pub fn thin(
  xs: [F64],
  ys: [F64],
  runs: [Span],
  options: Options,
  boundaries: [F64],
) -> List<List<Int>> {
  require xs.size == ys.size
  proved require is_axis(xs), is_in_order(boundaries), are_apart(runs, xs.size)
  proved require every run in runs {
    every at in run.start..run.end { ys[at].is_finite() }
  }

  claim result.size == runs.size
  claim every i, run in runs { rises(result[i], run.start, run.end - 1) }
  claim if options.mode == :extremes {
    every i, run in runs {
      every at in run.start..run.end { is_enclosed(xs, ys, boundaries, result[i], at) }
    }
  }

  claim if options.mode == :extremes {
    every i, run in runs {
      every at in run.start + 1..run.end { is_edge_kept(xs, ys, boundaries, result[i], at) }
    }
  }

  claim if options.mode == :triangles {
    every i, run in runs {
      every at in run.start + 1..run.end - 1 { has_stand_in(xs, ys, boundaries, result[i], at) }
    }
  }

  claim if options.mode == :extremes {
    every i, run in runs {
      every at in run.start..run.end {
        result[i].has(at) == is_extreme(xs, ys, boundaries, run.start, run.end, at)
      }
    }
  }

  claim if options.mode == :triangles and options.grid is not none {
    every i, run in runs {
      every at in run.start..run.end {
        result[i].has(at) == triangles.is_apex(xs, ys, boundaries, run.start, run.end, at)
      }
    }
  }

  claim result.sum(segment => segment.size)
    <= runs.sum(run => min(run.size(), options.mode.points_per_segment))
      + options.mode.points_per_bucket * boundaries.size

  claim result.sum(segment => segment.size)
    <= runs.sum(run => run_cost(xs, run, options.mode, boundaries))

  var segments = List<List<Int>>()
  for done, run in runs {
    invariant segments.size == done

    invariant segments.sum(segment => segment.size)
      <= runs[..done].sum(each => run_cost(xs, each, options.mode, boundaries))

    // The runs so far have only used the boundaries up to their last item.
    invariant segments.sum(segment => segment.size)
      <= runs[..done].sum(each => min(each.size(), options.mode.points_per_segment))
        + options.mode.points_per_bucket
          * if done == 0 { 0 } else { bucket_of(boundaries, xs[runs[done - 1].end - 1]) }

    segments.push(match options.mode {
      :extremes => extremes.keep(xs, ys, run, boundaries)
      :triangles => triangles.keep(xs, ys, run, boundaries, is_on_grid: options.grid is not none)
    })
  }

  segments
}
