// Splits a series at its breaks into runs, which are the stretches of visible readings that can
// each be drawn unbroken.

import ./fewerpoints { Options }
import ./rules { continues_run, drawable_count, early_count, is_drawable, is_in_order, is_run }
import ./span { Span, are_apart }

// Splits the visible items at each long gap, and at each missing reading, which is left out.
pub fn find_runs(xs: [F64], ys: [F64], options: Options) -> List<Span> {
  require xs.size == ys.size
  proved require is_in_order(xs), not options.from.is_nan()

  claim every run in result { is_run(xs, ys, options, run.start, run.end - 1) }

  claim are_apart(result, xs.size)
  claim result.sum(run => run.size()) <= xs.size
  claim result.sum(run => run.size()) == drawable_count(xs, ys, options, xs.size)
  claim every at in 0..xs.size {
    if is_drawable(xs, ys, options, at) {
      any run in result { run.start <= at < run.end }
    }
  }

  claim result.sum(run => min(run.size(), options.mode.points_per_segment))
    == early_count(xs, ys, options, xs.size)

  visible = between(xs, options.from, options.to)
  var runs = List<Span>(), start = visible.start
  while start < visible.end {
    invariant visible.start <= start <= visible.end
    invariant not continues_run(xs, ys, options, start)
    invariant every run in runs {
      run.end <= start and is_run(xs, ys, options, run.start, run.end - 1)
    }

    invariant runs.sum(run => run.size()) <= start
    invariant runs.sum(run => run.size()) == drawable_count(xs, ys, options, start)
    invariant every i in 1..runs.size { runs[i - 1].end <= runs[i].start }
    invariant every at in 0..start {
      if is_drawable(xs, ys, options, at) {
        any run in runs { run.start <= at < run.end }
      }
    }

    invariant runs.sum(run => min(run.size(), options.mode.points_per_segment))
      == early_count(xs, ys, options, start)

    if not ys[start].is_finite() {
      start += 1
      continue
    }

    var end = start + 1
    while end < visible.end and ys[end].is_finite() and xs[end] - xs[end - 1] <= options.max_gap {
      invariant start < end <= visible.end and ys[end - 1].is_finite()
      invariant every at in start + 1..end { continues_run(xs, ys, options, at) }
      invariant drawable_count(xs, ys, options, end)
        == drawable_count(xs, ys, options, start) + end - start
      invariant early_count(xs, ys, options, end)
        == early_count(xs, ys, options, start) + min(end - start, options.mode.points_per_segment)

      end += 1
    }

    runs.push(Span { start, end })
    start = end
  }

  proof hidden_items_add_nothing(xs, ys, options, start)
  runs
}

proof fn hidden_items_add_nothing(xs: [F64], ys: [F64], options: Options, end: Int) {
  require 0 <= end <= xs.size
  require every at in end..xs.size { not is_drawable(xs, ys, options, at) }
  decreases xs.size - end

  claim early_count(xs, ys, options, xs.size) == early_count(xs, ys, options, end)
  claim drawable_count(xs, ys, options, xs.size) == drawable_count(xs, ys, options, end)

  // Without this step it takes a long search, which fails a plain `stet prove` in a user's program.
  if end < xs.size { hidden_items_add_nothing(xs, ys, options, end + 1) }
}

// Returns the items whose x is in from..=to.
fn between(xs: [F64], from: F64, to: F64) -> Span {
  proved require is_in_order(xs), not from.is_nan()

  claim result.end <= xs.size
  claim every at in 0..xs.size { (result.start <= at < result.end) == (from <= xs[at] <= to) }

  start = xs.partition_point(x => x < from)
  Span { start, end: start + xs[start..].partition_point(x => x <= to) }
}
