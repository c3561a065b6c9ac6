// Shows that what the runs cost on a grid is what the rules say that their items do.
part of budgets

pub proof fn runs_cost_what_is_paid_for(
  xs: [F64],
  ys: [F64],
  options: Options,
  runs: [Span],
  boundaries: [F64],
) {
  require xs.size == ys.size, are_apart(runs, xs.size)
  require every run in runs { is_run(xs, ys, options, run.start, run.end - 1) }
  require every at in 0..xs.size {
    if is_drawable(xs, ys, options, at) {
      any run in runs { run.start <= at < run.end }
    }
  }

  claim runs.sum(run => run_cost(xs, run, options.mode, boundaries))
    == paid_count(xs, ys, options, boundaries, xs.size)
  claim paid_count(xs, ys, options, boundaries, xs.size) <= drawable_count(xs, ys, options, xs.size)

  first_runs_cost(xs, ys, options, runs, boundaries, xs.size)
}

// This is about the runs that hold all the visible readings before end.
proof fn first_runs_cost(
  xs: [F64],
  ys: [F64],
  options: Options,
  runs: [Span],
  boundaries: [F64],
  end: Int,
) {
  require xs.size == ys.size, 0 <= end <= xs.size, are_apart(runs, end)
  require every run in runs { is_run(xs, ys, options, run.start, run.end - 1) }
  require every at in 0..end {
    if is_drawable(xs, ys, options, at) {
      any run in runs { run.start <= at < run.end }
    }
  }

  decreases runs.size

  claim runs.sum(run => run_cost(xs, run, options.mode, boundaries))
    == paid_count(xs, ys, options, boundaries, end)

  if not runs.is_empty() {
    spec last = runs[runs.size - 1]
    spec earlier = runs[..runs.size - 1]

    first_runs_cost(xs, ys, options, earlier, boundaries, last.start)
    one_run_costs(xs, ys, options, last, boundaries)
    hidden_items_are_free(xs, ys, options, boundaries, last.end, end)
  }
}

proof fn one_run_costs(xs: [F64], ys: [F64], options: Options, run: Span, boundaries: [F64]) {
  require xs.size == ys.size, run.start < run.end <= xs.size
  require is_run(xs, ys, options, run.start, run.end - 1)

  claim paid_count(xs, ys, options, boundaries, run.end)
    == paid_count(xs, ys, options, boundaries, run.start)
      + run_cost(xs, run, options.mode, boundaries)

  if options.mode == :extremes {
    prove every at in run.start..run.end {
      is_paid_for(xs, ys, options, boundaries, at)
        == buckets.is_leading(xs, run.start, boundaries, 4, at)
    }

    leaders_are_paid_for(xs, ys, options, boundaries, run.start, run.end, 4)
  } else {
    prove is_paid_for(xs, ys, options, boundaries, run.start)
    prove is_paid_for(xs, ys, options, boundaries, run.end - 1)
    prove every at in run.start + 1..run.end - 1 {
      is_paid_for(xs, ys, options, boundaries, at)
        == buckets.is_leading(xs, run.start + 1, boundaries, 1, at)
    }

    prove paid_count(xs, ys, options, boundaries, run.start + 1)
      == paid_count(xs, ys, options, boundaries, run.start) + 1
    prove paid_count(xs, ys, options, boundaries, run.end)
      == paid_count(xs, ys, options, boundaries, run.end - 1) + 1
    if run.size() >= 2 {
      leaders_are_paid_for(xs, ys, options, boundaries, run.start + 1, run.end - 1, 1)
    }
  }
}

proof fn leaders_are_paid_for(
  xs: [F64],
  ys: [F64],
  options: Options,
  boundaries: [F64],
  start: Int,
  end: Int,
  most: Int,
) {
  require 0 <= start <= end
  require every at in start..end {
    is_paid_for(xs, ys, options, boundaries, at)
      == buckets.is_leading(xs, start, boundaries, most, at)
  }

  decreases end - start

  claim paid_count(xs, ys, options, boundaries, end)
    == paid_count(xs, ys, options, boundaries, start)
      + buckets.leading_count(xs, start, end, boundaries, most)

  if start < end {
    leaders_are_paid_for(xs, ys, options, boundaries, start, end - 1, most)
  }
}

proof fn hidden_items_are_free(
  xs: [F64],
  ys: [F64],
  options: Options,
  boundaries: [F64],
  start: Int,
  end: Int,
) {
  require 0 <= start <= end, every at in start..end { not is_drawable(xs, ys, options, at) }
  decreases end - start

  claim paid_count(xs, ys, options, boundaries, end)
    == paid_count(xs, ys, options, boundaries, start)

  if start < end {
    hidden_items_are_free(xs, ys, options, boundaries, start, end - 1)
  }
}
