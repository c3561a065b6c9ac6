// Shows that runs which are returned whole keep all that any mode promises.
part of choice

proof fn nothing_is_lost(
  xs: [F64],
  ys: [F64],
  options: Options,
  runs: [Span],
  segments: [List<Int>],
) {
  require xs.size == ys.size, segments.size == runs.size
  require every run in runs { is_run(xs, ys, options, run.start, run.end - 1) }
  require every i, run in runs { segments[i] == range_list(run.start, run.end) }
  require every at in 0..xs.size {
    if is_drawable(xs, ys, options, at) {
      any run in runs { run.start <= at < run.end }
    }
  }

  claim keeps_every_reading(xs, ys, options, segments)
  claim every kept in segments { keeps_enough(xs, ys, options, [], kept) }

  prove every i, run in runs {
    every at in run.start..run.end { segments[i][at - run.start] == at }
  }

  prove every i, run in runs { keeps_enough(xs, ys, options, [], segments[i]) } by {
    whole_run_keeps_enough(xs, ys, options, run, segments[i])
  }
}

proof fn whole_run_keeps_enough(xs: [F64], ys: [F64], options: Options, run: Span, kept: [Int]) {
  require xs.size == ys.size, is_run(xs, ys, options, run.start, run.end - 1)
  require kept == range_list(run.start, run.end)

  claim keeps_enough(xs, ys, options, [], kept)

  // Each item is kept, and so encloses itself.
  prove every at in run.start..run.end {
    kept[at - run.start] == at and is_enclosed(xs, ys, [], kept, at)
  }
}
