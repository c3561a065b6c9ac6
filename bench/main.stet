// Times both calls on a million readings.
import fewerpoints { Grid, Mode, Options, reduce, select }
import random
import extra/timing

const count = 1_000_000

data Reading { time: F64, value: F64 }

fn main() {
  var rng = random.new(1)
  readings = List.filled_by(count, i => Reading { time: F64(i), value: rng.float() })
  xs = readings.map(reading => reading.time)
  ys = readings.map(reading => reading.value)
  patchy_ys = List.filled_by(count, i => if i % 1000 == 500 { F64.nan() } else { ys[i] })

  report = timing.run((edit bench) => {
    for mode in Mode.all {
      usual = Options { from: 0.0, to: F64(count), budget: 3200, mode, max_gap: 5.0 }
      inputs = timing.inputs([usual])
      bench.time("reduce, {mode.name}", inputs, options => {
        reduce(readings, reading => reading.time, reading => reading.value, options)
      })

      bench.time("select, {mode.name}", inputs, options => select(xs, ys, options))

      on_grid = timing.inputs([Options { ..usual, grid: Grid { width: 1250.0 } }])
      bench.time("select, {mode.name}, on a grid", on_grid, options => select(xs, ys, options))

      skipping = timing.inputs([Options { ..usual, skip_missing: true }])
      bench.time("select, {mode.name}, skipping", skipping, options => {
        select(xs, patchy_ys, options)
      })

      // This makes as many buckets as there can be.
      largest = timing.inputs([Options { ..usual, budget: count - 1 }])
      bench.time("select, {mode.name}, huge budget", largest, options => select(xs, ys, options))
    }
  })

  Console.print(report.comparison_text("reduce, extremes"))
}
