// Reduces a million readings in a built program, at the smallest, a usual and the largest budget,
// on grids, and with missing readings skipped.
import fewerpoints { Grid, Mode, Options, Selection }
import random

const count = 1_000_000
const width = 800

data Reading { second: Int, value: F64 }

// The same readings in both forms, for reduce and for select.
data Series { readings: List<Reading>, xs: List<F64>, ys: List<F64> }

fn Series.new(take readings: List<Reading>) -> Series {
  xs = readings.map(reading => F64(reading.second))
  ys = readings.map(reading => reading.value)
  Series { readings, xs, ys }
}

fn Series.with_missing(self, is_missing: fn(Int) -> Bool) -> Series {
  Series(@readings.map(reading => {
    if is_missing(reading.second) { Reading { ..reading, value: F64.nan() } } else { reading }
  }))
}

fn Series.select(self, options: Options) -> Selection { fewerpoints.select(@xs, @ys, options) }

fn Series.reduce(self, options: Options) -> List<List<Reading>> {
  fewerpoints.reduce(@readings, reading => F64(reading.second), reading => reading.value, options)
}

// Returns the `needed` of a call that should be refused.
fn Series.needed_by(self, options: Options) -> Int {
  _ = @select(options) catch :budget_too_small(needed) { return needed }
  panic("broken: the budget is refused")
}

// The lowest and highest value in each column of pixels.
fn outline(readings: [Reading]) -> List<(F64?, F64?)> {
  readings.chunks_by(reading => reading.second * width / count).map(column => {
    values = column.map(reading => reading.value)
    (values.min(), values.max())
  })
}

fn Series.full_outline(self) -> List<(F64?, F64?)> {
  outline(@readings.filter(reading => reading.value.is_finite()))
}

fn insist(holds: Bool, rule: Str) {
  if not holds { panic("broken: {rule}") }
}

fn check_outline(series: Series) {
  drawn = series.reduce(Options { from: 0.0, to: F64(count), budget: 4 * width, max_gap: 1.0 })
  insist(drawn.size == 1 and outline(drawn[0]) == series.full_outline(), "the chart looks the same")
}

// The series lacks the last of every 10,000 seconds, which leaves a hundred stretches of data.
fn check_gaps(with_gaps: Series, mode: Mode, budget: Int) {
  segments = with_gaps.reduce(Options { from: 0.0, to: F64(count), budget, mode, max_gap: 1.0 })
  insist(segments.sum(segment => segment.size) <= budget, "the budget is kept")
  insist(segments.size == 100, "there's a segment for each stretch of data")
  for i, segment in segments {
    ends = (segment[0].second, segment[segment.size - 1].second)
    insist(ends == (i * 10_000, i * 10_000 + 9_998), "a segment reaches its breaks")
  }
}

// Zooms in between readings at both ends, and follows a refusal's `needed`.
fn check_neighbors_with_min_buckets(series: Series, mode: Mode, min_buckets: Int) {
  last = series.xs.size - 1
  plain = Options { from: 0.5, to: series.xs[last] - 0.5, budget: 0, mode, max_gap: 1.0 }
  options = Options { ..plain, min_buckets, keep_neighbors: true }

  needed = series.needed_by(options)
  chosen = series.select(Options { ..options, budget: needed })
  kept = chosen.segments.flatten()
  insist(kept.size <= needed, "the neighbors are within the budget")
  insist(kept[0] == 0 and kept[kept.size - 1] == last, "the line reaches both edges")
  insist(
    chosen.boundaries.size + 1 == min_buckets or kept.size == series.xs.size,
    "the buckets are paid for",
  )

  without = series.select(Options { ..plain, budget: needed - 2 })
  insist(kept[1..kept.size - 1] == without.segments.flatten(), "the visible items are the same")
  insist(chosen.boundaries == without.boundaries, "the boundaries are the same")
}

fn check_grid_with_breaks(unbroken: Series) {
  series = unbroken.with_missing(second => second is 300_100 | 700_100)
  options = Options { from: 0.0, to: F64(count), budget: 3200, grid: Grid { width: 1250.0 } }
  insist(series.needed_by(options) == 3208, "each break costs four more points")

  chosen = series.select(Options { ..options, budget: 3208 })
  insist(
    chosen.segments.size == 3 and chosen.boundaries.size + 1 == width,
    "there's a bucket per pixel",
  )
  drawn = chosen.segments.flatten().map(at => series.readings[at])
  insist(outline(drawn) == series.full_outline(), "the chart with breaks looks the same")
}

// Pans by a little over a bucket, and compares the items in first..=last.
fn check_panning(series: Series, mode: Mode, needs: (Int, Int), first: Int, last: Int) {
  before = Options { from: 0.0, to: 500_000.0, budget: 0, mode, grid: Grid { width: 625.0 } }
  after = Options { ..before, from: 700.0, to: 500_700.0 }
  insist((series.needed_by(before), series.needed_by(after)) == needs, "only data is paid for")

  middles = [before, after].map(options => {
    kept = series.select(Options { ..options, budget: needs.1 }).segments.flatten()
    kept.filter(at => first <= at <= last)
  })

  insist(middles[0].size > 790 and middles[0] == middles[1], "the middle holds still")
}

// The range is a million widths long, and several readings share each x.
fn check_longest_grid(spread: Series, mode: Mode, per_bucket: Int) {
  series = Series(spread.readings.map(reading => {
    Reading { ..reading, second: reading.second / per_bucket }
  }))

  options = Options { from: 0.0, to: 1e6, budget: 0, mode, grid: Grid { width: 1.0 } }
  needed = series.needed_by(options)
  ends = if mode == :triangles { 2 } else { 0 }
  insist(needed == ends + count / per_bucket * mode.points_per_bucket, "empty buckets are free")

  chosen = series.select(Options { ..options, budget: needed })
  insist(chosen.boundaries.size == 999_999, "the grid isn't coarsened")
  insist(chosen.segments[0].size <= needed, "the longest grid is within the budget")
}

// Zooms in until the grid has fewer buckets than were asked for.
fn check_coarse_grid() {
  series = Series(List.filled_by(count, second => Reading { second, value: F64(second % 100) }))
  grid = Grid { width: 1250.0 }
  options = Options { from: 0.0, to: 400_000.0, budget: 3200, min_buckets: 400, grid }
  for budget in [3200, 400_000] {
    var buckets = 0
    _ = series.select(Options { ..options, budget }) catch :too_few_buckets(n) { buckets = n }
    insist(buckets == 320, "the grid is blamed")
  }

  whole = series.select(Options { ..options, budget: 400_001 }).segments
  insist(whole == [List.filled_by(400_001, i => i)], "readings that fit need no buckets")

  thinned = series.select(Options { ..options, min_buckets: 320 }).segments
  insist(thinned.size == 1 and thinned[0].size == 1120, "fewer buckets can be accepted")
}

// Every other bucket has two overload marks, which should count in its mean as two zeros would.
fn check_marks(series: Series, per_bucket: Int) {
  grid = Grid { width: F64(per_bucket) }
  options = Options { from: 0.0, to: F64(count), budget: count - 1, mode: :triangles, grid }
  unmarked = [0.0, 9.9e37, 1.7e308].map(mark => {
    var ys = series.ys
    for at in per_bucket + 1..count by 2 * per_bucket { (ys[at], ys[at + 1]) = (mark, -mark) }
    fewerpoints.select(series.xs, ys, options).segments[0].filter(at => at / per_bucket % 2 == 0)
  })

  insist(unmarked.all(kept => kept == unmarked[0]), "marks that cancel change no other bucket")
}

// One reading in a thousand is missing.
fn check_skipping(unbroken: Series) {
  series = unbroken.with_missing(second => second % 1000 == 500)
  breaking = Options { from: 0.0, to: F64(count), budget: 3200 }
  skipping = Options { ..breaking, skip_missing: true }
  insist(series.needed_by(breaking) == 4004, "each break costs four points")

  grid = Grid { width: 1250.0 }
  insist(series.needed_by(Options { ..breaking, grid }) == 6400, "breaks cost points on a grid")
  insist(series.needed_by(Options { ..skipping, grid, budget: 0 }) == 3200, "skipping is free")

  full = series.full_outline()
  for options in [skipping, Options { ..skipping, grid }] {
    chosen = series.select(options)
    insist(chosen.segments.size == 1, "the line goes on through missing readings")
    insist(chosen.boundaries.size + 1 == width, "missing readings cost no buckets")

    drawn = series.reduce(options)[0]
    insist(drawn.map(reading => reading.second) == chosen.segments[0], "both calls skip alike")
    insist(outline(drawn) == full, "the chart that skips looks the same")
  }
}

// Only the first and last items have readings, and the range is between them.
fn check_longest_outage(unbroken: Series, mode: Mode) {
  series = unbroken.with_missing(second => 0 < second < count - 1)
  options = Options {
    from: 4e5,
    to: 6e5,
    budget: 2,
    mode,
    keep_neighbors: true,
    skip_missing: true,
  }

  insist(series.select(options).segments == [[0, count - 1]], "a neighbor can be far away")
  insist(
    series.select(Options { ..options, max_gap: 60.0 }).segments.is_empty(),
    "an outage that's longer than max_gap isn't bridged",
  )
}

fn main() {
  var rng = random.new(7)
  series = Series(List.filled_by(count, second => Reading { second, value: rng.float() }))

  check_outline(series)
  check_skipping(series)
  check_coarse_grid()
  check_grid_with_breaks(series)
  check_panning(series, :extremes, (3200, 3204), 1250, 499_374)
  check_panning(series, :triangles, (802, 803), 1875, 498_749)
  check_longest_grid(series, :extremes, 5)
  check_longest_grid(series, :triangles, 2)
  for per_bucket in [5, 1250, 250_000] { check_marks(series, per_bucket) }

  with_gaps = Series(series.readings.filter(reading => reading.second % 10_000 != 9_999))
  for mode in Mode.all {
    check_longest_outage(series, mode)
    for min_buckets in [1, width, 200_000, Int.max_value()] {
      check_neighbors_with_min_buckets(with_gaps, mode, min_buckets)
    }

    for budget in [100 * mode.points_per_segment, 4 * width, with_gaps.xs.size - 1] {
      check_gaps(with_gaps, mode, budget)
    }
  }
}
