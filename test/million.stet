// Reduces a million readings in a built program, at the smallest, a usual and the largest budget,
// on grids, and with missing readings skipped.
import fewerpoints { Grid, Mode, Options, reduce, select }
import random

const count = 1_000_000
const width = 800

data Reading { second: Int, value: F64 }

fn reduced(readings: [Reading], mode: Mode, budget: Int) -> List<List<Reading>> {
  options = Options { from: 0.0, to: F64(count), budget, mode, max_gap: 1.0 }
  reduce(readings, reading => F64(reading.second), reading => reading.value, options)
}

// The lowest and highest value in each column of pixels.
fn outline(readings: [Reading]) -> List<(F64?, F64?)> {
  readings.chunks_by(reading => reading.second * width / count).map(column => {
    values = column.map(reading => reading.value)
    (values.min(), values.max())
  })
}

fn insist(holds: Bool, rule: Str) {
  if not holds { panic("broken: {rule}") }
}

// Zooms in between readings at both ends, and follows a refusal's `needed`.
fn check_both_options(readings: [Reading], mode: Mode, min_buckets: Int) {
  xs = readings.map(reading => F64(reading.second))
  ys = readings.map(reading => reading.value)
  plain = Options { from: 0.5, to: xs[xs.size - 1] - 0.5, budget: 0, mode, max_gap: 1.0 }
  options = Options { ..plain, min_buckets, keep_neighbors: true }

  var needed = 0
  _ = select(xs, ys, options) catch :budget_too_small(least) { needed = least }
  chosen = select(xs, ys, Options { ..options, budget: needed })
  kept = chosen.segments.flatten()
  insist(kept.size <= needed, "the neighbors are within the budget")
  insist(kept[0] == 0 and kept[kept.size - 1] == xs.size - 1, "the line reaches both edges")
  insist(
    chosen.boundaries.size + 1 == min_buckets or kept.size == xs.size,
    "the buckets are paid for",
  )

  without = select(xs, ys, Options { ..plain, budget: needed - 2 })
  insist(kept[1..kept.size - 1] == without.segments.flatten(), "the visible items are the same")
  insist(chosen.boundaries == without.boundaries, "the boundaries are the same")
}

// Returns the `needed` of a call that should be refused.
fn needed_by(xs: [F64], ys: [F64], options: Options) -> Int {
  _ = select(xs, ys, options) catch :budget_too_small(needed) { return needed }
  panic("broken: the budget is refused")
}

fn check_grid_with_breaks(readings: [Reading]) {
  xs = readings.map(reading => F64(reading.second))
  var ys = readings.map(reading => reading.value)
  (ys[300_100], ys[700_100]) = (F64.nan(), F64.nan())
  options = Options { from: 0.0, to: F64(count), budget: 3200, grid: Grid { width: 1250.0 } }
  insist(needed_by(xs, ys, options) == 3208, "each break costs four more points")

  chosen = select(xs, ys, Options { ..options, budget: 3208 })
  insist(
    chosen.segments.size == 3 and chosen.boundaries.size + 1 == width,
    "there's a bucket per pixel",
  )
  drawn = chosen.segments.flatten().map(at => readings[at])
  full = readings.filter(reading => ys[reading.second].is_finite())
  insist(outline(drawn) == outline(full), "the chart with breaks looks the same")
}

// Pans by a little over a bucket, and compares the items in first..=last.
fn check_panning(readings: [Reading], mode: Mode, needs: (Int, Int), first: Int, last: Int) {
  xs = readings.map(reading => F64(reading.second))
  ys = readings.map(reading => reading.value)
  before = Options { from: 0.0, to: 500_000.0, budget: 0, mode, grid: Grid { width: 625.0 } }
  after = Options { ..before, from: 700.0, to: 500_700.0 }
  insist((needed_by(xs, ys, before), needed_by(xs, ys, after)) == needs, "only data is paid for")

  middles = [before, after].map(options => {
    kept = select(xs, ys, Options { ..options, budget: needs.1 }).segments.flatten()
    kept.filter(at => first <= at <= last)
  })

  insist(middles[0].size > 790 and middles[0] == middles[1], "the middle holds still")
}

// The range is a million widths long, and several readings share each x.
fn check_longest_grid(readings: [Reading], mode: Mode, per_bucket: Int) {
  xs = readings.map(reading => F64(reading.second / per_bucket))
  ys = readings.map(reading => reading.value)
  options = Options { from: 0.0, to: 1e6, budget: 0, mode, grid: Grid { width: 1.0 } }
  needed = needed_by(xs, ys, options)
  ends = if mode == :triangles { 2 } else { 0 }
  insist(needed == ends + count / per_bucket * mode.points_per_bucket, "empty buckets are free")

  chosen = select(xs, ys, Options { ..options, budget: needed })
  insist(chosen.boundaries.size == 999_999, "the grid isn't coarsened")
  insist(chosen.segments[0].size <= needed, "the longest grid is within the budget")
}

// Zooms in until the grid has fewer buckets than were asked for.
fn check_coarse_grid() {
  xs = List.filled_by(count, i => F64(i))
  ys = List.filled_by(count, i => F64(i % 100))
  grid = Grid { width: 1250.0 }
  options = Options { from: 0.0, to: 400_000.0, budget: 3200, min_buckets: 400, grid }
  for budget in [3200, 400_000] {
    var buckets = 0
    _ = select(xs, ys, Options { ..options, budget }) catch :too_few_buckets(n) { buckets = n }
    insist(buckets == 320, "the grid is blamed")
  }

  whole = select(xs, ys, Options { ..options, budget: 400_001 }).segments
  insist(whole == [List.filled_by(400_001, i => i)], "readings that fit need no buckets")

  thinned = select(xs, ys, Options { ..options, min_buckets: 320 }).segments
  insist(thinned.size == 1 and thinned[0].size == 1120, "fewer buckets can be accepted")
}

// Every other bucket has two overload marks, which should count in its mean as two zeros would.
fn check_marks(readings: [Reading], per_bucket: Int) {
  xs = readings.map(reading => F64(reading.second))
  grid = Grid { width: F64(per_bucket) }
  options = Options { from: 0.0, to: F64(count), budget: count - 1, mode: :triangles, grid }
  unmarked = [0.0, 9.9e37, 1.7e308].map(mark => {
    var ys = readings.map(reading => reading.value)
    for at in per_bucket + 1..count by 2 * per_bucket { (ys[at], ys[at + 1]) = (mark, -mark) }
    select(xs, ys, options).segments[0].filter(at => at / per_bucket % 2 == 0)
  })

  insist(unmarked.all(kept => kept == unmarked[0]), "marks that cancel change no other bucket")
}

// One reading in a thousand is missing.
fn patchy_value(reading: Reading) -> F64 {
  if reading.second % 1000 == 500 { F64.nan() } else { reading.value }
}

fn check_skipping(readings: [Reading]) {
  xs = readings.map(reading => F64(reading.second))
  ys = readings.map(patchy_value)
  breaking = Options { from: 0.0, to: F64(count), budget: 3200 }
  skipping = Options { ..breaking, skip_missing: true }
  insist(needed_by(xs, ys, breaking) == 4004, "each break costs four points")

  grid = Grid { width: 1250.0 }
  insist(needed_by(xs, ys, Options { ..breaking, grid }) == 6400, "breaks cost points on a grid")
  insist(needed_by(xs, ys, Options { ..skipping, grid, budget: 0 }) == 3200, "skipping is free")

  full = outline(readings.filter(reading => ys[reading.second].is_finite()))
  for options in [skipping, Options { ..skipping, grid }] {
    chosen = select(xs, ys, options)
    insist(chosen.segments.size == 1, "the line goes on through missing readings")
    insist(chosen.boundaries.size + 1 == width, "missing readings cost no buckets")

    drawn = reduce(readings, reading => F64(reading.second), patchy_value, options)[0]
    insist(drawn.map(reading => reading.second) == chosen.segments[0], "both calls skip alike")
    insist(outline(drawn) == full, "the chart that skips looks the same")
  }
}

// Only the first and last items have readings, and the range is between them.
fn check_longest_outage(readings: [Reading], mode: Mode) {
  xs = readings.map(reading => F64(reading.second))
  var ys = List.filled(count, F64.nan())
  (ys[0], ys[count - 1]) = (1.0, 2.0)
  options = Options {
    from: 4e5,
    to: 6e5,
    budget: 2,
    mode,
    keep_neighbors: true,
    skip_missing: true,
  }

  insist(select(xs, ys, options).segments == [[0, count - 1]], "a neighbor can be far away")
  insist(
    select(xs, ys, Options { ..options, max_gap: 60.0 }).segments.is_empty(),
    "an outage that's longer than max_gap isn't bridged",
  )
}

fn main() {
  var rng = random.new(7)
  readings = List.filled_by(count, second => Reading { second, value: rng.float() })

  drawn = reduced(readings, :extremes, 4 * width)
  insist(drawn.size == 1 and outline(drawn[0]) == outline(readings), "the chart looks the same")

  check_skipping(readings)
  check_coarse_grid()
  check_grid_with_breaks(readings)
  check_panning(readings, :extremes, (3200, 3204), 1250, 499_374)
  check_panning(readings, :triangles, (802, 803), 1875, 498_749)
  check_longest_grid(readings, :extremes, 5)
  check_longest_grid(readings, :triangles, 2)
  for per_bucket in [5, 1250, 250_000] { check_marks(readings, per_bucket) }

  with_gaps = readings.filter(reading => reading.second % 10_000 != 9_999)
  for mode in Mode.all {
    check_longest_outage(readings, mode)
    for min_buckets in [1, width, 200_000, Int.max_value()] {
      check_both_options(with_gaps, mode, min_buckets)
    }

    for budget in [100 * mode.points_per_segment, 4 * width, with_gaps.size - 1] {
      segments = reduced(with_gaps, mode, budget)
      insist(segments.sum(segment => segment.size) <= budget, "the budget is kept")
      insist(segments.size == 100, "there's a segment for each stretch of data")
      for i, segment in segments {
        ends = (segment[0].second, segment[segment.size - 1].second)
        insist(ends == (i * 10_000, i * 10_000 + 9_998), "a segment reaches its breaks")
      }
    }
  }
}
