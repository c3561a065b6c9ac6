// Looks at one series through many windows, and compares what each bucket of a grid keeps.
import fewerpoints { Grid, Mode, Options, select }
import random
import ./helpers { Series }

// A bucket that has visible readings, with the positions in the whole series of those that it kept.
data Bucket { number: Int, kept: List<Int> }

// Some items share an x, many are on a grid line, and the gaps leave some buckets empty.
fn random_series(edit rng: random.Rng, origin: F64, step: F64) -> Series {
  (count, rarity, jitter) = (20 + rng.below(200), 3 + rng.below(60), F64(rng.below(2)))
  var steps = 0
  xs = List.filled_by(count, _ => {
    steps += if rng.below(rarity) == 0 { rng.below(40) } else { rng.below(3) }
    origin + step * F64(steps)
  })

  ys = List.filled_by(count, _ => {
    if rng.below(rarity) == 0 { F64.nan() } else { 0.1 * F64(rng.below(6)) + jitter * rng.float() }
  })

  Series { xs, ys }
}

// Counts the grid lines from the origin up to x, apart from one at the very end of the range.
fn bucket_number(grid: Grid, to: F64, x: F64) -> Int {
  var number = 0
  loop {
    grid_line = grid.origin + F64(number + 1) * grid.width
    if grid_line > x or grid_line >= to { return number }
    number += 1
  }
}

// Draws a random range of a random part of the series, and returns the buckets that must be steady.
fn middle_buckets(
  edit rng: random.Rng,
  series: Series,
  usual: Options,
  grid: Grid,
) -> List<Bucket> {
  count = series.xs.size
  (start, end) = (rng.below(count / 3), count - rng.below(count / 3))
  from = series.xs[rng.below(count / 2)] - F64(rng.below(2)) * rng.float() * grid.width
  to = series.xs[count - 1 - rng.below(count / 2)] + F64(rng.below(2)) * rng.float() * grid.width
  visible = List
    .filled_by(end - start, i => start + i)
    .filter(at => from <= series.xs[at] <= to and series.ys[at].is_finite())

  budget = visible.size - 1 - rng.below(3)
  options = Options { ..usual, from, to, budget, keep_neighbors: rng.below(2) == 0, grid }
  selection = select(
    series.xs[start..end],
    series.ys[start..end],
    options,
  ) catch :budget_too_small(_) {
    return []
  }

  kept = selection.segments.flatten().map(at => start + at)
  all = visible.chunks_by(at => bucket_number(grid, to, series.xs[at])).map(items => Bucket {
    number: bucket_number(grid, to, series.xs[items[0]]),
    kept: items.filter(at => kept.has(at)),
  })

  margin = if usual.mode == :extremes { 1 } else { 2 }
  if all.size <= 2 * margin { [] } else { copy all[margin..all.size - margin] }
}

test "a bucket in the middle keeps the same items, whatever the range and the ends of the input" (
  seed: Int,
  mode: Mode,
  skip_missing: Bool,
) {
  var rng = random.new(seed), compared = 0

  // A series can be too sparse to have any bucket in the middle of two calls.
  while compared < 50 {
    (origin, step) = [(0.0, 1.0), (-7.3, 0.1), (1_799_280_000.1, 0.001)][rng.below(3)]
    series = random_series(edit rng, origin, step)
    grid = Grid { width: step * F64(2 + rng.below(15)), origin }
    max_gap = step * F64(2 + rng.below(50))
    usual = Options { from: 0.0, to: 0.0, budget: 0, mode, max_gap, skip_missing }

    var seen = Map<Int, List<Int>>()
    for _ in 0..8 {
      for bucket in middle_buckets(edit rng, series, usual, grid) {
        if seen.get(bucket.number) is some(before) {
          expect bucket.kept == before
          compared += 1
        }

        seen[bucket.number] = bucket.kept
      }
    }
  }
}
