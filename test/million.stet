// Reduces a million readings in a built program, at the smallest, a usual and the largest budget.
import fewerpoints { Mode, Options, reduce, select }
import random

const count = 1_000_000
const width = 800

data Reading { second: Int, value: F64 }

fn reduced(readings: [Reading], mode: Mode, budget: Int) -> List<List<Reading>> {
  options = Options { from: 0.0, to: F64(count), budget, mode, max_gap: 1.0 }
  reduce(readings, reading => F64(reading.second), reading => reading.value, options)
}

// The lowest and highest value in each column of pixels.
fn outline(readings: [Reading]) -> List<(F64?, F64?)> {
  readings.chunks_by(reading => reading.second * width / count).map(column => {
    values = column.map(reading => reading.value)
    (values.min(), values.max())
  })
}

fn insist(holds: Bool, rule: Str) {
  if not holds { panic("broken: {rule}") }
}

// Zooms in between readings at both ends, and follows a refusal's `needed`.
fn check_both_options(readings: [Reading], mode: Mode, min_buckets: Int) {
  xs = readings.map(reading => F64(reading.second))
  ys = readings.map(reading => reading.value)
  plain = Options { from: 0.5, to: xs[xs.size - 1] - 0.5, budget: 0, mode, max_gap: 1.0 }
  options = Options { ..plain, min_buckets, keep_neighbors: true }

  var needed = 0
  _ = select(xs, ys, options) catch :budget_too_small(least) { needed = least }
  chosen = select(xs, ys, Options { ..options, budget: needed })
  kept = chosen.segments.flatten()
  insist(kept.size <= needed, "the neighbors are within the budget")
  insist(kept[0] == 0 and kept[kept.size - 1] == xs.size - 1, "the line reaches both edges")
  insist(
    chosen.boundaries.size + 1 == min_buckets or kept.size == xs.size,
    "the buckets are paid for",
  )

  without = select(xs, ys, Options { ..plain, budget: needed - 2 })
  insist(kept[1..kept.size - 1] == without.segments.flatten(), "the visible items are the same")
  insist(chosen.boundaries == without.boundaries, "the boundaries are the same")
}

fn main() {
  var rng = random.new(7)
  readings = List.filled_by(count, second => Reading { second, value: rng.float() })

  drawn = reduced(readings, :extremes, 4 * width)
  insist(drawn.size == 1 and outline(drawn[0]) == outline(readings), "the chart looks the same")

  with_gaps = readings.filter(reading => reading.second % 10_000 != 9_999)
  for mode in Mode.all {
    for min_buckets in [1, width, 200_000, Int.max_value()] {
      check_both_options(with_gaps, mode, min_buckets)
    }

    for budget in [100 * mode.points_per_segment, 4 * width, with_gaps.size - 1] {
      segments = reduced(with_gaps, mode, budget)
      insist(segments.sum(segment => segment.size) <= budget, "the budget is kept")
      insist(segments.size == 100, "there's a segment for each stretch of data")
      for i, segment in segments {
        ends = (segment[0].second, segment[segment.size - 1].second)
        insist(ends == (i * 10_000, i * 10_000 + 9_998), "a segment reaches its breaks")
      }
    }
  }
}
