// Follows the README's advice for a series with many breaks.
import fewerpoints { Mode, Options, select }

const count = 20_000
const buckets = 100

test "a budget of `needed` buys one bucket, and the README's sum buys as many as were wanted" {
  mode = each(Mode.all)

  // The sensor drops every tenth reading at first, and then draws 19 clean waves.
  xs = List.filled_by(count, i => F64(i))
  ys = List.filled_by(count, i => {
    if i < 1000 and i % 10 == 9 { F64.nan() } else { F64((i % 1000 - 500).abs()) }
  })

  options = Options { from: 0.0, to: F64(count), budget: 0, mode }
  needed = 101 * mode.points_per_segment
  expect select(xs, ys, options) fails :budget_too_small(needed)

  least = select(xs, ys, Options { ..options, budget: needed })
  expect least.boundaries.is_empty() and least.segments[100].size <= mode.points_per_segment

  budget = needed + (buckets - 1) * mode.points_per_bucket
  enough = select(xs, ys, Options { ..options, budget })
  expect enough.boundaries.size == buckets - 1
  expect enough.segments[100].count(at => ys[at] == 0.0) == 19
}
