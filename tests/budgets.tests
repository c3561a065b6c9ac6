// What a budget buys a series with many breaks, and when min_buckets refuses it.
import fewerpoints { Mode, Options, select }
import ./helpers { twenty }

const count = 20_000
const buckets = 100

test "a budget of `needed` buys one bucket by default, or as many as min_buckets asks for" {
  mode = each(Mode.all)

  // The sensor drops every tenth reading at first, and then draws 19 clean waves.
  xs = List.filled_by(count, i => F64(i))
  ys = List.filled_by(count, i => {
    if i < 1000 and i % 10 == 9 { F64.nan() } else { F64((i % 1000 - 500).abs()) }
  })

  options = Options { from: 0.0, to: F64(count), budget: 0, mode }
  needed = 101 * mode.points_per_segment
  expect select(xs, ys, options) fails :budget_too_small(needed)

  least = select(xs, ys, Options { ..options, budget: needed })
  expect least.boundaries.is_empty() and least.segments[100].size <= mode.points_per_segment

  budget = needed + (buckets - 1) * mode.points_per_bucket
  expect select(xs, ys, Options { ..options, min_buckets: buckets }) fails :budget_too_small(budget)

  enough = select(xs, ys, Options { ..options, budget, min_buckets: buckets })
  expect enough == select(xs, ys, Options { ..options, budget })
  expect enough.boundaries.size == buckets - 1
  expect enough.segments[100].count(at => ys[at] == 0.0) == 19
}

test "799 dropouts in a million readings are refused until the budget pays for 800 buckets" {
  set_time_limit(120s)
  xs = List.filled_by(1_000_000, i => F64(i))
  ys = List.filled_by(xs.size, i => if 10 <= i <= 7990 and i % 10 == 0 { F64.nan() } else { 1.0 })
  options = Options { from: 0.0, to: 1_000_000.0, budget: 3200, min_buckets: 800 }
  expect select(xs, ys, options) fails :budget_too_small(6396)
  expect select(xs, ys, Options { ..options, budget: 6395 }) fails :budget_too_small(6396)

  enough = select(xs, ys, Options { ..options, budget: 6396 })
  expect enough.segments.size == 800 and enough.boundaries.size == 799

  by_triangles = Options { ..options, budget: 800, mode: :triangles }
  expect select(xs, ys, by_triangles) fails :budget_too_small(3199)
  expect select(xs, ys, Options { from: 0.0, to: 1_000_000.0, budget: 3200 }).boundaries.is_empty()
}

test "no more is needed than the visible readings, however many buckets are asked for" {
  xs = List.filled_by(10, i => F64(i))
  min_buckets = each(10, 11, 800, Int.max_value() / 4 + 1, Int.max_value())
  options = Options { from: 0.0, to: 9.0, budget: 10, mode: each(Mode.all), min_buckets }
  expect select(xs, xs, options).segments == [[0, 1, 2, 3, 4, 5, 6, 7, 8, 9]]
  expect select(xs, xs, Options { ..options, budget: 9 }) fails :budget_too_small(10)
}

test "empty buckets count toward min_buckets" {
  options = Options { from: -980.0, to: 20.0, budget: 15, min_buckets: 4 }
  expect twenty.select(options) fails :budget_too_small(16)

  selection = twenty.select(Options { ..options, budget: 16 })
  expect selection.segments == [[0, 1, 5, 19]] and selection.boundaries == [-730.0, -480.0, -230.0]
}
