import fewerpoints { Options, reduce, select }
import ./helpers { infinity, nan, numbered }

const hours = [0.0, 3600.0, 7200.0, 10_800.0]
const between_two = Options { from: 4000.0, to: 7000.0, budget: 100, keep_neighbors: true }

// Returns the xs that are drawn of four hourly readings.
fn hourly(options: Options, missing: F64? = none) -> List<List<F64>> {
  reduce(hours, x => x, x => if x == missing { nan } else { 1.0 }, options)
}

test "a range between two readings gets both, as one segment" {
  expect hourly(between_two) == [[3600.0, 7200.0]]
  expect hourly(Options { ..between_two, max_gap: 3600.0 }) == [[3600.0, 7200.0]]
  expect hourly(Options { ..between_two, from: 5000.0, to: 5000.0 }) == [[3600.0, 7200.0]]
}

test "there are no neighbors by default" {
  expect hourly(Options { from: 4000.0, to: 7000.0, budget: 100 }).is_empty()
}

test "a neighbor is paid for, and never dropped to fit" {
  budget = each(1, 0, Int.min_value())
  expect hourly(Options { ..between_two, budget }) fails :budget_too_small(2)
  expect hourly(Options { ..between_two, budget: each(2, Int.max_value()) }) == [[3600.0, 7200.0]]
}

test "an item on an edge needs no neighbor, and there's none beyond the data" {
  expect hourly(Options { ..between_two, from: 3600.0, to: 7200.0 }) == [[3600.0, 7200.0]]
  expect hourly(Options { ..between_two, from: 3600.0, to: 3600.0 }) == [[3600.0]]
  expect hourly(Options { ..between_two, from: 11_000.0, to: 12_000.0 }).is_empty()
  expect hourly(Options { ..between_two, from: -2.0, to: -1.0 }).is_empty()
}

test "no neighbor is sought across a long gap or a missing reading" {
  expect hourly(Options { ..between_two, max_gap: 3599.0 }).is_empty()

  wider = Options { ..between_two, to: 10_000.0 }
  expect hourly(wider) == [[3600.0, 7200.0, 10_800.0]]
  expect hourly(wider, missing: 3600.0) == [[7200.0, 10_800.0]]
  expect hourly(wider, missing: 7200.0).is_empty()
  expect hourly(wider, missing: 10_800.0) == [[3600.0, 7200.0]]
}

test "an infinite y is no neighbor" {
  ys = [1.0, each(infinity, -infinity), 1.0, 1.0]
  expect select(hours, ys, between_two).segments.is_empty()
}

test "the left neighbor begins the first segment, and the right one ends the last" {
  xs = [0.0, 2.0, 3.0, 4.0, 5.0, 6.0, 8.0]
  ys = [1.0, 1.0, nan, 1.0, nan, 1.0, 1.0]
  options = Options { ..between_two, from: 1.0, to: 7.0 }
  expect select(xs, ys, options).segments == [[0, 1], [3], [5, 6]]
}

test "of items that share an x, the neighbor is the one next to the range" {
  options = Options { ..between_two, from: 5.0, to: 15.0 }
  expect select([0.0, 0.0, 10.0, 20.0, 20.0], [1.0; 5], options).segments == [[1, 2, 3]]
}

// The neighbors are the highest and the lowest of all.
const twelve = numbered([100.0, 5.0, 9.0, 1.0, 4.0, 6.0, 2.0, 8.0, 3.0, 7.0, 5.0, -100.0])
const inner_ten = Options { from: 0.5, to: 10.5, budget: 12, keep_neighbors: true }

test "a neighbor is in no bucket, so it displaces no extreme" {
  expect twelve.segments(Options { ..inner_ten, budget: 6 }) == [[0, 1, 2, 3, 10, 11]]
  expect twelve.segments(Options { ..inner_ten, budget: 5 }) fails :budget_too_small(6)
  expect twelve.segments(inner_ten) == [[0, 1, 2, 3, 4, 5, 6, 7, 8, 9, 10, 11]]
}

test "a neighbor is in no triangle" {
  triangles = Options { ..inner_ten, mode: :triangles }
  expect twelve.segments(Options { ..triangles, budget: 5 }) == [[0, 1, 2, 10, 11]]
  expect twelve.segments(Options { ..triangles, budget: 4 }) fails :budget_too_small(5)
}

test "the buckets are paid for by what the neighbors leave" {
  options = Options { ..inner_ten, budget: 9, min_buckets: 2 }
  expect twelve.select(options) fails :budget_too_small(10)

  selection = twelve.select(Options { ..options, budget: each(10, 11) })
  expect selection.segments == [[0, 1, 2, 3, 5, 6, 7, 10, 11]] and selection.boundaries == [5.5]

  endless = Options { ..options, min_buckets: Int.max_value() }
  expect twelve.select(endless) fails :budget_too_small(12)
}
