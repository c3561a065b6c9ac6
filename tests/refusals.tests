import fewerpoints { Grid, Options, Problem, select }
import ./helpers { infinity, nan, numbered }

const roomy = Options { from: 0.0, to: 100.0, budget: 100 }

test "a range that's backward or isn't finite is refused" {
  (from, to) = each((2.0, 1.0), (nan, 1.0), (0.0, nan), (-infinity, 1.0), (0.0, infinity))
  expect select([], [], Options { ..roomy, from, to }) fails :bad_range
}

test "a max_gap that's negative or NaN is refused" {
  expect select([], [], Options { ..roomy, max_gap: each(-1.0, nan) }) fails :bad_max_gap
}

test "a min_buckets below 1 is refused, after a bad max_gap and before a bad x" {
  options = Options { ..roomy, min_buckets: each(0, -1, Int.min_value()) }
  expect select([], [], options) fails :bad_min_buckets
  expect select([2.0, 1.0], [0.0, 0.0], options) fails :bad_min_buckets
  expect select([], [], Options { ..options, max_gap: -1.0 }) fails :bad_max_gap
}

// Takes a width, an origin, and the two ends of a range.
fn with_grid(place: (F64, F64, F64, F64)) -> Options {
  (width, origin, from, to) = place
  Options { ..roomy, from, to, grid: Grid { width, origin } }
}

test "a bad grid is refused, after a bad min_buckets and before a bad x" {
  place = each(
    (0.0, 0.0, 0.0, 19.0),
    (0.0, 0.0, 0.0, 0.0),
    (-1.0, 0.0, 0.0, 19.0),
    (nan, 0.0, 0.0, 19.0),
    (infinity, 0.0, 0.0, 19.0),
    (6.0, nan, 0.0, 19.0),
    (6.0, -infinity, 0.0, 19.0),
    (0.5, 0.0, 0.0, 1_000_000.0),
    (1.0, 0.0, 1e18, 1e18),
    (1e40, 0.0, 0.0, 1e41),
  )

  options = with_grid(place)
  expect select([1.0, 2.0], [0.0, 0.0], options) fails :bad_grid
  expect select([2.0, 1.0], [0.0, 0.0], options) fails :bad_grid
  expect select([], [], Options { ..options, min_buckets: 0 }) fails :bad_min_buckets
}

test "a grid is accepted at each of its limits, and refused just beyond" {
  (width, limit) = each((1.0, 1e15), (1e39, 1e40))
  beyond = limit.nextafter(infinity)

  at_limits = [(width, -limit, limit, limit), (width, limit, -limit, -limit), (1.0, 0.0, 0.0, 1e6)]
  past_limits = [
    (width, beyond, 0.0, 0.0),
    (width, -beyond, 0.0, 0.0),
    (width, 0.0, limit, beyond),
    (width, 0.0, -beyond, -limit),
    (1.0, 0.0, 0.0, 1e6.nextafter(infinity)),
  ]

  for place in at_limits { expect select([], [], with_grid(place)).segments.is_empty() }
  for place in past_limits { expect select([], [], with_grid(place)) fails :bad_grid }
}

test "a bad x is refused, even outside the visible range" {
  ys = [0.0, 0.0, 0.0]
  expect select([1.0, 300.0, 200.0], ys, roomy) fails :x_out_of_order(2)
  expect select([1.0, each(nan, infinity, -infinity), 2.0], ys, roomy) fails :x_not_finite(1)
}

test "of several faults, the range is reported first, then max_gap, then the earliest bad x" {
  (xs, ys) = ([2.0, 1.0, nan], [0.0, 0.0, 0.0])
  all_bad = Options { from: nan, to: 9.0, budget: -1, max_gap: -1.0 }
  expect select(xs, ys, all_bad) fails :bad_range
  expect select(xs, ys, Options { ..all_bad, from: 0.0 }) fails :bad_max_gap
  expect select(xs, ys, Options { ..all_bad, from: 0.0, max_gap: 1.0 }) fails :x_out_of_order(1)
}

test "a budget that's too small is refused, with the least that would do" {
  expect select([1.0, 2.0], [0.0, 0.0], Options { ..roomy, budget: 1 }) fails :budget_too_small(2)
  expect select([], [], Options { ..roomy, budget: Int.min_value() }) fails :budget_too_small(0)
}

test "each problem says what's wrong" {
  expect "{Problem.bad_range}" == "from and to must be finite, and from can't be greater than to"
  expect "{Problem.bad_max_gap}" == "max_gap can't be negative or NaN"
  expect "{Problem.bad_min_buckets}" == "min_buckets can't be less than 1"
  expect "{Problem.bad_grid}"
    == "the grid needs a finite width above 0, an origin and a range within 1e40 and 1e15 widths "
      + "of 0, and a range of at most a million widths"
  expect "{Problem.x_not_finite(3)}" == "the x of item 3 isn't finite"
  expect "{Problem.x_out_of_order(3)}" == "the x of item 3 is less than the x of the item before it"
  expect "{Problem.budget_too_small(8)}" == "the budget is too small: this range needs at least 8"
  expect "{Problem.too_few_buckets(320)}"
    == "the grid gives this range too few buckets, just 320: narrow the grid's width or accept "
      + "fewer buckets"
}

const forty = numbered(List.filled_by(40, i => F64(i * i % 17)))

// The grid gives this range three buckets.
const coarse = Options {
  from: 0.0,
  to: 29.0,
  budget: 12,
  min_buckets: 4,
  grid: Grid { width: 10.0 },
}

test "a grid with too few buckets is blamed, unless every visible reading fits" {
  options = Options { ..coarse, min_buckets: each(4, Int.max_value()) }
  expect forty.segments(Options { ..options, budget: each(0, 12, 29) }) fails :too_few_buckets(3)
  expect forty.segments(Options { ..options, budget: 30 }) == [List.filled_by(30, i => i)]
}

test "the budget is blamed if the grid has enough buckets, or there's no grid" {
  enough = Options { ..coarse, min_buckets: 3 }
  expect forty.segments(Options { ..enough, budget: 3 }) fails :budget_too_small(12)
  expect forty.segments(enough) == [[0, 4, 9, 10, 13, 17, 19, 20, 21, 23, 29]]
  expect forty.segments(Options { ..coarse, grid: none }) fails :budget_too_small(16)
}

test "too few buckets are refused until the neighbors fit too, and after a bad x" {
  options = Options { ..coarse, from: 0.5, to: 29.5, keep_neighbors: true }
  expect forty.segments(Options { ..options, budget: each(14, 30) }) fails :too_few_buckets(3)
  expect forty.segments(Options { ..options, budget: 31 }) == [List.filled_by(31, i => i)]

  xs = forty.xs.map(x => if x == 35.0 { 2.0 } else { x })
  expect select(xs, forty.ys, Options { ..options, budget: each(30, 31) }) fails :x_out_of_order(35)
}
