// Draws series whose arithmetic rounds, such as readings 0.1 apart, and judges the answers in exact
// big integers. A rounded boundary or area has no one right value, so each gets a little slack.
import big { Integer }
import fewerpoints { Grid, Mode, Options, Selection, select }
import random

data Point { id: Int, x: F64, y: F64 }

// The last three have steps so small that an F64 can barely tell the readings apart.
table Axis     | origin: F64     | step: F64 {
  tenths       | 0.0             | 0.1
  around_zero  | -7.3            | 0.07
  tiny         | 1e-12           | 3e-15
  seconds      | 1_799_280_000.1 | 0.001
  milliseconds | 1.79928e12      | 16.67
  microseconds | 1.79928e15      | 1.0
  nanoseconds  | 1.79928e18      | 1000.0
  before_1970  | -1.79928e15     | 0.3
}

// Returns x * 2^1126, which is a whole number for every finite float.
fn exact(x: F64) -> Integer {
  (fraction, exponent) = x.frexp()
  digits = Integer.from_float(fraction.ldexp(53)) else panic("only finite numbers are judged")
  digits.shl(exponent + 1073)
}

fn points_of(xs: [F64], ys: [F64]) -> List<Point> {
  List.filled_by(xs.size, id => Point { id, x: xs[id], y: ys[id] })
}

fn runs_of(points: [Point], options: Options) -> List<List<Point>> {
  var runs = List<List<Point>>()
  for point in points.filter(each => options.from <= each.x <= options.to and each.y.is_finite()) {
    continues = runs.last()?.last() is some(before)
      and before.id == point.id - 1
      and point.x - before.x <= options.max_gap

    if not continues { runs.push([]) }
    runs[runs.size - 1].push(point)
  }

  runs
}

// A boundary may be off by its own last digit's rounding, and by a few of the width's.
fn check_boundaries(boundaries: [F64], options: Options) {
  count = boundaries.size + 1
  (from, to) = (exact(options.from), exact(options.to))
  for i, boundary in boundaries {
    times_count = from.mul_int(count).add(to.sub(from).mul_int(i + 1))
    error = exact(boundary).mul_int(count).sub(times_count).abs()
    slack = F64.epsilon() * (boundary.abs() / 2.0 + 2.0 * (options.to - options.from))
    expect error.compare(exact(slack).mul_int(count)) <= 0
  }
}

fn in_buckets(points: [Point], boundaries: [F64]) -> List<List<Point>> {
  points.group_by(point => boundaries.count(boundary => boundary <= point.x)).values()
}

fn check_extremes(run: [Point], kept: [Int], boundaries: [F64]) {
  expected = in_buckets(run, boundaries).flat_map(bucket => {
    (lowest, highest) = (bucket.sorted_by(p => p.y)[0], bucket.sorted_by(p => -p.y)[0])
    chosen = [bucket[0], bucket[bucket.size - 1], lowest, highest]
    bucket.filter(point => chosen.has(point))
  })

  expect kept == expected.map(point => point.id)
}

// The shoelace formula, for a triangle whose first and third corners are the means of some points.
// Each corner is multiplied by both of their numbers to keep it whole, so the result is twice the
// area times the square of that product, in the units of `exact` squared.
fn area(before: [Point], b: Point, after: [Point]) -> Integer {
  corners = [
    totals(before, after.size),
    totals([b], before.size * after.size),
    totals(after, before.size),
  ]
  var total = Integer.from_int(0)
  for i in 0..3 {
    (p, q, r) = (corners[i], corners[(i + 1) % 3], corners[(i + 2) % 3])
    total = total.add(p.0.mul(q.1.sub(r.1)))
  }

  total.abs()
}

fn totals(points: [Point], times: Int) -> (Integer, Integer) {
  var x = Integer.from_int(0), y = Integer.from_int(0)
  for point in points { (x, y) = (x.add(exact(point.x)), y.add(exact(point.y))) }
  (x.mul_int(times), y.mul_int(times))
}

fn spread(values: [F64]) -> Integer {
  sorted = values.sorted_by(value => value)
  exact(sorted[sorted.size - 1]).sub(exact(sorted[0]))
}

// The area of the box around some candidates and two means, scaled as `area` is.
fn corner_box(before: [Point], candidates: [Point], after: [Point]) -> Integer {
  corners = candidates.map(point => totals([point], before.size * after.size))
    + [totals(before, after.size), totals(after, before.size)]
  extent(corners.map(corner => corner.0)).mul(extent(corners.map(corner => corner.1)))
}

fn extent(take values: List<Integer>) -> Integer {
  values.sort_with((a, b) => a.compare(b) < 0)
  values[values.size - 1].sub(values[0])
}

// A triangle may fall short of the largest by 1e-9 of the box around the candidates and the other
// corners, or by 1e-13 of the box that also holds the means' items, whichever is less. Neither
// depends on how far the box is from zero.
fn check_triangles(run: [Point], kept: [Int], boundaries: [F64], is_on_grid: Bool) {
  if run.size < 3 {
    expect kept == run.map(point => point.id)
    return
  }

  groups = in_buckets(run[1..run.size - 1], boundaries) + [[run[run.size - 1]]]
  expect kept.size == groups.size + 1
  expect kept[0] == run[0].id and kept[groups.size] == run[run.size - 1].id

  for i in 0..groups.size - 1 {
    before = if is_on_grid and i > 0 { groups[i - 1] } else { [run[kept[i] - kept[0]]] }
    chosen = run[kept[i + 1] - kept[0]]
    expect groups[i].has(chosen)

    (next, near) = (groups[i + 1], before + groups[i] + groups[i + 1])
    box = spread(near.map(point => point.x)).mul(spread(near.map(point => point.y)))
    tight_box = corner_box(before, groups[i], next)
    chosen_area = area(before, chosen, next)
    for point in groups[i] {
      shortfall = area(before, point, next).sub(chosen_area)
      expect shortfall.mul_int(10.pow(9)).compare(tight_box) <= 0
      expect shortfall.mul_int(10.pow(13)).compare(box.mul_int((before.size * next.size).pow(2)))
        <= 0
    }
  }
}

fn check_segments(runs: [List<Point>], selection: Selection, options: Options) {
  is_on_grid = options.grid is not none
  expect selection.segments.size == runs.size
  for i, run in runs {
    match options.mode {
      :extremes => check_extremes(run, selection.segments[i], selection.boundaries)
      :triangles => check_triangles(run, selection.segments[i], selection.boundaries, is_on_grid)
    }
  }
}

fn check_without_grid(points: [Point], options: Options) {
  (xs, ys) = (points.map(point => point.x), points.map(point => point.y))
  runs = runs_of(points, options)
  (per_run, per_bucket) = if options.mode == :extremes { (4, 4) } else { (3, 1) }
  needed = runs.sum(run => min(run.size, per_run))
  if options.budget < needed {
    expect select(xs, ys, options) fails :budget_too_small(needed)
    return
  }

  selection = select(xs, ys, options)
  if runs.flatten().size <= options.budget {
    expect selection.segments == runs.map(run => run.map(point => point.id))
    return
  }

  expect selection.boundaries.size == (options.budget - needed) / per_bucket
  check_boundaries(selection.boundaries, options)
  check_segments(runs, selection, options)
}

// Half of the series move in whole steps, so that ties and near ties are common. The rest have
// jitter.
fn random_points(edit rng: random.Rng, x_axis: Axis, y_axis: Axis) -> List<Point> {
  jitter = F64(rng.below(2))
  var steps = 0.0
  List.filled_by(rng.below(150), id => {
    steps += F64(if rng.below(60) == 0 { 10 } else { rng.below(3) }) + jitter * rng.float()
    y = y_axis.origin + y_axis.step * (F64(rng.below(12)) + jitter * rng.float())
    Point {
      id,
      x: x_axis.origin + x_axis.step * steps,
      y: if rng.below(60) == 0 { F64.nan() } else { y },
    }
  })
}

// The options have no budget or grid yet.
fn random_call(edit rng: random.Rng, x_axis: Axis, mode: Mode) -> (List<Point>, Options) {
  points = random_points(edit rng, x_axis, Axis.all[rng.below(Axis.all.size)])
  from = x_axis.origin + x_axis.step * F64(rng.below(30) - 15)
  to = from + x_axis.step * F64(rng.below(250))
  max_gap = x_axis.step * F64(2 + rng.below(10))
  (points, Options { from, to, budget: 0, mode, max_gap })
}

test "series with fractions and timestamps are reduced rightly, apart from rounding" (
  seed: Int,
  mode: Mode,
) {
  var rng = random.new(seed)
  for x_axis in Axis.all {
    (points, options) = random_call(edit rng, x_axis, mode)
    check_without_grid(points, Options { ..options, budget: rng.below(60) })
  }
}

// Returns the exponent of any finite float, and often one of the largest or the smallest.
fn random_exponent(edit rng: random.Rng) -> Int {
  match rng.below(4) {
    0 => 1024 - rng.below(10)
    1 => -1074 + rng.below(60)
    else => -1074 + rng.below(2099)
  }
}

// Most values are of one size, with their digits spread out or nearly alike. A few are of any size.
fn values_of_any_size(edit rng: random.Rng, count: Size) -> List<F64> {
  (usual, is_close) = (random_exponent(edit rng), rng.below(3) == 0)
  List.filled_by(count, _ => {
    fraction = if is_close { 0.75 + 1e-14 * rng.float() } else { 1.99 * (rng.float() - 0.5) }
    fraction.ldexp(if rng.below(20) == 0 { random_exponent(edit rng) } else { usual })
  })
}

test "each bucket keeps its largest triangle, whatever the size of the values" (seed: Int) {
  var rng = random.new(seed)
  count = 10 + rng.below(30)
  xs = values_of_any_size(edit rng, count).sorted_by(x => x)
  ys = values_of_any_size(edit rng, count)
  options = Options { from: xs[0], to: xs[count - 1], budget: 3 + rng.below(7), mode: :triangles }

  selection = select(xs, ys, options)
  run = points_of(xs, ys)
  expect selection.segments.size == 1
  check_triangles(run, selection.segments[0], selection.boundaries, is_on_grid: false)
}

// A grid line may be off by a rounding of its distance from the origin, and by one of its place.
fn check_grid_lines(boundaries: [F64], grid: Grid, options: Options) {
  expect boundaries.all(boundary => options.from < boundary < options.to)
  for boundary in boundaries {
    steps = ((boundary - grid.origin) / grid.width).round().to_int() else panic("it's in range")
    place = exact(grid.origin).add(exact(grid.width).mul_int(steps))
    slack = F64.epsilon() * (boundary.abs() + (boundary - grid.origin).abs())
    expect exact(boundary).sub(place).abs().compare(exact(slack)) <= 0
  }

  edges = [options.from] + boundaries + [options.to]
  for i in 1..edges.size { expect edges[i] - edges[i - 1] < 1.5 * grid.width }
}

// Gives a call all the budget that it can have without everything fitting.
fn check_on_grid(points: [Point], options: Options) {
  grid = options.grid else panic("this is for calls with a grid")
  (xs, ys) = (points.map(point => point.x), points.map(point => point.y))
  runs = runs_of(points, options)
  readings = runs.flatten().size
  selection = select(xs, ys, Options { ..options, budget: readings - 1 }) catch problem {
    expect problem == :budget_too_small(readings)
    return
  }

  check_grid_lines(selection.boundaries, grid, options)
  check_segments(runs, selection, options)
}

test "series with fractions and timestamps are reduced rightly on a grid" (seed: Int, mode: Mode) {
  var rng = random.new(seed)
  for x_axis in Axis.all {
    (points, options) = random_call(edit rng, x_axis, mode)

    // The finest axes are over 1e15 steps from zero, so their widths can't be under six steps.
    grid = Grid {
      width: x_axis.step * F64(7 + rng.below(20)),
      origin: if rng.below(2) == 0 { 0.0 } else { x_axis.origin + x_axis.step * rng.float() },
    }

    check_on_grid(points, Options { ..options, grid })
  }
}

test "each bucket of a grid keeps its largest triangle, whatever the size of the values" (
  seed: Int,
) {
  var rng = random.new(seed)
  count = 10 + rng.below(30)

  // A grid's range has to be within 1e40 of zero.
  width = (1.0 + rng.float()).ldexp(rng.below(1200) - 1074)
  xs = List.filled_by(count, _ => width * (8.0 * rng.float() - 4.0)).sorted_by(x => x)
  ys = values_of_any_size(edit rng, count)
  grid = Grid { width }
  options = Options { from: xs[0], to: xs[count - 1], budget: 0, mode: :triangles, grid }
  check_on_grid(points_of(xs, ys), options)
}

// Returns two or three values that add up to nothing, and are below 2 to the power of exponent.
fn canceling_marks(edit rng: random.Rng, exponent: Int) -> List<F64> {
  mark = (1.99 * (rng.float() - 0.5)).ldexp(min(exponent, 1024))
  if rng.below(2) == 0 { [mark, -mark] } else { [mark, -0.75 * mark, 0.75 * mark - mark] }
}

// Returns the ys of one bucket, in which marks of several sizes cancel among ordinary readings.
fn marked_values(edit rng: random.Rng, readings: [F64]) -> List<F64> {
  var values = List<F64>()
  while rng.below(3) > 0 {
    // Marks that are only a little larger than the readings cost the mean just some of its digits.
    near = readings[0].frexp().1 + rng.below(70)
    exponent = if rng.below(2) == 0 { near } else { random_exponent(edit rng) }
    var marks = canceling_marks(edit rng, exponent)

    // These bring the mean back to the first reading, or to within a speck of it.
    if marks.size == 2 and rng.below(2) == 0 and (4.0 * readings[0]).is_finite() {
      marks += [4.0 * readings[0], rng.float().ldexp(readings[0].frexp().1 - rng.below(2100))]
    }

    if values.size + marks.size <= readings.size { values += marks }
  }

  values.extend(readings[values.size..])
  rng.shuffle(edit values)
  values
}

test "each bucket keeps its largest triangle, whatever cancels in the means" (
  seed: Int,
  is_on_grid: Bool,
) {
  var rng = random.new(seed)
  count = 20 + rng.below(20)
  width = (1.0 + rng.float()).ldexp(rng.below(1190) - 1064)
  xs = List.filled_by(count, _ => width * (4.0 * rng.float() - 2.0)).sorted_by(x => x)
  grid: Grid? = if is_on_grid { Grid { width } } else { none }
  options = Options { from: xs[0], to: xs[count - 1], budget: 7, mode: :triangles, grid }

  var ys = values_of_any_size(edit rng, count)
  if rng.below(3) == 0 { ys = List.filled(count, ys[0]) }
  boundaries = select(xs, ys, options).boundaries
  unmarked = points_of(xs, ys)
  for bucket in in_buckets(unmarked[1..count - 1], boundaries) {
    for i, y in marked_values(edit rng, bucket.map(point => point.y)) { ys[bucket[i].id] = y }
  }

  run = points_of(xs, ys)
  check_triangles(run, select(xs, ys, options).segments[0], boundaries, is_on_grid)
}

test "marks that cancel count as zeros do in a mean, even where triangles tie" (seed: Int) {
  var rng = random.new(seed)
  width = each(8, 40, 5000)
  xs = List.filled_by(3 * width + 1, i => F64(i))
  var plain = xs.map(_ => F64(rng.below(3) - 1))
  var marked = copy plain
  var places = List.filled_by(width, i => width + i)
  rng.shuffle(edit places)

  (one, other) = (rng.below(80), random_exponent(edit rng))
  for i, mark in canceling_marks(edit rng, one) + canceling_marks(edit rng, max(other, 80)) {
    (plain[places[i]], marked[places[i]]) = (0.0, mark)
  }

  // Only the middle bucket has marks. Without a grid, the last one's choice rests on the middle's.
  even = Options { from: 0.0, to: F64(3 * width), budget: 5, mode: :triangles }
  on_grid = Options { ..even, grid: Grid { width: F64(width) } }
  for (options, point) in [(even, 1), (on_grid, 1), (on_grid, 3)] {
    expect select(xs, marked, options).segments[0][point]
      == select(xs, plain, options).segments[0][point]
  }
}

test "roundings don't add up in the mean of a large bucket" {
  // The line to the next bucket's mean passes halfway between 0 and 0.1.
  (low, high, furthest) =
    each((1e-13, 0.1, 2), (0.0, 0.1 - 1e-13, 1), (3e-14, 0.1, 2), (0.0, 0.1 - 3e-14, 1))
  count = each(4000, 1_000_000)
  xs = [0.0, 1.0, 1.0] + List.filled(count, 2.0)
  ys = [0.0, low, high] + List.filled(count, 0.1)
  grid: Grid? = each(none, Grid { width: 2.0 })
  options = Options { from: 0.0, to: 4.0, budget: 4, mode: :triangles, grid }
  expect select(xs, ys, options).segments[0][1] == furthest
}
