// Compares the package with a slow model, which works in exact integers and shares no code with it.
import fewerpoints { Grid, Mode, Options, reduce }
import random

data Item { id: Int, x: Int, y: Int? }
data Point { id: Int, x: Int, y: Int }
data Lattice { width: Int, origin: Int }

data Request {
  from: Int,
  to: Int,
  budget: Int,
  mode: Mode,
  max_gap: Int,
  min_buckets: Int = 1,
  keep_neighbors: Bool = false,
  grid: Lattice? = none,
  skip_missing: Bool = false,
}

// The square of either is beyond an F64.
const vast_step = 1.0.ldexp(1000)
const minute_step = 1.0.ldexp(-1000)

// Turns the model's integers into the floats that the package is given. Moving or stretching a
// chart doesn't change which items it should keep, and each of these does so without rounding.
table Units    | x_origin: F64 | x_step: F64  | y_origin: F64 | y_step: F64 {
  whole        | 0.0           | 1.0          | 0.0           | 1.0
  fractions    | 0.375         | 0.0009765625 | -0.5          | 0.015625
  seconds      | 1.8e9         | 0.125        | 293.25        | 0.0625
  milliseconds | 1.8e12        | 20.0         | 1e15          | 0.25
  microseconds | 1.8e15        | 1000.0       | 0.0           | 0.75
  nanoseconds  | 1.8e18        | 1e9          | 0.0           | 0.5
  before_1970  | -2e12         | 0.5          | -4e9          | 1.5
  vast         | 0.0           | vast_step    | 0.0           | vast_step
  minute       | 0.0           | minute_step  | 0.0           | minute_step
}

fn Units.x(self, x: Int) -> F64 { @x_origin + F64(x) * @x_step }
fn Units.y(self, y: Int) -> F64 { @y_origin + F64(y) * @y_step }

fn runs_of(items: [Item], request: Request) -> List<List<Point>> {
  var runs = List<List<Point>>()
  for item in items.filter(item => request.from <= item.x <= request.to) {
    y = item.y else continue
    continues = runs.last()?.last() is some(before)
      and (request.skip_missing or before.id == item.id - 1)
      and item.x - before.x <= request.max_gap

    if not continues { runs.push([]) }
    runs[runs.size - 1].push(Point { id: item.id, x: item.x, y })
  }

  runs
}

fn grid_lines_inside(grid: Lattice, request: Request) -> List<Int> {
  List
    .filled_by(request.to - request.from + 1, i => request.from + i)
    .filter(x => request.from < x < request.to and (x - grid.origin) % grid.width == 0)
}

// The count only matters without a grid.
fn in_buckets(points: [Point], request: Request, count: Int) -> List<List<Point>> {
  if request.grid is some(grid) {
    boundaries = grid_lines_inside(grid, request)
    return points.group_by(point => boundaries.count(x => x <= point.x)).values()
  }

  width = request.to - request.from
  bucket_of_each = points.group_by(point => {
    if point.x == request.to { count - 1 } else { (point.x - request.from) * count / width }
  })

  bucket_of_each.values()
}

// Sorting is stable, so the earliest of a tie wins.
fn best(points: [Point], score: fn(Point) -> Int) -> Point {
  points.sorted_by(point => -score(point))[0]
}

fn by_extremes(run: [Point], request: Request, count: Int) -> List<Point> {
  in_buckets(run, request, count).flat_map(bucket => {
    chosen = [bucket[0], bucket[bucket.size - 1], best(bucket, p => p.y), best(bucket, p => -p.y)]
    bucket.filter(point => chosen.has(point))
  })
}

// The shoelace formula, for a triangle whose first and third corners are the means of some points.
// The result is twice the area, times both of their numbers.
fn area(before: [Point], b: Point, after: [Point]) -> Int {
  before.sum(a => after.sum(c => a.x * (b.y - c.y) + b.x * (c.y - a.y) + c.x * (a.y - b.y))).abs()
}

fn by_triangles(run: [Point], request: Request, count: Int) -> List<Point> {
  if run.size < 3 { return copy run }
  var groups = in_buckets(run[1..run.size - 1], request, count)
  groups.push([run[run.size - 1]])

  var kept: List<Point> = [run[0]]
  for i in 0..groups.size - 1 {
    before = if request.grid is not none and i > 0 { groups[i - 1] } else { [kept[kept.size - 1]] }
    kept.push(best(groups[i], point => area(before, point, groups[i + 1])))
  }

  kept + [run[run.size - 1]]
}

fn actual_ids(items: [Item], request: Request, units: Units) -> List<List<Int>> {
  options = Options {
    from: units.x(request.from),
    to: units.x(request.to),
    budget: request.budget,
    mode: request.mode,
    max_gap: F64(request.max_gap) * units.x_step,
    min_buckets: request.min_buckets,
    keep_neighbors: request.keep_neighbors,
    grid: request.grid.map(grid => {
      Grid { width: F64(grid.width) * units.x_step, origin: units.x(grid.origin) }
    }),
    skip_missing: request.skip_missing,
  }

  segments = reduce(
    items,
    item => units.x(item.x),
    item => item.y.map(y => units.y(y)) else F64.nan(),
    options,
  )
  segments.map(segment => segment.map(item => item.id))
}

// How many buckets a budget pays for, which is none if it doesn't cover the runs.
fn buckets_paid_for(runs: [List<Point>], mode: Mode, budget: Int) -> Int {
  spare = budget - runs.sum(run => min(run.size, if mode == :extremes { 4 } else { 3 }))
  if spare < 0 { 0 } else if mode == :extremes { 1 + spare / 4 } else { 1 + spare }
}

fn cost_on_grid(run: [Point], request: Request) -> Int {
  if request.mode == :extremes {
    return in_buckets(run, request, 0).sum(bucket => min(bucket.size, 4))
  }

  others = run.filter(point => not is_end(run, point))
  run.count(point => is_end(run, point)) + in_buckets(others, request, 0).size
}

fn is_end(run: [Point], point: Point) -> Bool { point == run[0] or point == run[run.size - 1] }

// The least budget that's accepted, if there are no neighbors.
fn least_budget(runs: [List<Point>], request: Request) -> Int {
  readings = runs.sum(run => run.size)
  if request.grid is some(grid) {
    has_enough = grid_lines_inside(grid, request).size + 1 >= request.min_buckets
    return if has_enough { runs.sum(run => cost_on_grid(run, request)) } else { readings }
  }

  var budget = 0
  while budget < readings and buckets_paid_for(runs, request.mode, budget) < request.min_buckets {
    budget += 1
  }

  budget
}

// Returns the ids of the two items whose line crosses an edge, if neighbors are wanted.
fn pair_across(items: [Item], request: Request, edge: Int) -> (Int, Int)? {
  if not request.keep_neighbors { return none }
  if request.skip_missing {
    a = try items.last_where(item => item.x <= edge and item.y is not none)
    b = try items.first_where(item => item.x >= edge and item.y is not none)
    return if a.x < edge < b.x and b.x - a.x <= request.max_gap { (a.id, b.id) } else { none }
  }

  for i in 1..items.size {
    (a, b) = (items[i - 1], items[i])
    if a.x < edge < b.x and a.y is not none and b.y is not none and b.x - a.x <= request.max_gap {
      return (a.id, b.id)
    }
  }

  none
}

// Each neighbor goes beside the item that it's paired with.
fn with_neighbors(runs: [List<Point>], left: (Int, Int)?, right: (Int, Int)?) -> List<List<Int>> {
  if left is some((a, b)) and left == right { return [[a, b]] }
  runs.map(run => {
    var ids = List<Int>()
    for point in run {
      if left is some((outer, inner)) and inner == point.id { ids.push(outer) }
      ids.push(point.id)
      if right is some((inner, outer)) and inner == point.id { ids.push(outer) }
    }

    ids
  })
}

fn compare(items: [Item], request: Request, units: Units) {
  var runs = runs_of(items, request)
  (left, right) =
    (pair_across(items, request, request.from), pair_across(items, request, request.to))
  neighbor_points = [left, right].count(pair => pair is not none)
  budget = request.budget - neighbor_points
  if request.grid is some(grid) and runs.flatten().size > budget {
    buckets = grid_lines_inside(grid, request).size + 1
    if buckets < request.min_buckets {
      expect actual_ids(items, request, units) fails :too_few_buckets(buckets)
      return
    }
  }

  needed = least_budget(runs, request) + neighbor_points
  if request.budget < needed {
    expect actual_ids(items, request, units) fails :budget_too_small(needed)
    return
  }

  if runs.flatten().size > budget {
    count = buckets_paid_for(runs, request.mode, budget)
    runs = runs.map(run => match request.mode {
      :extremes => by_extremes(run, request, count)
      :triangles => by_triangles(run, request, count)
    })
  }

  expect actual_ids(items, request, units) == with_neighbors(runs, left, right)
}

// Small steps and few values make for many ties, and many items on a boundary.
fn random_items(edit rng: random.Rng) -> List<Item> {
  (rarity, values) = (2 + rng.below(100), 1 + rng.below(20))
  var x = -50
  List.filled_by(rng.below(200), id => {
    x += if rng.below(rarity) == 0 { rng.below(30) } else { rng.below(3) }
    Item { id, x, y: if rng.below(rarity) == 0 { none } else { rng.below(values) - 5 } }
  })
}

test "random series agree with the model, in any units" (seed: Int, mode: Mode) {
  var rng = random.new(seed)
  for _ in 0..10 {
    items = random_items(edit rng)
    from = rng.below(80) - 70
    to = from + rng.below(300)
    request = Request { from, to, budget: rng.below(90), mode, max_gap: rng.below(12) }
    min_buckets = if rng.below(10) == 0 { Int.max_value() } else { 1 + rng.below(20) }
    for units in Units.all {
      compare(items, request, units)
      compare(items, Request { ..request, min_buckets }, units)
      compare(items, Request { ..request, keep_neighbors: true }, units)
      compare(items, Request { ..request, min_buckets, keep_neighbors: true }, units)
    }
  }
}

test "random series on a grid agree with the model, in any units" (seed: Int, mode: Mode) {
  var rng = random.new(seed)
  for _ in 0..3 {
    items = random_items(edit rng)
    from = rng.below(80) - 70
    request = Request {
      from,
      to: from + rng.below(300),
      budget: 0,
      mode,
      max_gap: rng.below(12),
      min_buckets: if rng.below(3) == 0 { 1 + rng.below(40) } else { 1 },
      keep_neighbors: rng.below(2) == 0,
      grid: Lattice { width: 1 + rng.below(25), origin: rng.below(2000) - 1000 },
    }

    // These budgets are on both sides of what's needed, with or without neighbors.
    least = least_budget(runs_of(items, request), request)
    for budget in [least - 1, least, least + 1, least + 2, rng.below(200)] {
      // A grid can't reach as far as the vast units do.
      for units in Units.all.filter(units => units != :vast) {
        compare(items, Request { ..request, budget }, units)
      }
    }
  }
}

test "random series with many readings skipped agree with the model" (seed: Int, mode: Mode) {
  var rng = random.new(seed)
  for _ in 0..5 {
    // Anything from a few of the readings to all of them are missing.
    tenths = rng.below(11)
    items = random_items(edit rng).map(item => {
      if rng.below(10) < tenths { Item { ..item, y: none } } else { item }
    })

    from = rng.below(80) - 70
    even = Request {
      from,
      to: from + rng.below(300),
      budget: 0,
      mode,
      max_gap: if rng.below(3) == 0 { 10_000 } else { rng.below(12) },
      min_buckets: 1 + rng.below(2) * rng.below(20),
      keep_neighbors: rng.below(2) == 0,
      skip_missing: true,
    }

    grid = Lattice { width: 1 + rng.below(25), origin: rng.below(2000) - 1000 }
    for request in [even, Request { ..even, grid }] {
      least = least_budget(runs_of(items, request), request)
      for budget in [least - 1, least, least + 1, least + 2, rng.below(200)] {
        compare(items, Request { ..request, budget }, :whole)
        compare(items, Request { ..request, budget }, :nanoseconds)
      }
    }
  }
}

test "every way for six items to be missing agrees with the model, in every range" {
  // Two of the items share an x, and a range can fit between any others.
  for code in 0..1 << 6 {
    items = List.filled_by(6, id => {
      Item { id, x: [0, 2, 4, 4, 6, 8][id], y: if (code >> id) % 2 == 0 { id % 3 } else { none } }
    })

    for from in -1..=9 {
      for to in from..=9 {
        usual = Request { from, to, budget: 5, mode: :extremes, max_gap: 4, skip_missing: true }
        compare(items, usual, :whole)
        compare(items, Request { ..usual, keep_neighbors: true }, :whole)
      }
    }
  }
}

test "every series of five items agrees with the model, at every budget" {
  // Each item is one of six kinds: it's 0, 1 or 3 after the one before, and is low or high.
  for code in 0..6.pow(5) {
    var x = 0
    items = List.filled_by(5, id => {
      kind = code / 6.pow(id) % 6
      x += [0, 1, 3][kind / 2]
      Item { id, x, y: kind % 2 }
    })

    for mode in Mode.all {
      for budget in 2..=5 {
        compare(items, Request { from: 0, to: 8, budget, mode, max_gap: 2 }, :whole)
      }
    }
  }
}

test "every range over a short series agrees with the model, with neighbor_points and min_buckets" (
  seed: Int,
) {
  // The items are far enough apart for a range to fit between two, and some share an x.
  var rng = random.new(seed), x = 0
  items = List.filled_by(rng.below(12), id => {
    x += [0, 1, 2, 3, 3, 4][rng.below(6)]
    Item { id, x, y: if rng.below(8) == 0 { none } else { rng.below(5) } }
  })

  for from in -1..=x + 1 {
    for to in from..=x + 1 {
      request = Request {
        from,
        to,
        budget: rng.below(13),
        mode: Mode.all[rng.below(Mode.all.size)],
        max_gap: 3,
        min_buckets: 1 + rng.below(3),
        keep_neighbors: true,
      }

      compare(items, request, :whole)

      grid = Lattice { width: 1 + rng.below(12), origin: rng.below(12) }
      compare(items, Request { ..request, grid }, :whole)
      compare(items, Request { ..request, skip_missing: true }, :whole)
      compare(items, Request { ..request, grid, skip_missing: true }, :whole)
    }
  }
}
