import fewerpoints { Grid, Options, select }

const nan = F64.nan()

// The items are at x = start, start + 1 and so on, and the range ends one step after the last.
fn segments(ys: [F64], budget: Int, start: F64 = 0.0) -> List<List<Int>> {
  xs = List.filled_by(ys.size, i => start + F64(i))
  options = Options { from: start, to: start + F64(ys.size), budget, mode: :triangles }
  select(xs, ys, options).segments
}

test "a bucket keeps the item that's furthest off the line, and not the highest" {
  expect segments([0.0, 6.0, 4.0, 6.0, 9.0, 10.0], 3) == [[0, 1, 5]]
}

test "the third corner is the mean of the next bucket" {
  // Toward the next bucket's mean of 4, item 3 is furthest off. Toward its first or last item, or
  // the end of the series, which are all 0, it would be item 1.
  expect segments([0.0, 2.0, 0.0, -1.0, 0.0, 12.0, 0.0, 0.0], 4) == [[0, 3, 5, 7]]
}

test "the first corner is the item that was kept before" {
  // From item 3, item 4 is furthest off. From the start of the series, it would be item 6.
  expect segments([0.0, 0.0, 0.0, 20.0, 0.0, 0.0, 1.0, 0.0], 4) == [[0, 3, 4, 7]]
}

test "the earliest of equal triangles is kept" {
  expect segments([1.0, 2.0, 3.0, 4.0, 5.0], 3) == [[0, 1, 4]]
}

test "a large offset in x changes nothing" {
  ys = List.filled_by(1000, i => F64(i * i % 17))
  expect segments(ys, 12, start: 4e15) == segments(ys, 12)
}

test "an unbroken, even series uses the whole budget" {
  budget = each(3, 4, 50)
  expect segments(List.filled_by(200, i => F64(i % 7)), budget)[0].size == budget
}

test "a segment needs three points of the budget, or as many as it has" {
  ys = [1.0, nan, 1.0, 2.0, nan, 1.0, 1.0, 9.0, 1.0, 1.0]
  expect segments(ys, 5) fails :budget_too_small(6)
  expect segments(ys, 6) == [[0], [2, 3], [5, 7, 9]]
}

test "a peak and a dip are kept, however large or small the units" {
  (x_unit, y_unit) =
    each((1.0, 1.0), (1e9, 1e300), (1e-9, 1e-320), (1e200, 1e200), (1e-200, 1e-200))
  xs = List.filled_by(12, i => F64(i) * x_unit)
  ys = [0.0, 0.0, 0.0, y_unit, 0.0, 0.0, 0.0, 0.0, -y_unit, 0.0, 0.0, 0.0]
  options = Options { from: 0.0, to: 12.0 * x_unit, budget: 4, mode: :triangles }
  expect select(xs, ys, options).segments == [[0, 3, 8, 11]]
}

test "a reading at the largest F64 doesn't make the bucket before it keep the wrong item" {
  // The foot of the spike is item 5, which is furthest from the line that climbs to it.
  var ys = List.filled(12, 20.0)
  ys[6] = each(1e6, F64.max_value(), -F64.max_value())
  expect segments(ys, 4) == [[0, 5, 6, 11]]
}

// Returns the one segment of a range that runs from the first item to the last.
fn whole_line(xs: [F64], ys: [F64], budget: Int, grid: Grid?) -> List<Int> {
  options = Options { from: xs[0], to: xs[xs.size - 1], budget, mode: :triangles, grid }
  lines = select(xs, ys, options).segments
  expect lines.size == 1
  lines[0]
}

test "overload marks that cancel don't make the bucket before them keep a smaller triangle" {
  (mark, unit) = (each(1e6, 9.9e37, 1.7e308), each(1.0, 1e-300))
  xs = [0.0, 1.0, 2.0, 3.0, 4.0, 5.0, 8.0]
  ys = [20.0 * unit, 20.0 * unit, 25.0 * unit, 10.0 * unit, mark, -mark, 20.0 * unit]

  // The areas at the two marks differ only by rounding.
  expect whole_line(xs, ys, 4, each(none, Grid { width: 4.0 })) is [0, 2, 4 | 5, 6]
}

// These go between two ordinary buckets, of five items each.
fn with_middle(middle: [F64], grid: Grid?) -> List<Int> {
  ys = [20.0, 20.0, 20.0, 25.0, 10.0] + middle + [10.0, 25.0, 20.0, 20.0, 20.0, 20.0]
  whole_line(List.filled_by(16, i => F64(i)), ys, 5, grid)
}

test "the readings between huge values that cancel still count in a mean" {
  middle = [2e30, -40.0, -1e30, -10.0, -1e30]
  expect with_middle(middle, none) == [0, 3, 5, 10, 15]
  expect with_middle(middle, Grid { width: 5.0 }) == [0, 3, 5, 11, 15]
}

test "huge values of several sizes can cancel in one mean" {
  expect with_middle([1e60, 1e30, -50.0, -1e60, -1e30], Grid { width: 5.0 })
    is [0, 3, 5 | 8, 11, 15]
}

test "marks whose sum overflows before they cancel don't wipe out tiny readings" {
  mark = F64.max_value()
  ys = [0.0, 0.0, 1e-300, 0.0, mark, mark, -mark, -mark, 0.0]
  expect whole_line(List.filled_by(9, i => F64(i)), ys, 4, each(none, Grid { width: 4.0 }))[1] == 2
}
