import fewerpoints { Grid, Options, select }
import ./helpers { nan, select_from }

test "a bucket keeps the item that's furthest off the line, and not the highest" {
  expect select_from([0.0, 6.0, 4.0, 6.0, 9.0, 10.0], 3, :triangles).segments == [[0, 1, 5]]
}

test "the third corner is the mean of the next bucket" {
  // Toward the next bucket's mean of 4, item 3 is furthest off. Toward its first or last item, or
  // the end of the series, which are all 0, it would be item 1.
  ys = [0.0, 2.0, 0.0, -1.0, 0.0, 12.0, 0.0, 0.0]
  expect select_from(ys, 4, :triangles).segments == [[0, 3, 5, 7]]
}

test "the first corner is the item that was kept before" {
  // From item 3, item 4 is furthest off. From the start of the series, it would be item 6.
  ys = [0.0, 0.0, 0.0, 20.0, 0.0, 0.0, 1.0, 0.0]
  expect select_from(ys, 4, :triangles).segments == [[0, 3, 4, 7]]
}

test "the earliest of equal triangles is kept" {
  expect select_from([1.0, 2.0, 3.0, 4.0, 5.0], 3, :triangles).segments == [[0, 1, 4]]
}

test "a spike is lost among items that share an x, since no triangle has any area" {
  options = Options { from: 0.0, to: 0.0, budget: 3, mode: :triangles }
  expect select([0.0; 5], [0.0, 0.0, 99.0, 0.0, 0.0], options).segments == [[0, 1, 4]]
}

test "a large offset in x changes nothing" {
  ys = List.filled_by(1000, i => F64(i * i % 17))
  xs = List.filled_by(1000, i => 4e15 + F64(i))
  options = Options { from: 4e15, to: 4e15 + 1000.0, budget: 12, mode: :triangles }
  expect select(xs, ys, options).segments == select_from(ys, 12, :triangles).segments
}

test "an unbroken, even series uses the whole budget" {
  budget = each(3, 4, 50)
  ys = List.filled_by(200, i => F64(i % 7))
  expect select_from(ys, budget, :triangles).segments[0].size == budget
}

test "a segment needs three points of the budget, or as many as it has" {
  ys = [1.0, nan, 1.0, 2.0, nan, 1.0, 1.0, 9.0, 1.0, 1.0]
  expect select_from(ys, 5, :triangles) fails :budget_too_small(6)
  expect select_from(ys, 6, :triangles).segments == [[0], [2, 3], [5, 7, 9]]
}

test "a peak and a dip are kept, however large or small the units" {
  (x_unit, y_unit) =
    each((1.0, 1.0), (1e9, 1e300), (1e-9, 1e-320), (1e200, 1e200), (1e-200, 1e-200))
  xs = List.filled_by(12, i => F64(i) * x_unit)
  ys = [0.0, 0.0, 0.0, y_unit, 0.0, 0.0, 0.0, 0.0, -y_unit, 0.0, 0.0, 0.0]
  options = Options { from: 0.0, to: 12.0 * x_unit, budget: 4, mode: :triangles }
  expect select(xs, ys, options).segments == [[0, 3, 8, 11]]
}

test "a reading at the largest F64 doesn't make the bucket before it keep the wrong item" {
  // The foot of the spike is item 5, which is furthest from the line that climbs to it.
  var ys = List.filled(12, 20.0)
  ys[6] = each(1e6, F64.max_value(), -F64.max_value())
  expect select_from(ys, 4, :triangles).segments == [[0, 5, 6, 11]]
}

// Returns the one segment of a range that goes from the first item to the last.
fn only_segment(xs: [F64], ys: [F64], budget: Int, grid: Grid?) -> List<Int> {
  options = Options { from: xs[0], to: xs[xs.size - 1], budget, mode: :triangles, grid }
  segments = select(xs, ys, options).segments
  expect segments.size == 1
  segments[0]
}

test "overload marks that cancel don't make the bucket before them keep a smaller triangle" {
  (mark, unit) = (each(1e6, 9.9e37, 1.7e308), each(1.0, 1e-300))
  xs = [0.0, 1.0, 2.0, 3.0, 4.0, 5.0, 8.0]
  ys = [20.0 * unit, 20.0 * unit, 25.0 * unit, 10.0 * unit, mark, -mark, 20.0 * unit]

  // The areas at the two marks differ only by rounding.
  expect only_segment(xs, ys, 4, each(none, Grid { width: 4.0 })) is [0, 2, 4 | 5, 6]
}

// These go between two ordinary buckets, of five items each.
fn with_middle(middle: [F64], grid: Grid?) -> List<Int> {
  ys = [20.0, 20.0, 20.0, 25.0, 10.0] + middle + [10.0, 25.0, 20.0, 20.0, 20.0, 20.0]
  only_segment(List.filled_by(16, i => F64(i)), ys, 5, grid)
}

test "the readings between huge values that cancel still count in a mean" {
  middle = [2e30, -40.0, -1e30, -10.0, -1e30]
  expect with_middle(middle, none) == [0, 3, 5, 10, 15]
  expect with_middle(middle, Grid { width: 5.0 }) == [0, 3, 5, 11, 15]
}

test "huge values of several sizes can cancel in one mean" {
  expect with_middle([1e60, 1e30, -50.0, -1e60, -1e30], Grid { width: 5.0 })
    is [0, 3, 5 | 8, 11, 15]
}

test "marks whose sum overflows before they cancel don't wipe out tiny readings" {
  mark = F64.max_value()
  ys = [0.0, 0.0, 1e-300, 0.0, mark, mark, -mark, -mark, 0.0]
  expect only_segment(List.filled_by(9, i => F64(i)), ys, 4, each(none, Grid { width: 4.0 }))[1]
    == 2
}
