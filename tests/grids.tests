import fewerpoints { Grid, Options, reduce }
import ./helpers { numbered, twenty }

const without_8 = twenty.missing([8])

const sixes = Options { from: 0.0, to: 19.0, budget: 14, grid: Grid { width: 6.0 } }
const fours = Options { ..sixes, budget: 7, mode: :triangles, grid: Grid { width: 4.0 } }
const usual_ten: List<Int> = [0, 1, 5, 6, 11, 12, 16, 17, 18, 19]

test "a bucket costs a point for each item up to four, and a larger budget changes nothing" {
  expect twenty.segments(Options { ..sixes, budget: 13 }) fails :budget_too_small(14)

  selection = twenty.select(Options { ..sixes, budget: each(14, 19) })
  expect selection.segments == [usual_ten] and selection.boundaries == [6.0, 12.0, 18.0]
}

test "if all the readings fit, they're all returned with no boundaries" {
  selection = twenty.select(Options { ..sixes, budget: 20 })
  expect selection.segments == [List.filled_by(20, i => i)] and selection.boundaries.is_empty()
}

test "empty buckets cost nothing" {
  selection = twenty.select(Options { ..sixes, from: -600.0, to: 600.0 })
  expect selection.segments == [usual_ten] and selection.boundaries.size == 199
}

test "moving the start of the range only changes the first bucket" {
  expect twenty.segments(Options { ..sixes, from: 2.0 }) == [[2, 3, 5, 6, 11, 12, 16, 17, 18, 19]]
}

test "a grid line at the end of the range isn't a boundary" {
  expect twenty.segments(Options { ..sixes, to: 18.0, budget: 11 }) fails :budget_too_small(12)

  selection = twenty.select(Options { ..sixes, to: 18.0, budget: 12 })
  expect selection.segments == [[0, 1, 5, 6, 11, 12, 16, 18]]
  expect selection.boundaries == [6.0, 12.0]
}

test "a reading exactly at the end of the range can displace a spike in the last bucket" {
  var ys = List.filled(31, 0.0)
  (ys[15], ys[20]) = (50.0, 60.0)
  options = Options { from: 0.0, to: 20.0, budget: 12, grid: Grid { width: 10.0 } }
  expect numbered(ys).segments(options) == [[0, 9, 10, 20]]
  expect numbered(ys).segments(Options { ..options, to: 21.0 }) == [[0, 9, 10, 15, 19, 20, 21]]
}

test "a chart jumps when its readings cease to fit" {
  squares = numbered(List.filled_by(200, i => F64(i * i % 17)))
  options = Options { from: 0.0, to: 99.0, budget: 100, grid: Grid { width: 25.0 } }
  whole = squares.select(options)
  expect whole.segments == [List.filled_by(100, i => i)] and whole.boundaries.is_empty()

  thinned = squares.select(Options { ..options, to: 100.0 })
  expect thinned.segments == [[0, 4, 24, 25, 30, 34, 49, 50, 51, 55, 74, 75, 81, 85, 100]]
  expect thinned.boundaries == [25.0, 50.0, 75.0]
}

test "the origin moves the grid lines" {
  options = Options { ..sixes, grid: Grid { width: 6.0, origin: each(2.0, -10.0, 602.0) } }
  expect twenty.segments(Options { ..options, budget: 13 }) fails :budget_too_small(14)

  selection = twenty.select(options)
  expect selection.segments == [[0, 1, 2, 3, 5, 7, 8, 9, 12, 13, 14, 16, 19]]
  expect selection.boundaries == [2.0, 8.0, 14.0]
}

test "a bucket with a break in it is paid for on both sides" {
  expect without_8.select(sixes) fails :budget_too_small(15)
  expect without_8.segments(Options { ..sixes, budget: 15 })
    == [[0, 1, 5, 6, 7], [9, 11, 12, 16, 17, 18, 19]]
}

test "in triangles mode, a segment costs its ends and a point for each bucket of its others" {
  expect twenty.segments(Options { ..fours, budget: 6 }) fails :budget_too_small(7)
  expect without_8.select(Options { ..fours, budget: 8 }) fails :budget_too_small(9)
}

test "on a grid, a triangle starts at the mean of the previous bucket" {
  expect twenty.segments(Options { ..fours, to: each(19.0, 20.0) }) == [[0, 3, 5, 9, 14, 16, 19]]
  expect twenty.segments(Options { ..fours, from: 1.0 }) == [[1, 2, 5, 9, 14, 16, 19]]
  expect twenty.segments(Options { ..fours, to: 20.0, grid: none }) == [[0, 3, 5, 9, 12, 16, 19]]
}

test "a segment's first triangle starts at its own first item" {
  expect without_8.segments(Options { ..fours, budget: 9 }) == [[0, 3, 5, 7], [9, 11, 14, 16, 19]]
}

test "huge readings that cancel in one bucket's mean don't hide a peak in the next" {
  huge = each(1e6, 1e18, F64.max_value())
  var flat = List.filled(20, 0.0)
  (flat[4], flat[5], flat[10]) = (huge, -huge, 1.0)
  expect numbered(flat).segments(fours)[0].has(10)
}

test "asking for as many buckets as the grid gives changes nothing" {
  expect twenty.segments(Options { ..sixes, min_buckets: 4 }) == [usual_ten]
}

test "a neighbor costs a point, and is in no bucket" {
  options = Options { ..sixes, from: 0.5, to: 18.5, keep_neighbors: true }
  expect twenty.segments(options) fails :budget_too_small(15)
  expect twenty.segments(Options { ..options, budget: 15 }) == [usual_ten]
}

test "a range can be a million widths long, or have no length" {
  longest = Options { from: 0.0, to: 1_000_000.0, budget: 100, grid: Grid { width: 1.0 } }
  expect twenty.segments(longest) == [List.filled_by(20, i => i)]
  expect twenty.segments(Options { ..sixes, from: 5.0, to: 5.0, budget: 100 }) == [[5]]
}

test "reduce takes a grid too" {
  (xs, ys) = (twenty.xs, twenty.ys)
  items = List.filled_by(20, i => i)
  expect reduce(items, i => xs[i], i => ys[i], sixes) == [usual_ten]
  expect reduce(items, i => xs[i], i => ys[i], Options {
    ..sixes,
    budget: 13,
  }) fails :budget_too_small(14)
}
