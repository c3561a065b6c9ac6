import fewerpoints { Grid, Mode, Options, reduce, select }
import ./helpers { infinity, nan, numbered, twenty }

// The readings at 0, 5, 6, 12 and 16 are missing.
const patchy = numbered([
  nan,
  1.0,
  4.0,
  1.0,
  5.0,
  infinity,
  nan,
  6.0,
  5.0,
  3.0,
  5.0,
  8.0,
  nan,
  7.0,
  9.0,
  3.0,
  -infinity,
  3.0,
  8.0,
  4.0,
])

const skipping = Options { from: 0.0, to: 19.0, budget: 15, skip_missing: true }
const triangles = Options { ..skipping, mode: :triangles }
const reaching = Options { ..skipping, budget: 20, keep_neighbors: true }

test "the line goes on through missing readings, in both calls" {
  (xs, ys) = (patchy.xs, patchy.ys)
  selection = patchy.select(skipping)
  expect selection.segments == [[1, 2, 3, 4, 7, 8, 9, 10, 11, 13, 14, 15, 17, 18, 19]]
  expect selection.boundaries.is_empty()
  expect reduce(List.filled_by(20, i => i), i => xs[i], i => ys[i], skipping) == selection.segments
}

test "by default, they still break it" {
  expect patchy.segments(Options { from: 0.0, to: 19.0, budget: 15 })
    == [[1, 2, 3, 4], [7, 8, 9, 10, 11], [13, 14, 15], [17, 18, 19]]
  expect patchy.segments(Options { from: 0.0, to: 19.0, budget: 3 }) fails :budget_too_small(14)
}

test "a skipped reading costs nothing, and is no bucket's first or last item" {
  expect patchy.segments(Options { ..skipping, budget: 3 }) fails :budget_too_small(4)
  expect patchy.segments(Options { ..skipping, budget: 4 }) == [[1, 14, 19]]
  expect patchy.segments(Options { ..skipping, budget: 8 }) == [[1, 7, 9, 10, 14, 15, 19]]

  three = Options { ..skipping, min_buckets: 3 }
  expect patchy.segments(Options { ..three, budget: 8 }) fails :budget_too_small(12)
  expect patchy.segments(Options { ..three, budget: 12 }) == [[1, 4, 7, 9, 11, 13, 14, 15, 19]]
}

test "a skipped reading is no part of a mean or a triangle" {
  expect patchy.segments(Options { ..triangles, budget: 2 }) fails :budget_too_small(3)
  expect patchy.segments(Options { ..triangles, budget: 5 }) == [[1, 2, 11, 18, 19]]
  expect patchy.segments(Options { ..triangles, budget: 6 }) == [[1, 2, 9, 14, 15, 19]]
}

test "a skipped reading costs nothing on a grid" {
  sixes = Options { ..skipping, grid: Grid { width: 6.0 } }
  expect patchy.segments(Options { ..sixes, budget: 13 }) fails :budget_too_small(14)
  expect patchy.segments(Options { ..sixes, budget: 14 })
    == [[1, 4, 7, 9, 11, 13, 14, 15, 17, 18, 19]]

  fours = Options { ..triangles, grid: Grid { width: 4.0 } }
  expect patchy.segments(Options { ..fours, budget: 6 }) fails :budget_too_small(7)
  expect patchy.segments(Options { ..fours, budget: 7 }) == [[1, 2, 4, 9, 14, 18, 19]]
}

test "a bucket with only missing readings is empty" {
  (xs, ys) = (patchy.xs, patchy.ys)

  // The three buckets hold 1 to 4, then 5 and 6, and then 7 to 11.
  bunched =
    xs.map(x => if x < 5.0 { 0.0 } else if x < 7.0 { 1.0 } else if x < 12.0 { 2.0 } else { x })
  options = Options { ..skipping, to: 3.0, budget: 0, grid: Grid { width: 1.0 } }
  expect select(bunched, ys, options) fails :budget_too_small(8)
  expect select(bunched, ys, Options { ..options, mode: :triangles }) fails :budget_too_small(4)
}

test "a neighbor is the nearest reading outside the edge" {
  middle = Options { ..reaching, from: 6.0, to: 12.0 }
  expect patchy.segments(Options { ..middle, budget: 5 }) fails :budget_too_small(6)
  expect patchy.segments(Options { ..middle, budget: 6 }) == [[4, 7, 9, 11, 13]]
  expect patchy.segments(Options { ..reaching, from: 5.0, to: 6.0 }) == [[4, 7]]
  expect patchy.segments(Options { ..reaching, from: 5.0, to: 6.0, keep_neighbors: false })
    .is_empty()
}

test "there's no neighbor without a reading outside, or for a reading on the edge" {
  expect patchy.segments(Options { ..reaching, from: 0.5, to: 4.0 }) == [[1, 2, 3, 4]]
  expect patchy.segments(Options { ..reaching, from: 7.0, to: 11.0 }) == [[7, 8, 9, 10, 11]]
}

test "with no readings at all, nothing is needed" {
  options = Options { ..skipping, budget: 0, mode: each(Mode.all) }
  expect numbered([nan; 20]).segments(options).is_empty()
  expect select([], [], options).segments.is_empty()
}

test "every x is still checked, and reported at its place in the whole input" {
  (xs, ys) = (patchy.xs, patchy.ys)
  expect select(xs.map(x => if x == 6.0 { 4.5 } else { x }), ys, skipping) fails :x_out_of_order(6)
  expect select(xs.map(x => if x == 13.0 { nan } else { x }), ys, skipping) fails :x_not_finite(13)
  expect select(xs.map(x => if x == 12.0 { nan } else { x }), ys, skipping) fails :x_not_finite(12)
}

test "the line still breaks between readings that are further apart than max_gap" {
  expect patchy.segments(Options { ..skipping, max_gap: 3.0 }) == patchy.segments(skipping)
  expect patchy.segments(Options { ..skipping, max_gap: 2.0 })
    == [[1, 2, 3, 4], [7, 8, 9, 10, 11, 13, 14, 15, 17, 18, 19]]
}

test "a gap is measured from one reading to the next, and by default any gap is crossed" {
  outage = numbered([1.0, 2.0, nan, nan, 3.0, 4.0])
  options = Options { ..skipping, to: 5.0, budget: 10 }
  expect outage.segments(Options { ..options, max_gap: 2.0 }) == [[0, 1], [4, 5]]
  expect outage.segments(Options { ..options, max_gap: 3.0 }) == [[0, 1, 4, 5]]
  expect outage.segments(options) == [[0, 1, 4, 5]]
}

test "no neighbor is sought further from the next reading than max_gap" {
  expect patchy.segments(Options { ..reaching, from: 5.0, to: 6.0, max_gap: 3.0 }) == [[4, 7]]
  expect patchy.segments(Options { ..reaching, from: 5.0, to: 6.0, max_gap: 2.0 }).is_empty()
  expect patchy.segments(Options { ..reaching, from: 6.5, to: 11.5, max_gap: 2.0 })
    == [[7, 8, 9, 10, 11, 13]]
}

test "skipping works with every other option at once" {
  series = twenty.missing([1, 9, 10, 11, 14])
  four = Options {
    from: 1.5,
    to: 18.5,
    budget: 9,
    mode: :triangles,
    max_gap: 3.0,
    min_buckets: 4,
    keep_neighbors: true,
    grid: Grid { width: 5.0 },
    skip_missing: true,
  }

  expect series.segments(four) fails :budget_too_small(10)
  expect series.segments(Options { ..four, budget: each(10, 14) })
    == [[0, 2, 3, 5, 8], [12, 13, 16, 18, 19]]

  five = Options { ..four, min_buckets: 5 }
  expect series.segments(Options { ..five, budget: 14 }) fails :too_few_buckets(4)
  expect series.segments(Options { ..five, budget: 15 })
    == [[0, 2, 3, 4, 5, 6, 7, 8], [12, 13, 15, 16, 17, 18, 19]]
}
