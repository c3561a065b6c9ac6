import fewerpoints { Options, select }
import ./helpers { nan, select_from }

test "each bucket keeps its first, lowest, highest and last items, in their order" {
  ys = [5.0, 9.0, 6.0, 1.0, 4.0, 5.0, 3.0, 4.0, 0.0, 5.0, 8.0, 2.0]
  selection = select_from(ys, each(8..12), :extremes)
  expect selection.boundaries == [6.0]
  expect selection.segments == [[0, 1, 3, 5, 6, 8, 10, 11]]
}

test "an item with two roles is kept once" {
  expect select_from([1.0, 2.0, 3.0, 4.0, 5.0], 4, :extremes).segments == [[0, 4]]
  expect select_from([7.0; 5], 4, :extremes).segments == [[0, 4]]
}

test "the earliest of equal extremes is kept" {
  expect select_from([5.0, 9.0, 9.0, 1.0, 1.0, 5.0], 4, :extremes).segments == [[0, 1, 3, 5]]
}

test "nothing is dropped if everything fits" {
  selection = select_from([1.0, 2.0, 3.0, 4.0, 5.0], each(5, Int.max_value()), :extremes)
  expect selection.segments == [[0, 1, 2, 3, 4]] and selection.boundaries.is_empty()
}

test "each side of a break in a bucket keeps its own extremes" {
  ys = [5.0, 9.0, 6.0, 1.0, 5.0, nan, 5.0, 4.0, 5.0, 6.0, 5.0]
  expect select_from(ys, 8, :extremes).segments == [[0, 1, 3, 4], [6, 7, 9, 10]]
}

test "a segment needs four points of the budget, or as many as it has" {
  ys = [1.0, nan, 1.0, 2.0, nan, 1.0, 5.0, 3.0, 0.0, 2.0, 2.0]
  expect select_from(ys, 6, :extremes) fails :budget_too_small(7)
  expect select_from(ys, 7, :extremes).segments == [[0], [2, 3], [5, 6, 8, 10]]
}

test "a spike outside the range doesn't displace one inside it" {
  xs = [0.0, 1.0, 2.0, 3.0, 4.0, 5.0, 6.0]
  ys = [99.0, 1.0, 7.0, 2.0, 0.0, 1.0, -99.0]
  expect select(xs, ys, Options { from: 1.0, to: 5.0, budget: 4 }).segments == [[1, 2, 4, 5]]
}

test "items that share one x are reduced like any others" {
  ys = [3.0, 4.0, 9.0, 4.0, 4.0, 0.0, 4.0, 4.0, 3.0]
  expect select([2.0; 9], ys, Options { from: 2.0, to: 2.0, budget: 8 }).segments == [[0, 2, 5, 8]]
}
