import fewerpoints { Options, select }

const nan = F64.nan()
const infinity = F64.infinity()
const roomy = Options { from: 0.0, to: 100.0, budget: 100 }

fn segments(xs: [F64], options: Options) -> List<List<Int>> {
  select(xs, xs.map(_ => 1.0), options).segments
}

test "the visible range includes both of its ends, and nothing beyond them" {
  xs = [1.0, 2.0, 2.0, 3.0, 4.0, 4.0, 5.0]
  expect segments(xs, Options { ..roomy, from: 2.0, to: 4.0 }) == [[1, 2, 3, 4, 5]]
  expect segments(xs, Options { ..roomy, from: 3.0, to: 3.0 }) == [[3]]
}

test "there are no segments if nothing is visible" {
  expect segments([], roomy).is_empty()
  expect segments([-1.0, 101.0], roomy).is_empty()
  expect select([1.0, 2.0], [nan, nan], roomy).segments.is_empty()
}

test "a gap breaks the line only if it's longer than max_gap" {
  xs = [0.0, 2.0, 4.5, 9.0, 10.0]
  expect segments(xs, Options { ..roomy, max_gap: 2.0 }) == [[0, 1], [2], [3, 4]]
  expect segments(xs, roomy) == [[0, 1, 2, 3, 4]]
}

test "a missing reading breaks the line, and is left out" {
  missing = each(nan, infinity, -infinity)
  xs = [0.0, 1.0, 2.0, 3.0, 4.0, 5.0, 6.0]
  ys = [missing, 1.0, 2.0, missing, missing, 3.0, missing]
  expect select(xs, ys, roomy).segments == [[1, 2], [5]]
}
