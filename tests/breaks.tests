import fewerpoints { Options, reduce, select }
import ./helpers { Series, infinity, nan, twenty }

const roomy = Options { from: 0.0, to: 100.0, budget: 100 }

fn flat(xs: [F64]) -> Series { Series { xs, ys: xs.map(_ => 1.0) } }

test "the visible range includes both of its ends, and nothing beyond them" {
  xs = [1.0, 2.0, 2.0, 3.0, 4.0, 4.0, 5.0]
  expect flat(xs).segments(Options { ..roomy, from: 2.0, to: 4.0 }) == [[1, 2, 3, 4, 5]]
  expect flat(xs).segments(Options { ..roomy, from: 3.0, to: 3.0 }) == [[3]]
}

test "there are no segments if nothing is visible" {
  expect flat([]).segments(roomy).is_empty()
  expect flat([-1.0, 101.0]).segments(roomy).is_empty()
  expect select([1.0, 2.0], [nan, nan], roomy).segments.is_empty()
}

test "a gap breaks the line only if it's longer than max_gap" {
  xs = [0.0, 2.0, 4.5, 9.0, 10.0]
  expect flat(xs).segments(Options { ..roomy, max_gap: 2.0 }) == [[0, 1], [2], [3, 4]]
  expect flat(xs).segments(roomy) == [[0, 1, 2, 3, 4]]
}

test "a missing reading breaks the line, and is left out" {
  missing = each(nan, infinity, -infinity)
  xs = [0.0, 1.0, 2.0, 3.0, 4.0, 5.0, 6.0]
  ys = [missing, 1.0, 2.0, missing, missing, 3.0, missing]
  expect select(xs, ys, roomy).segments == [[1, 2], [5]]
}

test "a gap is compared with max_gap after rounding" {
  tenths = flat(List.filled_by(5, i => F64(i) * 0.1))
  options = Options { from: 0.0, to: 1.0, budget: 10 }
  expect tenths.segments(Options { ..options, max_gap: 0.1 }) == [[0, 1, 2], [3, 4]]
  expect tenths.segments(Options { ..options, max_gap: 0.15 }) == [[0, 1, 2, 3, 4]]
}

test "reducing an answer again with the same max_gap can break its line" {
  options = Options { from: 0.0, to: 19.0, budget: 8, max_gap: 1.0 }
  once = twenty.segments(options)
  expect once == [[0, 1, 5, 9, 10, 12, 16, 19]]
  expect reduce(once[0], at => twenty.xs[at], at => twenty.ys[at], options)
    == [[0, 1], [5], [9, 10], [12], [16], [19]]
}
