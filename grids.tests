import random

test "the boundaries are the lines strictly inside the range" {
  six = Grid { width: 6.0 }
  expect boundaries(six, 0.0, 19.0) == [6.0, 12.0, 18.0]
  expect boundaries(six, 0.0, 18.0) == [6.0, 12.0]
  expect boundaries(six, -13.0, 1.0) == [-12.0, -6.0, 0.0]
  expect boundaries(six, 1.0, 5.0).is_empty()
  expect boundaries(six, 6.0, 6.0).is_empty()
}

test "the origin can be any of the lines" {
  expect boundaries(Grid { width: 6.0, origin: each(2.0, -10.0, 602.0) }, 0.0, 19.0)
    == [2.0, 8.0, 14.0]
}

test "the lines are found as far from the origin as is allowed, at any width" {
  width = 1.0.ldexp(each(-1074, -1000, -200, 0, 82))
  side = each(-1.0, 1.0)
  grid = Grid { width, origin: -side * 1e15 * width }
  (near, far) = (side * (1e15 - 2.0) * width, side * 1e15 * width)
  expect suits(grid, min(near, far), max(near, far))
  expect boundaries(grid, min(near, far), max(near, far)) == [side * (1e15 - 1.0) * width]
}

test "a huge width leaves just the line at the origin" {
  grid = Grid { width: each(1e41, F64.max_value()), origin: 3.0 }
  expect suits(grid, -1e40, 1e40) and boundaries(grid, -1e40, 1e40) == [3.0]
}

// Returns a number of widths from zero that's allowed, and often one that barely is.
fn random_place(edit rng: random.Rng) -> F64 {
  reach = [0.0, 10.0, 1e9, 1.999e15][rng.below(4)]
  reach * (rng.float() - 0.5)
}

test "rounded lines stay apart, and a narrower range has just those that are inside it" (
  seed: Int,
) {
  var rng = random.new(seed)
  width = (1.0 + rng.float()).ldexp(rng.below(1150) - 1074)
  grid = Grid { width, origin: random_place(edit rng) * width }
  start = random_place(edit rng) * width
  expect suits(grid, start, start + 20.0 * width)

  all = boundaries(grid, start, start + 20.0 * width)
  expect 19 <= all.size <= 21
  for i in 1..all.size { expect 0.3 <= (all[i] - all[i - 1]) / width <= 1.7 }

  // An edge is on a line, or as close to one as it can be.
  edges = all.flat_map(x => [x.nextafter(-1e40), x, x.nextafter(1e40)])
  for _ in 0..20 {
    (a, b) = (edges[rng.below(edges.size)], edges[rng.below(edges.size)])
    (from, to) = (min(a, b), max(a, b))
    expect boundaries(grid, from, to) == all.filter(x => from < x < to)
  }
}
