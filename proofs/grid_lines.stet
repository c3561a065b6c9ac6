// Shows that a search for the first and last grid lines of a range finds all that are inside it.
part of grids

// Rounding never puts two grid lines out of order.
proof fn grid_lines_rise(grid: Grid, a: Int, b: Int) {
  require grid.origin.is_finite(), grid.width.is_finite(), grid.width > 0.0
  require Int.min_value() <= a <= b <= Int.max_value()

  claim grid_line(grid, a) <= grid_line(grid, b)
}

proof fn are_those_inside(grid: Grid, from: F64, to: F64, first: Int, end: Int) {
  require is_good_grid(grid, from, to), -furthest <= first <= end <= furthest
  require first == -furthest or not (grid_line(grid, first - 1) > from)
  require first == furthest or grid_line(grid, first) > from
  require end == first or not (grid_line(grid, end - 1) >= to)
  require end == furthest or grid_line(grid, end) >= to

  spec found = range_list(first, end).map(number => grid_line(grid, number))

  claim identical(found, grid_lines_inside(grid, from, to))
  claim is_in_order(found)
  claim every x in found { from < x < to }

  prove every number in -furthest..first { grid_line(grid, number) <= from } by {
    grid_lines_rise(grid, number, first - 1)
  }

  prove every number in first..end { from < grid_line(grid, number) < to } by {
    grid_lines_rise(grid, first, number)
    grid_lines_rise(grid, number, end - 1)
  }

  prove every number in end..furthest { grid_line(grid, number) >= to } by {
    grid_lines_rise(grid, end, number)
  }

  prove every j in 0..found.size {
    every i in 0..j + 1 { found[i] <= found[j] }
  } by {
    grid_lines_rise(grid, first + i, first + j)
  }

  spec before = range_list(-furthest, first).map(number => grid_line(grid, number))
  spec after = range_list(end, furthest).map(number => grid_line(grid, number))
  prove identical(
    range_list(-furthest, furthest).map(number => grid_line(grid, number)),
    before + found + after,
  )
  only_the_middle_is_inside(before, found, after, from, to)
}

proof fn only_the_middle_is_inside(before: [F64], middle: [F64], after: [F64], from: F64, to: F64) {
  require every x in before { x <= from }
  require every x in middle { from < x < to }
  require every x in after { x >= to }

  claim identical((before + middle + after).filter(x => from < x < to), middle)
}

pub proof fn far_grid_lines_are_outside(grid: Grid, from: F64, to: F64, number: Int) {
  require is_good_grid(grid, from, to), grid.width >= 1e-40

  claim if from < grid_line(grid, number) < to { -furthest < number < furthest }

  if Int.min_value() <= number <= -furthest { grid_lines_rise(grid, number, -furthest) }

  // The same goes for those to the right.
  if furthest <= number <= Int.max_value() { grid_lines_rise(grid, furthest, number) }
}

pub proof fn near_grid_line_is_listed(grid: Grid, from: F64, to: F64, number: Int) {
  require -furthest <= number < furthest, from < grid_line(grid, number) < to

  claim grid_lines_inside(grid, from, to).has(grid_line(grid, number))

  spec all = range_list(-furthest, furthest).map(each => grid_line(grid, each))
  prove identical(all[number + furthest], grid_line(grid, number))
}

// A grid line's place doesn't depend on the range.
pub proof fn grid_line_is_shared(
  grid: Grid,
  from: F64,
  to: F64,
  other_from: F64,
  other_to: F64,
  x: F64,
) {
  require grid_lines_inside(grid, from, to).has(x), other_from < x < other_to

  claim grid_lines_inside(grid, other_from, other_to).has(x)
}
