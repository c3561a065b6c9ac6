// Divides the visible range at the lines of a caller's grid, which stay put when the range moves.

import ./fewerpoints { Grid }
import ./rules { grid_line, grid_lines_inside, is_good_grid, is_in_order }

part proofs/grid_lines

// The origin and the range are each within 1e15 widths of zero, so no grid line in the range is
// this many widths from the origin. An F64 holds every whole number up to here.
const furthest = 4_000_000_000_000_000

// Whether a grid can divide from..=to. Within these limits its lines stay apart after rounding, and
// there aren't too many to list.
pub fn suits(grid: Grid, from: F64, to: F64) -> Bool {
  claim result == is_good_grid(grid, from, to)

  reach = min(1e15 * grid.width, 1e40)
  grid.width.is_finite()
    and grid.width > 0.0
    and grid.origin.abs() <= reach
    and from.abs() <= reach
    and to.abs() <= reach
    and to - from <= 1e6 * grid.width
}

// Returns the grid lines that are strictly inside from..=to.
pub fn boundaries(grid: Grid, from: F64, to: F64) -> List<F64> {
  proved require is_good_grid(grid, from, to)

  claim identical(result[..], grid_lines_inside(grid, from, to))
  claim is_in_order(result)
  claim every boundary in result { from < boundary < to }

  first = first_grid_line_where(grid, -furthest, x => x > from)
  end = first_grid_line_where(grid, first, x => x >= to)
  proof are_those_inside(grid, from, to, first, end)
  List.filled_by(end - first, i => place_of(grid, first + i))
}

// Returns the number of the first grid line from start on that's far enough to the right. Dividing
// by the width would only estimate that, since it rounds differently from the grid lines.
fn first_grid_line_where(grid: Grid, start: Int, is_far_enough: fn(F64) -> Bool) -> Int {
  require -furthest <= start <= furthest

  claim start <= result <= furthest
  claim result == start or not is_far_enough(grid_line(grid, result - 1))
  claim result == furthest or is_far_enough(grid_line(grid, result))

  var low = start, high = furthest
  while low < high {
    // The grid line before low falls short.
    invariant low == start or not is_far_enough(grid_line(grid, low - 1))

    // The one at high doesn't.
    invariant high == furthest or is_far_enough(grid_line(grid, high))

    middle = low + (high - low) / 2
    if is_far_enough(place_of(grid, middle)) { high = middle } else { low = middle + 1 }
  }

  low
}

// Each grid line is measured from the origin, so its rounding doesn't depend on the range.
fn place_of(grid: Grid, number: Int) -> F64 {
  claim identical(result, grid_line(grid, number))

  grid.origin + F64(number) * grid.width
}
