// Divides the visible range at the lines of a caller's grid, which stay put when the range moves.

import ./fewerpoints { Grid }

// The origin and the range are each within 1e15 widths of zero, so no line in the range is this
// many widths from the origin. An F64 holds every whole number up to here.
const furthest = 4_000_000_000_000_000

// Whether a grid can divide from..=to. Within these limits its lines stay apart after rounding, and
// there aren't too many to list.
pub fn suits(grid: Grid, from: F64, to: F64) -> Bool {
  reach = min(1e15 * grid.width, 1e40)
  grid.width.is_finite()
    and grid.width > 0.0
    and grid.origin.abs() <= reach
    and from.abs() <= reach
    and to.abs() <= reach
    and to - from <= 1e6 * grid.width
}

// Returns the lines that are strictly inside from..=to.
pub fn boundaries(grid: Grid, from: F64, to: F64) -> List<F64> {
  first = first_line_where(grid, -furthest, x => x > from)
  end = first_line_where(grid, first, x => x >= to)
  List.filled_by(end - first, i => line(grid, first + i))
}

// Returns the number of the first line from start on that's far enough to the right. Dividing by
// the width would only estimate that, since it rounds differently from the lines themselves.
fn first_line_where(grid: Grid, start: Int, is_far_enough: fn(F64) -> Bool) -> Int {
  var low = start, high = furthest
  while low < high {
    middle = low + (high - low) / 2
    if is_far_enough(line(grid, middle)) { high = middle } else { low = middle + 1 }
  }

  low
}

// Each line is measured from the origin, so its rounding doesn't depend on the range.
fn line(grid: Grid, number: Int) -> F64 { grid.origin + F64(number) * grid.width }
