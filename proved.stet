// This file is only here for its proofs, and the package's users can't import it.
//
// A generic function is proved for the types and functions that it's called with, so this calls
// reduce with the most general ones that it can. reduce can only copy an item and pass it to x and
// y, so any caller's series looks to it like some list of these.

import ./fewerpoints { Grid, Options, Problem, Selection, reduce, select }
import ./grids
import ./rules {
  are_items_at, grid_line, is_drawable, is_enclosed, is_good_grid, least_budget, lines_inside,
  visible_parts,
}

// The coordinates can be any floats at all, and `rest` stands for whatever else an item holds.
pub data Item { x: F64, y: F64, rest: Text }

// The claims here are in the terms of someone who looks at the chart, and use nothing in
// rules.stet.
pub fn reduce_items(items: [Item], options: Options) -> List<List<Item>> fails Problem {
  claim never panics
  claim terminates

  claim if succeeds { result.sum(segment => segment.size) <= options.budget }

  // No point is made up, or is a missing reading.
  claim if succeeds {
    every segment in result {
      every point in segment {
        point.y.is_finite() and any item in items { identical(item, point) }
      }
    }
  }

  // No point is off the chart, except the very first and last if neighbors were asked for.
  claim if succeeds {
    every i, segment in result {
      every j, point in segment {
        is_outermost = (i == 0 and j == 0) or (i == result.size - 1 and j == segment.size - 1)
        is_on_chart(point, options) or (options.keep_neighbors and is_outermost)
      }
    }
  }

  // In extremes mode, no reading is higher than all that are drawn on the chart, or lower.
  claim every item in items {
    if succeeds and options.mode == :extremes and is_on_chart(item, options) {
      reaches(result, options, item.y)
    }
  }

  segments = reduce(items, item => item.x, item => item.y, options)
  spec xs = items.map(item => item.x)
  spec ys = items.map(item => item.y)
  prove every at, item in items {
    if options.mode == :extremes and is_on_chart(item, options) {
      reaches(segments, options, item.y)
    }
  } by {
    if select(xs, ys, options) returns chosen {
      prove is_drawable(xs, ys, options, at)
      prove any kept in visible_parts(xs, ys, options, chosen.segments) {
        is_enclosed(xs, ys, chosen.boundaries, kept, at)
      }

      enclosed_is_reached(items, xs, ys, options, chosen, segments, at)
    }
  }

  segments
}

// After a refusal, the same call is accepted with a budget of `needed` or more, and with no less.
pub proof fn needed_is_least(xs: [F64], ys: [F64], options: Options, budget: Int) {
  require xs.size == ys.size

  spec retry = Options { ..options, budget }

  claim if select(xs, ys, options) fails :budget_too_small(needed) {
    if budget >= needed {
      select(xs, ys, retry) succeeds
    } else {
      select(xs, ys, retry) fails :budget_too_small(needed)
    }
  }

  // What a call needs doesn't depend on the budget that it was given.
  prove least_budget(xs, ys, retry) == least_budget(xs, ys, options)
}

// No line inside the range is too far from the origin to be a boundary. The prover can't follow
// rounding in a much smaller width.
pub proof fn no_line_is_missed(grid: Grid, from: F64, to: F64, number: Int) {
  require is_good_grid(grid, from, to), grid.width >= 1e-40

  claim if from < grid_line(grid, number) < to {
    lines_inside(grid, from, to).has(grid_line(grid, number))
  }

  grids.far_lines_are_outside(grid, from, to, number)
  if from < grid_line(grid, number) < to { grids.near_line_is_listed(grid, from, to, number) }
}

spec fn is_on_chart(item: Item, options: Options) -> Bool {
  options.from <= item.x <= options.to and item.y.is_finite()
}

spec fn reaches(segments: [List<Item>], options: Options, y: F64) -> Bool {
  any segment in segments {
    (any point in segment { is_on_chart(point, options) and point.y <= y })
      and any point in segment { is_on_chart(point, options) and point.y >= y }
  }
}

proof fn enclosed_is_reached(
  items: [Item],
  xs: [F64],
  ys: [F64],
  options: Options,
  chosen: Selection,
  segments: [List<Item>],
  at: Int,
) {
  require 0 <= at < items.size,
    identical(xs, items.map(item => item.x)),
    identical(ys, items.map(item => item.y))
  require are_items_at(segments, items, chosen.segments)
  require any kept in visible_parts(xs, ys, options, chosen.segments) {
    is_enclosed(xs, ys, chosen.boundaries, kept, at)
  }

  claim reaches(segments, options, items[at].y)
}
