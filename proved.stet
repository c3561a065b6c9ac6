// The laws that a claim on a single call can't state. This file is only here for its proofs, and
// the package's users can't import it.
// - reduce_items proves reduce, for the most general items that it can.
// - needed_is_least, skipping_is_removing and the_middle_holds_still each compare calls of select.
// - no_grid_line_is_missed shows that the claims' list of grid lines is complete.

import ./fewerpoints { Grid, Mode, Options, Problem, Selection, reduce, select }
import ./buckets
import ./choice { choose }
import ./grids
import ./readings
import ./rules {
  are_items_at, are_valid, bucket_end, bucket_of, bucket_start, continues_run, fits_whole,
  grid_boundaries, grid_line, grid_lines_inside, is_axis, is_cut, is_drawable, is_enclosed,
  is_extreme, is_good_grid, is_in_order, is_subsequence, last_of, least_budget_without_skipping,
  longest_list, reading_positions, stands_out, visible_points, visible_segments, without_skipping,
  xs_of_readings, ys_of_readings,
}
import ./triangles

part proofs/steadiness, proofs/steady_skipping

// The coordinates can be any floats at all, and `rest` stands for whatever else an item holds.
pub data Item { x: F64, y: F64, rest: Text }

// A generic function is proved for the types and functions that it's called with. reduce can only
// copy an item and pass it to x and y, so any caller's series looks to it like some list of Items.
// The claims here are in the terms of someone who looks at the chart, and use nothing in
// rules.stet.
pub fn reduce_items(items: [Item], options: Options) -> List<List<Item>> fails Problem {
  claim never panics
  claim terminates

  claim if succeeds { result.sum(segment => segment.size) <= options.budget }

  // No point is made up, or is a missing reading.
  claim if succeeds {
    every segment in result {
      every point in segment {
        point.y.is_finite() and any item in items { identical(item, point) }
      }
    }
  }

  // No point is off the chart, except the very first and last if neighbors were asked for.
  claim if succeeds {
    every i, segment in result {
      every j, point in segment {
        is_outermost = (i == 0 and j == 0) or (i == result.size - 1 and j == segment.size - 1)
        is_on_chart(point, options) or (options.keep_neighbors and is_outermost)
      }
    }
  }

  // In extremes mode, no reading is higher than all that are drawn on the chart, or lower.
  claim every item in items {
    if succeeds and options.mode == :extremes and is_on_chart(item, options) {
      reaches(result, options, item.y)
    }
  }

  segments = reduce(items, item => item.x, item => item.y, options)
  spec xs = items.map(item => item.x)
  spec ys = items.map(item => item.y)
  prove every at, item in items {
    if options.mode == :extremes and is_on_chart(item, options) {
      reaches(segments, options, item.y)
    }
  } by {
    if select(xs, ys, options) returns chosen {
      prove is_drawable(xs, ys, options, at)
      enclosed_is_reached(items, xs, ys, options, chosen, segments, at)
    }
  }

  segments
}

// After a refusal, the same call is accepted with a budget of `needed` or more, and with no less.
pub proof fn needed_is_least(xs: [F64], ys: [F64], options: Options, budget: Int) {
  require xs.size == ys.size

  spec retry = Options { ..options, budget }

  claim if select(xs, ys, options) fails :budget_too_small(needed) {
    if budget >= needed {
      select(xs, ys, retry) succeeds
    } else {
      select(xs, ys, retry) fails :budget_too_small(needed)
    }
  }

  // What a call needs doesn't depend on the budget that it was given.
  spec own_xs = xs_of_readings(xs, ys)
  spec own_ys = ys_of_readings(ys)
  prove least_budget_without_skipping(xs, ys, retry)
    == least_budget_without_skipping(xs, ys, options)
  prove least_budget_without_skipping(own_xs, own_ys, without_skipping(retry))
    == least_budget_without_skipping(own_xs, own_ys, without_skipping(options))
}

// Skipping missing readings is the same as removing them, so none ever costs a point.
pub proof fn skipping_is_removing(xs: [F64], ys: [F64], options: Options) {
  require xs.size == ys.size, is_axis(xs), are_valid(options), options.skip_missing

  spec plain = without_skipping(options)

  claim if select(xs_of_readings(xs, ys), ys_of_readings(ys), plain) returns removed {
    select(xs, ys, options) returns skipped
      and are_items_at(skipped.segments, reading_positions(ys), removed.segments)
      and identical(skipped.boundaries, removed.boundaries)
  }

  claim if select(xs_of_readings(xs, ys), ys_of_readings(ys), plain) fails problem {
    select(xs, ys, options) fails problem
  }
}

// A call of select on the items in start..end of a longer series.
pub data Call { start: Size, end: Size, options: Options } where start <= end

// On a grid, scrolling or new data never changes the points in the middle of a chart.
pub proof fn the_middle_holds_still(xs: [F64], ys: [F64], a: Call, b: Call, at: Int) {
  require xs.size == ys.size, is_axis(xs), a.end <= xs.size, b.end <= xs.size, 0 <= at < xs.size
  require a.options.grid is not none, identical(a.options.grid, b.options.grid)
  require a.options.mode == b.options.mode, a.options.max_gap == b.options.max_gap
  require a.options.skip_missing == b.options.skip_missing
  require not a.all_fit(xs, ys), not b.all_fit(xs, ys)
  require a.has_in_middle(xs, ys, at), b.has_in_middle(xs, ys, at)

  claim if select(xs[a.start..a.end], ys[a.start..a.end], a.options) returns one {
    if select(xs[b.start..b.end], ys[b.start..b.end], b.options) returns other {
      is_kept(one.segments, at - a.start) == is_kept(other.segments, at - b.start)
    }
  }

  if select(xs[a.start..a.end], ys[a.start..a.end], a.options) returns one {
    if select(xs[b.start..b.end], ys[b.start..b.end], b.options) returns other {
      if not a.options.skip_missing {
        what_is_kept(xs[a.start..a.end], ys[a.start..a.end], a.options, at - a.start)
        what_is_kept(xs[b.start..b.end], ys[b.start..b.end], b.options, at - b.start)
        calls_agree(xs, ys, a, b, at)
      } else if ys[at].is_finite() {
        what_skipping_keeps(xs, ys, a, at)
        what_skipping_keeps(xs, ys, b, at)
        skipping_calls_agree(xs, ys, a, b, at)
      } else {
        prove not is_kept(one.segments, at - a.start)
        prove not is_kept(other.segments, at - b.start)
      }
    }
  }
}

spec fn is_kept(segments: [List<Int>], at: Int) -> Bool {
  any segment in segments { segment.has(at) }
}

spec fn Call.all_fit(self, xs: [F64], ys: [F64]) -> Bool {
  if @end > min(xs.size, ys.size) { return false }
  (own_xs, own_ys) = (xs[@start..@end], ys[@start..@end])
  if not @options.skip_missing { return fits_whole(own_xs, own_ys, @options) }
  fits_whole(xs_of_readings(own_xs, own_ys), ys_of_readings(own_ys), without_skipping(@options))
}

// Whether an item's bucket has another with visible readings on each side of it, or two in
// triangles mode.
spec fn Call.has_in_middle(self, xs: [F64], ys: [F64], at: Int) -> Bool {
  (any i in @start..@end {
    @shows(xs, ys, i)
      and @bucket(xs, i) < @bucket(xs, at)
      and (@options.mode == :extremes
        or any j in @start..@end { @shows(xs, ys, j) and @bucket(xs, j) < @bucket(xs, i) })
  })
    and any i in @start..@end {
      @shows(xs, ys, i)
        and @bucket(xs, i) > @bucket(xs, at)
        and (@options.mode == :extremes
          or any j in @start..@end { @shows(xs, ys, j) and @bucket(xs, j) > @bucket(xs, i) })
    }
}

spec fn Call.shows(self, xs: [F64], ys: [F64], at: Int) -> Bool {
  is_drawable(xs, ys, @options, at)
}

spec fn Call.bucket(self, xs: [F64], at: Int) -> Int {
  bucket_of(grid_boundaries(@options), xs.get(at) else 0.0)
}

// No grid line inside the range is too far from the origin to be a boundary. The prover can't
// follow rounding in a much smaller width.
pub proof fn no_grid_line_is_missed(grid: Grid, from: F64, to: F64, number: Int) {
  require is_good_grid(grid, from, to), grid.width >= 1e-40

  claim if from < grid_line(grid, number) < to {
    grid_lines_inside(grid, from, to).has(grid_line(grid, number))
  }

  grids.far_grid_lines_are_outside(grid, from, to, number)
  if from < grid_line(grid, number) < to { grids.near_grid_line_is_listed(grid, from, to, number) }
}

spec fn is_on_chart(item: Item, options: Options) -> Bool {
  options.from <= item.x <= options.to and item.y.is_finite()
}

spec fn reaches(segments: [List<Item>], options: Options, y: F64) -> Bool {
  any segment in segments {
    (any point in segment { is_on_chart(point, options) and point.y <= y })
      and any point in segment { is_on_chart(point, options) and point.y >= y }
  }
}

proof fn enclosed_is_reached(
  items: [Item],
  xs: [F64],
  ys: [F64],
  options: Options,
  chosen: Selection,
  segments: [List<Item>],
  at: Int,
) {
  require 0 <= at < items.size,
    identical(xs, items.map(item => item.x)),
    identical(ys, items.map(item => item.y))
  require are_items_at(segments, items, chosen.segments)
  require any kept in chosen.segments {
    is_enclosed(xs, ys, chosen.boundaries, visible_points(xs, ys, options, kept), at)
  }

  claim reaches(segments, options, items[at].y)
}
