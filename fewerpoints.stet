// Reduces a long series to a budget of points for a chart, and keeps the breaks in its data.

pub module

import ./checks
import ./choice { choose, choose_among_readings, items_at }
import ./rules {
  are_items_at, are_valid, crosses_no_break, has_only_readings, is_axis, is_subsequence,
  is_to_blame, keeps_extremes, least_budget, makes_up_no_break, reading_positions, without_skipping,
  xs_of_readings, ys_of_readings,
}

// Says which items a bucket keeps.
// - extremes keeps its first, last, lowest and highest items, so no spike is lost.
// - triangles keeps the one that makes the largest triangle with the buckets on either side.
pub table Mode | points_per_bucket: Int | points_per_segment: Int {
  extremes     | 4                      | 4
  triangles    | 1                      | 3
}

// A grid has a line at its origin plus each whole multiple of its width, negative ones too.
pub data Grid { width: F64, origin: F64 = 0.0 }

pub data Options {
  // The visible range of x, which includes both ends.
  from: F64,
  to: F64,

  // The most points to return, over all segments.
  budget: Int,
  mode: Mode = :extremes,

  // The line breaks wherever two consecutive items are further apart in x than this. With
  // skip_missing, it's measured from one reading to the next.
  max_gap: F64 = F64.infinity(),

  // A call that would get fewer buckets than this is refused, unless every visible reading fits.
  min_buckets: Int = 1,

  // Whether a line that crosses an edge of the range also gets its item just outside that edge.
  // Each of those takes a point of the budget.
  keep_neighbors: Bool = false,

  // With a grid, its lines divide the range, so the buckets hold still as the range moves. The
  // budget then only pays for the buckets that have data.
  grid: Grid? = none,

  // Whether the line goes on through missing readings, as if their items weren't there. Their xs
  // are still checked, and they still count in positions.
  skip_missing: Bool = false,
}

pub type Problem =
  | bad_range
  | bad_max_gap
  | bad_min_buckets
  | bad_grid
  | x_not_finite(Int)
  | x_out_of_order(Int)
  | budget_too_small(Int)
  | too_few_buckets(Int)

Problem is Shown {
  fn text(self) -> Text {
    match self {
      :bad_range => "from and to must be finite, and from can't be greater than to"
      :bad_max_gap => "max_gap can't be negative or NaN"
      :bad_min_buckets => "min_buckets can't be less than 1"
      :bad_grid => "the grid needs a finite width above 0, an origin and a range within 1e40 and "
        + "1e15 widths of 0, and a range of at most a million widths"
      :x_not_finite(at) => "the x of item {at} isn't finite"
      :x_out_of_order(at) => "the x of item {at} is less than the x of the item before it"
      :budget_too_small(needed) => "the budget is too small: this range needs at least {needed}"
      :too_few_buckets(count) => "the grid gives this range too few buckets, just {count}: "
        + "narrow the grid's width or accept fewer buckets"
    }
  }
}

pub data Selection {
  // The positions of the items to draw, with a segment for each stretch of unbroken data.
  segments: List<List<Int>>,

  // The x where each bucket but the first begins. There are none if every item fitted the budget.
  boundaries: List<F64>,
}

// Returns the items to draw, with a segment for each stretch of unbroken data. The items must be in
// order of x. A y that isn't finite is a missing reading, which breaks the line unless the options
// skip it. It calls x and y once for each item.
pub fn reduce<T: Copy>(
  items: [T],
  x: fn(T) -> F64,
  y: fn(T) -> F64,
  options: Options,
) -> List<List<T>> fails Problem {
  // These cover x and y too, so they hold only for functions that always return.
  claim never panics
  claim terminates

  // It returns the items at select's positions, or fails just as select does, so all of select's
  // claims carry over.
  claim if select(items.map(x), items.map(y), options) returns chosen {
    succeeds and are_items_at(result, items, chosen.segments)
  } else {
    fails
  }

  claim if fails problem { select(items.map(x), items.map(y), options) fails problem }

  items_at(items, select(items.map(x), items.map(y), options).segments)
}

// Makes the same choice as reduce, for a series whose item i is at (xs[i], ys[i]), and returns
// positions. It's faster if the same series is drawn many times.
pub fn select(xs: [F64], ys: [F64], options: Options) -> Selection fails Problem {
  require xs.size == ys.size

  claim never panics
  claim terminates

  // Valid input is refused just when the budget is below the least that would do, and a refusal
  // names what's at fault.
  spec is_valid = are_valid(options) and is_axis(xs)

  claim succeeds == (is_valid and options.budget >= least_budget(xs, ys, options))
  claim if fails problem { is_to_blame(problem, xs, ys, options) }

  // The positions are the input's, in its order, and the budget covers all the segments together.
  claim if succeeds { is_subsequence(result.segments, xs.size) }
  claim if succeeds {
    result.segments.sum(segment => segment.size) <= options.budget
  }

  // Whether or not missing readings are skipped, none is drawn, the line breaks just where it
  // should, and no spike is lost. These are in terms of the whole input.
  claim if succeeds { has_only_readings(xs, ys, options, result.segments) }
  claim if succeeds { crosses_no_break(xs, ys, options, result.segments) }
  claim if succeeds { makes_up_no_break(xs, ys, options, result.segments) }
  claim if succeeds and options.mode == :extremes {
    keeps_extremes(xs, ys, options, result.boundaries, result.segments)
  }

  // It returns choose's answer, so all of choose's claims carry over.
  claim if is_valid and not options.skip_missing and choose(xs, ys, options) returns chosen {
    succeeds and identical(result, chosen)
  }

  // With skip_missing, that's its answer for the readings alone, at their positions in the input.
  claim if is_valid and options.skip_missing {
    if choose(
      xs_of_readings(xs, ys),
      ys_of_readings(ys),
      without_skipping(options),
    ) returns chosen {
      succeeds
        and are_items_at(result.segments, reading_positions(ys), chosen.segments)
        and identical(result.boundaries, chosen.boundaries)
    }
  }

  checks.check_options(options)
  checks.check_xs(xs)
  if options.skip_missing { return choose_among_readings(xs, ys, options) }

  proof choice.choice_is_sound(xs, ys, options)
  choose(xs, ys, options)
}
