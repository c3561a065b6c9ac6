// Makes the choice for a call whose input is valid. It finds the runs and the neighbors, divides
// the range if they don't all fit, thins each run, and puts the neighbors at the ends.

import ./breaks
import ./budgets
import ./edges
import ./fewerpoints { Options, Problem, Selection }
import ./readings
import ./rules {
  are_all_runs, are_consecutive_readings, are_items_at, are_joined, are_the_boundaries_due,
  are_valid, continues_run, crosses_no_break, divide_the_range, fits_whole, grid_boundaries,
  grid_bucket_count, has_only_neighbors_outside, has_only_readings, is_axis, is_drawable,
  is_enclosed, is_grid_too_coarse, is_run, is_subsequence, keeps_every_reading, keeps_extremes,
  last_of, least_budget_without_skipping, longest_list, makes_up_no_break, reaches_the_edges,
  reading_positions, spans, spans_only_joined_items, visible_points, visible_segments,
  without_skipping, xs_of_readings, ys_of_readings,
}
import ./span { Span }
import ./thinning { keeps_enough, keeps_no_more }

part proofs/fitting, proofs/skipping

// Chooses from a valid series, in which every missing reading breaks the line.
pub fn choose(xs: [F64], ys: [F64], options: Options) -> Selection fails Problem {
  require xs.size == ys.size
  proved require are_valid(options), is_axis(xs)

  claim never panics
  claim terminates

  spec least = least_budget_without_skipping(xs, ys, options)

  claim if options.budget >= least {
    succeeds
  } else if is_grid_too_coarse(options) {
    fails :too_few_buckets(grid_bucket_count(options))
  } else {
    fails :budget_too_small(least)
  }

  claim if succeeds { is_subsequence(result.segments, xs.size) }
  claim if succeeds {
    result.segments.sum(segment => segment.size) <= options.budget
  }

  claim if succeeds { has_only_neighbors_outside(xs, ys, options, result.segments) }
  claim if succeeds { spans_only_joined_items(xs, ys, options, result.segments) }
  claim if succeeds { reaches_the_edges(xs, ys, options, result.segments) }
  claim if succeeds { divide_the_range(options, result.boundaries) }

  // The rest is about the segments without their neighbors, so none stands in for a visible item.
  claim if succeeds {
    visible = visible_segments(xs, ys, options, result.segments)
    are_all_runs(xs, ys, options, visible)
      and every kept in visible { keeps_enough(xs, ys, options, result.boundaries, kept) }
  }

  claim if fits_whole(xs, ys, options) {
    succeeds
      and result.boundaries.is_empty()
      and keeps_every_reading(xs, ys, options, visible_segments(xs, ys, options, result.segments))
  } else if succeeds {
    are_the_boundaries_due(xs, ys, options, result.boundaries)
      and result.boundaries.size + 1 >= options.min_buckets
      and every kept in visible_segments(xs, ys, options, result.segments) {
        keeps_no_more(xs, ys, options, result.boundaries, kept)
      }
  }

  runs = breaks.find_runs(xs, ys, options)
  neighbors = edges.find_neighbors(xs, ys, options)
  reading_count = runs.sum(run => run.size())

  proof budgets.runs_cost_what_is_paid_for(xs, ys, options, runs, grid_boundaries(options))
  if reading_count + neighbors.count() <= options.budget {
    segments = runs.map(run => run.positions())
    proof nothing_is_lost(xs, ys, options, runs, segments)
    proof edges.can_be_attached(xs, ys, options, neighbors, segments)
    return Selection { segments: neighbors.attach(segments), boundaries: [] }
  }

  boundaries = if options.grid is some(grid) {
    budgets.divide_on_grid(xs, runs, options, grid, neighbors.count())
  } else {
    budgets.divide_evenly(runs, options, reading_count, neighbors.count())
  }

  segments = thinning.thin(xs, ys, runs, options, boundaries)
  proof edges.can_be_attached(xs, ys, options, neighbors, segments)
  Selection { segments: neighbors.attach(segments), boundaries }
}

// Chooses from the readings alone, and returns their positions in the whole series.
pub fn choose_among_readings(xs: [F64], ys: [F64], options: Options) -> Selection fails Problem {
  require xs.size == ys.size
  proved require are_valid(options), is_axis(xs), options.skip_missing

  spec plain = without_skipping(options)

  claim never panics
  claim terminates
  claim if succeeds {
    is_sound(xs, ys, options, result.boundaries, result.segments)
  }

  claim if succeeds {
    result.segments.sum(segment => segment.size) <= options.budget
  }

  claim if choose(xs_of_readings(xs, ys), ys_of_readings(ys), plain) returns chosen {
    succeeds
      and are_items_at(result.segments, reading_positions(ys), chosen.segments)
      and identical(result.boundaries, chosen.boundaries)
  }

  claim if choose(xs_of_readings(xs, ys), ys_of_readings(ys), plain) fails problem { fails problem }

  positions = readings.positions(ys)
  (reading_xs, reading_ys) = (positions.map(at => xs[at]), positions.map(at => ys[at]))
  prove identical(reading_xs[..], xs_of_readings(xs, ys))
  prove identical(reading_ys[..], ys_of_readings(ys))
  chosen = choose(reading_xs, reading_ys, Options { ..options, skip_missing: false })
  segments = items_at(positions, chosen.segments)
  proof choice_is_sound(reading_xs, reading_ys, plain)
  proof skipping_is_sound(xs, ys, options, chosen, segments)
  Selection { ..chosen, segments }
}

// Replaces each position with its item.
pub fn items_at<T: Copy>(items: [T], positions: [List<Int>]) -> List<List<T>> {
  proved require every segment in positions {
    every at in segment { 0 <= at < items.size }
  }

  claim never panics
  claim are_items_at(result, items, positions)

  positions.map(segment => segment.map(at => items[at]))
}
