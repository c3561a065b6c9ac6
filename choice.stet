// Makes the choice for a call whose input is valid. It finds the runs and the neighbors, divides
// the range if they don't all fit, thins each run, and puts the neighbors at the ends.

import ./breaks
import ./budgets
import ./edges
import ./fewerpoints { Options, Problem, Selection }
import ./readings
import ./rules {
  are_consecutive_readings, are_evenly_spaced, are_items_at, are_joined, are_valid, bucket_cost,
  continues_run, crosses_no_break, drawable_count, early_count, grid_boundaries, grid_bucket_count,
  has_only_readings, has_stand_in, is_axis, is_drawable, is_edge_kept, is_enclosed, is_extreme,
  is_grid_too_coarse, is_in_order, is_left_neighbor, is_neighbor, is_outermost, is_right_neighbor,
  is_run, is_subsequence, keeps_extremes, last_of, least_budget_without_skipping, longest_list,
  makes_up_no_break, neighbor_count, reading_positions, spans, visible_points, visible_segments,
  without_skipping, xs_of_readings, ys_of_readings,
}
import ./thinning
import ./triangles

part proofs/skipping

// Chooses from a valid series, in which every missing reading breaks the line.
pub fn choose(xs: [F64], ys: [F64], options: Options) -> Selection fails Problem {
  require xs.size == ys.size
  proved require are_valid(options), is_axis(xs)

  claim never panics
  claim terminates

  spec least = least_budget_without_skipping(xs, ys, options)

  claim if options.budget >= least {
    succeeds
  } else if is_grid_too_coarse(options) {
    fails :too_few_buckets(grid_bucket_count(options))
  } else {
    fails :budget_too_small(least)
  }

  claim if succeeds { is_subsequence(result.segments, xs.size) }
  claim if succeeds {
    result.segments.sum(segment => segment.size) <= options.budget
  }

  // Only neighbors are outside the range, and they come first or last.
  claim if succeeds {
    every i, segment in result.segments {
      every j, at in segment {
        is_drawable(xs, ys, options, at)
          or (is_neighbor(xs, ys, options, at)
            and is_outermost(i, result.segments.size, j, segment.size))
      }
    }
  }

  // No segment crosses a long gap or a missing reading, even to reach a neighbor.
  claim if succeeds {
    every segment in result.segments {
      every at in segment[0] + 1..last_of(segment) + 1 { are_joined(xs, ys, options, at - 1, at) }
    }
  }

  // The left neighbor begins the first segment and the right one ends the last, and neither is
  // alone.
  claim every at in 0..xs.size {
    if succeeds and is_left_neighbor(xs, ys, options, at) {
      result.segments.first() is some(first) and first.size >= 2 and first[0] == at
    }
  }

  claim every at in 0..xs.size {
    if succeeds and is_right_neighbor(xs, ys, options, at) {
      result.segments.last() is some(last) and last.size >= 2 and last_of(last) == at
    }
  }

  // The remaining claims are about the segments without their neighbors, and the budget that the
  // neighbors leave. So a neighbor can't stand in for a visible item.
  spec budget = options.budget - neighbor_count(xs, ys, options)

  // Each segment goes from one break or edge to the next, and crosses none.
  claim if succeeds {
    every segment in visible_segments(xs, ys, options, result.segments) {
      segment.size > 0 and is_run(xs, ys, options, segment[0], last_of(segment))
    }
  }

  // No visible reading is outside every segment.
  claim every at in 0..xs.size {
    if succeeds and is_drawable(xs, ys, options, at) {
      any segment in visible_segments(xs, ys, options, result.segments) {
        segment[0] <= at <= last_of(segment)
      }
    }
  }

  // If all the visible readings fit that budget, they're all returned.
  spec all_fit = drawable_count(xs, ys, options, xs.size) <= budget

  claim if all_fit { succeeds and result.boundaries.is_empty() }
  claim every at in 0..xs.size {
    if succeeds and all_fit and is_drawable(xs, ys, options, at) {
      any segment in visible_segments(xs, ys, options, result.segments) { segment.has(at) }
    }
  }

  // Otherwise there are as many buckets as the rest of the budget pays for.
  spec spare = budget - early_count(xs, ys, options, xs.size)

  claim if succeeds and not all_fit and options.grid is none {
    result.boundaries.size == spare / bucket_cost(options)
  }

  // On a grid, the boundaries are its lines inside the range, whatever the budget.
  claim if succeeds and not all_fit and options.grid is not none {
    identical(result.boundaries[..], grid_boundaries(options))
  }

  // That's never fewer than were asked for.
  claim if succeeds and not all_fit { result.boundaries.size + 1 >= options.min_buckets }

  // The buckets divide the visible range, and do so evenly if there's no grid. The prover can't
  // follow rounding in numbers much larger than 1e40.
  claim if succeeds { is_in_order(result.boundaries) }
  claim if succeeds {
    every boundary in result.boundaries { options.from <= boundary <= options.to }
  }

  claim if succeeds and options.grid is none and -1e40 <= options.from and options.to <= 1e40 {
    are_evenly_spaced(result.boundaries, options.from, options.to)
  }

  // In extremes mode, every bucket's lowest and highest values survive, in each of its segments.
  claim if succeeds and options.mode == :extremes {
    every segment in visible_segments(xs, ys, options, result.segments) {
      every at in segment[0]..last_of(segment) + 1 {
        is_enclosed(xs, ys, result.boundaries, segment, at)
      }
    }
  }

  // So do its first and last items, which are those at a segment's ends and beside a boundary.
  claim if succeeds and options.mode == :extremes {
    every segment in visible_segments(xs, ys, options, result.segments) {
      every at in segment[0] + 1..last_of(segment) + 1 {
        is_edge_kept(xs, ys, result.boundaries, segment, at)
      }
    }
  }

  // It keeps nothing else, and the earliest wins a tie.
  claim if succeeds and not all_fit and options.mode == :extremes {
    every segment in visible_segments(xs, ys, options, result.segments) {
      every at in segment[0]..last_of(segment) + 1 {
        segment.has(at)
          == is_extreme(xs, ys, result.boundaries, segment[0], last_of(segment) + 1, at)
      }
    }
  }

  // In triangles mode, a segment keeps an item of every bucket that it has any in between its ends.
  claim if succeeds and options.mode == :triangles {
    every segment in visible_segments(xs, ys, options, result.segments) {
      every at in segment[0] + 1..last_of(segment) {
        has_stand_in(xs, ys, result.boundaries, segment, at)
      }
    }
  }

  // On a grid, which item that is depends only on the bucket and those on either side of it.
  claim if succeeds and not all_fit and options.mode == :triangles and options.grid is not none {
    every segment in visible_segments(xs, ys, options, result.segments) {
      every at in segment[0]..last_of(segment) + 1 {
        segment.has(at)
          == triangles.is_apex(xs, ys, result.boundaries, segment[0], last_of(segment) + 1, at)
      }
    }
  }

  runs = breaks.find_runs(xs, ys, options)
  neighbors = edges.find_neighbors(xs, ys, options)
  reading_count = runs.sum(run => run.size())

  proof budgets.runs_cost_what_is_paid_for(xs, ys, options, runs, grid_boundaries(options))
  if reading_count + neighbors.count() <= options.budget {
    segments = runs.map(run => run.positions())

    // Each item is kept, and so encloses itself.
    prove every i, run in runs {
      every at in run.start..run.end {
        segments[i][at - run.start] == at and is_enclosed(xs, ys, [], segments[i], at)
      }
    }

    proof edges.can_be_attached(xs, ys, options, neighbors, segments)
    return Selection { segments: neighbors.attach(segments), boundaries: [] }
  }

  boundaries = if options.grid is some(grid) {
    budgets.divide_on_grid(xs, runs, options, grid, neighbors.count())
  } else {
    budgets.divide_evenly(runs, options, reading_count, neighbors.count())
  }

  segments = thinning.thin(xs, ys, runs, options, boundaries)
  proof edges.can_be_attached(xs, ys, options, neighbors, segments)
  Selection { segments: neighbors.attach(segments), boundaries }
}

// Chooses from the readings alone, and returns their positions in the whole series.
pub fn choose_among_readings(xs: [F64], ys: [F64], options: Options) -> Selection fails Problem {
  require xs.size == ys.size
  proved require are_valid(options), is_axis(xs), options.skip_missing

  spec plain = without_skipping(options)

  claim never panics
  claim terminates
  claim if succeeds {
    is_sound(xs, ys, options, result.boundaries, result.segments)
  }

  claim if succeeds {
    result.segments.sum(segment => segment.size) <= options.budget
  }

  claim if choose(xs_of_readings(xs, ys), ys_of_readings(ys), plain) returns chosen {
    succeeds
      and are_items_at(result.segments, reading_positions(ys), chosen.segments)
      and identical(result.boundaries, chosen.boundaries)
  }

  claim if choose(xs_of_readings(xs, ys), ys_of_readings(ys), plain) fails problem { fails problem }

  positions = readings.positions(ys)
  (reading_xs, reading_ys) = (positions.map(at => xs[at]), positions.map(at => ys[at]))
  prove identical(reading_xs[..], xs_of_readings(xs, ys))
  prove identical(reading_ys[..], ys_of_readings(ys))
  chosen = choose(reading_xs, reading_ys, Options { ..options, skip_missing: false })
  segments = items_at(positions, chosen.segments)
  proof choice_is_sound(reading_xs, reading_ys, plain)
  proof skipping_is_sound(xs, ys, options, chosen, segments)
  Selection { ..chosen, segments }
}

pub fn items_at<T: Copy>(items: [T], positions: [List<Int>]) -> List<List<T>> {
  proved require every segment in positions {
    every at in segment { 0 <= at < items.size }
  }

  claim never panics
  claim are_items_at(result, items, positions)

  positions.map(segment => segment.map(at => items[at]))
}
