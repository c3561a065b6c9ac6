// Shows that what's right for a series' readings alone is right for the whole series, if its
// missing readings are skipped.
part of choice

pub spec fn is_sound(
  xs: [F64],
  ys: [F64],
  options: Options,
  boundaries: [F64],
  segments: [List<Int>],
) -> Bool {
  is_subsequence(segments, xs.size)
    and has_only_readings(xs, ys, options, segments)
    and crosses_no_break(xs, ys, options, segments)
    and makes_up_no_break(xs, ys, options, segments)
    and if options.mode == :extremes { keeps_extremes(xs, ys, options, boundaries, segments) }
}

pub proof fn choice_is_sound(xs: [F64], ys: [F64], options: Options) {
  require xs.size == ys.size <= longest_list,
    are_valid(options),
    is_axis(xs),
    not options.skip_missing

  claim if choose(xs, ys, options) returns chosen {
    is_sound(xs, ys, options, chosen.boundaries, chosen.segments)
  }

  if choose(xs, ys, options) returns chosen {
    prove every segment in chosen.segments {
      every a in 0..ys.size {
        if spans(segment, a, a + 1) { are_joined(xs, ys, options, a, a + 1) }
      }
    }

    prove crosses_no_break(xs, ys, options, chosen.segments)
    visible_segments_are_within(xs, ys, options, chosen.segments)
    prove every at in 0..ys.size {
      if continues_run(xs, ys, options, at + 1) {
        any visible in visible_segments(xs, ys, options, chosen.segments) {
          spans(visible, at, at + 1)
        }
      }
    }

    prove makes_up_no_break(xs, ys, options, chosen.segments)
    prove every at in 0..xs.size {
      if options.mode == :extremes and is_drawable(xs, ys, options, at) {
        any segment in chosen.segments {
          is_enclosed(xs, ys, chosen.boundaries, visible_points(xs, ys, options, segment), at)
        }
      }
    } by {
      visible_segment_encloses(xs, ys, options, chosen.boundaries, chosen.segments, at)
    }
  }
}

proof fn visible_segment_encloses(
  xs: [F64],
  ys: [F64],
  options: Options,
  boundaries: [F64],
  segments: [List<Int>],
  at: Int,
) {
  require any visible in visible_segments(xs, ys, options, segments) {
    is_enclosed(xs, ys, boundaries, visible, at)
  }

  claim any segment in segments {
    is_enclosed(xs, ys, boundaries, visible_points(xs, ys, options, segment), at)
  }
}

proof fn visible_segments_are_within(
  xs: [F64],
  ys: [F64],
  options: Options,
  segments: [List<Int>],
) {
  require is_subsequence(segments, xs.size)

  claim every visible in visible_segments(xs, ys, options, segments) {
    any segment in segments { spans(segment, visible[0], last_of(visible)) }
  }
}

proof fn skipping_is_sound(
  xs: [F64],
  ys: [F64],
  options: Options,
  chosen: Selection,
  segments: [List<Int>],
) {
  spec plain = without_skipping(options)
  spec own_xs = xs_of_readings(xs, ys)
  spec own_ys = ys_of_readings(ys)

  require xs.size == ys.size, options.skip_missing
  require is_sound(own_xs, own_ys, plain, chosen.boundaries, chosen.segments)
  require are_items_at(segments, reading_positions(ys), chosen.segments)

  claim is_sound(xs, ys, options, chosen.boundaries, segments)

  prove every i, segment in segments {
    every a in 0..ys.size {
      every b in 0..ys.size {
        if are_consecutive_readings(ys, a, b) {
          spans(segment, a, b)
            == spans(chosen.segments[i], readings.rank(ys, a), readings.rank(ys, b))
        }
      }
    }
  }

  prove every a in 0..ys.size {
    every b in 0..ys.size {
      if are_consecutive_readings(ys, a, b) {
        are_consecutive_readings(own_ys, readings.rank(ys, a), readings.rank(ys, b))
          and are_joined(xs, ys, options, a, b)
            == are_joined(own_xs, own_ys, plain, readings.rank(ys, a), readings.rank(ys, b))
      }
    }
  } by {
    readings.ranks_are_consecutive(ys, a, b)
  }

  prove crosses_no_break(xs, ys, options, segments)
  prove makes_up_no_break(xs, ys, options, segments)
  if options.mode == :extremes {
    prove every at in 0..xs.size {
      if is_drawable(xs, ys, options, at) {
        any segment in segments {
          is_enclosed(xs, ys, chosen.boundaries, visible_points(xs, ys, options, segment), at)
        }
      }
    } by {
      stays_enclosed(xs, ys, options, chosen, segments, at)
    }
  }
}

proof fn stays_enclosed(
  xs: [F64],
  ys: [F64],
  options: Options,
  chosen: Selection,
  segments: [List<Int>],
  at: Int,
) {
  spec plain = without_skipping(options)
  spec own_xs = xs_of_readings(xs, ys)
  spec own_ys = ys_of_readings(ys)
  spec rank = readings.rank(ys, at)

  require xs.size == ys.size, is_drawable(xs, ys, options, at)
  require keeps_extremes(own_xs, own_ys, plain, chosen.boundaries, chosen.segments)
  require are_items_at(segments, reading_positions(ys), chosen.segments)

  claim any segment in segments {
    is_enclosed(xs, ys, chosen.boundaries, visible_points(xs, ys, options, segment), at)
  }

  prove is_drawable(own_xs, own_ys, plain, rank)
  prove every i, kept in chosen.segments {
    if is_enclosed(
      own_xs,
      own_ys,
      chosen.boundaries,
      visible_points(own_xs, own_ys, plain, kept),
      rank,
    ) {
      is_enclosed(xs, ys, chosen.boundaries, visible_points(xs, ys, options, segments[i]), at)
    }
  } by {
    // Each visible point of the readings' segment is one of the whole series' segment too.
    prove every point in visible_points(own_xs, own_ys, plain, kept) {
      visible_points(xs, ys, options, segments[i]).has(reading_positions(ys)[point])
    }
  }
}
