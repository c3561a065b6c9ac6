// Shows that two calls on one grid keep the same items in the middle. What a call keeps is first
// put as a rule for one item. That rule only looks as far as two boundaries, one on each side of
// the item, and between those the calls see the same items, breaks and buckets.
part of proved

// Where an item's run starts.
spec fn run_start(xs: [F64], ys: [F64], options: Options, at: Int) -> Int {
  decreases at

  claim min(0, at) <= result <= at and not continues_run(xs, ys, options, result)
  claim every i in result + 1..at + 1 { continues_run(xs, ys, options, i) }

  if continues_run(xs, ys, options, at) { run_start(xs, ys, options, at - 1) } else { at }
}

spec fn run_end(xs: [F64], ys: [F64], options: Options, at: Int) -> Int {
  decreases xs.size - at

  claim at < result <= max(xs.size, at + 1) and not continues_run(xs, ys, options, result)
  claim every i in at + 1..result { continues_run(xs, ys, options, i) }

  if continues_run(xs, ys, options, at + 1) { run_end(xs, ys, options, at + 1) } else { at + 1 }
}

// Whether an item of the run in first..end is kept.
spec fn is_chosen(
  xs: [F64],
  ys: [F64],
  mode: Mode,
  boundaries: [F64],
  first: Int,
  end: Int,
  at: Int,
) -> Bool {
  match mode {
    :extremes => is_extreme(xs, ys, boundaries, first, end, at)
    :triangles => triangles.is_apex(xs, ys, boundaries, first, end, at)
  }
}

spec fn should_keep(xs: [F64], ys: [F64], options: Options, at: Int) -> Bool {
  opaque
  (first, end) = (run_start(xs, ys, options, at), run_end(xs, ys, options, at))
  is_drawable(xs, ys, options, at)
    and is_chosen(xs, ys, options.mode, grid_boundaries(options), first, end, at)
}

spec fn is_in_range(xs: [F64], options: Options, at: Int) -> Bool {
  0 <= at < xs.size and options.from <= xs[at] <= options.to
}

proof fn what_is_kept(xs: [F64], ys: [F64], options: Options, at: Int) {
  require xs.size == ys.size, is_axis(xs), are_valid(options), options.grid is not none
  require not fits_whole(xs, ys, options)

  claim if choose(xs, ys, options) returns chosen {
    is_in_order(grid_boundaries(options))
      and if is_in_range(xs, options, at) {
        is_kept(chosen.segments, at) == should_keep(xs, ys, options, at)
      }
  }

  if choose(xs, ys, options) returns chosen and is_in_range(xs, options, at) {
    if is_drawable(xs, ys, options, at) {
      spec shown = visible_segments(xs, ys, options, chosen.segments)
      prove identical(chosen.boundaries[..], grid_boundaries(options))
      visible_segments_have_it(xs, ys, options, chosen.segments, at)
      prove every visible in shown {
        if visible[0] <= at <= last_of(visible) {
          visible.has(at) == should_keep(xs, ys, options, at)
        }
      }

      visible_segments_are_spans(xs, ys, options, chosen.segments)
    }
  }
}

proof fn visible_segments_have_it(
  xs: [F64],
  ys: [F64],
  options: Options,
  segments: [List<Int>],
  at: Int,
) {
  require is_drawable(xs, ys, options, at)

  claim is_kept(segments, at)
    == any visible in visible_segments(xs, ys, options, segments) { visible.has(at) }
}

proof fn visible_segments_are_spans(xs: [F64], ys: [F64], options: Options, segments: [List<Int>]) {
  require is_subsequence(segments, xs.size)

  claim every visible in visible_segments(xs, ys, options, segments) {
    is_between_its_ends(visible)
  }

  prove every segment in segments {
    is_between_its_ends(visible_points(xs, ys, options, segment))
  } by {
    visible_points_are_a_span(xs, ys, options, segment)
  }
}

spec fn is_between_its_ends(positions: [Int]) -> Bool {
  every at in positions { positions[0] <= at <= last_of(positions) }
}

proof fn visible_points_are_a_span(xs: [F64], ys: [F64], options: Options, segment: [Int]) {
  require every i in 1..segment.size { segment[i - 1] < segment[i] }
  decreases segment.size

  spec visible = visible_points(xs, ys, options, segment)

  claim is_between_its_ends(visible) and every at in visible { at <= last_of(segment) }

  if segment.size > 0 {
    visible_points_are_a_span(xs, ys, options, segment[..segment.size - 1])
  }
}

// The furthest items on each side that the choice of this one can rest on are in start..end.
spec fn near_start(xs: [F64], mode: Mode, boundaries: [F64], at: Int) -> Int {
  own = bucket_start(xs, boundaries, 0, at)
  if mode == :extremes { own } else { bucket_start(xs, boundaries, 0, own - 1) }
}

spec fn near_end(xs: [F64], mode: Mode, boundaries: [F64], at: Int) -> Int {
  own = bucket_end(xs, boundaries, xs.size, at)
  if mode == :extremes { own } else { bucket_end(xs, boundaries, xs.size, own) }
}

// Whether a call has the items in start..end in its range, and another beyond each end of them.
spec fn Call.surrounds(self, xs: [F64], start: Int, end: Int) -> Bool {
  @start < start < end < @end <= xs.size
    and @options.from <= xs[start - 1]
    and xs[end - 1] < @options.to
    and xs[end] <= @options.to
}

proof fn middle_is_surrounded(xs: [F64], ys: [F64], call: Call, at: Int) {
  require is_axis(xs), call.end <= xs.size, 0 <= at < xs.size, call.has_in_middle(xs, ys, at)

  spec boundaries = grid_boundaries(call.options)
  spec start = near_start(xs, call.options.mode, boundaries, at)
  spec end = near_end(xs, call.options.mode, boundaries, at)
  spec own_start = bucket_start(xs, boundaries, 0, at)
  spec own_end = bucket_end(xs, boundaries, xs.size, at)

  claim call.surrounds(xs, start, end)

  prove every i in 0..xs.size {
    (if call.bucket(xs, i) < call.bucket(xs, at) { i < own_start })
      and if call.bucket(xs, i) > call.bucket(xs, at) { i >= own_end }
  } by {
    is_beyond_bucket(xs, boundaries, at, i)
  }

  if call.options.mode == :triangles {
    prove every i in 0..own_start {
      every j in 0..xs.size {
        if call.bucket(xs, j) < call.bucket(xs, i) { j < start }
      }
    } by {
      buckets.buckets_rise(boundaries, xs[i], xs[own_start - 1])
      is_beyond_bucket(xs, boundaries, own_start - 1, j)
    }

    prove every i in own_end..xs.size {
      every j in 0..xs.size {
        if call.bucket(xs, j) > call.bucket(xs, i) { j >= end }
      }
    } by {
      buckets.buckets_rise(boundaries, xs[own_end], xs[i])
      is_beyond_bucket(xs, boundaries, own_end, j)
    }
  }

  prove any i in call.start..start { call.shows(xs, ys, i) }
  prove any i in end..call.end { call.shows(xs, ys, i) }
  prove is_cut(xs, boundaries, end) and xs[end - 1] <= xs[end] <= call.options.to
}

proof fn is_beyond_bucket(xs: [F64], boundaries: [F64], at: Int, other: Int) {
  require is_axis(xs), 0 <= at < xs.size, 0 <= other < xs.size

  spec start = bucket_start(xs, boundaries, 0, at)
  spec end = bucket_end(xs, boundaries, xs.size, at)

  claim if bucket_of(boundaries, xs[other]) < bucket_of(boundaries, xs[at]) { other < start }
  claim if bucket_of(boundaries, xs[other]) > bucket_of(boundaries, xs[at]) { other >= end }
}

// A boundary of one call is one of the other's too, if it's inside the other's range.
proof fn cut_carries_over(xs: [F64], a: Options, b: Options, at: Int) {
  require is_in_order(grid_boundaries(b)), identical(a.grid, b.grid), 0 < at < xs.size
  require b.from <= xs[at - 1] <= xs[at] < b.to

  claim if is_cut(xs, grid_boundaries(a), at) { is_cut(xs, grid_boundaries(b), at) }

  if is_cut(xs, grid_boundaries(a), at) and b.grid is some(grid) {
    prove every boundary in grid_boundaries(a) {
      if xs[at - 1] < boundary <= xs[at] { is_cut(xs, grid_boundaries(b), at) }
    } by {
      grids.grid_line_is_shared(grid, a.from, a.to, b.from, b.to, boundary)
    }
  }
}

// Whether two series are the same in start..end, with the second's positions less by shift. The
// same goes for the item on each side, and for where they're cut into buckets.
spec fn are_alike(
  xs: [F64],
  ys: [F64],
  boundaries: [F64],
  other_xs: [F64],
  other_ys: [F64],
  other_boundaries: [F64],
  shift: Int,
  start: Int,
  end: Int,
) -> Bool {
  max(0, shift) < start
    and end < xs.size
    and end - shift < other_xs.size
    and xs.size == ys.size
    and other_xs.size == other_ys.size
    and max(xs.size, other_xs.size) <= longest_list
    and (every i in start - 1..end + 1 {
      identical(xs[i], other_xs[i - shift]) and identical(ys[i], other_ys[i - shift])
    })
    and every i in start..end + 1 {
      is_cut(xs, boundaries, i) == is_cut(other_xs, other_boundaries, i - shift)
    }
}

proof fn calls_agree(xs: [F64], ys: [F64], a: Call, b: Call, at: Int) {
  require xs.size == ys.size <= longest_list,
    is_axis(xs),
    a.end <= xs.size,
    b.end <= xs.size,
    0 <= at < xs.size
  require is_in_order(grid_boundaries(a.options)),
    is_in_order(grid_boundaries(b.options)),
    identical(a.options.grid, b.options.grid)
  require a.options.mode == b.options.mode, a.options.max_gap == b.options.max_gap
  require a.has_in_middle(xs, ys, at), b.has_in_middle(xs, ys, at)

  spec mode = a.options.mode
  spec a_boundaries = grid_boundaries(a.options)
  spec a_xs = xs[a.start..a.end]
  spec a_ys = ys[a.start..a.end]
  spec b_xs = xs[b.start..b.end]
  spec b_ys = ys[b.start..b.end]

  claim is_in_range(a_xs, a.options, at - a.start) and is_in_range(b_xs, b.options, at - b.start)
  claim should_keep(a_xs, a_ys, a.options, at - a.start)
    == should_keep(b_xs, b_ys, b.options, at - b.start)

  middle_is_surrounded(xs, ys, a, at)
  middle_is_surrounded(xs, ys, b, at)  // Both calls have to see all that the choice rests on.
  same_reach(xs, a, b, at)

  spec start = near_start(xs, mode, a_boundaries, at)
  spec end = near_end(xs, mode, a_boundaries, at)
  window_agrees(xs, ys, a, a.options, start, end, at)
  window_agrees(xs, ys, b, a.options, start, end, at)
}

// Two calls cut the items that they both surround alike, so a choice reaches as far in both.
proof fn same_reach(xs: [F64], a: Call, b: Call, at: Int) {
  spec mode = a.options.mode
  spec a_boundaries = grid_boundaries(a.options)
  spec b_boundaries = grid_boundaries(b.options)
  spec a_start = near_start(xs, mode, a_boundaries, at)
  spec a_end = near_end(xs, mode, a_boundaries, at)
  spec b_start = near_start(xs, mode, b_boundaries, at)
  spec b_end = near_end(xs, mode, b_boundaries, at)

  require is_axis(xs),
    is_in_order(grid_boundaries(a.options)),
    is_in_order(grid_boundaries(b.options)),
    identical(a.options.grid, b.options.grid)
  require a.surrounds(xs, a_start, a_end), b.surrounds(xs, b_start, b_end)

  claim a_start == b_start and a_end == b_end
  claim every i in a_start..a_end + 1 { is_cut(xs, a_boundaries, i) == is_cut(xs, b_boundaries, i) }

  prove every i in b_start..b_end {
    if is_cut(xs, a_boundaries, i) { is_cut(xs, b_boundaries, i) }
  } by {
    cut_carries_over(xs, a.options, b.options, i)
  }

  prove every i in a_start..a_end {
    if is_cut(xs, b_boundaries, i) { is_cut(xs, a_boundaries, i) }
  } by {
    cut_carries_over(xs, b.options, a.options, i)
  }
}

// A call keeps an item just if it would be kept from the whole series, with any options that see
// the same breaks and buckets around it.
proof fn window_agrees(
  xs: [F64],
  ys: [F64],
  call: Call,
  whole: Options,
  start: Int,
  end: Int,
  at: Int,
) {
  spec boundaries = grid_boundaries(whole)
  spec own_boundaries = grid_boundaries(call.options)

  require xs.size == ys.size <= longest_list, is_axis(xs), call.surrounds(xs, start, end)
  require whole.from <= xs[start - 1], xs[end] <= whole.to
  require whole.mode == call.options.mode, whole.max_gap == call.options.max_gap
  require start == near_start(xs, whole.mode, boundaries, at),
    end == near_end(xs, whole.mode, boundaries, at)
  require every i in start..end + 1 { is_cut(xs, boundaries, i) == is_cut(xs, own_boundaries, i) }

  spec own_xs = xs[call.start..call.end]
  spec own_ys = ys[call.start..call.end]
  spec shift = call.start

  claim is_in_range(own_xs, call.options, at - shift)
  claim should_keep(own_xs, own_ys, call.options, at - shift) == should_keep(xs, ys, whole, at)

  prove every i in start - 1..end + 1 {
    is_drawable(xs, ys, whole, i) == is_drawable(own_xs, own_ys, call.options, i - shift)
  }

  prove every i in start..end + 1 {
    continues_run(xs, ys, whole, i) == continues_run(own_xs, own_ys, call.options, i - shift)
  }

  spec first = run_start(xs, ys, whole, at)
  spec stop = run_end(xs, ys, whole, at)
  spec own_first = run_start(own_xs, own_ys, call.options, at - shift)
  spec own_stop = run_end(own_xs, own_ys, call.options, at - shift)
  choices_agree(
    xs, ys, boundaries, own_xs, own_ys, own_boundaries, whole.mode, shift, start, end, first, stop,
    own_first, own_stop, at,
  )
}

proof fn choices_agree(
  xs: [F64],
  ys: [F64],
  boundaries: [F64],
  other_xs: [F64],
  other_ys: [F64],
  other_boundaries: [F64],
  mode: Mode,
  shift: Int,
  start: Int,
  end: Int,
  first: Int,
  stop: Int,
  other_first: Int,
  other_stop: Int,
  at: Int,
) {
  require are_alike(xs, ys, boundaries, other_xs, other_ys, other_boundaries, shift, start, end)
  require start == near_start(xs, mode, boundaries, at), end == near_end(xs, mode, boundaries, at)
  require first <= at < stop
  require max(first, start - 1) == max(other_first + shift, start - 1)
  require min(stop, end + 1) == min(other_stop + shift, end + 1)

  claim is_chosen(xs, ys, mode, boundaries, first, stop, at)
    == is_chosen(other_xs, other_ys, mode, other_boundaries, other_first, other_stop, at - shift)

  if mode == :extremes {
    extremes_agree(
      ys,
      other_ys,
      shift,
      bucket_start(xs, boundaries, first, at),
      bucket_end(xs, boundaries, stop, at),
      at,
    )
  } else if first < at < stop - 1 {
    spec own_start = bucket_start(xs, boundaries, first + 1, at)
    spec own_end = bucket_end(xs, boundaries, stop - 1, at)

    // The item's own bucket starts at the same place in both series.
    starts_agree(
      xs,
      boundaries,
      other_xs,
      other_boundaries,
      shift,
      start,
      first + 1,
      other_first + 1,
      at,
    )

    // So does the bucket before it.
    starts_agree(
      xs,
      boundaries,
      other_xs,
      other_boundaries,
      shift,
      start,
      first + 1,
      other_first + 1,
      own_start - 1,
    )
    ends_agree(
      xs,
      boundaries,
      other_xs,
      other_boundaries,
      shift,
      end,
      stop - 1,
      other_stop - 1,
      own_end,
    )

    spec before = bucket_start(xs, boundaries, first + 1, own_start - 1)
    spec after = bucket_end(xs, boundaries, stop - 1, own_end)
    apexes_agree(xs, ys, other_xs, other_ys, shift, before, own_start, own_end, after)
  }
}

proof fn starts_agree(
  xs: [F64],
  boundaries: [F64],
  other_xs: [F64],
  other_boundaries: [F64],
  shift: Int,
  start: Int,
  first: Int,
  other_first: Int,
  at: Int,
) {
  require start <= at,
    is_cut(xs, boundaries, start),
    max(first, start) == max(other_first + shift, start)
  require every i in start..at + 1 {
    is_cut(xs, boundaries, i) == is_cut(other_xs, other_boundaries, i - shift)
  }

  decreases at - start

  claim bucket_start(xs, boundaries, first, at) >= start
  claim bucket_start(xs, boundaries, first, at)
    == bucket_start(other_xs, other_boundaries, other_first, at - shift) + shift

  if start < at {
    starts_agree(
      xs,
      boundaries,
      other_xs,
      other_boundaries,
      shift,
      start,
      first,
      other_first,
      at - 1,
    )
  }
}

proof fn ends_agree(
  xs: [F64],
  boundaries: [F64],
  other_xs: [F64],
  other_boundaries: [F64],
  shift: Int,
  end: Int,
  stop: Int,
  other_stop: Int,
  at: Int,
) {
  require at < end, is_cut(xs, boundaries, end), min(stop, end) == min(other_stop + shift, end)
  require every i in at + 1..end + 1 {
    is_cut(xs, boundaries, i) == is_cut(other_xs, other_boundaries, i - shift)
  }

  decreases end - at

  claim bucket_end(xs, boundaries, stop, at) <= end
  claim bucket_end(xs, boundaries, stop, at)
    == bucket_end(other_xs, other_boundaries, other_stop, at - shift) + shift

  if at + 1 < end {
    ends_agree(xs, boundaries, other_xs, other_boundaries, shift, end, stop, other_stop, at + 1)
  }
}

proof fn extremes_agree(ys: [F64], other_ys: [F64], shift: Int, start: Int, end: Int, at: Int) {
  require max(0, shift) <= start <= at < end <= min(ys.size, other_ys.size + shift)
  require every i in start..end { identical(ys[i], other_ys[i - shift]) }

  claim stands_out(ys, start, end, at)
    == stands_out(other_ys, start - shift, end - shift, at - shift)
}

proof fn apexes_agree(
  xs: [F64],
  ys: [F64],
  other_xs: [F64],
  other_ys: [F64],
  shift: Int,
  before: Int,
  start: Int,
  stop: Int,
  after: Int,
) {
  require xs.size == ys.size <= longest_list, other_xs.size == other_ys.size <= longest_list
  require max(0, shift) <= before < start < stop < after <= min(xs.size, other_xs.size + shift)
  require every i in before..after {
    identical(xs[i], other_xs[i - shift]) and identical(ys[i], other_ys[i - shift])
  }

  claim triangles.apex(xs, ys, before, start, stop, after)
    == triangles.apex(
      other_xs,
      other_ys,
      before - shift,
      start - shift,
      stop - shift,
      after - shift,
    ) + shift
}
