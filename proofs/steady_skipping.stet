// Shows that the middle holds still for calls that skip missing readings. Each keeps what a call on
// a stretch of the readings alone does, and the middle holds still for those.
part of proved

// The call that sees the same readings in a series that has no others.
spec fn Call.on_readings(self, ys: [F64]) -> Call {
  (start, end) = (readings.rank(ys, @start), readings.rank(ys, @end))
  if not (start <= end <= longest_list) { return self }
  Call { start, end, options: without_skipping(@options) }
}

// What a call that skips should do with a reading, or none if it's outside the call's range.
spec fn Call.verdict(self, xs: [F64], ys: [F64], at: Int) -> Bool? {
  opaque
  own = @on_readings(ys)
  if own.end > reading_positions(ys).size { return none }
  own_xs = xs_of_readings(xs, ys)[own.start..own.end]
  own_ys = ys_of_readings(ys)[own.start..own.end]
  rank = readings.rank(ys, at) - own.start
  if is_in_range(own_xs, own.options, rank) {
    should_keep(own_xs, own_ys, own.options, rank)
  } else {
    none
  }
}

proof fn what_skipping_keeps(xs: [F64], ys: [F64], call: Call, at: Int) {
  require xs.size == ys.size <= longest_list,
    call.end <= xs.size,
    0 <= at < ys.size,
    ys[at].is_finite()
  require call.options.skip_missing, call.options.grid is not none, not call.all_fit(xs, ys)

  spec seen_xs = xs[call.start..call.end]
  spec seen_ys = ys[call.start..call.end]

  claim if select(seen_xs, seen_ys, call.options) returns skipped {
    is_in_order(grid_boundaries(call.options))
      and if call.verdict(xs, ys, at) is some(verdict) {
        is_kept(skipped.segments, at - call.start) == verdict
      }
  }

  spec own = call.on_readings(ys)
  spec own_xs = xs_of_readings(seen_xs, seen_ys)
  spec own_ys = ys_of_readings(seen_ys)
  spec rank = readings.rank(ys, at) - own.start
  readings.stretch_has_its_readings(xs, ys, call.start, call.end)
  prove identical(own.options, without_skipping(call.options))

  if select(seen_xs, seen_ys, call.options) returns skipped {
    prove is_axis(seen_xs) and are_valid(own.options)
    prove own_xs.size == own_ys.size <= longest_list and is_axis(own_xs)
    prove own.options.budget >= least_budget_without_skipping(own_xs, own_ys, own.options)
    prove choose(own_xs, own_ys, own.options) returns _
    if choose(own_xs, own_ys, own.options) returns removed {
      what_is_kept(own_xs, own_ys, own.options, rank)
      kept_alike(
        skipped.segments,
        reading_positions(seen_ys),
        removed.segments,
        at - call.start,
        rank,
      )
    }
  }
}

proof fn skipping_calls_agree(xs: [F64], ys: [F64], a: Call, b: Call, at: Int) {
  require xs.size == ys.size <= longest_list, is_axis(xs), a.end <= xs.size, b.end <= xs.size
  require is_in_order(grid_boundaries(a.options)), is_in_order(grid_boundaries(b.options))
  require identical(a.options.grid, b.options.grid)
  require a.options.mode == b.options.mode, a.options.max_gap == b.options.max_gap
  require 0 <= at < xs.size, ys[at].is_finite()
  require a.has_in_middle(xs, ys, at), b.has_in_middle(xs, ys, at)

  claim a.verdict(xs, ys, at) is not none and a.verdict(xs, ys, at) == b.verdict(xs, ys, at)

  middle_is_the_same(xs, ys, a, at)
  middle_is_the_same(xs, ys, b, at)
  calls_agree(
    xs_of_readings(xs, ys),
    ys_of_readings(ys),
    a.on_readings(ys),
    b.on_readings(ys),
    readings.rank(ys, at),
  )
}

proof fn kept_alike(
  segments: [List<Int>],
  positions: [Int],
  ranks: [List<Int>],
  at: Int,
  rank: Int,
) {
  require are_items_at(segments, positions, ranks)
  require every i, position in positions { (position == at) == (i == rank) }

  claim is_kept(segments, at) == is_kept(ranks, rank)
}

proof fn middle_is_the_same(xs: [F64], ys: [F64], call: Call, at: Int) {
  require xs.size == ys.size <= longest_list,
    call.end <= xs.size,
    0 <= at < ys.size,
    ys[at].is_finite()
  require call.has_in_middle(xs, ys, at)

  spec own = call.on_readings(ys)
  spec own_xs = xs_of_readings(xs, ys)
  spec own_ys = ys_of_readings(ys)

  claim own.end <= own_xs.size
  claim identical(own.options, without_skipping(call.options))
  claim own.has_in_middle(own_xs, own_ys, readings.rank(ys, at))

  prove own.bucket(own_xs, readings.rank(ys, at)) == call.bucket(xs, at)
  prove every i in call.start..call.end {
    if call.shows(xs, ys, i) {
      own.start <= readings.rank(ys, i) < own.end
        and own.shows(own_xs, own_ys, readings.rank(ys, i))
        and own.bucket(own_xs, readings.rank(ys, i)) == call.bucket(xs, i)
    }
  }
}
