// Relates positions in a series to positions among its readings alone.
part of readings

// How many readings come before this position, which is its own place among them if it has one.
pub spec fn rank(ys: [F64], at: Int) -> Int {
  claim 0 <= result <= reading_positions(ys).size
  claim every i, position in reading_positions(ys) { (i < result) == (position < at) }
  claim if 0 <= at < ys.size and ys[at].is_finite() {
    result < reading_positions(ys).size and reading_positions(ys)[result] == at
  }

  reading_positions(ys).find_where(position => position >= at) else reading_positions(ys).size
}

pub proof fn ranks_are_consecutive(ys: [F64], a: Int, b: Int) {
  require are_consecutive_readings(ys, a, b)

  claim rank(ys, b) == rank(ys, a) + 1
  claim are_consecutive_readings(ys_of_readings(ys), rank(ys, a), rank(ys, b))
}

// The readings of a stretch of a series are a stretch of its readings.
pub proof fn stretch_has_its_readings(xs: [F64], ys: [F64], start: Int, end: Int) {
  require xs.size == ys.size, 0 <= start <= end <= ys.size

  spec first = rank(ys, start)
  spec stop = rank(ys, end)
  spec own = reading_positions(ys[start..end])

  claim own.size == stop - first
  claim every i, at in own { start + at == reading_positions(ys)[first + i] }
  claim identical(
    xs_of_readings(xs[start..end], ys[start..end]),
    xs_of_readings(xs, ys)[first..stop],
  )
  claim identical(ys_of_readings(ys[start..end]), ys_of_readings(ys)[first..stop])

  spec shifted = own.map(at => start + at)
  spec middle = reading_positions(ys)[first..stop]

  // Both lists rise, and have just the positions in the stretch that have readings.
  same_members_sorted(shifted, middle, (a, b) => a < b)
}
