// A call that skips missing readings stands for another, on the readings alone and without
// skipping. The three terms at the end are that call's arguments.
part of rules

// The positions of the items that have readings, in order.
pub spec fn reading_positions(ys: [F64]) -> [Int] {
  opaque

  claim result.size <= ys.size
  claim every at in result { 0 <= at < ys.size and ys[at].is_finite() }
  claim every at in 0..ys.size {
    if ys[at].is_finite() { result.has(at) }
  }

  claim every j in 0..result.size {
    every i in 0..j { result[i] < result[j] }
  }

  range_list(0, ys.size).filter(at => ys[at].is_finite())
}

pub spec fn xs_of_readings(xs: [F64], ys: [F64]) -> [F64] {
  claim if xs.size == ys.size and is_axis(xs) { is_axis(result) }

  reading_positions(ys).map(at => xs.get(at) else 0.0)
}

pub spec fn ys_of_readings(ys: [F64]) -> [F64] {
  reading_positions(ys).map(at => ys.get(at) else 0.0)
}

pub spec fn without_skipping(options: Options) -> Options {
  Options { ..options, skip_missing: false }
}
