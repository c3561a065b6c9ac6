// Keeps each bucket's first, lowest, highest and last items, which is known as M4.

import ./buckets
import ./rules {
  is_axis, is_edge_kept, is_enclosed, is_extreme, is_in_order, keeps_each_extreme,
  keeps_just_the_extremes, rises, stands_out,
}
import ./span { Span }

// Returns the positions to keep from one run.
pub fn keep(xs: [F64], ys: [F64], run: Span, boundaries: [F64]) -> List<Int> {
  require xs.size == ys.size, run.start < run.end <= xs.size
  proved require is_axis(xs), is_in_order(boundaries)
  proved require every at in run.start..run.end { ys[at].is_finite() }

  claim rises(result, run.start, run.end - 1)
  claim result.size <= min(run.size(), 4) + 4 * buckets.crossings(xs, run, boundaries)
  claim result.size <= buckets.leading_count(xs, run.start, run.end, boundaries, 4)
  claim keeps_each_extreme(xs, ys, boundaries, result)
  claim keeps_just_the_extremes(xs, ys, boundaries, result)

  pieces = buckets.pieces(xs, run, boundaries)
  var kept = List<Int>()
  for i, piece in pieces {
    invariant if i == 0 { kept.is_empty() } else { rises(kept, run.start, pieces[i - 1].end - 1) }
    invariant kept.size <= 4 * i  // This is why a bucket costs four points of the budget.
    invariant kept.size <= pieces[..i].sum(each => min(each.size(), 4))
    invariant every at in run.start..run.end {
      if i > 0 and at < pieces[i - 1].end { is_enclosed(xs, ys, boundaries, kept, at) }
    }

    invariant every at in run.start + 1..run.end {
      if i > 0 and at < pieces[i - 1].end { is_edge_kept(xs, ys, boundaries, kept, at) }
    }

    invariant every at in run.start..run.end {
      if i > 0 and at < pieces[i - 1].end {
        kept.has(at) == is_extreme(xs, ys, boundaries, run.start, run.end, at)
      }
    }

    (lowest, highest) = lowest_and_highest(ys, piece)
    kept.push(piece.start)
    push_if_new(edit kept, min(lowest, highest))
    push_if_new(edit kept, max(lowest, highest))
    push_if_new(edit kept, piece.end - 1)
  }

  kept
}

// Returns the points that one run needs, which is one for each item in a bucket, up to four.
pub fn cost(xs: [F64], run: Span, boundaries: [F64]) -> Size {
  require run.end <= xs.size
  proved require is_axis(xs), is_in_order(boundaries)

  claim result == buckets.leading_count(xs, run.start, run.end, boundaries, 4)
  claim result <= run.size()

  buckets.pieces(xs, run, boundaries).sum(piece => min(piece.size(), 4))
}

fn lowest_and_highest(ys: [F64], piece: Span) -> (Int, Int) {
  require piece.start < piece.end <= ys.size
  proved require every at in piece.start..piece.end { ys[at].is_finite() }

  claim piece.start <= result.0 < piece.end and piece.start <= result.1 < piece.end
  claim every at in piece.start..piece.end { ys[result.0] <= ys[at] <= ys[result.1] }
  claim every at in piece.start..piece.end {
    stands_out(ys, piece.start, piece.end, at)
      == (at == piece.start or at == piece.end - 1 or at == result.0 or at == result.1)
  }

  var lowest = piece.start, highest = piece.start
  for at in piece.start + 1..piece.end {
    invariant every i in piece.start..lowest { ys[i] > ys[lowest] }
    invariant every i in piece.start..highest { ys[i] < ys[highest] }

    if ys[at] < ys[lowest] { lowest = at }
    if ys[at] > ys[highest] { highest = at }
  }

  (lowest, highest)
}

// One item can have several roles, such as first and lowest.
fn push_if_new(edit kept: List<Int>, at: Int) {
  if kept.last() != at { kept.push(at) }
}
