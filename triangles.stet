// Keeps the item of each bucket that makes the largest triangle with its neighbors, which is known
// as LTTB. One neighbor is the item that was kept before it, and the other is the mean of the next
// bucket that has items. On a grid, the first is the mean of the previous bucket instead, so that
// no choice rests on another.

import ./buckets
import ./rulers { Ruler }
import ./rules {
  bucket_end, bucket_start, has_stand_in, is_axis, is_in_order, keeps_a_stand_in_for_each, last_of,
  longest_list, rises,
}
import ./span { Span }

// Returns the positions to keep from one run. Its ends are always kept, and are in no bucket.
pub fn keep(xs: [F64], ys: [F64], run: Span, boundaries: [F64], is_on_grid: Bool) -> List<Int> {
  require xs.size == ys.size, run.start < run.end <= xs.size
  proved require is_axis(xs), is_in_order(boundaries)

  claim rises(result, run.start, run.end - 1)
  claim result.size <= min(run.size(), 3) + buckets.crossings(xs, run, boundaries)
  claim result.size <= points_needed(xs, run, boundaries)
  claim keeps_a_stand_in_for_each(xs, ys, boundaries, result)
  claim if is_on_grid { keeps_just_the_apexes(xs, ys, boundaries, result) }

  if run.size() <= 2 { return run.positions() }

  last = Span { start: run.end - 1, end: run.end }
  pieces = buckets.pieces(xs, Span { start: run.start + 1, end: last.start }, boundaries)
  var kept: List<Int> = [run.start]
  for i, piece in pieces {
    invariant kept.size == i + 1 and rises(kept, run.start, kept[i])
    invariant kept[i] < if i == 0 { run.start + 1 } else { pieces[i - 1].end }
    invariant every at in run.start + 1..last.start {
      if i > 0 and at < pieces[i - 1].end {
        has_stand_in(xs, ys, boundaries, kept + [last.start], at)
      }
    }

    invariant every at in run.start..last.start {
      if is_on_grid and at < if i == 0 { run.start + 1 } else { pieces[i - 1].end } {
        kept.has(at) == is_apex(xs, ys, boundaries, run.start, run.end, at)
      }
    }

    next = pieces.get(i + 1) else last
    if is_on_grid {
      start = if i == 0 { run.start } else { pieces[i - 1].start }
      (near_xs, near_ys) = (xs[start..next.end], ys[start..next.end])
      kept.push(
        start + largest_between_means(near_xs, near_ys, piece.start - start, piece.end - start)
      )
      prove kept[i + 1] == apex(xs, ys, start, piece.start, piece.end, next.end)
      prove bucket_start(xs, boundaries, run.start + 1, piece.start - 1) == start
      prove bucket_end(xs, boundaries, last.start, piece.end) == next.end
    } else {
      kept.push(largest_triangle(xs, ys, kept[i], piece, next))
    }
  }

  kept.push(last.start)
  kept
}

// Returns the points that one run needs, which are its ends and one for each bucket of its others.
pub fn cost(xs: [F64], run: Span, boundaries: [F64]) -> Size {
  require run.end <= xs.size
  proved require is_axis(xs), is_in_order(boundaries)

  claim result == points_needed(xs, run, boundaries)
  claim result <= run.size()

  if run.size() <= 2 { return run.size() }
  2 + buckets.pieces(xs, Span { start: run.start + 1, end: run.end - 1 }, boundaries).size
}

fn largest_triangle(xs: [F64], ys: [F64], previous: Int, piece: Span, next: Span) -> Int {
  require xs.size == ys.size, 0 <= previous < piece.start < piece.end <= next.end <= xs.size

  claim piece.start <= result < piece.end

  if piece.size() == 1 { return piece.start }

  x = Ruler(xs[previous], [], xs[piece.start..piece.end], xs[next.start..next.end])
  y = Ruler(ys[previous], [], ys[piece.start..piece.end], ys[next.start..next.end])

  // The totals stand for the next bucket's mean. Dividing them would scale every area alike.
  var best = piece.start, best_area = 0.0
  for at in piece.start..piece.end {
    area = (x.offset(xs[at]) * y.after - y.offset(ys[at]) * x.after).abs()
    if area > best_area { (best, best_area) = (at, area) }
  }

  best
}

// Returns the item in start..end that makes the largest triangle with the mean of all the items
// before those, and the mean of all those after. It's given no more of the series than that, so
// nothing further away can change its choice.
fn largest_between_means(xs: [F64], ys: [F64], start: Int, end: Int) -> Int {
  require xs.size == ys.size, 0 < start < end < xs.size

  claim never panics
  claim start <= result < end

  if end - start == 1 { return start }

  // This measures from a candidate, since one item of a mean can be far from the whole triangle.
  x = Ruler(xs[start], xs[..start], xs[start..end], xs[end..])
  y = Ruler(ys[start], ys[..start], ys[start..end], ys[end..])

  // Dividing the totals would round, and could spoil a tie. Each area is scaled by both counts
  // instead. The base goes from one mean to the other.
  (previous_count, next_count) = (F64(start), F64(xs.size - end))
  base_x = previous_count * x.after - next_count * x.before
  base_y = previous_count * y.after - next_count * y.before
  area_at_origin = x.before * y.after - y.before * x.after

  var best = start, best_area = 0.0
  for at in start..end {
    area = (area_at_origin + y.offset(ys[at]) * base_x - x.offset(xs[at]) * base_y).abs()
    if area > best_area { (best, best_area) = (at, area) }
  }

  best
}

pub spec fn points_needed(xs: [F64], run: Span, boundaries: [F64]) -> Int {
  min(run.size(), 2) + buckets.leading_count(xs, run.start + 1, run.end - 1, boundaries, 1)
}

// Whether one run keeps just the items that it should on a grid.
pub spec fn keeps_just_the_apexes(xs: [F64], ys: [F64], boundaries: [F64], kept: [Int]) -> Bool {
  kept.size > 0 and every at in kept[0]..last_of(kept) + 1 {
    kept.has(at) == is_apex(xs, ys, boundaries, kept[0], last_of(kept) + 1, at)
  }
}

// Whether an item of the run in first..end is kept on a grid. This says which items the choice
// rests on, and leaves the choice among them to the code, so it doesn't belong in rules.stet.
pub spec fn is_apex(
  xs: [F64],
  ys: [F64],
  boundaries: [F64],
  first: Int,
  end: Int,
  at: Int,
) -> Bool {
  if at == first or at == end - 1 { return true }
  start = bucket_start(xs, boundaries, first + 1, at)
  stop = bucket_end(xs, boundaries, end - 1, at)
  before = bucket_start(xs, boundaries, first + 1, start - 1)
  after = bucket_end(xs, boundaries, end - 1, stop)
  at == apex(xs, ys, before, start, stop, after)
}

// The item that's chosen from start..stop, between the means of before..start and stop..after.
pub spec fn apex(xs: [F64], ys: [F64], before: Int, start: Int, stop: Int, after: Int) -> Int {
  opaque
  fits = 0 <= before < start < stop < after <= min(xs.size, ys.size) and after <= longest_list
  if not fits { return -1 }
  before
    + largest_between_means(xs[before..after], ys[before..after], start - before, stop - before)
}
