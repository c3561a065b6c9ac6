// Keeps the item of each bucket that makes the largest triangle, which is known as LTTB. The first
// corner is the item that was kept before it, and the third is the mean of the next bucket that has
// items. On a grid, the first is the mean of the previous bucket instead, so that no choice rests
// on another.

import ./buckets
import ./rulers { Ruler }
import ./rules {
  bucket_end, bucket_start, has_stand_in, is_axis, is_in_order, keeps_a_stand_in_for_each, last_of,
  longest_list, rises,
}
import ./span { Span }

// Some consecutive items. A search is given no more of the series than these, so nothing further
// away can change its choice. The proof that a grid's middle holds still rests on that.
type Stretch { xs: [F64], ys: [F64] } where xs.size == ys.size

inline fn Stretch.new(xs: [F64], ys: [F64], span: Span) -> Stretch {
  Stretch { xs: xs[span.start..span.end], ys: ys[span.start..span.end] }
}

// Returns the positions to keep from one run. Its ends are always kept, and are in no bucket.
pub fn keep(xs: [F64], ys: [F64], run: Span, boundaries: [F64], is_on_grid: Bool) -> List<Int> {
  require xs.size == ys.size, run.start < run.end <= xs.size
  proved require is_axis(xs), is_in_order(boundaries)

  claim rises(result, run.start, run.end - 1)
  claim result.size <= min(run.size(), 3) + buckets.crossings(xs, run, boundaries)
  claim result.size <= points_needed(xs, run, boundaries)
  claim keeps_a_stand_in_for_each(xs, ys, boundaries, result)
  claim if is_on_grid { keeps_just_the_apexes(xs, ys, boundaries, result) }

  if run.size() <= 2 { return run.positions() }

  first = Span { start: run.start, end: run.start + 1 }
  last = Span { start: run.end - 1, end: run.end }
  pieces = buckets.pieces(xs, Span { start: first.end, end: last.start }, boundaries)
  var kept: List<Int> = [run.start]
  for i, piece in pieces {
    invariant kept.size == i + 1 and rises(kept, run.start, kept[i])
    invariant kept[i] < if i == 0 { run.start + 1 } else { pieces[i - 1].end }
    invariant every at in run.start + 1..last.start {
      if i > 0 and at < pieces[i - 1].end {
        has_stand_in(xs, ys, boundaries, kept + [last.start], at)
      }
    }

    invariant every at in run.start..last.start {
      if is_on_grid and at < if i == 0 { run.start + 1 } else { pieces[i - 1].end } {
        kept.has(at) == is_apex(xs, ys, boundaries, run.start, run.end, at)
      }
    }

    // A single candidate needs no search, which saves time at large budgets.
    offset = if piece.size() == 1 {
      0
    } else {
      (candidates, after) = (Stretch(xs, ys, piece), Stretch(xs, ys, pieces.get(i + 1) else last))
      if is_on_grid {
        before = Stretch(xs, ys, if i == 0 { first } else { pieces[i - 1] })
        largest_from_mean(before, candidates, after)
      } else {
        largest_from_item(xs[kept[i]], ys[kept[i]], candidates, after)
      }
    }

    kept.push(piece.start + offset)

    spec start = if i == 0 { run.start } else { pieces[i - 1].start }
    spec end = (pieces.get(i + 1) else last).end
    prove if is_on_grid {
      kept[i + 1] == apex(xs, ys, start, piece.start, piece.end, end)
    }

    prove bucket_start(xs, boundaries, run.start + 1, piece.start - 1) == start
    prove bucket_end(xs, boundaries, last.start, piece.end) == end
  }

  kept.push(last.start)
  kept
}

// Returns the points that one run needs, which are its ends and one for each bucket of its others.
pub fn cost(xs: [F64], run: Span, boundaries: [F64]) -> Size {
  require run.end <= xs.size
  proved require is_axis(xs), is_in_order(boundaries)

  claim result == points_needed(xs, run, boundaries)
  claim result <= run.size()

  if run.size() <= 2 { return run.size() }
  2 + buckets.pieces(xs, Span { start: run.start + 1, end: run.end - 1 }, boundaries).size
}

// Returns which candidate makes the largest triangle with one item and the mean of those after.
//
// This isn't largest_from_mean with a mean of one item, for two reasons. Measuring from the item
// makes that corner zero, which is faster where buckets are small. It also rounds differently, so
// merging the two would change which of two nearly equal triangles is kept.
fn largest_from_item(item_x: F64, item_y: F64, candidates: Stretch, after: Stretch) -> Int {
  require candidates.xs.size > 0

  claim 0 <= result < candidates.xs.size

  x = Ruler.from_corner(item_x, candidates.xs, after.xs)
  y = Ruler.from_corner(item_y, candidates.ys, after.ys)

  // The totals stand for the mean. Dividing them would scale every area alike.
  largest(candidates, x, y, (across, up) => across * y.after - up * x.after)
}

// Returns which candidate makes the largest triangle with the means of those before and after.
fn largest_from_mean(before: Stretch, candidates: Stretch, after: Stretch) -> Int {
  require candidates.xs.size > 0

  claim never panics
  claim 0 <= result < candidates.xs.size

  x = Ruler.between_means(before.xs, candidates.xs, after.xs)
  y = Ruler.between_means(before.ys, candidates.ys, after.ys)

  // Dividing the totals would round, and could spoil a tie. Each area is scaled by both counts
  // instead. The base goes from one mean to the other.
  (before_count, after_count) = (F64(before.xs.size), F64(after.xs.size))
  base_x = before_count * x.after - after_count * x.before
  base_y = before_count * y.after - after_count * y.before
  area_at_origin = x.before * y.after - y.before * x.after
  largest(candidates, x, y, (across, up) => area_at_origin + up * base_x - across * base_y)
}

// Returns which candidate has the largest area, given its offsets on the two rulers. The earliest
// wins a tie. It's inline so that each kind of triangle gets a loop with just its own arithmetic.
inline fn largest(
  candidates: Stretch,
  x: Ruler,
  y: Ruler,
  signed_area: fn(F64, F64) -> F64,
) -> Int {
  require candidates.xs.size > 0

  claim 0 <= result < candidates.xs.size

  var best = 0, best_area = 0.0
  for i in 0..candidates.xs.size {
    area = signed_area(x.offset(candidates.xs[i]), y.offset(candidates.ys[i])).abs()
    if area > best_area { (best, best_area) = (i, area) }
  }

  best
}

pub spec fn points_needed(xs: [F64], run: Span, boundaries: [F64]) -> Int {
  min(run.size(), 2) + buckets.leading_count(xs, run.start + 1, run.end - 1, boundaries, 1)
}

// Whether one run keeps just the items that it should on a grid.
pub spec fn keeps_just_the_apexes(xs: [F64], ys: [F64], boundaries: [F64], kept: [Int]) -> Bool {
  kept.size > 0 and every at in kept[0]..last_of(kept) + 1 {
    kept.has(at) == is_apex(xs, ys, boundaries, kept[0], last_of(kept) + 1, at)
  }
}

// Whether an item of the run in first..end is kept on a grid. This says which items the choice
// rests on, and leaves the choice among them to the code, so it doesn't belong in rules.stet.
pub spec fn is_apex(
  xs: [F64],
  ys: [F64],
  boundaries: [F64],
  first: Int,
  end: Int,
  at: Int,
) -> Bool {
  if at == first or at == end - 1 { return true }
  start = bucket_start(xs, boundaries, first + 1, at)
  stop = bucket_end(xs, boundaries, end - 1, at)
  before = bucket_start(xs, boundaries, first + 1, start - 1)
  after = bucket_end(xs, boundaries, end - 1, stop)
  at == apex(xs, ys, before, start, stop, after)
}

// The item that's chosen from start..stop, between the means of before..start and stop..after.
pub spec fn apex(xs: [F64], ys: [F64], before: Int, start: Int, stop: Int, after: Int) -> Int {
  opaque
  fits = 0 <= before < start < stop < after <= min(xs.size, ys.size) and after <= longest_list
  if not fits { return -1 }
  start + largest_from_mean(
    Stretch { xs: xs[before..start], ys: ys[before..start] },
    Stretch { xs: xs[start..stop], ys: ys[start..stop] },
    Stretch { xs: xs[stop..after], ys: ys[stop..after] },
  )
}
