// Keeps the item of each bucket that makes the largest triangle with its neighbors, which is known
// as LTTB. One neighbor is the item that was kept before it, and the other is the mean of the next
// bucket that has items. On a grid, the first is the mean of the previous bucket instead, so that
// no choice rests on another.

import ./buckets
import ./rules { has_stand_in, is_axis, is_in_order, rises }
import ./span { Span }

const shrink = 1.0.ldexp(-600)
const stretch = 1.0.ldexp(600)

// The coordinates of some consecutive items.
data Points { xs: [F64], ys: [F64] } where 0 < xs.size == ys.size

// How one coordinate is measured. The origin is already scaled.
data Axis { scale: F64, origin: F64 }

// Returns the positions to keep from one run. Its ends are always kept, and are in no bucket.
pub fn keep(xs: [F64], ys: [F64], run: Span, boundaries: [F64], is_on_grid: Bool) -> List<Int> {
  require xs.size == ys.size, run.start < run.end <= xs.size
  proved require is_axis(xs), is_in_order(boundaries)

  claim rises(result, run.start, run.end - 1)
  claim result.size <= min(run.size(), 3) + buckets.crossings(xs, run, boundaries)
  claim every at in run.start + 1..run.end - 1 { has_stand_in(xs, ys, boundaries, result, at) }

  if run.size() <= 2 { return run.positions() }

  last = Span { start: run.end - 1, end: run.end }
  pieces = buckets.pieces(xs, Span { start: run.start + 1, end: last.start }, boundaries)
  var kept: List<Int> = [run.start]
  for i, piece in pieces {
    invariant kept.size == i + 1 and rises(kept, run.start, kept[i])
    invariant kept[i] < if i == 0 { run.start + 1 } else { pieces[i - 1].end }
    invariant every at in run.start + 1..last.start {
      if i > 0 and at < pieces[i - 1].end {
        has_stand_in(xs, ys, boundaries, kept + [last.start], at)
      }
    }

    previous = if is_on_grid and i > 0 {
      pieces[i - 1]
    } else {
      Span { start: kept[i], end: kept[i] + 1 }
    }

    next = pieces.get(i + 1) else last
    best = largest_triangle(points(xs, ys, previous), points(xs, ys, piece), points(xs, ys, next))
    kept.push(piece.start + best)
  }

  kept.push(last.start)
  kept
}

// Returns the points that one run needs, which are its ends and one for each bucket of its others.
pub fn cost(xs: [F64], run: Span, boundaries: [F64]) -> Size {
  if run.size() <= 2 { return run.size() }
  2 + buckets.pieces(xs, Span { start: run.start + 1, end: run.end - 1 }, boundaries).size
}

fn points(xs: [F64], ys: [F64], span: Span) -> Points {
  Points { xs: xs[span.start..span.end], ys: ys[span.start..span.end] }
}

// Returns which of a piece's points makes the largest triangle with the means of two other groups.
fn largest_triangle(previous: Points, piece: Points, next: Points) -> Size {
  claim result < piece.xs.size

  // Stretching an axis scales every area alike. The xs are in order, so their ends bound them.
  x_scale = safe_scale([previous.xs[0]], [], [next.xs[next.xs.size - 1]])
  y_scale = safe_scale(previous.ys, piece.ys, next.ys)

  // Measuring from a nearby item keeps the precision of large values, such as timestamps. That
  // has to be a corner or a candidate, since one item of a mean can be far from all of those.
  nearby = if previous.xs.size == 1 { previous } else { piece }
  x = Axis { scale: x_scale, origin: nearby.xs[0] * x_scale }
  y = Axis { scale: y_scale, origin: nearby.ys[0] * y_scale }

  // These sums stand for the two means. Dividing them would round, and so could break a tie. Each
  // area is multiplied by both groups' sizes instead.
  (previous_x, previous_y) = totals(previous, x, y)
  (next_x, next_y) = totals(next, x, y)
  (previous_size, next_size) = (F64(previous.xs.size), F64(next.xs.size))
  base_x = previous_size * next_x - next_size * previous_x
  base_y = previous_size * next_y - next_size * previous_y
  at_origin = previous_x * next_y - previous_y * next_x

  var best = 0, best_area = 0.0
  for at in 0..piece.xs.size {
    area = (x.place(piece.xs[at]) * base_y - y.place(piece.ys[at]) * base_x - at_origin).abs()
    if area > best_area { (best, best_area) = (at, area) }
  }

  best
}

fn Axis.place(self, value: F64) -> F64 { value * @scale - @origin }

fn totals(group: Points, x: Axis, y: Axis) -> (F64, F64) {
  var total_x = 0.0, total_y = 0.0
  for at in 0..group.xs.size {
    total_x += x.place(group.xs[at])
    total_y += y.place(group.ys[at])
  }

  (total_x, total_y)
}

// Returns a factor for one axis of some triangles, so that their areas stay within an F64. It
// leaves the largest coordinate below 1e128, and any other equal to it or over 1e-143 away. It's a
// power of two, so it only rounds a coordinate that's negligible beside the largest.
fn safe_scale(previous: [F64], piece: [F64], next: [F64]) -> F64 {
  if has_huge(previous) or has_huge(piece) or has_huge(next) { return shrink }
  if is_tiny(previous) and is_tiny(piece) and is_tiny(next) { return stretch }
  1.0
}

fn has_huge(values: [F64]) -> Bool { values.any(value => value.abs() > 1e120) }
fn is_tiny(values: [F64]) -> Bool { values.all(value => value.abs() < 1e-120) }
