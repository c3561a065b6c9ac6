// Finds the neighbors, which are the items just outside the range that carry the line to its edges.

import ./fewerpoints { Options }
import ./rules {
  are_all_runs, are_joined, are_valid, has_only_neighbors_outside, is_axis, is_drawable,
  is_left_neighbor, is_right_neighbor, is_subsequence, last_of, neighbor_count, reaches_the_edges,
  spans_only_joined_items, visible_points, visible_segments,
}

part proofs/attaching

// The positions of the neighbors, at the edges that have one.
pub data Neighbors { left: Size?, right: Size? }

// There are none unless the options ask for them.
pub fn find_neighbors(xs: [F64], ys: [F64], options: Options) -> Neighbors {
  require xs.size == ys.size
  proved require is_axis(xs), are_valid(options)

  claim result.are_those_of(xs, ys, options)
  claim result.count() == neighbor_count(xs, ys, options)

  if not options.keep_neighbors { return Neighbors { left: none, right: none } }
  Neighbors {
    left: crossing(xs, ys, options, options.from).map(after => after - 1),
    right: crossing(xs, ys, options, options.to),
  }
}

// If a line crosses this edge, returns the position of its first item past the edge.
fn crossing(xs: [F64], ys: [F64], options: Options, edge: F64) -> Size? {
  require xs.size == ys.size
  proved require is_axis(xs), edge.is_finite()

  claim if result is some(at) {
    are_joined(xs, ys, options, at - 1, at) and xs[at - 1] < edge < xs[at]
  }

  claim every at in 1..xs.size {
    if are_joined(xs, ys, options, at - 1, at) and xs[at - 1] < edge < xs[at] { result == at }
  }

  after = xs.partition_point(x => x < edge)
  if after == 0 or after == xs.size or xs[after] == edge { return none }

  has_readings = ys[after - 1].is_finite() and ys[after].is_finite()
  if has_readings and xs[after] - xs[after - 1] <= options.max_gap { after } else { none }
}

pub fn Neighbors.count(self) -> Size {
  (if @left is none { 0 } else { 1 }) + if @right is none { 0 } else { 1 }
}

// Puts the neighbors at the outer ends of the visible items' segments.
pub fn Neighbors.attach(self, take segments: List<List<Int>>) -> List<List<Int>> {
  proved require if segments.is_empty() { (@left is none) == (@right is none) }

  claim result == @attached_to(old segments)
  claim result.sum(segment => segment.size)
    == (old segments).sum(segment => segment.size) + @count()

  // With nothing visible, a line that crosses one edge crosses both.
  if segments.is_empty() and @left is some(left) and @right is some(right) {
    return [[left, right]]
  }

  if @left is some(left) { segments[0].insert(0, left) }
  if @right is some(right) { segments[segments.size - 1].push(right) }
  segments
}

// Whether these are all the neighbors that a call should get, and no others.
pub spec fn Neighbors.are_those_of(self, xs: [F64], ys: [F64], options: Options) -> Bool {
  (if @left is some(at) { is_left_neighbor(xs, ys, options, at) })
    and (if @right is some(at) { is_right_neighbor(xs, ys, options, at) })
    and (every at in 0..xs.size {
      if is_left_neighbor(xs, ys, options, at) { @left == at }
    })
    and every at in 0..xs.size {
      if is_right_neighbor(xs, ys, options, at) { @right == at }
    }
}

// The visible items' segments, with these neighbors at their outer ends.
pub spec fn Neighbors.attached_to(self, visible: [List<Int>]) -> [[Int]] {
  if visible.is_empty() and @left is some(left) and @right is some(right) { return [[left, right]] }
  range_list(0, visible.size)
    .map(i => @before(i) + (visible.get(i) else []) + @after(i, visible.size))
}

spec fn Neighbors.before(self, i: Int) -> [Int] {
  if i == 0 and @left is some(left) { [left] } else { [] }
}

spec fn Neighbors.after(self, i: Int, count: Int) -> [Int] {
  if i == count - 1 and @right is some(right) { [right] } else { [] }
}
