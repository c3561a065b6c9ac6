// Finds the items just outside the visible range that carry a line to its edges.

import ./fewerpoints { Options }

// The positions of the neighbors, at the edges that have one.
pub data Neighbors { left: Size?, right: Size? }

pub fn find(xs: [F64], ys: [F64], options: Options) -> Neighbors {
  require xs.size == ys.size

  if not options.keep_neighbors { return Neighbors { left: none, right: none } }
  Neighbors {
    left: crossing(xs, ys, options.from, options.max_gap).map(after => after - 1),
    right: crossing(xs, ys, options.to, options.max_gap),
  }
}

// If a line crosses this edge, returns the position of its first item past the edge.
fn crossing(xs: [F64], ys: [F64], edge: F64, max_gap: F64) -> Size? {
  require xs.size == ys.size

  after = xs.partition_point(x => x < edge)
  if after == 0 or after == xs.size or xs[after] == edge { return none }

  has_readings = ys[after - 1].is_finite() and ys[after].is_finite()
  if has_readings and xs[after] - xs[after - 1] <= max_gap { after } else { none }
}

pub fn Neighbors.count(self) -> Size {
  (if @left is none { 0 } else { 1 }) + if @right is none { 0 } else { 1 }
}

// Puts the neighbors at the outer ends of the visible items' segments.
pub fn Neighbors.attach(self, take segments: List<List<Int>>) -> List<List<Int>> {
  // With nothing visible, a line that crosses one edge crosses both.
  if segments.is_empty() and @left is some(left) and @right is some(right) {
    return [[left, right]]
  }

  if @left is some(left) { segments[0].insert(0, left) }
  if @right is some(right) { segments[segments.size - 1].push(right) }
  segments
}
