// Shows that attaching the neighbors carries the outer segments on, and changes nothing visible.
part of edges

// Each neighbor is next to an outer end of the visible segments, or else to the other neighbor.
proof fn adjoin(
  xs: [F64],
  ys: [F64],
  options: Options,
  neighbors: Neighbors,
  visible: [List<Int>],
) {
  require xs.size == ys.size, is_axis(xs), are_valid(options)
  require neighbors.are_those_of(xs, ys, options), are_all_runs(xs, ys, options, visible)

  claim if visible.is_empty() { (neighbors.left is none) == (neighbors.right is none) }
  claim if neighbors.left is some(left) {
    if visible.is_empty() { neighbors.right == left + 1 } else { visible[0][0] == left + 1 }
  }

  claim if neighbors.right is some(right) and not visible.is_empty() {
    last_of(visible[visible.size - 1]) == right - 1
  }

  // The first and last segments hold the outermost visible readings.
  prove every i in 0..visible.size {
    visible[0][0] <= visible[i][0] and last_of(visible[i]) <= last_of(visible[visible.size - 1])
  } by {
    are_in_order(visible, xs.size, 0, i)  // The first is no later than this one.
    are_in_order(visible, xs.size, i, visible.size - 1)
  }
}

// Segments that are each in order with the next are in order at any distance.
proof fn are_in_order(segments: [List<Int>], size: Int, i: Int, j: Int) {
  require is_subsequence(segments, size), 0 <= i <= j < segments.size
  decreases j - i

  claim segments[i][0] <= segments[j][0] and last_of(segments[i]) <= last_of(segments[j])

  if i < j { are_in_order(segments, size, i, j - 1) }
}

// The neighbors can go on the visible segments, and the whole is then as choose claims.
pub proof fn can_be_attached(
  xs: [F64],
  ys: [F64],
  options: Options,
  neighbors: Neighbors,
  visible: [List<Int>],
) {
  require xs.size == ys.size, is_axis(xs), are_valid(options)
  require neighbors.are_those_of(xs, ys, options), are_all_runs(xs, ys, options, visible)

  spec whole = neighbors.attached_to(visible)

  claim if visible.is_empty() { (neighbors.left is none) == (neighbors.right is none) }
  claim is_subsequence(whole, xs.size)
  claim has_only_neighbors_outside(xs, ys, options, whole)
  claim spans_only_joined_items(xs, ys, options, whole)
  claim reaches_the_edges(xs, ys, options, whole)
  claim visible_segments(xs, ys, options, whole) == visible

  adjoin(xs, ys, options, neighbors, visible)
  if visible.is_empty() {
    prove every segment in whole { visible_points(xs, ys, options, segment).size == 0 }
  } else {
    prove every i in 0..visible.size {
      visible_points(xs, ys, options, whole[i]) == visible[i]
    } by {
      only_the_middle_is_visible(
        xs,
        ys,
        options,
        neighbors.before(i),
        visible[i],
        neighbors.after(i, visible.size),
      )
    }

    prove whole.map(segment => visible_points(xs, ys, options, segment)) == visible
    prove visible.filter(segment => segment.size > 0) == visible
  }
}

proof fn only_the_middle_is_visible(
  xs: [F64],
  ys: [F64],
  options: Options,
  before: [Int],
  middle: [Int],
  after: [Int],
) {
  require every at in before { not is_drawable(xs, ys, options, at) }
  require every at in middle { is_drawable(xs, ys, options, at) }
  require every at in after { not is_drawable(xs, ys, options, at) }

  claim (before + middle + after).filter(at => is_drawable(xs, ys, options, at)) == middle
}
