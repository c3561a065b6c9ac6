// Measures one axis of a bucket's triangles, so that their areas can be compared in F64, whatever
// the size of the values and however they cancel in the means. The common path is inline, which
// matters where buckets have only a few items.

import math

// An axis's reach is the sum of its offsets' sizes. An area is an x times a y, and on a grid, times
// a count of items too, which is under 3e14. So a reach between these limits needs no scaling: no
// area is over 1e256, and the product of two reaches is far above 1e-308, where digits get lost.
const longest_reach = 1e120
const shortest_reach = 1e-120

// 2^600 is about 4e180. It brings the longest reach that there can be, about 1e323, and the
// shortest, 5e-324, to between 1e-143 and 1e143, where areas still fit an F64. A much smaller power
// wouldn't, and a much larger one would push a reach past the opposite limit.
const shrink = 1.0.ldexp(-600)
const stretch = 1.0.ldexp(600)

// An origin between these sizes can safely be multiplied by a count of items. The product is under
// 1e295, so it can't overflow, and its last digit is over 1e-297, so that can't underflow. Both
// leave a margin, and any other origin gets the same sum more slowly.
const largest_factor = 1e280
const smallest_factor = 1e-280

// A fast sum of this many terms is off by under 2e-14 of the sum of their sizes. If they cancel by
// no more than this factor, that's 2e-10 of the sum itself. README.md's tolerances rest on both.
const longest_fast_sum = 4096
const most_cancellation = 1e4

// Measuring from an origin on the triangles keeps the precision of large values, such as
// timestamps. The scale changes every area alike. It's a power of two, so it only rounds an offset
// that's negligible beside the largest.
pub type Ruler {
  origin: F64,
  scale: F64,

  // The total offsets of the items before the candidates and after them, which stand for the means.
  pub readonly before: F64,
  pub readonly after: F64,
}

// Measures from the triangles' first corner, which leaves no total before the candidates.
pub inline fn Ruler.from_corner(corner: F64, candidates: [F64], after: [F64]) -> Ruler {
  Ruler(corner, [], candidates, after)
}

// Measures from a candidate, since one item of a mean can be far from the whole triangle.
pub inline fn Ruler.between_means(before: [F64], candidates: [F64], after: [F64]) -> Ruler {
  Ruler(candidates[0], before, candidates, after)
}

// Chooses a scale at which the areas neither overflow nor vanish. That goes by the totals and not
// by their items, since items that cancel say nothing about the size of the triangles.
inline fn Ruler.new(origin: F64, before: [F64], candidates: [F64], after: [F64]) -> Ruler {
  totals = [total_offset(before, origin), total_offset(after, origin)]
  reach = totals[0].abs() + totals[1].abs() + total_distance(candidates, origin)
  if reach > longest_reach {
    return Ruler {
      origin,
      scale: shrink,
      before: shrunk_total_offset(before, origin),
      after: shrunk_total_offset(after, origin),
    }
  }

  if reach < shortest_reach {
    return Ruler { origin, scale: stretch, before: totals[0] * stretch, after: totals[1] * stretch }
  }

  // Multiplying these by 1 would be slower where buckets are small.
  Ruler { origin, scale: 1.0, before: totals[0], after: totals[1] }
}

// Returns how far a candidate is from the origin, to scale.
pub fn Ruler.offset(self, value: F64) -> F64 {
  // Shrinking comes before the subtraction and stretching after it, so that neither overflows.
  if @scale < 1.0 { value * @scale - @origin * @scale } else { (value - @origin) * @scale }
}

// Returns the sum of each value less the origin, which is infinite if it's too large for an F64.
inline fn total_offset(values: [F64], origin: F64) -> F64 {
  if values.size <= longest_fast_sum {
    total = math.sum_of(values, value => value - origin)
    distance = total_distance(values, origin)
    if distance.is_finite() and distance <= most_cancellation * total.abs() { return total }
  }

  exact_total_offset(values, origin)
}

fn exact_total_offset(values: [F64], origin: F64) -> F64 {
  var total = math.ExactSum.new()
  total.add_all(values)

  // A product is much faster than a loop, but may not be exact if it's huge or tiny.
  if origin == 0.0 or smallest_factor < origin.abs() < largest_factor {
    total.add_product(-origin, F64(values.size))
  } else {
    for _ in values { total.add(-origin) }
  }

  total.value()
}

// Shrinks the values first, since their total may be too large for an F64.
fn shrunk_total_offset(values: [F64], origin: F64) -> F64 {
  total_offset(values.map(value => value * shrink), origin * shrink)
}

inline fn total_distance(values: [F64], origin: F64) -> F64 {
  math.sum_of(values, value => (value - origin).abs())
}
