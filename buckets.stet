// Divides the visible range into buckets of equal width. They're described by the boundaries
// between them, and an x that's on a boundary belongs to the later bucket.

import ./span { Span }

// Returns the boundaries between count buckets that cover from..=to.
pub fn boundaries(from: F64, to: F64, count: Size) -> List<F64> {
  require count >= 1

  // Multiplying before dividing keeps round boundaries exact. If that would overflow, the range is
  // first scaled down by a power of two, which doesn't change its digits.
  scale = if ((to - from) * F64(count)).is_finite() { 1.0 } else { 1.0.ldexp(-64) }
  width = to * scale - from * scale
  List.filled_by(count - 1, i => (from * scale + width * F64(i + 1) / F64(count)) / scale)
}

// Cuts a span into one piece for each bucket that it has items in. The xs must be in order.
pub fn pieces(xs: [F64], span: Span, boundaries: [F64]) -> List<Span> {
  require span.end <= xs.size

  var found = List<Span>(), start = span.start
  while start < span.end {
    bucket = boundaries.partition_point(boundary => boundary <= xs[start])
    limit = boundaries.get(bucket) else F64.infinity()
    end = start + xs[start..span.end].partition_point(x => x < limit)
    found.push(Span { start, end })
    start = end
  }

  found
}
