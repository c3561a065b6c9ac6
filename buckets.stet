// Divides the visible range into buckets of equal width. They're described by the boundaries
// between them, and an x that's on a boundary belongs to the later bucket.

import ./rules {
  are_evenly_spaced, bucket_end, bucket_of, bucket_start, is_at_share, is_axis, is_cut, is_in_order,
}
import ./span { Span }

part proofs/pieces, proofs/rounding

// Returns the boundaries between count buckets that cover from..=to.
pub fn boundaries(from: F64, to: F64, count: Size) -> List<F64> {
  require count >= 1
  proved require from.is_finite(), to.is_finite(), from <= to

  claim result.size == count - 1
  claim is_in_order(result)
  claim every boundary in result { from <= boundary <= to }
  claim if -1e40 <= from and to <= 1e40 { are_evenly_spaced(result, from, to) }

  rounded = rounded_boundaries(from, to, count)
  prove every i, boundary in rounded {
    if -1e40 <= from and to <= 1e40 {
      is_at_share(boundary.clamp(from, to), from, to, F64(i + 1) / F64(count))
    }
  } by {
    rounding_is_small(from, to, i + 1, count)
  }

  // No range is known whose boundaries round to outside it, and this makes sure that none does.
  rounded.map(boundary => boundary.clamp(from, to))
}

fn rounded_boundaries(from: F64, to: F64, count: Size) -> List<F64> {
  require count >= 1
  proved require from.is_finite(), to.is_finite(), from <= to

  claim result.size == count - 1
  claim is_in_order(result)
  claim if -1e40 <= from and to <= 1e40 {
    every i, boundary in result {
      identical(boundary, from + (to - from) * F64(i + 1) / F64(count))
    }
  }

  // Multiplying before dividing keeps round boundaries exact. If that would overflow, the range is
  // first scaled down by a power of two, which doesn't change its digits.
  scale = if ((to - from) * F64(count)).is_finite() { 1.0 } else { 1.0.ldexp(-64) }
  width = to * scale - from * scale
  prove if -1e40 <= from and to <= 1e40 {
    identical(scale, 1.0) and identical(from * scale, from) and identical(width, to - from)
  }

  prove every x: F64 { identical(x / 1.0, x) }
  List.filled_by(count - 1, i => (from * scale + width * F64(i + 1) / F64(count)) / scale)
}

// Cuts a span into one piece for each bucket that it has items in. The xs must be in order.
pub fn pieces(xs: [F64], span: Span, boundaries: [F64]) -> List<Span> {
  require span.end <= xs.size
  proved require is_axis(xs), is_in_order(boundaries)

  claim covers(result, span.start, span.end)
  claim every piece in result { is_in_one_bucket(xs, piece, boundaries) }
  claim every piece in result { is_whole(xs, span, piece, boundaries) }
  claim result.size <= 1 + crossings(xs, span, boundaries)
  claim result.size == leading_count(xs, span.start, span.end, boundaries, 1)
  claim result.sum(piece => min(piece.size(), 4))
    == leading_count(xs, span.start, span.end, boundaries, 4)

  var found = List<Span>(), start = span.start
  while start < span.end {
    invariant every piece in found { is_in_one_bucket(xs, piece, boundaries) }

    invariant every piece in found { is_whole(xs, span, piece, boundaries) }
    invariant span.start <= start <= span.end
    invariant if span.start < start < span.end {
      bucket_of(boundaries, xs[start - 1]) < bucket_of(boundaries, xs[start])
    }

    invariant found.size == leading_count(xs, span.start, start, boundaries, 1)
    invariant found.sum(piece => min(piece.size(), 4))
      == leading_count(xs, span.start, start, boundaries, 4)

    // Each piece is in a later bucket than the one before it.
    invariant if start < span.end {
      found.size <= bucket_of(boundaries, xs[start]) - bucket_of(boundaries, xs[span.start])
    }

    bucket = boundaries.partition_point(boundary => boundary <= xs[start])
    prove bucket == bucket_of(boundaries, xs[start])
    limit = boundaries.get(bucket) else F64.infinity()
    var end = start + 1
    while end < span.end and xs[end] < limit { end += 1 }
    proof piece_adds_its_first(xs, span.start, Span { start, end }, boundaries, 1)
    proof piece_adds_its_first(xs, span.start, Span { start, end }, boundaries, 4)
    proof piece_is_whole(xs, span, Span { start, end }, boundaries)
    found.push(Span { start, end })
    start = end
  }

  found
}

// Whether some spans follow one another from start to end, and none of them is empty.
pub spec fn covers(spans: [Span], start: Int, end: Int) -> Bool {
  if spans.is_empty() { return start == end }

  spans[0].start == start
    and spans[spans.size - 1].end == end
    and (every span in spans { start <= span.start < span.end <= end })
    and every i in 1..spans.size { spans[i - 1].end == spans[i].start }
}

pub spec fn is_in_one_bucket(xs: [F64], piece: Span, boundaries: [F64]) -> Bool {
  piece.end <= xs.size and every at in piece.start..piece.end {
    bucket_of(boundaries, xs[at]) == bucket_of(boundaries, xs[piece.start])
  }
}

// Whether a piece has all of a span's items that are in its bucket.
pub spec fn is_whole(xs: [F64], span: Span, piece: Span, boundaries: [F64]) -> Bool {
  every at in piece.start..piece.end {
    bucket_start(xs, boundaries, span.start, at) == piece.start
      and bucket_end(xs, boundaries, span.end, at) == piece.end
  }
}

// How many boundaries lie between a span's first item and its last.
pub spec fn crossings(xs: [F64], span: Span, boundaries: [F64]) -> Int {
  if span.start == span.end or span.end > xs.size { return 0 }
  bucket_of(boundaries, xs[span.end - 1]) - bucket_of(boundaries, xs[span.start])
}

// How many of the items in start..end have fewer than `most` of those before them in their bucket.
pub spec fn leading_count(xs: [F64], start: Int, end: Int, boundaries: [F64], most: Int) -> Int {
  range_list(start, end).count(at => is_leading(xs, start, boundaries, most, at))
}

pub spec fn is_leading(xs: [F64], start: Int, boundaries: [F64], most: Int, at: Int) -> Bool {
  not (0 <= start <= at - most <= at < xs.size
    and bucket_of(boundaries, xs[at - most]) == bucket_of(boundaries, xs[at]))
}
