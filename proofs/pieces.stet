// Shows that each piece is all of its bucket, and what it adds to the cost of a span.
part of buckets

// A later x is never in an earlier bucket.
pub proof fn buckets_rise(boundaries: [F64], a: F64, b: F64) {
  require a <= b

  claim bucket_of(boundaries, a) <= bucket_of(boundaries, b)
}

proof fn piece_adds_its_first(xs: [F64], first: Int, piece: Span, boundaries: [F64], most: Int) {
  require is_axis(xs), 0 <= first <= piece.start < piece.end <= xs.size, most >= 1
  require is_in_one_bucket(xs, piece, boundaries)
  require piece.start == first
    or bucket_of(boundaries, xs[piece.start - 1]) < bucket_of(boundaries, xs[piece.start])

  claim leading_count(xs, first, piece.end, boundaries, most)
    == leading_count(xs, first, piece.start, boundaries, most) + min(piece.size(), most)

  counts_its_first(xs, first, piece.start, piece.end, boundaries, most)
}

proof fn counts_its_first(
  xs: [F64],
  first: Int,
  start: Int,
  end: Int,
  boundaries: [F64],
  most: Int,
) {
  require first <= start <= end, most >= 1
  require every at in start..end {
    is_leading(xs, first, boundaries, most, at) == (at < start + most)
  }

  decreases end - start

  claim leading_count(xs, first, end, boundaries, most)
    == leading_count(xs, first, start, boundaries, most) + min(end - start, most)

  if start < end {
    counts_its_first(xs, first, start, end - 1, boundaries, most)
  }
}

proof fn piece_is_whole(xs: [F64], span: Span, piece: Span, boundaries: [F64]) {
  require span.start <= piece.start < piece.end <= span.end, is_in_one_bucket(xs, piece, boundaries)
  require piece.start == span.start or is_cut(xs, boundaries, piece.start)
  require piece.end == span.end or is_cut(xs, boundaries, piece.end)

  claim is_whole(xs, span, piece, boundaries)
}
