test "buckets have equal widths, and round boundaries are exact" {
  expect boundaries(10.0, 20.0, 1).is_empty()
  expect boundaries(10.0, 20.0, 4) == [12.5, 15.0, 17.5]
  expect boundaries(0.0, 1.0, 10) == [0.1, 0.2, 0.3, 0.4, 0.5, 0.6, 0.7, 0.8, 0.9]
  expect boundaries(5.0, 5.0, 3) == [5.0, 5.0]
}

test "a range can be wider than the largest F64" {
  huge = 1.0.ldexp(1023)
  expect boundaries(-huge, huge, 4) == [-huge / 2.0, 0.0, huge / 2.0]
}

test "any range's boundaries are in order, and inside it" (a: F64, b: F64, extra: u8) {
  if not a.is_finite() or not b.is_finite() { return }
  (from, to) = (min(a, b), max(a, b))
  found = boundaries(from, to, 1 + Int(extra))
  expect found.size == extra and found.is_sorted()
  expect found.all(boundary => from <= boundary <= to)
}

// The proof of even spacing stops at 1e40, and says little of a range that's narrower than 1e-30.
test "a huge or tiny range is divided just as an ordinary one is" (a: i16, b: i16, extra: u8) {
  (from, to) = (F64(min(a, b)), F64(max(a, b)))
  ordinary = boundaries(from, to, 1 + Int(extra))
  for power in [-900, -200, 200, 1000, 1008] {
    expect boundaries(from.ldexp(power), to.ldexp(power), 1 + Int(extra))
      == ordinary.map(boundary => boundary.ldexp(power))
  }
}

test "an item on a boundary starts a piece, and an empty bucket has none" {
  xs = [0.0, 1.0, 2.0, 2.0, 3.0, 7.0, 8.0]
  found = pieces(xs, Span { start: 1, end: 7 }, [2.0, 4.0, 6.0])
  expect found.map(piece => piece.positions()) == [[1], [2, 3, 4], [5, 6]]
}
