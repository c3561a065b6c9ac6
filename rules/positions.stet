// Lists of positions, whatever their items are.
part of rules

pub spec fn last_of(positions: [Int]) -> Int { positions.last() else -1 }

// Whether some positions go from first to last, in order and with no repeats.
pub spec fn rises(positions: [Int], first: Int, last: Int) -> Bool {
  positions.size > 0
    and positions[0] == first
    and positions[positions.size - 1] == last
    and (every at in positions { first <= at <= last })
    and every i in 1..positions.size { positions[i - 1] < positions[i] }
}

// Whether a segment starts no later than a, and ends no earlier than b.
pub spec fn spans(segment: [Int], a: Int, b: Int) -> Bool {
  segment.size > 0 and segment[0] <= a and b <= last_of(segment)
}

// Whether some segments, read one after another, are rising positions in a list of this size.
pub spec fn is_subsequence(segments: [List<Int>], size: Int) -> Bool {
  (every segment in segments {
    segment.size > 0
      and rises(segment, segment[0], last_of(segment))
      and 0 <= segment[0]
      and last_of(segment) < size
  }) and every i in 1..segments.size { last_of(segments[i - 1]) < segments[i][0] }
}

// Whether point j of segment i is the first of all the points, or the last.
pub spec fn is_outermost(i: Int, segment_count: Int, j: Int, segment_size: Int) -> Bool {
  (i == 0 and j == 0) or (i == segment_count - 1 and j == segment_size - 1)
}

// Whether some segments hold exactly the items at these positions.
pub spec fn are_items_at<T: Exact>(
  segments: [List<T>],
  items: [T],
  positions: [List<Int>],
) -> Bool {
  segments.size == positions.size and every i, segment in segments {
    segment.size == positions[i].size
      and every j, at in positions[i] { 0 <= at < items.size and identical(segment[j], items[at]) }
  }
}
