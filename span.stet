// Consecutive positions in a series, from start up to but not including end.
pub data Span { start: Size, end: Size } where start <= end

pub fn Span.size(self) -> Size { @end - @start }

pub fn Span.positions(self) -> List<Int> { List.filled_by(@size(), offset => @start + offset) }

// Whether some runs are in order in a series of this size, and none is empty or overlaps another.
pub spec fn are_apart(runs: [Span], size: Int) -> Bool {
  (every run in runs { run.start < run.end <= size })
    and every i in 1..runs.size { runs[i - 1].end <= runs[i].start }
}
