// Consecutive positions in a series, from start up to but not including end.
pub data Span { start: Size, end: Size } where start <= end

pub fn Span.size(self) -> Size { @end - @start }

pub fn Span.positions(self) -> List<Int> { List.filled_by(@size(), offset => @start + offset) }
