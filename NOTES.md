# Notes

## Open questions about the spec
- **Is a budget too small if the breaks leave it only a few buckets?** Today one bucket is enough. So if a sensor drops 799 readings in the first 1% of a million, a budget of 3200 is accepted, and the clean 99% is drawn with 4 points. `reduce` gives no sign of that. An option for the fewest buckets to accept would turn it into a refusal.
- **What is a gap?** It's taken to be the distance in x between two consecutive items of the input. Two items that are kept can be further apart than `max_gap`, if the items that were dropped between them had no such gap. Otherwise a million readings, a second apart, could never be reduced under a `max_gap` of five seconds.
- **What if the breaks alone use up the budget?** The call is refused, and says what budget would do. It could drop short segments instead, but that would hide data without saying so.
- **Should the line run off the chart's edges?** Only items inside the visible range are returned, and not their nearest neighbors outside it. So a chart that's zoomed in between two readings is empty. Returning the neighbors would take two points of the budget.
- **Is an infinite y a highest or lowest value?** It's taken to be a missing reading, like NaN, so it breaks the line. It could be returned as its bucket's extreme instead, but then each caller would have to clip it.

## Rules that must always hold
1. I get back only my own items, each at most once, in the order that I gave them.
2. I never get more points than my budget.
3. A budget that's too small is refused, and one that's large enough never is.
4. In extremes mode, no spike disappears: every bucket's highest and lowest values survive, and so do its first and last items.
5. No line is drawn across a gap that's longer than I allow, or across a missing reading.
6. No break is made up, and no stretch of visible data vanishes or is cut short.
7. The buckets divide my visible range evenly, and no bucket that has data is left without a point.
8. If all my visible readings fit the budget, I get them all.
9. `reduce` makes the same choice as `select`, and refuses for the same reason.

## Other rules
- Of items that tie for lowest, highest or largest triangle, the earliest is kept.
- An item that's exactly on the boundary between two buckets belongs to the later one. That's the boundary as an F64, so an item within a rounding of its exact place can fall on either side.
- In triangles mode, a segment's first and last items are in no bucket. The last one is the third corner for the segment's last bucket, and empty buckets are passed over.
- Boundaries, gaps and areas are computed in F64. Of two triangles whose areas differ only by rounding, either may be kept. That holds for values of any finite size.
