# Notes

## Rules that must always hold
1. I get back only my own items, each at most once, in the order that I gave them. None is outside my visible range, except the neighbors that I asked for.
2. I never get more points than my budget, counting the neighbors, with or without a grid.
3. A budget that's too small is refused, and one that's large enough never is. I'm told that it's too small only when my grid, if I have one, has enough buckets. Then `needed` is exactly the least budget that's accepted.
4. In extremes mode, no spike disappears: every bucket's highest and lowest values survive, on a grid too, and so do its first and last items. A neighbor never takes the place of one.
5. No line is drawn across a gap that's longer than I allow, or across a missing reading unless I skip those, not even to reach a neighbor.
6. No break is made up, and no stretch of visible data vanishes or is cut short.
7. The buckets divide my visible range evenly, or on a grid, at just its lines that are strictly inside the range. A grid is never coarsened to fit. No bucket that has data is left without a point.
8. If all my visible readings fit the budget that the neighbors leave, I get them all.
9. `reduce` makes the same choice as `select`, and refuses for the same reason.
10. I never get fewer buckets than I asked for, unless I get every visible reading. Asking for them only refuses, and never changes an answer. If my grid gives the range too few, the refusal says so, with their number.
11. If I ask for the neighbors, I get one at each edge that my line crosses. None is dropped to make a call fit, or is a segment by itself.
12. On a grid, scrolling or new data never changes the points in the middle of my chart. Take two accepted calls with the same grid, mode, `max_gap` and `skip_missing`, in neither of which everything fits. They may differ in range, budget and neighbors, and in items added to or dropped from either end of the input. A bucket with visible readings in both keeps the same items in both, unless it's either call's first or last such bucket, or one of its first two or last two in triangles mode.
13. With `skip_missing`, a missing reading is never drawn, and never costs me a point. I get the items, the boundaries and the `needed` that I'd get if I'd removed the missing readings myself. But their xs are still checked, and positions are still those of my whole input.
14. Huge values that cancel never make a bucket keep a plainly smaller triangle. Made with the true means, the kept one falls short of the largest by at most a billionth of the box around the bucket's candidates and the other two corners, and by at most 1e-13 of the box that also holds the items of those means.

## Other rules
- A gap is the distance in x between two consecutive items of the input, or with `skip_missing`, between two consecutive readings. Two items that are kept can be further apart than `max_gap`, if the items that were dropped between them had no such gap.
- If the breaks alone use up the budget, the call is refused. Short segments are never dropped to make it fit.
- An infinite y is a missing reading, like NaN, and never a highest or lowest value.
- `min_buckets` counts the buckets that the range is divided into, whether or not they have data.
- A neighbor is in no bucket and no triangle. The visible items and the boundaries are those of the same call without neighbors, with the budget less by their number.
- Of items that tie for lowest, highest or largest triangle, the earliest is kept.
- An item that's exactly on the boundary between two buckets belongs to the later one. That's the boundary as an F64, so an item within a rounding of its exact place can fall on either side.
- A grid's line is at `origin + F64(k) * width` for a whole k, with both operations rounded. It's that F64 which has to be strictly inside the range, and a grid's limits are tested in F64 too.
- A grid line exactly at `to` isn't a boundary, so an item there is in the bucket before it.
- In triangles mode, a segment's first and last visible items are in no bucket. The last one is the third corner for the segment's last bucket, and empty buckets are passed over. On a grid, the first one is the first corner for the segment's first bucket, and is no part of that bucket's mean.
- Boundaries, gaps and areas are computed in F64. Of two triangles whose areas differ only by rounding, either may be kept, within the bounds of rule 14. That holds for values of any finite size.
