# Notes

## Rules that must always hold
1. I get back only my own items, each at most once, in the order that I gave them. None is outside my visible range, except the neighbors that I asked for.
2. I never get more points than my budget, counting the neighbors. If all my visible readings fit the budget that the neighbors leave, I get them all.
3. A budget that's too small is refused, and one that's large enough never is. If my grid gives the range too few buckets, the refusal says so, with their number. Otherwise it blames the budget, and `needed` is exactly the least that's accepted.
4. The buckets divide my visible range evenly, or on a grid, at just the grid lines that are strictly inside the range. A grid is never coarsened to fit. No bucket that has data is left without a point.
5. I never get fewer buckets than I asked for, unless I get every visible reading. Asking for them only refuses, and never changes an answer.
6. In extremes mode, no spike disappears: every bucket's highest and lowest values survive, and so do its first and last items. A neighbor never takes the place of one.
7. In triangles mode, huge values that cancel never make a bucket keep a plainly smaller triangle. Made with the true means, the kept one falls short of the largest by at most a billionth of the box around the bucket's candidates and the other two corners, and by at most 1e-13 of the box that also holds the items of those means.
8. My line breaks at each gap that's longer than I allow, and at each missing reading unless I skip those, even on the way to a neighbor. It breaks nowhere else, and no stretch of visible data vanishes or is cut short, not even to make a call fit.
9. If I ask for the neighbors, I get one at each edge that my line crosses. None is dropped to make a call fit, or is a segment by itself.
10. With `skip_missing`, a missing reading is never drawn, and never costs me a point. I get the items, the boundaries and the `needed` that I'd get if I'd removed the missing readings myself. But their xs are still checked, and positions are still those of my whole input.
11. On a grid, scrolling or new data never changes the points in the middle of my chart. Take two accepted calls with the same grid, mode, `max_gap` and `skip_missing`, in neither of which everything fits. They may differ in range, budget and neighbors, and in items added to or dropped from either end of the input. A bucket with visible readings in both keeps the same items in both, unless it's either call's first or last such bucket, or one of its first two or last two in triangles mode.
12. `reduce` makes the same choice as `select`, and refuses for the same reason.

## Other rules
- An item is compared with a boundary as that was rounded to an F64, so one within a rounding of the exact place can fall on either side.
- Both operations that place a grid line are rounded. It's that F64 which has to be strictly inside the range, and a grid's limits are tested in F64 too.
- In triangles mode, a segment's first and last visible items are in no bucket, and so in no bucket's mean. They stand in for the buckets before its first and after its last. Empty buckets are passed over.
- Areas are computed in F64. Of two triangles whose areas differ only by rounding, either may be kept, within the bounds of rule 7. That holds for values of any finite size.
