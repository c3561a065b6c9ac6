# Reviews

## 2027-01-07, at 06b90a8
**No bug found.**

### What I tried
All calls came from a separate program that added the package with `stet add`.
- 260,000 random calls of both `select` and `reduce`, judged by a new model in exact fractions. About 33,000 were thinned, and the rest fitted whole or were refused. They mixed every option with ties, shared xs, missing readings on the edges, ranges of one point, the largest and smallest Int budgets, timestamps from seconds to nanoseconds, and values from 5e-324 to 1.7e308. All agreed.
- The same series through many ranges and ends of the input, on a grid. Middle buckets were compared 4,680 times, and none moved.
- A million items in both modes: all at one x, all missing, every other one missing, a break at every item, a million grid lines, and a budget of 999,999. No `select` took over 70 ms.
- README.md's three programs print what it shows, and its budgets for a scrolling chart were never refused. Its sample claim is proved in a caller, and is rightly refused when `x` can overflow. The demo and the benchmark run.

### For the owner to decide
Each of these is as README.md or NOTES.md says, but could hurt a user.
1. **A skipped reading can still break the line and cost points.** Take the ticket's million items, with one in a thousand missing, `skip_missing` on and `max_gap` 1.5. A budget of 3200 is refused, needing 4004, just as with the option off. With `max_gap` 2 there's one segment. The ticket says that a missing reading "never costs me a point", and SPEC.md that no long gap is bridged. This is the open question in NOTES.md.
2. **`min_buckets` counts empty buckets, so it doesn't always stop a coarse chart.** A million readings a second apart from x = 1.8e9, with y = i % 100, the range 0 to 1.801e9, a budget of 3200 and `min_buckets` 400, give 3 points and no refusal. That's right for the range, but a `from` left at 0 by mistake isn't noticed.
3. **By default, breaks in one place flatten the whole chart.** With 799 missing readings among the first 8,000 of a million, a budget of 3200 is accepted and buys one bucket. `min_buckets` 400 refuses it, needing 4796. You've already kept this default once.
4. **A grid is refused when zoomed far in on timestamps, even if everything fits.** 800 readings a microsecond apart at x = 1.79928e15, with a width of 1 and a budget of 3200, fail with `:bad_grid`. At today's dates the narrowest width is about 1.8 microseconds, in any unit.
5. **A scrolling chart jumps when its readings begin or cease to fit.** With x = 0 to 199, y = x * x % 17, a grid of width 25 and a budget of 100, the range 0 to 99 gives 100 points, and 0 to 100 gives 15. Data that hovers near the budget would flicker, in the middle too.
6. **`max_gap` is compared after rounding.** A thousand readings at x = i * 0.1, with `max_gap` 0.1, come back as 553 segments. The other way, two nanosecond timestamps 1100 apart from 1.79928e18 are joined under a `max_gap` of 1050, since as F64s they're 1024 apart.
7. **Triangles mode can lose a spike.** With xs all 0, ys 0, 0, 99, 0, 0 and a budget of 3, the 99 is dropped, since every triangle has no area. Of a spike up and a spike down in one bucket, just one is kept.
8. **`select` panics if `xs` and `ys` differ in size,** where every other bad input is a `Problem`.

## 2027-01-07, at 9602465
**No bug found.** This second review looked where the one above didn't.

### What I tried
- "With it off, every call answers as today, and as fast." 30,000 random calls gave the same answers as the package before this ticket (5a9768e). On a million items, the best of 600 times was within about 1%, in both modes, with and without a grid. The machine was noisy, and the medians were 2 to 14% slower.
- Other builds. Those calls answer alike in a caller's development, plain and release builds. `stet prove deps` passes in that caller, and the 86 tests in tests/ pass as JavaScript and as Wasm.
- One option changed at a time, on 30,000 more calls: `min_buckets`, neighbors with the budget for them, and a larger budget on a grid. The visible items never changed where README.md says that they don't.
- Triangles in large buckets, of about 250 and 40,000 items, judged in exact integers. The series were walks, huge counters, square waves, ramps, exponentials, batches with one timestamp, and readings mixed with huge marker values. All met README.md's tolerance, but see 13.
- The line as it's drawn. For 150 series with breaks, on a grid with neighbors, I compared each pixel column's top and bottom with those of the full data. All but 3 of 30,000 columns were the same, and 11 explains those.
- Fifty million items, where `select` took 0.3 s and an accepted call's memory was as README.md says. Also items that own over a kilobyte of text, and 64 tasks that share one series.

### For the owner to decide
These follow the eight above, most harmful first. Each is as README.md or NOTES.md says, but could hurt a user.

9. **`skip_missing` by itself hides an outage of any length.** Take readings at x = 0 and 86,401, with a NaN each second for the day between. With neighbors on, the range 40,000 to 41,000 gives one line across the chart, though the sensor was dead throughout. With `max_gap` 60 there are no segments, but by default there's no limit.
10. **On a grid, a retry with `needed` can return the whole series.** A million readings at x = 0 to 999,999, with y = i % 100, a width of 1250, `min_buckets` 400 and a budget of 3200, are refused in the range 0 to 400,000, needing 400,001. The retry that README.md advises returns all 400,001, where 1120 would do without `min_buckets`. The problem blames the budget, and doesn't say that the grid has only 320 buckets.
11. **A reading exactly at `to` can hide a spike in the last pixel.** Take x = 0 to 30, with every y 0 but 50 at x = 15 and 60 at x = 20, a width of 10 and a budget of 12. The range 0 to 20 keeps 0, 9, 10 and 20, so the spike at 15 gives way to a point on the very edge. The range 0 to 21 keeps both. Regular readings often have one at `to` when the chart scrolls by whole widths.
12. **Data far off the chart can stop it or slow it.** In that million, an x of 8 at position 10, as when a clock is set back, refuses even the range 999,000 to 1,000,000. And to show 100 of fifty million items, `select` takes 30 ms, or with `skip_missing`, 0.5 to 1.2 s and 1.2 GB more memory on each call.
13. **Beside huge values of both signs, a bucket can keep its smallest triangle.** Some instruments mark an overload with ±9.9e37. Take xs 0, 1, 2, 3, 4, 5, 8 and ys 20, 20, 25, 10, 9.9e37, -9.9e37, 20, in triangles mode, with the range 0 to 8 and a budget of 4. The first bucket keeps x = 3, whose area is 7.5, and not x = 2, whose area is 31.25. With ±1e6 it keeps x = 2. README.md's tolerance allows that, but it's more than "differ only by rounding" in NOTES.md suggests.
14. **An answer can't be reduced again with the same `max_gap`.** That million, in the range 0 to 1,000,000, with a budget of 3200 and `max_gap` 60, gives one segment of 2800 points. Passing those back in, as a cache of zoom levels would, gives 1201 segments.
