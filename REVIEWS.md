# Reviews

## 2027-01-07, at 06b90a8
**No bug found.**

### What I tried
All calls came from a separate program that added the package with `stet add`.
- 260,000 random calls of both `select` and `reduce`, judged by a new model in exact fractions. About 33,000 were thinned, and the rest fitted whole or were refused. They mixed every option with ties, shared xs, missing readings on the edges, ranges of one point, the largest and smallest Int budgets, timestamps from seconds to nanoseconds, and values from 5e-324 to 1.7e308. All agreed.
- The same series through many ranges and ends of the input, on a grid. Middle buckets were compared 4,680 times, and none moved.
- A million items in both modes: all at one x, all missing, every other one missing, a break at every item, a million grid lines, and a budget of 999,999. No `select` took over 70 ms.
- README.md's three programs print what it shows, and its budgets for a scrolling chart were never refused. Its sample claim is proved in a caller, and is rightly refused when `x` can overflow. The demo and the benchmark run.

### For the owner to decide
Each of these is as README.md or NOTES.md says, but could hurt a user.
1. **A skipped reading can still break the line and cost points.** Take the ticket's million items, with one in a thousand missing, `skip_missing` on and `max_gap` 1.5. A budget of 3200 is refused, needing 4004, just as with the option off. With `max_gap` 2 there's one segment. The ticket says that a missing reading "never costs me a point", and SPEC.md that no long gap is bridged. This is the open question in NOTES.md.
2. **`min_buckets` counts empty buckets, so it doesn't always stop a coarse chart.** A million readings a second apart from x = 1.8e9, with y = i % 100, the range 0 to 1.801e9, a budget of 3200 and `min_buckets` 400, give 3 points and no refusal. That's right for the range, but a `from` left at 0 by mistake isn't noticed.
3. **By default, breaks in one place flatten the whole chart.** With 799 missing readings among the first 8,000 of a million, a budget of 3200 is accepted and buys one bucket. `min_buckets` 400 refuses it, needing 4796. You've already kept this default once.
4. **A grid is refused when zoomed far in on timestamps, even if everything fits.** 800 readings a microsecond apart at x = 1.79928e15, with a width of 1 and a budget of 3200, fail with `:bad_grid`. At today's dates the narrowest width is about 1.8 microseconds, in any unit.
5. **A scrolling chart jumps when its readings begin or cease to fit.** With x = 0 to 199, y = x * x % 17, a grid of width 25 and a budget of 100, the range 0 to 99 gives 100 points, and 0 to 100 gives 15. Data that hovers near the budget would flicker, in the middle too.
6. **`max_gap` is compared after rounding.** A thousand readings at x = i * 0.1, with `max_gap` 0.1, come back as 553 segments. The other way, two nanosecond timestamps 1100 apart from 1.79928e18 are joined under a `max_gap` of 1050, since as F64s they're 1024 apart.
7. **Triangles mode can lose a spike.** With xs all 0, ys 0, 0, 99, 0, 0 and a budget of 3, the 99 is dropped, since every triangle has no area. Of a spike up and a spike down in one bucket, just one is kept.
8. **`select` panics if `xs` and `ys` differ in size,** where every other bad input is a `Problem`.
