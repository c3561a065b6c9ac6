# Fewer Points for Charts

This Stet package reduces a long series to a budget of points, so that a chart can draw it quickly and keep its shape. You get back your own items, in a separate segment for each stretch of unbroken data.

## Getting started
In an empty folder, create a program and add this package to it.

```sh
stet new . tool empty
stet add PATH/TO/THIS/FOLDER charts/fewerpoints
```

Replace src/main.stet with this program, which fits nearly a million readings to a chart that's 800 pixels wide.

```stet
import charts/fewerpoints { Options }

data Reading { second: Int, celsius: F64 }

fn main() {
  var readings = List.filled_by(1_000_000, i => Reading { second: i, celsius: F64(i % 100) })
  readings.remove_range(400_000, 500_000)  // The power was off.

  options = Options {
    from: 0.0,
    to: 1_000_000.0,
    budget: 3200,      // Four points for each of 800 pixels.
    max_gap: 60.0,     // A pause of over a minute breaks the line.
    min_buckets: 400,  // Refuse to draw if breaks leave less than a bucket for every two pixels.
  }

  segments = fewerpoints.reduce(readings, r => F64(r.second), r => r.celsius, options)

  for segment in segments {
    Console.print("draw a line through {segment.size} points, from second {segment[0].second}")
  }
}
```

Then `stet run` prints this.

```text
draw a line through 1274 points, from second 0
draw a line through 1590 points, from second 500000
```

To see a picture, run `stet run demo/main.stet > chart.svg` in this package's folder.

## Using it
`reduce(items, x, y, options)` returns segments of copies of your items, and calls `x` and `y` once for each item. `select(xs, ys, options)` makes the same choice from two `[F64]`, and panics if they differ in size. Its `segments` hold positions, and its `boundaries` are the xs between the buckets.

The items must be in order of x, and may share an x. A y that's NaN or infinite is a missing reading, which is never returned. A segment can have just one item, so draw that as a dot.

If all the visible readings fit the budget, you get them all. Otherwise the range is divided into buckets of equal width, and an item on a boundary belongs to the later one. Each segment is reduced by itself, and keeps its first and last visible readings. The mode says what else it keeps in each bucket, and the earliest item wins a tie.
- `:extremes` (M4) keeps the bucket's first, last, lowest and highest items.
- `:triangles` (LTTB) keeps the item that makes the largest triangle with the one kept before it and the mean of the next bucket.

| Option | Meaning |
|-|-|
| `from`, `to` | This is the visible range of x, which includes both ends. |
| `budget` | This is the most points to return, over all segments. |
| `mode` | It's `:extremes` by default. |
| `max_gap` | The line breaks where two consecutive readings are further apart in x than this. By default there's no limit. |
| `min_buckets` | A call that would get fewer buckets is refused, unless everything fits. Empty buckets count, and the default is 1. It never changes an accepted call's answer. |
| `skip_missing` | By default a missing reading breaks the line. With this, you get the chart that you would if you'd removed those items, though positions are still those of your whole input. |
| `keep_neighbors` | By default nothing outside the range is returned. With this, the line [reaches the edges](#reaching-the-edges). |
| `grid` | A `Grid { width, origin }` holds the buckets still in [a scrolling chart](#a-scrolling-chart). By default there's none. |

## Warnings
- **Many breaks can make the whole chart coarse with no warning,** since each costs points and the default accepts one bucket. With 799 breaks, a budget of 3200 may leave a long unbroken stretch just four points. Set `min_buckets` to be refused instead, or have fewer breaks by setting `skip_missing` and raising `max_gap`.
- **With `skip_missing` and no `max_gap`, the line is drawn through an outage of any length,** so a sensor that was dead for a day looks as if it worked.
- **Leave room in `max_gap`** for jitter and rounding, as with 0.15 for readings 0.1 apart. Leave room for skipped readings too: with one each second, 1.5 breaks the line at every missing one, and 3.5 draws through two in a row.
- **Make each zoom level from the original data.** The points of an answer can be further apart than `max_gap`, so reducing it again can break its line.
- **Triangles mode can lose a spike.**
- **A reading exactly at `to` can displace a spike,** since it's in the last bucket even when a grid line is there too.
- **A chart on a grid jumps when its readings cease to fit the budget,** since it goes at once from every reading to a few in each bucket, and it jumps back when they fit again.

## A scrolling chart
Without a grid, the buckets move with the range, so a scrolling chart shimmers, and a break moves them off your pixels. Give it a grid with a bucket for each pixel, as this program does.

```stet
import charts/fewerpoints { Grid, Options }

const pixels = 800
const seconds_per_pixel = 625.0
const most_breaks = 10

fn main() {
  xs = List.filled_by(1_000_000, i => F64(i))
  ys = List.filled_by(1_000_000, i => if i == 300_100 { F64.nan() } else { F64(i * i % 1009) })

  for from in [0.0, 625.0, 700.0] {
    options = Options {
      from,
      to: from + F64(pixels) * seconds_per_pixel,
      grid: Grid { width: seconds_per_pixel },
      keep_neighbors: true,

      // Four points for each bucket and each break, and two neighbors. A range that starts between
      // two grid lines reaches into one more bucket than it has pixels.
      budget: 4 * (pixels + 1) + 4 * most_breaks + 2,
    }

    chosen = fewerpoints.select(xs, ys, options)
    middle = chosen.segments[0].filter(at => 250_000 <= at < 250_625)
    Console.print("{chosen.boundaries.size + 1} buckets, and one in the middle keeps {middle}")
  }
}
```
```text
800 buckets, and one in the middle keeps [250000, 250177, 250232, 250624]
800 buckets, and one in the middle keeps [250000, 250177, 250232, 250624]
801 buckets, and one in the middle keeps [250000, 250177, 250232, 250624]
```

In triangles mode, the same chart needs at most `(pixels + 1) + 2 + 3 * most_breaks + 2`. If the width or the range is rounded, as with 0.1, allow one more bucket.

The grid lines are at `origin + F64(k) * width` for each whole k, and the origin is 0 by default. The boundaries are those strictly inside the range, so the first and last buckets may be narrower unless you scroll by whole widths. On a grid, a triangle starts at the mean of the previous bucket, so no choice rests on another.

**The middle holds still.** Take two accepted calls with the same grid, mode, `max_gap` and `skip_missing`, in neither of which everything fits. They may differ in range, budget and neighbors, and in items added to or dropped from either end of the input. A bucket with visible readings in both keeps the same items in both, unless it's either call's first or last such bucket, or one of its first two or last two in triangles mode.

## Reaching the edges
By default the line stops at its last visible reading, so a chart that's zoomed in between two readings is empty. With `keep_neighbors`, each edge that the line crosses gets its neighbor, which is the reading just outside it. Clip the line when you draw it.

The line crosses an edge where it goes unbroken between two readings that are strictly on either side, so a reading exactly on an edge needs no neighbor. The left neighbor begins the first segment, and the right one ends the last. If the range lies between the two, they're the only segment. A neighbor is in no bucket and no triangle.

## What a budget pays for
Each neighbor takes one point first, and the rest of the budget goes to the visible readings. Nothing is dropped to make a call fit, and a grid is never coarsened.

| | `:extremes` | `:triangles` |
|-|-|-|
| Without a grid, a segment costs | 4 points, or as many as it has | 3 points, or as many as it has |
| and each bucket after the first costs | 4 points | 1 point |
| On a grid, a segment costs | a point for each of its items in each bucket, up to four | its two ends, and a point for each bucket that has any of its other items |

Without a grid, you get as many buckets as the budget pays for, even if some are empty. So in extremes mode, 3200 gives unbroken data 800 buckets, and data with two breaks 798. On a grid, empty buckets are free, and a larger budget changes nothing until everything fits.

## Refusals
Both calls fail with a `Problem`. If several apply, you get the first in this table.

| Problem | When |
|-|-|
| `:bad_range` | `from` or `to` isn't finite, or `from` is greater than `to`. |
| `:bad_max_gap` | `max_gap` is negative or NaN. |
| `:bad_min_buckets` | `min_buckets` is less than 1. |
| `:bad_grid` | The width isn't finite and above zero, or the origin isn't finite. Or the origin, `from` or `to` is beyond ±1e40, or more than 1e15 widths from zero. Or the range is more than a million widths long. It's refused even if everything would fit. |
| `:x_not_finite(at)`, `:x_out_of_order(at)` | The item at that position is the first with a bad x, even if it's outside the range or is skipped. |
| `:too_few_buckets(count)` | Not everything fits, and the grid gives the range only `count` buckets, which is fewer than `min_buckets`. Narrow the grid's width as you zoom in, or accept fewer. |
| `:budget_too_small(needed)` | Not everything fits, and the budget doesn't pay for `min_buckets` buckets, or for the grid's. `needed` is the least budget that the same call accepts, which by default buys just one bucket if there's no grid. |

## Speed
On one core, bench/main.stet reduces a million readings to 3200 points in about 10 ms, and `reduce` holds 16 bytes for each item meanwhile. To redraw one series often, keep its xs and ys and call `select`, which takes 4 to 6 ms. Triangles take up to a third longer on a grid, and up to about four times as long if huge values cancel in every bucket. `skip_missing` copies all the readings first, visible or not, which takes about 8 ms more and 24 more bytes for each item.

## What's proved
These hold for every call of `select` whose `xs` and `ys` have the same size.
- It always ends, and never panics. It's refused exactly as the table of refusals says.
- You get only your own readings, in order and each at most once, and never more than the budget. All but the neighbors are visible, and if everything fits, you get it all.
- The line breaks at each gap that's longer than `max_gap`, as computed in F64, and at each missing reading that isn't skipped. It breaks nowhere else, and each stretch of visible data keeps its first and last readings.
- With `keep_neighbors`, each edge that the line crosses gets its neighbor, which is never a segment by itself and never stands in for a visible item. Without it, there are none.
- Skipping missing readings gives the same items, boundaries and `needed` as removing them, provided that their xs are good.
- When it thins, extremes mode keeps just a segment's first, last, lowest and highest readings in each bucket, and the earliest wins a tie. Triangles mode keeps a segment's ends, and at least one of its other items from each bucket that has any.
- When it thins, there are as many buckets as the budget pays for or the grid gives, and never fewer than `min_buckets`. Their boundaries are in order, and inside the range.
- Without a grid, in a range within ±1e40, each boundary is within `1e-14 * (|from| + |to|) + 1e-30` of its exact place. For today's Unix timestamps, that's 0.04 ms.
- On a grid, the middle holds still. Every boundary is a grid line, and for widths of 1e-40 and up, none inside the range is left out.

`reduce` returns the items at `select`'s positions, or fails with the same problem, so all of that holds for it too. But Stet proves a generic function for one type and pair of functions at a time. proved.stet does that for items that hold any two floats and any text, where `x` and `y` just return the floats. Other types should behave alike, but that isn't proved, and nor is anything about an `x` or a `y` that panics, never ends or has effects. To get the proof for your own type, put claims on the function that calls `reduce`. For example, add this to the first program, and run `stet prove`.

```stet
pub fn points(readings: [Reading], options: Options) -> List<List<Reading>> {
  claim never panics
  claim if succeeds { result.sum(segment => segment.size) <= options.budget }

  fewerpoints.reduce(readings, r => F64(r.second), r => r.celsius, options)
}
```

## What's only tested
- Triangles mode keeps the largest triangle, from the right corners and the true means, and the earliest wins a tie. After rounding, it may miss the largest by a billionth of the box around the candidates and the other two corners, or by 1e-13 of the box that also holds the means' items, whichever is less. Without a grid, it keeps just one item of a segment in each bucket, besides its ends.
- The visible items stay the very same if you change only `min_buckets`, or add neighbors and the budget for them, or on a grid, change a budget that doesn't fit everything.
- Boundaries are within a few roundings of their exact places, even past the limits above or in a very narrow range, and grid lines stay apart.
- `reduce` calls `x` and `y` once for each item.

The tests compare the package with a slow model in exact integers, and judge its rounding in big integers, on values of every size that an F64 holds. To run the proofs and the tests, use `stet prove` and `stet test --scripts` in this package's folder.
