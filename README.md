# Fewer Points for Charts

A Stet package that reduces a long series to a budget of points, so that a chart can draw it quickly and keep its shape. It returns your own items, in a separate segment for each stretch of unbroken data.

Add it to a program with `stet add PATH/TO/THIS/FOLDER charts/fewerpoints`.

```stet
import charts/fewerpoints { Options }

data Reading { second: Int, celsius: F64 }

fn main() {
  var readings = List.filled_by(1_000_000, i => Reading { second: i, celsius: F64(i % 100) })
  readings.remove_range(400_000, 500_000)  // The power was off.

  options = Options {
    from: 0.0,
    to: 1_000_000.0,
    budget: 3200,      // Four points for each of 800 pixels.
    max_gap: 60.0,     // A pause of over a minute breaks the line.
    min_buckets: 400,  // Refuse to draw if breaks leave less than a bucket for every two pixels.
  }

  segments = fewerpoints.reduce(readings, r => F64(r.second), r => r.celsius, options)

  for segment in segments {
    Console.print("draw a line through {segment.size} points, from second {segment[0].second}")
  }
}
```
```text
draw a line through 1274 points, from second 0
draw a line through 1590 points, from second 500000
```

demo/main.stet draws a million readings in both modes. To see them, run `stet build demo/main.stet -o tmp/demo && tmp/demo > tmp/chart.svg`.

## Calls
| Call | What it returns |
|-|-|
| `reduce(items, x, y, options)` | A list of segments, each a list of copies of your items. It calls `x` and `y` once for each item. |
| `select(xs, ys, options)` | The same choice for two `[F64]` of equal size. Its `segments` hold positions, and its `boundaries` are the xs between the buckets. |

The items must be in order of x, and may share an x. A y that's NaN or infinite is a missing reading, which is left out and breaks the line, unless you set `skip_missing`. A segment can have just one item, so draw that as a dot.

**Make each zoom level from the original data.** The points of an answer can be further apart than `max_gap`, so reducing it again with the same `max_gap` can break its lines.

| Option | Meaning |
|-|-|
| `from`, `to` | The visible range of x, with both ends. Nothing outside it is returned, unless you set `keep_neighbors`. |
| `budget` | The most points to return, over all segments and counting any neighbors. If all the visible readings fit, they're all returned. |
| `mode` | `:extremes`, the default, or `:triangles`. |
| `max_gap` | The line breaks where two consecutive items of the input are further apart in x than this, or with `skip_missing`, two consecutive readings. By default no gap breaks it. Leave room for jitter and rounding, as with 0.15 for readings 0.1 apart. |
| `min_buckets` | The fewest buckets to accept, 1 by default. A call that would get fewer is refused, unless all the visible readings fit. It never changes an accepted call's answer. |
| `keep_neighbors` | Whether a line that crosses an edge of the range also gets its item just outside that edge. It's off by default. |
| `grid` | A `Grid { width, origin }` whose lines divide the range, so that the buckets hold still as it scrolls. The origin is 0 by default, and by default there's no grid. |
| `skip_missing` | Whether the line goes on through missing readings, from the reading before to the reading after. It's off by default. |

## Modes and budgets
Without a grid, the range is divided into as many buckets of equal width as the budget pays for. Each segment keeps its first and last items, and is reduced by itself, so a bucket with a break in it keeps items on both sides.

| Mode | A bucket keeps | A segment needs | Each bucket after the first costs |
|-|-|-|-|
| `:extremes` (M4) | Its first, last, lowest and highest items | 4 points | 4 points |
| `:triangles` (LTTB) | The item that makes the largest triangle with the one kept before it and the mean of the next bucket. This can lose a spike. | 3 points | 1 point |

A shorter segment needs only as many points as it has. What's left of the budget goes to buckets, so in extremes mode 3200 gives unbroken data 800 buckets, and data with two breaks 798. An empty bucket's share isn't spent.

**The default accepts one bucket, so many breaks can make the whole chart coarse with no warning.** With 799 breaks, 3200 may pay for just one, and a long stretch that has no break is then drawn with four points. Set `min_buckets` to the fewest that you'd draw, and such a call's budget is refused instead. Then one retry with `needed` as the budget gets you that many buckets, or every visible reading. Or have fewer breaks, by setting `skip_missing` and raising `max_gap`.

## Drawing through missing readings
Each missing reading breaks the line, and a break costs points even if it's far narrower than a pixel. Set `skip_missing: true`, and you get the chart that you would if you'd removed those items yourself.

```stet
import charts/fewerpoints { Options }

fn main() {
  xs = List.filled_by(1_000_000, i => F64(i))
  ys = List.filled_by(1_000_000, i => if i % 1000 == 500 { F64.nan() } else { F64(i % 100) })

  options = Options {
    from: 0.0,
    to: 1_000_000.0,
    budget: 3200,        // The thousand breaks would need 4004, for just one bucket.
    skip_missing: true,
    max_gap: 60.0,       // Over a minute with no reading still breaks the line.
  }

  chosen = fewerpoints.select(xs, ys, options)
  Console.print("{chosen.segments.size} segment, in {chosen.boundaries.size + 1} buckets")
}
```
```text
1 segment, in 800 buckets
```

- A missing reading is never returned, and no value is made up for it. It counts for nothing in the budget or in `needed`, and is in no bucket, mean or triangle. A bucket with only missing readings is empty.
- **`max_gap` still holds,** and is measured from one reading to the next. So leave room for those that you want to skip. With a reading each second, 1.5 breaks the line at every missing one, and 3.5 draws through two in a row.
- **With no `max_gap` set, the line is drawn through an outage of any length,** so a sensor that was dead for a day looks as if it worked.
- A neighbor is the nearest item outside the edge that has a reading. Missing readings are passed over, even one that's exactly on the edge.
- Every x is still checked, and the positions in answers and problems are those of your whole input.

## A scrolling chart
Without a grid, the buckets move with the range, so a scrolling chart shimmers, and a break moves them off your pixels. Give it a grid with a bucket for each pixel.

```stet
import charts/fewerpoints { Grid, Options }

const pixels = 800
const seconds_per_pixel = 625.0
const most_breaks = 10

fn main() {
  xs = List.filled_by(1_000_000, i => F64(i))
  ys = List.filled_by(1_000_000, i => if i == 300_100 { F64.nan() } else { F64(i * i % 1009) })

  for from in [0.0, 625.0, 700.0] {
    options = Options {
      from,
      to: from + F64(pixels) * seconds_per_pixel,
      grid: Grid { width: seconds_per_pixel },
      keep_neighbors: true,

      // Four points for each bucket and each break, and two neighbors. A range that starts between
      // two lines reaches into one more bucket than it has pixels.
      budget: 4 * (pixels + 1) + 4 * most_breaks + 2,
    }

    chosen = fewerpoints.select(xs, ys, options)
    middle = chosen.segments[0].filter(at => 250_000 <= at < 250_625)
    Console.print("{chosen.boundaries.size + 1} buckets, and one in the middle keeps {middle}")
  }
}
```
```text
800 buckets, and one in the middle keeps [250000, 250177, 250232, 250624]
800 buckets, and one in the middle keeps [250000, 250177, 250232, 250624]
801 buckets, and one in the middle keeps [250000, 250177, 250232, 250624]
```

In triangles mode, the same chart needs at most `(pixels + 1) + 2 + 3 * most_breaks + 2`. If the width or the range is rounded, as with 0.1, allow one more bucket. If there are more breaks than you allowed for, the call may be refused, and one retry with `needed` is accepted. To have each bucket fill exactly one pixel, scroll by whole widths from the origin.

- **Buckets.** The grid has a line at its origin plus each whole multiple of its width, and the boundaries are those strictly inside the range. So the first and last buckets may be narrower. An item on a boundary belongs to the later bucket.
- **Budget.** It pays only for the buckets with data, as in the table below, and a point for each neighbor. A smaller budget is refused, and the grid is never coarsened. A larger one changes nothing, until all the visible readings fit and are all returned.
- **`min_buckets`.** If the grid gives the range fewer, counting empty ones, the call fails with `:too_few_buckets`, unless the budget fits every visible reading and the neighbors. So as you zoom in, narrow the grid's width, or accept fewer buckets.
- **Triangles** start at the mean of the segment's previous bucket that has items, or at its first visible item if there's none. So no choice rests on another.

| Mode | A segment needs | Buckets that may change, at each end |
|-|-|-|
| `:extremes` | In each bucket, a point for each of its visible items there, up to four | 1 |
| `:triangles` | Its first and last visible items, and a point for each bucket that has any of its others | 2 |

**The middle holds still.** Take two accepted calls with the same grid, mode, `max_gap` and `skip_missing`, in neither of which everything fits. They may differ in range, budget and neighbors, and in items added to or dropped from either end of the input. A bucket with visible readings in both keeps the same items in both, unless it's among either call's outermost buckets with visible readings, as the table counts them.

## Reaching the edges
By default a line stops at its last visible reading, and a chart that's zoomed in between two readings is empty. Set `keep_neighbors: true` to carry the line to the edges, and clip it when you draw.

- A line crosses an edge where two consecutive items lie strictly on either side of it, both have readings, and they're no further apart than `max_gap`. So an item exactly on an edge needs no neighbor there, and none is sought beyond a missing reading. With `skip_missing`, only the items that have readings count here.
- The left neighbor begins the first segment, and the right one ends the last. If the range lies between the two, they're the only segment.
- Each neighbor takes one point of the budget, and is never dropped to make a call fit. So in extremes mode, 800 buckets of unbroken data with both neighbors cost 3202.
- A neighbor is in no bucket and no triangle. The visible items are those that you'd get without neighbors, from the budget that they leave.

## Refusals
Both calls fail with a `Problem`.

| Problem | When |
|-|-|
| `:budget_too_small(needed)` | The budget pays neither for `min_buckets` buckets nor for all the visible readings, once any neighbors are paid for. `needed` is the least that the same call would accept. With the default `min_buckets`, that buys just one bucket. On a grid, there are enough buckets, but the budget is less than they need, as described above. |
| `:too_few_buckets(count)` | The grid gives the range only `count` buckets, counting empty ones, which is fewer than `min_buckets`, and the budget doesn't fit all the visible readings and any neighbors. Narrow the grid's width, or lower `min_buckets`. |
| `:x_out_of_order(at)`, `:x_not_finite(at)` | The item at that position has a bad x, even outside the visible range. |
| `:bad_range` | `from` or `to` isn't finite, or `from` is greater than `to`. |
| `:bad_max_gap` | `max_gap` is negative or NaN. |
| `:bad_min_buckets` | `min_buckets` is less than 1. |
| `:bad_grid` | The width isn't finite and above zero, or the origin isn't finite. Or the origin, `from` or `to` is beyond ±1e40, or more than 1e15 widths from zero. Or the range is more than a million widths long. It's refused even if everything would fit. |

## Speed
On one core, bench/main.stet reduces a million readings to 3200 points in about 10 ms. `reduce` holds 16 bytes for each item while it runs. To redraw one series often, keep its xs and ys and call `select`, which skips that and takes 4 to 6 ms. A grid takes about as long in extremes mode, and up to a third longer in triangles mode. That mode can take up to about four times as long if huge values cancel in every bucket, since their means are then added exactly. With `skip_missing`, either call copies the readings first, visible or not. That holds 24 more bytes for each item, and takes about 8 ms more for a million.

## What's proved
These hold for every call of `select`, with any options, so long as `xs` and `ys` have the same size. If they don't, it panics.

**Points and breaks**
- You get only your own items, in order and each at most once. All have readings, and all but the neighbors are visible.
- You never get more points than the budget, counting the neighbors.
- No segment crosses a gap that's longer than `max_gap`, or a missing reading unless those are skipped, even to reach a neighbor. A gap is between two consecutive readings of your input, and is computed in F64. Two points that you get back can be further apart.
- Nothing else breaks the line. Each stretch of unbroken visible data gets one segment, which keeps its first and last readings.
- With `keep_neighbors`, each edge that a line crosses gets its neighbor, as the first or the last point, and never as a segment by itself. Without it, there are none.
- With `skip_missing`, you get the items, the boundaries or the `needed` that you would if you'd removed the missing readings yourself, provided that their xs are good. So they can still leave a gap that's longer than `max_gap`.

**Refusals**
- A call is refused exactly when the table of refusals says, with the right problem and the right `at`, `count` or `needed`. A bad range is reported first, then a bad `max_gap`, `min_buckets` or grid, in that order, then the earliest bad x.
- You're told that the budget is too small only if your grid, if you have one, has enough buckets. Then the same call is accepted with `needed` or more, and refused with any less.
- A call always ends, and never panics.

**Buckets**

Neighbors are paid for first, and are in no bucket, so one never stands in for a bucket's highest or lowest. If the rest of the budget fits all the visible readings, you get them all. Otherwise `boundaries` divides the range into buckets, and these hold.
- In extremes mode, each segment keeps its first, last, lowest and highest readings in every bucket, and no other visible ones. The earliest wins a tie.
- In triangles mode, a segment keeps its first and last visible readings, and at least one of its others from each bucket that has any. Which one is only tested.
- There are never fewer buckets than `min_buckets`, counting empty ones. Without a grid, there are as many as the table of modes says.
- The boundaries are in order, and inside the visible range.
- Without a grid, the buckets have equal widths, apart from rounding. That's proved for a range within ±1e40, where each boundary is off by at most `1e-14 * (|from| + |to|) + 1e-30`. For today's Unix timestamps, that's 0.04 ms.
- On a grid, the boundaries are its lines strictly inside the range, each at `origin + F64(k) * width`. That none is left out is proved for widths of 1e-40 and up.
- On a grid, the middle holds still from one call to the next, just as "A scrolling chart" says. That's in both modes, with or without `skip_missing`.

**`reduce`**

It returns the items at `select`'s positions, or fails with the same problem. It always ends, and never panics. So all of the above holds for it too.

But Stet proves a generic function for one type and pair of functions at a time. proved.stet does that for items that hold any two floats and any text, where `x` and `y` just return the floats. Other types should behave alike, since `reduce` only copies an item and passes it to `x` and `y`, but that isn't proved. Nor is anything about an `x` or a `y` that panics, never ends or has effects. To get the proof for your own type and functions, put a claim on the function that calls `reduce`:

```stet
fn points(readings: [Reading], options: Options) -> List<List<Reading>> {
  claim never panics
  claim if succeeds { result.sum(segment => segment.size) <= options.budget }

  fewerpoints.reduce(readings, r => F64(r.second), r => r.celsius, options)
}
```

## What's only tested
- Which item of a bucket triangles mode keeps: that it makes the largest triangle, from the right corners and with the true means, however huge the values that cancel in them, and that the earliest wins a tie. Without a grid, also that a segment keeps just one in each bucket, besides its ends.
- That the visible items stay the very same if you change only `min_buckets`, or add neighbors and the budget for them, or on a grid, change a budget that doesn't fit everything.
- The boundaries, past the limits given above, or in a range so narrow that the bound on their error says little. The tests hold each one to a few roundings.
- That a grid's lines stay apart, and within a few roundings of their exact places.
- That `reduce` calls `x` and `y` once for each item.

tests/model.tests compares the choice of items with a slow model in exact integers, on whole numbers, binary fractions, timestamps from seconds to nanoseconds, and huge and tiny units. tests/rounding.tests draws series whose arithmetic rounds, with values of every size that an F64 holds and huge ones that cancel, and judges them in big integers. There a triangle may miss the largest by a billionth of the box around its candidates and its other two corners, or by 1e-13 of the box around its candidates and the items that make those corners, whichever is less. Both cover grids too, and tests/steadiness.tests looks at random series through many ranges. The model and the steadiness test cover `skip_missing` too.
