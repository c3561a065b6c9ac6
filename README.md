# Fewer Points for Charts

A Stet package that reduces a long series to a budget of points, so that a chart can draw it quickly and keep its shape. It returns your own items, in a separate segment for each stretch of unbroken data.

Add it to a program with `stet add PATH/TO/THIS/FOLDER charts/fewerpoints`.

```stet
import charts/fewerpoints { Options }

data Reading { second: Int, celsius: F64 }

fn main() {
  var readings = List.filled_by(1_000_000, i => Reading { second: i, celsius: F64(i % 100) })
  readings.remove_range(400_000, 500_000)  // The power was off.

  // Four points for each of 800 pixels. A pause of over a minute breaks the line.
  options = Options { from: 0.0, to: 1_000_000.0, budget: 3200, max_gap: 60.0 }
  segments = fewerpoints.reduce(readings, r => F64(r.second), r => r.celsius, options)

  for segment in segments {
    Console.print("draw a line through {segment.size} points, from second {segment[0].second}")
  }
}
```
```text
draw a line through 1274 points, from second 0
draw a line through 1590 points, from second 500000
```

demo/main.stet draws a million readings in both modes. To see them, run `stet build demo/main.stet -o tmp/demo && tmp/demo > tmp/chart.svg`.

## Calls
| Call | What it returns |
|-|-|
| `reduce(items, x, y, options)` | A list of segments, each a list of copies of your items. It calls `x` and `y` once for each item. |
| `select(xs, ys, options)` | The same choice for two `[F64]` of equal size. Its `segments` hold positions, and its `boundaries` are the xs between the buckets. |

The items must be in order of x, and may share an x. A y that's NaN or infinite is a missing reading, which is left out and breaks the line. A segment can have just one item, so draw that as a dot.

| Option | Meaning |
|-|-|
| `from`, `to` | The visible range of x, with both ends. Nothing outside it is returned, so to run the line off the chart's edges, widen it by one reading's spacing. |
| `budget` | The most points to return, over all segments. If all the visible readings fit, they're all returned. |
| `mode` | `:extremes`, the default, or `:triangles`. |
| `max_gap` | The line breaks where two consecutive items of the input are further apart in x than this. By default no gap breaks it. Leave room for jitter and rounding, as with 0.15 for readings 0.1 apart. |

## Modes and budgets
The range is divided into buckets of equal width. Each segment keeps its first and last items, and is reduced by itself, so a bucket with a break in it keeps items on both sides.

| Mode | A bucket keeps | A segment needs | Each bucket after the first costs |
|-|-|-|-|
| `:extremes` (M4) | Its first, last, lowest and highest items | 4 points | 4 points |
| `:triangles` (LTTB) | The item that makes the largest triangle with the one kept before it and the mean of the next bucket. This can lose a spike. | 3 points | 1 point |

A shorter segment needs only as many points as it has. What's left of the budget goes to buckets, so in extremes mode 3200 gives unbroken data 800 buckets, and data with two breaks 798. An empty bucket's share isn't spent.

**Many breaks make the whole chart coarser, with no warning.** With 790 breaks, 3200 can pay for only 10 buckets, even across a long stretch that has no break. If your data may have hundreds, work the budget out from the buckets that you want. Call with a budget of 0, take `needed` from the refusal, and pass `needed + (buckets - 1) * mode.points_per_bucket`. Or have fewer breaks, by removing the missing readings and raising `max_gap`.

## Refusals
Both calls fail with a `Problem`.

| Problem | When |
|-|-|
| `:budget_too_small(needed)` | The budget is less than the segments need, and `needed` is the least that would do. That pays for just one bucket, so add to it as shown above. |
| `:x_out_of_order(at)`, `:x_not_finite(at)` | The item at that position has a bad x, even outside the visible range. |
| `:bad_range` | `from` or `to` isn't finite, or `from` is greater than `to`. |
| `:bad_max_gap` | `max_gap` is negative or NaN. |

## Speed
On one core, bench/main.stet reduces a million readings to 3200 points in about 10 ms. `reduce` holds 16 bytes for each item while it runs. To redraw one series often, keep its xs and ys and call `select`, which skips that and takes 4 to 6 ms.

## What's proved
These hold for every call of `select` whose two lists have the same size.
- The output is a subsequence of the input, and has only visible items with readings.
- It never has more points than the budget.
- A call is refused exactly when an option or an x is bad, or the budget is less than the segments need. The problem is always the right one, with the right `at` or `needed`. A bad range is reported first, then a bad `max_gap`, then the earliest bad x.
- No segment crosses a gap that's longer than `max_gap`, or a missing reading. A gap is the difference of two xs, rounded to an F64.
- No break is made up. Each segment starts and ends where its stretch of visible data does, and no stretch is left out.
- In extremes mode, each segment keeps its first and last items and its highest and lowest values in every bucket, where the buckets are those in `boundaries`.
- The boundaries are in order, and inside the visible range.
- If `from` and `to` are within ±1e40, the buckets have equal widths, apart from rounding. Each boundary is within `1e-14 * (|from| + |to|) + 1e-30` of its even share of the range, which is 0.04 ms for today's Unix timestamps.
- In triangles mode, each segment keeps an item of every bucket that it has any in, not counting its two ends.
- If all the visible readings fit the budget, they're all returned. Otherwise there are as many buckets as the table above says.
- It always ends, and never panics.

`reduce` is proved to return the items at `select`'s positions, to fail just when `select` does and with the same problem, to end, and never to panic. So all of the above carries over to it, for the types and functions that it's proved for.

Stet proves a generic function for one type and pair of functions at a time. proved.stet does that for items that hold any two floats and any text, read by functions that just return the floats. `reduce` can only copy an item and pass it to `x` and `y`, so other types should behave alike, but that step is an argument and not a proof. Nothing is proved of an `x` or a `y` that panics, never ends or has effects. To get the proof for your own type and functions, put a claim on the function that calls `reduce`:

```stet
fn points(readings: [Reading], options: Options) -> List<List<Reading>> {
  claim never panics
  claim if succeeds { result.sum(segment => segment.size) <= options.budget }

  fewerpoints.reduce(readings, r => F64(r.second), r => r.celsius, options)
}
```

## What's only tested
- That triangles mode keeps the largest triangle. The proofs would let it keep any item of the bucket.
- How ties are settled, and that a bucket keeps nothing more than its mode says.
- That buckets have equal widths in a range beyond ±1e40, or in one so narrow that the bound above says little. The tests hold each boundary to a few roundings.
- That `reduce` calls `x` and `y` once for each item.

tests/model.tests compares the choice of items with a slow model in exact integers, on whole numbers, binary fractions, timestamps from seconds to nanoseconds, and huge and tiny units. tests/rounding.tests draws series whose arithmetic rounds, with values of every size that an F64 holds, and judges them in big integers. There a triangle may miss the largest by 1e-13 of the box around its candidates.

That `xs` and `ys` have the same size is checked at run time, and `select` panics if they don't.
