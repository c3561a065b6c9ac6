// The terms that the package's claims are written in. None of this is compiled, and none of it
// calls the code that it describes. Read the parts in the order below, since each term is defined
// before it's used.
//
// These words mean the same throughout the package.
// - An item has an x and a y. It's a reading if its y is finite, and visible if its x is in range.
// - The line is what the chart draws, from one reading to the next. A grid's is always a grid line.
// - A run is a stretch of visible readings, from one break in the line or edge to the next.
// - A neighbor is the reading just outside an edge of the range that the line crosses.
// - A segment is the positions that are returned for one run, with any neighbors.
// - A boundary is the x between two buckets, and a piece is the items of one run in one bucket.

import ./fewerpoints { Grid, Options, Problem }

part rules/input, rules/positions, rules/runs, rules/skipping
part rules/buckets, rules/budgets, rules/choices, rules/answers
