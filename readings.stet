// Finds the items that have readings, so that a series can be drawn as if the others weren't there.

import ./rules { are_consecutive_readings, reading_positions, xs_of_readings, ys_of_readings }

part proofs/ranks

// Returns the positions of the items whose y is finite, in order.
pub fn positions(ys: [F64]) -> List<Int> {
  claim result == reading_positions(ys)

  var found = List<Int>()
  found.reserve(ys.size)
  for at, y in ys {
    if y.is_finite() { found.push(at) }
  }

  found
}
