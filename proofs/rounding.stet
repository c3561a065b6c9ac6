// Shows that rounding leaves each boundary close to its exact place.
part of buckets

// This is about the boundary that has `before` of the `count` buckets before it.
proof fn rounding_is_small(from: F64, to: F64, before: Size, count: Size) {
  require -1e40 <= from <= to <= 1e40, 1 <= before <= count

  spec rounded = from + (to - from) * F64(before) / F64(count)
  spec share = F64(before) / F64(count)

  claim is_at_share(rounded.clamp(from, to), from, to, share)

  formulas_agree(from, to, F64(before), F64(count))
  share_is_inside(from, to, share)
  clamping_adds_little(rounded, from + (to - from) * share, from, to, from.abs() + to.abs())
}

proof fn formulas_agree(from: F64, to: F64, before: F64, count: F64) {
  require -1e40 <= from <= to <= 1e40, 1.0 <= before <= count <= 1e17

  spec rounded = from + (to - from) * before / count

  claim -1e59 <= rounded <= 1e59
  claim (rounded - (from + (to - from) * (before / count))).abs()
    <= 2e-15 * (from.abs() + to.abs()) + 1e-31
}

proof fn share_is_inside(from: F64, to: F64, share: F64) {
  require -1e40 <= from <= to <= 1e40, 0.0 <= share <= 1.0

  spec place = from + (to - from) * share

  claim from <= place <= 1e41
  claim place <= to or (to - place).abs() <= 2e-15 * (from.abs() + to.abs()) + 1e-31

  prove 0.0 <= (to - from) * share <= to - from
}

proof fn clamping_adds_little(x: F64, place: F64, from: F64, to: F64, size: F64) {
  require -1e40 <= from <= to <= 1e40, -1e59 <= x <= 1e59, 0.0 <= size <= 1e41
  require from <= place <= 1e41, place <= to or (to - place).abs() <= 2e-15 * size + 1e-31
  require (x - place).abs() <= 2e-15 * size + 1e-31

  claim (x.clamp(from, to) - place).abs() <= 1e-14 * size + 1e-30

  prove 2e-15 * size + 1e-31 <= 1e-14 * size + 1e-30

  if x < from { prove x - place <= from - place <= 0.0 }
  if x > to and to >= place { prove 0.0 <= to - place <= x - place }
}
