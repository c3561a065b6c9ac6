// What the test files share.
import fewerpoints { Mode, Options, Selection }

pub const nan = F64.nan()
pub const infinity = F64.infinity()

pub data Series { xs: List<F64>, ys: List<F64> }

// Returns a series in which an item's x is also its position.
pub fn numbered(ys: [F64]) -> Series { Series { xs: List.filled_by(ys.size, i => F64(i)), ys } }

pub const twenty =
  numbered([3, 1, 4, 1, 5, 9, 2, 6, 5, 3, 5, 8, 9, 7, 9, 3, 2, 3, 8, 4].map(y => F64(y)))

// Returns the same series, with the readings at these positions missing.
pub fn Series.missing(self, positions: [Int]) -> Series {
  var ys = @ys
  for at in positions { ys[at] = nan }
  Series { xs: @xs, ys }
}

pub fn Series.select(self, options: Options) -> Selection { fewerpoints.select(@xs, @ys, options) }

pub fn Series.segments(self, options: Options) -> List<List<Int>> { @select(options).segments }

// Selects from a numbered series, in a range that ends one step after its last item.
pub fn select_from(ys: [F64], budget: Int, mode: Mode) -> Selection {
  numbered(ys).select(Options { from: 0.0, to: F64(ys.size), budget, mode })
}
