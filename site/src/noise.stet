// Randomness that depends only on a place and a seed, so that a patch is always found where it was.
import ./geometry { Point, mix, ramp }

// A number from 0 to 1 for one cell of a grid.
pub fn scatter(seed: Int, column: Int, row: Int) -> F64 {
  var bits = (u32.wrap(column) *% 0x27d4eb2d)
    ^ (u32.wrap(row) *% 0x165667b1)
    ^ (u32.wrap(seed) *% 0x9e3779b1)
  bits = (bits ^ (bits >> 15)) *% 0x85ebca6b
  bits = (bits ^ (bits >> 13)) *% 0xc2b2ae35
  F64(bits >> 8) / 16777216.0
}

// Smooth hills from -1 to 1, each about `size` across.
pub fn hills(seed: Int, point: Point, size: F64) -> F64 {
  // The grid is turned, so that its rows don't line up with the body.
  (x, y) = ((0.8 * point.x + 0.6 * point.y) / size, (0.8 * point.y - 0.6 * point.x) / size)
  (column, row) = (cell(x), cell(y))
  (right, down) = (ramp(x - F64(column), 0, 1), ramp(y - F64(row), 0, 1))
  upper = mix(scatter(seed, column, row), scatter(seed, column + 1, row), right)
  lower = mix(scatter(seed, column, row + 1), scatter(seed, column + 1, row + 1), right)
  2.0 * mix(upper, lower, down) - 1.0
}

pub fn cell(position: F64) -> Int { position.floor().to_int_clamped(-1_000_000, 1_000_000) }
