// A row is a SIMD vector, with one night in each lane.

pub const lanes = 16

pub type Lane = Int where 0 <= it < lanes
pub type Row = [F32; lanes]

pub const zeros: Row = [0.0; lanes]

// This becomes vector code, where `arrays.filled_by` works out the first lane by itself.
pub inline fn row_by(value: fn(Lane) -> F32) -> Row {
  var row = zeros
  for k in 0..lanes { row[k] = value(k) }
  row
}

// A tile is as many rows of nights as can stay in the processor's nearest cache.
pub const tile_rows = 32
