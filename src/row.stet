// A row is eight numbers that the processor works on at once.

pub const row_size = 8

pub type Row = [F64; row_size]

pub const zeros: Row = [0.0; row_size]

// Makes a row from a function of each lane. In a `simd fn`, that becomes vector instructions.
pub inline fn row_of(lane: fn(Int) -> F64) -> Row {
  var made = [0.0; row_size]
  for k in 0..row_size { made[k] = lane(k) }
  made
}
