// Four stretches that move side by side. In a row of waves, lanes 2k and 2k + 1 are stretch k's
// leftward and rightward ones, which arrive at its left end and its right.
//
// The sound is kept the same to the last bit, so don't regroup this arithmetic or use `mul_add`.
import ./row { Row, row_of, row_size, zeros }
import ./stretch { Stretch }

// All of a harp's delay lines chase each other around one circle of cells, each at a fixed offset
// from a single head. The head wraps freely, since the circle's size is a power of two.
pub data Circle { head: u32, last_cell: u32 }

// Pads the cells to a power of two, once every bank has added its own.
pub fn Circle.new(edit cells: List<F64>) -> Circle {
  var size: Size = row_size
  while size < cells.size { size *= 2 }

  // The extra row is never used, but lets the compiler see that no index can be out of range.
  cells.grow_to(size + row_size, 0.0)
  Circle { head: 0, last_cell: u32(size - 1) }
}

inline fn Circle.cell_at(self, offset: u32) -> Size { (@head +% offset) & @last_cell }

pub inline fn Circle.advance(edit self) { @head +%= row_size }

pub type Bank {
  tap: Row = zeros,
  tap_state: Row = zeros,
  lowpass_gain: Row = zeros,
  lowpass_feedback: Row = zeros,
  lowpass_state: Row = zeros,
  cells_fade: Row = zeros,

  // A whole row of waves is written at once, and each stretch reads its pair from further behind.
  write_offset: u32,
  read_offsets: [u32; 4],
  padding: [u32; 11] = [0; 11],  // keeps the next bank's rows from straddling cache lines
}

// Adds the delay lines of up to four stretches to the end of `cells`. Any spare lanes stay silent.
pub fn Bank.new(stretches: [Stretch], edit cells: List<F64>) -> Bank {
  require stretches.size <= 4

  start = cells.size
  end = start + row_size * (stretches.map(stretch => stretch.cells.size).max() else 0)
  cells.grow_to(end + row_size, 0.0)

  var bank = Bank { write_offset: u32(end), read_offsets: [u32(start); 4] }
  for k, stretch in stretches {
    oldest = end - row_size * stretch.cells.size + 2 * k
    bank.read_offsets[k] = u32(oldest)
    for wait, waves in stretch.cells {
      cells[oldest + row_size * wait] = waves.leftward
      cells[oldest + row_size * wait + 1] = waves.rightward
    }

    bank.tap.chunk(k, 2).fill(stretch.tap)
    bank.tap_state[2 * k] = stretch.tap_state.leftward
    bank.tap_state[2 * k + 1] = stretch.tap_state.rightward
    bank.lowpass_gain.chunk(k, 2).fill(1.0 - stretch.lowpass)
    bank.lowpass_feedback.chunk(k, 2).fill(stretch.lowpass * stretch.fade)
    bank.lowpass_state[2 * k] = stretch.lowpass_state.leftward
    bank.lowpass_state[2 * k + 1] = stretch.lowpass_state.rightward
    bank.cells_fade.chunk(k, 2).fill(stretch.cells_fade)
  }

  bank
}

// Returns the waves that leave the delay lines in this sample.
pub inline fn Bank.oldest(self, cells: [F64], circle: Circle) -> Row {
  row_of(k => cells[circle.cell_at(@read_offsets[k / 2]) + k % 2])
}

// Passes those waves through the filters, and returns what reaches the ends of the stretches.
pub inline fn Bank.arrivals(edit self, oldest: Row, fade: F64) -> Row {
  tapped = row_of(k => oldest[k] * @tap[k] + @tap_state[k])
  @tap_state = row_of(k => (oldest[k] - tapped[k] * @tap[k]) * fade)
  arriving = row_of(k => tapped[k] * @lowpass_gain[k] + @lowpass_state[k])
  @lowpass_state = row_of(k => arriving[k] * @lowpass_feedback[k])
  arriving
}

// Starts a wave from each end of each stretch. It changes lanes, as it'll arrive at the other end.
pub inline fn Bank.send(self, edit cells: [F64], circle: Circle, from_end: fn(Int) -> F64) {
  waves = row_of(k => from_end(k ^ 1))
  newest = circle.cell_at(@write_offset)
  for k in 0..row_size { cells[newest + k] = waves[k] * @cells_fade[k] }
}
