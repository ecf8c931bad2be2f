// Four stretches that move side by side. In a row of waves, lanes 2k and 2k + 1 are stretch k's
// leftward and rightward ones, which arrive at its left end and its right.
//
// The sound is kept the same to the last bit, so don't regroup this arithmetic or use `mul_add`.
import ./damping { balances, is_fade, is_in_scale, squared }
import ./row { Row, row_of, row_size, zeros }
import ./stretch { Share, Stretch, Waves }

// All of a harp's delay lines chase each other around one circle of cells, each at a fixed offset
// from a single head. The head wraps freely, since the circle's size is a power of two.
pub type Circle { head: u32, pub readonly last_cell: u32 }
  claim @last_cell >= row_size - 1 and @last_cell & (@last_cell +% 1) == 0
  claim @head % row_size == 0

// Pads the cells to a power of two, once every bank has added its own.
pub fn Circle.new(edit cells: List<F64>) -> Circle {
  // The circle has room for all the cells, and each starts at its own index from the head.
  claim result.fits(cells) and old cells.size <= result.last_cell + 1
  claim result.is_at_start()
    and every i in 0..old cells.size { identical(cells[i], (old cells)[i]) }

  var size: Size = row_size
  while size < cells.size { size *= 2 }

  // The extra row is never used, but lets the compiler see that no index can be out of range.
  cells.grow_to(size + row_size, 0.0)
  Circle { head: 0, last_cell: u32(size - 1) }
}

inline fn Circle.cell_at(self, offset: u32) -> Size { (@head +% offset) & @last_cell }

pub spec fn Circle.fits(self, cells: [F64]) -> Bool { cells.size > @last_cell + row_size }

pub spec fn Circle.is_at_start(self) -> Bool {
  every offset in 0..=@last_cell { @index_of(offset) == offset }
}

spec fn Circle.index_of(self, offset: Int) -> Int {
  opaque

  claim 0 <= result <= @last_cell

  (@head +% u32.wrap(offset)) & @last_cell
}

// The wave that's this far ahead of the head.
pub spec fn Circle.wave_at(self, cells: [F64], offset: Int) -> F64 {
  cells.get(@index_of(offset)) else 0.0
}

pub inline fn Circle.advance(edit self) {
  // Every wave comes a row nearer.
  claim @last_cell == old @last_cell
  claim every offset in 0..=@last_cell {
    @index_of(offset) == (old self).index_of(offset + row_size)
  }

  @head +%= row_size
}

// No two offsets share a cell, and a row is never split where the circle wraps.
proof fn row_is_whole(circle: Circle, row: Int, offset: Int) {
  about circle.index_of(row), circle.index_of(offset)

  require 0 <= row <= circle.last_cell, row % row_size == 0, 0 <= offset <= circle.last_cell

  spec apart = circle.index_of(offset) - circle.index_of(row)
  claim if row <= offset < row + row_size { apart == offset - row } by bits
  claim if 0 <= apart < row_size { apart == offset - row } by bits
}

pub type Bank {
  tap: Row = zeros,
  tap_state: Row = zeros,
  lowpass_gain: Row = zeros,
  lowpass_feedback: Row = zeros,
  lowpass_state: Row = zeros,
  cells_fade: Row = zeros,

  // A whole row of waves is written at once, and each stretch reads its pair from further behind.
  write_offset: u32,
  read_offsets: [u32; 4],
  padding: [u32; 11] = [0; 11],  // keeps the next bank's rows from straddling cache lines
}

// The offset of a wave in a lane's delay line, which will leave it after this many more samples.
pub spec fn Bank.offset_of(self, lane: Int, wait: Int) -> Int {
  require 0 <= lane < row_size

  @read_offsets[lane / 2] + lane % 2 + row_size * wait
}

// Where the row that the bank writes starts, and where the bank's cells end.
pub spec fn Bank.newest_row(self) -> Int { @write_offset }
pub spec fn Bank.end(self) -> Int { @write_offset + row_size }

// The bank writes whole rows, and reads nothing that's before `start` or past its end.
pub spec fn Bank.is_beyond(self, start: Int) -> Bool {
  @write_offset % row_size == 0 and every k in 0..4 {
    start <= @read_offsets[k] <= @write_offset and @read_offsets[k] % 2 == 0
  }
}

pub spec fn Bank.lies_in(self, circle: Circle) -> Bool {
  @is_beyond(0) and @end() <= circle.last_cell + 1
}

pub spec fn Bank.writes_between(self, low: Int, high: Int) -> Bool {
  low < @end() and @newest_row() <= high
}

// One of its delay lines has a wave at `far`, which is still in that line when it gets to `near`.
pub spec fn Bank.delays(self, near: Int, far: Int) -> Bool {
  far < @newest_row() and any k in 0..4 { @read_offsets[k] <= near }
}

// Only the waves in the filters differ.
pub spec fn Bank.has_parts_of(self, other: Bank) -> Bool {
  identical(self, Bank { ..other, tap_state: @tap_state, lowpass_state: @lowpass_state })
}

// Lanes 2k and 2k + 1 have this stretch's filters, and delay lines that are as long as its own.
pub spec fn Bank.has_stretch(self, k: Int, stretch: Stretch) -> Bool {
  0 <= k < 4
    and @offset_of(2 * k, stretch.cells.size) == @write_offset + 2 * k
    and every lane in 2 * k..2 * k + 2 {
      identical(@tap[lane], stretch.tap)
        and identical(@lowpass_gain[lane], 1.0 - stretch.lowpass)
        and identical(@lowpass_feedback[lane], stretch.lowpass * stretch.fade)
        and identical(@cells_fade[lane], stretch.cells_fade)
    }
}

// Those lanes have this stretch's waves, as they are before the circle has turned.
pub spec fn Bank.has_waves(self, k: Int, stretch: Stretch, cells: [F64]) -> Bool {
  0 <= k < 4
    and identical(
      Waves { leftward: @tap_state[2 * k], rightward: @tap_state[2 * k + 1] },
      stretch.tap_state,
    )
    and identical(
      Waves { leftward: @lowpass_state[2 * k], rightward: @lowpass_state[2 * k + 1] },
      stretch.lowpass_state,
    )
    and every wait, waves in stretch.cells {
      at = @offset_of(2 * k, wait)
      at + 1 < cells.size
        and identical(cells[at], waves.leftward)
        and identical(cells[at + 1], waves.rightward)
    }
}

// Lanes 2k and 2k + 1 let nothing in or out.
pub spec fn Bank.is_spare(self, k: Int) -> Bool {
  0 <= k < 4 and every lane in 2 * k..2 * k + 2 {
    @cells_fade[lane] == 0.0 and @lowpass_gain[lane] == 0.0 and @lowpass_feedback[lane] == 0.0
  }
}

// Adds the delay lines of up to four stretches to the end of `cells`. Any spare lanes stay silent.
pub fn Bank.new(stretches: [Stretch], edit cells: List<F64>) -> Bank {
  require stretches.size <= 4
  proved require cells.size % row_size == 0, every stretch in stretches { stretch.cells.size >= 1 }

  claim every k in 0..4 {
    if k < stretches.size { result.has_stretch(k, stretches[k]) } else { result.is_spare(k) }
  }

  claim every k, stretch in stretches { result.has_waves(k, stretch, cells) }

  // The bank has the new cells to itself, and leaves the earlier ones alone.
  claim result.is_beyond(old cells.size) and result.end() == cells.size
  claim every i in 0..old cells.size { identical(cells[i], (old cells)[i]) }

  start = cells.size
  end = start + row_size * (stretches.map(stretch => stretch.cells.size).max() else 0)
  cells.grow_to(end + row_size, 0.0)

  var bank = Bank { write_offset: u32(end), read_offsets: [u32(start); 4] }
  for k, stretch in stretches {
    oldest = end - row_size * stretch.cells.size + 2 * k
    bank.read_offsets[k] = u32(oldest)
    for wait, waves in stretch.cells {
      cells[oldest + row_size * wait] = waves.leftward
      cells[oldest + row_size * wait + 1] = waves.rightward
    }

    bank.tap.chunk(k, 2).fill(stretch.tap)
    bank.tap_state[2 * k] = stretch.tap_state.leftward
    bank.tap_state[2 * k + 1] = stretch.tap_state.rightward
    bank.lowpass_gain.chunk(k, 2).fill(1.0 - stretch.lowpass)
    bank.lowpass_feedback.chunk(k, 2).fill(stretch.lowpass * stretch.fade)
    bank.lowpass_state[2 * k] = stretch.lowpass_state.leftward
    bank.lowpass_state[2 * k + 1] = stretch.lowpass_state.rightward
    bank.cells_fade.chunk(k, 2).fill(stretch.cells_fade)
  }

  bank
}

// Returns the waves that leave the delay lines in this sample.
pub inline fn Bank.oldest(self, cells: [F64], circle: Circle) -> Row {
  claim if circle.fits(cells) and @lies_in(circle) {
    every lane in 0..row_size {
      identical(result[lane], circle.wave_at(cells, @offset_of(lane, 0)))
    }
  }

  row_of(k => cells[circle.cell_at(@read_offsets[k / 2]) + k % 2])
}

// Passes those waves through the filters, and returns what reaches the ends of the stretches.
pub inline fn Bank.arrivals(edit self, oldest: Row, fade: F64) -> Row {
  tapped = @pass_taps(oldest, fade)
  @pass_lowpasses(tapped, fade)
}

inline fn Bank.pass_taps(edit self, oldest: Row, fade: F64) -> Row {
  // A tap gives out or keeps just the energy that it had and was given, and what it keeps then
  // fades. Its state counts for 1 / (1 - tap^2).
  claim every k in 0..row_size {
    (weight, state) = (1.0 - squared(@tap[k]), old @tap_state[k])
    if @tap[k].abs() <= 0.5 and is_fade(fade) and is_in_scale(oldest[k]) and is_in_scale(state) {
      balances(
        squared(fade) * weight * squared(result[k]) + squared(@tap_state[k]),
        squared(fade) * (weight * squared(oldest[k]) + squared(state)),
      )
    }
  }

  tapped = row_of(k => oldest[k] * @tap[k] + @tap_state[k])
  @tap_state = row_of(k => (oldest[k] - tapped[k] * @tap[k]) * fade)
  tapped
}

inline fn Bank.pass_lowpasses(edit self, tapped: Row, fade: F64) -> Row {
  // So does a lowpass filter, except that it also loses some, which is never negative. Its state
  // counts for 1 / (pole (1 - pole)).
  claim every k in 0..row_size {
    every pole: Share {
      (weight, state) = (pole * (1.0 - pole), old @lowpass_state[k])
      lost = (1.0 - pole) * squared(pole * tapped[k] - state)
      if identical(@lowpass_gain[k], 1.0 - pole)
          and identical(@lowpass_feedback[k], pole * fade)
          and is_fade(fade)
          and is_in_scale(tapped[k])
          and is_in_scale(state) {
        lost >= 0.0
          and balances(
            squared(fade) * weight * squared(result[k]) + squared(@lowpass_state[k]),
            squared(fade) * (weight * squared(tapped[k]) + squared(state) - lost),
          )
      }
    }
  }

  arriving = row_of(k => tapped[k] * @lowpass_gain[k] + @lowpass_state[k])
  @lowpass_state = row_of(k => arriving[k] * @lowpass_feedback[k])
  arriving
}

// Starts a wave from each end of each stretch. It changes lanes, as it'll arrive at the other end.
pub inline fn Bank.send(self, edit cells: [F64], circle: Circle, from_end: fn(Int) -> F64) {
  // It fills its own newest row, and writes nothing else.
  claim if circle.fits(cells) and @lies_in(circle) {
    every lane in 0..row_size {
      identical(circle.wave_at(cells, @newest_row() + lane), from_end(lane ^ 1) * @cells_fade[lane])
    }
  }

  claim if circle.fits(cells) and @lies_in(circle) {
    every offset in 0..=circle.last_cell {
      @newest_row() <= offset < @end()
        or identical(circle.wave_at(cells, offset), circle.wave_at(old cells, offset))
    }
  }

  waves = row_of(k => from_end(k ^ 1))
  newest = circle.cell_at(@write_offset)
  prove newest == circle.index_of(@write_offset)
  for k in 0..row_size { cells[newest + k] = waves[k] * @cells_fade[k] }
}
