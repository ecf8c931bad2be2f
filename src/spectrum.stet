// Finds the strongest frequencies in a sound.
import math { tau }
import ./fourier { Bin, Signal }
import ./line { sample_rate }
import ./row { row_of, row_size, zeros }

// The level is in decibels, and is 0 for the strongest peak.
pub data Peak { hertz: F64, level: F64 }

// The window's own ripples are 93 dB down for a steady tone, and less for one that fades. Anything
// this far below the loudest part of the spectrum is left out, so that none is taken for a tone.
pub const faintest_level = -60.0

// The window spreads each tone over this many cycles per sound on either side.
const spread_cycles = 4

// With fewer cycles than this, a tone runs into its own mirror image at zero.
const fewest_cycles = spread_cycles + 1

// The lowest frequency that can be measured in this many samples.
pub fn lowest_measurable(sample_count: Size) -> F64 {
  F64(fewest_cycles * sample_rate) / F64(sample_count)
}

// Two tones that are closer than this blur together in so many samples.
pub fn smallest_clear_gap(sample_count: Size) -> F64 {
  F64(spread_cycles * sample_rate) / F64(sample_count)
}

// A tone that's a little further off can still be a mere shoulder on a louder one, with no peak.
const hiding_cycles = spread_cycles + 1

// A tone that's closer than this to another can go missing in so many samples.
pub fn hiding_gap(sample_count: Size) -> F64 {
  F64(hiding_cycles * sample_rate) / F64(sample_count)
}

// Collects the start of a sound, a block at a time.
pub type Listener {
  pub readonly size: Size,  // how many samples it listens to
  heard: Size = 0,
  windowed: Signal,
}

pub fn Listener.new(size: Size) -> Listener {
  // Padding to twice the length puts enough bins on each peak for a parabola to fit it closely.
  var padded: Size = fourier.smallest_size
  while padded < 2 * size { padded *= 2 }
  Listener { size, windowed: Signal(size, padded) }
}

// Gets ready for another sound, in the same memory.
pub fn Listener.restart(edit self) { @heard = 0 }

pub fn Listener.has_heard_enough(self) -> Bool { @heard == @size }

// The window's angle is worked out afresh for each run of this many samples.
const run_size = 1024

// Takes the next block of the sound, and ignores any more than it needs. Only the last block may
// end partway through a row.
pub simd fn Listener.hear(edit self, block: [F64]) {
  require @heard % row_size == 0 or @has_heard_enough()

  if @has_heard_enough() { return }

  step = tau / F64(@size)
  (turn_cos, turn_sin) = ((step * F64(row_size)).cos(), (step * F64(row_size)).sin())
  for run in block.first_items(@size - @heard).chunks(run_size) {
    var cos = row_of(k => (step * F64(@heard + k)).cos())
    var sin = row_of(k => (step * F64(@heard + k)).sin())
    for at in 0..run.size by row_size {
      var samples = zeros
      if at + row_size <= run.size {
        samples = row_of(k => run[at + k])
      } else {
        samples = row_of(k => run.get(at + k) else 0.0)
      }

      @windowed.set_row(@heard + at, row_of(k => samples[k] * window(cos[k])))
      (cos, sin) = (
        row_of(k => cos[k] * turn_cos - sin[k] * turn_sin),
        row_of(k => sin[k] * turn_cos + cos[k] * turn_sin),
      )
    }

    @heard += run.size
  }
}

// Nuttall's window, which falls smoothly to zero and so hides the pluck's sudden start. It takes
// the cosine of an angle that goes once around in the whole sound.
inline fn window(cos: F64) -> F64 {
  cos_twice = 2.0 * cos * cos - 1.0
  cos_thrice = 2.0 * cos * cos_twice - cos
  0.355768 - 0.487396 * cos + 0.144232 * cos_twice - 0.012604 * cos_thrice
}

// Returns every peak that stands out, from the lowest frequency to the highest.
pub fn Listener.peaks(edit self) -> List<Peak> {
  require @has_heard_enough()

  // This rough sieve leaves few bins to take logarithms of.
  var crests = List<Bin>()
  last_bin = @windowed.size / 2
  loudest = @windowed.for_each_strong_bin(F64(10).pow((faintest_level - 1.0) / 10.0), bin => {
    if 0 < bin.cycles < last_bin and bin.power >= max(bin.below, bin.above) { crests.push(bin) }
  })

  crests.sort_by(bin => bin.cycles)
  threshold = decibels(loudest) + faintest_level
  var found = List<Peak>()
  for bin in crests {
    (below, level, above) = (decibels(bin.below), decibels(bin.power), decibels(bin.above))
    if level > threshold and level > below {
      offset = 0.5 * (below - above) / (below - 2.0 * level + above)
      hertz = (F64(bin.cycles) + offset) * F64(sample_rate) / F64(@windowed.size)
      if hertz >= lowest_measurable(@size) {
        found.push(Peak { hertz, level: level - 0.25 * (below - above) * offset })
      }
    }
  }

  top = found.max_by(peak => peak.level)?.level else return []
  found.map(peak => Peak { ..peak, level: peak.level - top })
}

fn decibels(power: F64) -> F64 { 10.0 * power.log10() }
