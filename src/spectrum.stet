// Finds the strongest frequencies in a sound.
import math { tau }
import ./fourier
import ./line { sample_rate }

// The level is in decibels, and is 0 for the strongest peak.
pub data Peak { hertz: F64, level: F64 }

// The window's own ripples are 93 dB down for a steady tone, and less for one that fades. Anything
// this far below the loudest part of the spectrum is left out, so that none is taken for a tone.
pub const faintest_level = -60.0

// The window spreads each tone over four cycles per sound on either side. With fewer cycles than
// this, a tone runs into its own mirror image at zero.
const fewest_cycles = 5

// The lowest frequency that can be measured in this many samples.
pub fn lowest_measurable(sample_count: Size) -> F64 {
  F64(fewest_cycles * sample_rate) / F64(sample_count)
}

// Keeps up to `count` of the strongest peaks, from the lowest frequency to the highest.
pub fn strongest(found: [Peak], count: Int) -> List<Peak> {
  found
    .sorted_by(peak => -peak.level)
    .first_items(min(count, found.size))
    .sorted_by(peak => peak.hertz)
}

// Returns every peak that stands out, from the lowest frequency to the highest.
pub fn peaks(sound: [F64]) -> List<Peak> {
  // Padding to twice the length puts enough bins on each peak for a parabola to fit it closely.
  var size: Size = 2
  while size < 2 * sound.size { size *= 2 }
  levels = fourier.power_spectrum(windowed(sound), size).map(power => 10.0 * power.log10())
  threshold = (levels.max() else panic("a spectrum has a bin for zero")) + faintest_level

  var found = List<Peak>()
  for bin in 1..levels.size - 1 {
    (below, level, above) = (levels[bin - 1], levels[bin], levels[bin + 1])
    if level > threshold and level > below and level >= above {
      offset = 0.5 * (below - above) / (below - 2.0 * level + above)
      hertz = (F64(bin) + offset) * F64(sample_rate) / F64(size)
      if hertz >= lowest_measurable(sound.size) {
        found.push(Peak { hertz, level: level - 0.25 * (below - above) * offset })
      }
    }
  }

  top = found.max_by(peak => peak.level)?.level else return []
  found.map(peak => Peak { ..peak, level: peak.level - top })
}

// Applies Nuttall's window, which falls smoothly to zero and so hides the pluck's sudden start.
fn windowed(sound: [F64]) -> List<F64> {
  List.filled_by(sound.size, i => {
    angle = tau * F64(i) / F64(sound.size)
    sound[i] * (
      0.355768 - 0.487396 * angle.cos() + 0.144232 * (2.0 * angle).cos()
        - 0.012604 * (3.0 * angle).cos()
    )
  })
}
