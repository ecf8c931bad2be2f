// The plain way to find peaks, with a whole complex transform, for the tests to compare with.
import math { tau }
import ./line { sample_rate }
import ./spectrum { Peak, faintest_level, lowest_measurable }

// Returns every peak that stands out, from the lowest frequency to the highest.
pub fn peaks(sound: [F64]) -> List<Peak> {
  // Padding to twice the length puts enough bins on each peak for a parabola to fit it closely.
  var size: Size = 2
  while size < 2 * sound.size { size *= 2 }
  levels = power_spectrum(windowed(sound), size).map(power => 10.0 * power.log10())
  threshold = (levels.max() else panic("a spectrum has a bin for zero")) + faintest_level

  var found = List<Peak>()
  for bin in 1..levels.size - 1 {
    (below, level, above) = (levels[bin - 1], levels[bin], levels[bin + 1])
    if level > threshold and level > below and level >= above {
      offset = 0.5 * (below - above) / (below - 2.0 * level + above)
      hertz = (F64(bin) + offset) * F64(sample_rate) / F64(size)
      if hertz >= lowest_measurable(sound.size) {
        found.push(Peak { hertz, level: level - 0.25 * (below - above) * offset })
      }
    }
  }

  top = found.max_by(peak => peak.level)?.level else return []
  found.map(peak => Peak { ..peak, level: peak.level - top })
}

// Keeps up to `count` of the strongest peaks, from the lowest frequency to the highest.
pub fn strongest(found: [Peak], count: Int) -> List<Peak> {
  found
    .sorted_by(peak => -peak.level)
    .first_items(min(count, found.size))
    .sorted_by(peak => peak.hertz)
}

// Applies Nuttall's window, which falls smoothly to zero and so hides the pluck's sudden start.
fn windowed(sound: [F64]) -> List<F64> {
  List.filled_by(sound.size, i => {
    angle = tau * F64(i) / F64(sound.size)
    sound[i] * (
      0.355768 - 0.487396 * angle.cos() + 0.144232 * (2.0 * angle).cos()
        - 0.012604 * (3.0 * angle).cos()
    )
  })
}

data Complex { real: F64, imaginary: F64 }

Complex is vector

fn Complex.times(self, other: Complex) -> Complex {
  Complex {
    real: @real * other.real - @imaginary * other.imaginary,
    imaginary: @real * other.imaginary + @imaginary * other.real,
  }
}

// Pads the samples with zeros to `size`, and returns the power at each frequency from zero to half
// the sample rate. Item k is for k cycles in `size` samples.
fn power_spectrum(samples: [F64], size: Size) -> List<F64> {
  require size.is_power_of_two(), samples.size <= size

  var bins = List.filled(size, Complex { real: 0.0, imaginary: 0.0 })
  var reversed = 0  // i with its bits in reverse order
  for sample in samples {
    bins[reversed].real = sample
    var bit = size / 2
    while (reversed & bit) != 0 {
      reversed ^= bit
      bit /= 2
    }

    reversed |= bit
  }

  var half = 1
  while half < size {
    turns = List.filled_by(half, k => {
      angle = -tau * F64(k) / F64(2 * half)
      Complex { real: angle.cos(), imaginary: angle.sin() }
    })

    for start in 0..size by 2 * half {
      combine(edit bins[start..start + half], edit bins[start + half..start + 2 * half], turns)
    }

    half *= 2
  }

  bins[..=size / 2].map(bin => bin.real * bin.real + bin.imaginary * bin.imaginary)
}

// Turns the transforms of the even and the odd samples into the two halves of the whole transform.
fn combine(edit even: [Complex], edit odd: [Complex], turns: [Complex]) {
  require even.size == turns.size, odd.size == turns.size

  for k, turn in turns {
    turned = odd[k] * turn
    odd[k] = even[k] - turned
    even[k] += turned
  }
}
