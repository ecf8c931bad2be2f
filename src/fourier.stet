// The fast Fourier transform.
import math { tau }

data Complex { real: F64, imaginary: F64 }

Complex is vector

fn Complex.times(self, other: Complex) -> Complex {
  Complex {
    real: @real * other.real - @imaginary * other.imaginary,
    imaginary: @real * other.imaginary + @imaginary * other.real,
  }
}

// Pads the samples with zeros to `size`, and returns the power at each frequency from zero to half
// the sample rate. Item k is for k cycles in `size` samples.
pub fn power_spectrum(samples: [F64], size: Size) -> List<F64> {
  require size.is_power_of_two(), samples.size <= size

  var bins = List.filled(size, Complex { real: 0.0, imaginary: 0.0 })
  var reversed = 0  // i with its bits in reverse order
  for sample in samples {
    bins[reversed].real = sample
    var bit = size / 2
    while (reversed & bit) != 0 {
      reversed ^= bit
      bit /= 2
    }

    reversed |= bit
  }

  var half = 1
  while half < size {
    turns = List.filled_by(half, k => {
      angle = -tau * F64(k) / F64(2 * half)
      Complex { real: angle.cos(), imaginary: angle.sin() }
    })

    for start in 0..size by 2 * half {
      combine(edit bins[start..start + half], edit bins[start + half..start + 2 * half], turns)
    }

    half *= 2
  }

  bins[..=size / 2].map(bin => bin.real * bin.real + bin.imaginary * bin.imaginary)
}

// Turns the transforms of the even and the odd samples into the two halves of the whole transform.
fn combine(edit even: [Complex], edit odd: [Complex], turns: [Complex]) {
  require even.size == turns.size, odd.size == turns.size

  for k, turn in turns {
    turned = odd[k] * turn
    odd[k] = even[k] - turned
    even[k] += turned
  }
}

test "it matches the plain transform" (numbers: List<i8>) {
  size = each(1, 2, 8, 64)
  samples = numbers.first_items(size).map(number => F64(number))
  powers = power_spectrum(samples, size)
  expect powers.size == size / 2 + 1
  for k, power in powers {
    var real = 0.0, imaginary = 0.0
    for i, sample in samples {
      real += sample * (tau * F64(k * i) / F64(size)).cos()
      imaginary += sample * (tau * F64(k * i) / F64(size)).sin()
    }

    expect (power.sqrt() - real.hypot(imaginary)).abs() < 1e-8
  }
}
