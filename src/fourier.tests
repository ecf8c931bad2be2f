fn plain_power(samples: [F64], cycles: Int, size: Size) -> F64 {
  var real = 0.0, imaginary = 0.0
  for i, sample in samples {
    real += sample * (tau * F64(cycles * i) / F64(size)).cos()
    imaginary += sample * (tau * F64(cycles * i) / F64(size)).sin()
  }

  real * real + imaginary * imaginary
}

test "the fast transform matches the plain one, and visits each bin once" (numbers: List<i8>) {
  size = each(16, 32, 64, 512)
  samples = numbers.first_items(size).map(number => F64(number))
  var signal = Signal(samples.size, size), bins = List<Bin>()
  for start in 0..samples.size by row_size {
    signal.set_row(start, row_of(k => samples.get(start + k) else 0.0))
  }

  greatest = signal.for_each_strong_bin(0.0, bin => bins.push(bin))
  expect greatest == bins.map(bin => bin.power).max()
  expect bins.map(bin => bin.cycles).sorted() == List.filled_by(size / 2 + 1, cycles => cycles)
  for bin in bins {
    for i, power in [bin.below, bin.power, bin.above] {
      expect (power.sqrt() - plain_power(samples, bin.cycles + i - 1, size).sqrt()).abs() < 1e-8
    }
  }
}
