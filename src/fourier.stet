// The fast Fourier transform, done eight neighboring bins at a time and in little memory.
//
// Bins that are evenly spaced, like the teeth of a comb, only need the signal to be folded into as
// many values as there are teeth, and then a transform of that small size. Each pass does eight
// combs that are a bin apart, one in each lane. So a bin is found together with its neighbors, and
// the whole spectrum is never held.
import math { tau }
import ./row { Row, row_of, row_size, zeros }

// A complex number in each lane.
data Complex { real: Row = zeros, imaginary: Row = zeros }

inline fn Complex.plus(self, other: Complex) -> Complex {
  Complex {
    real: row_of(k => @real[k] + other.real[k]),
    imaginary: row_of(k => @imaginary[k] + other.imaginary[k]),
  }
}

inline fn Complex.minus(self, other: Complex) -> Complex {
  Complex {
    real: row_of(k => @real[k] - other.real[k]),
    imaginary: row_of(k => @imaginary[k] - other.imaginary[k]),
  }
}

inline fn Complex.times(self, other: Complex) -> Complex {
  Complex {
    real: row_of(k => @real[k].mul_add(other.real[k], -(@imaginary[k] * other.imaginary[k]))),
    imaginary: row_of(k => @real[k].mul_add(other.imaginary[k], @imaginary[k] * other.real[k])),
  }
}

pub const smallest_size = 16

// More teeth mean fewer passes over the signal, but take more memory.
const most_teeth = 16_384

// Samples that are padded with zeros to `size`.
pub type Signal {
  pub readonly size: Size,
  teeth: Size,      // a power of four
  layers: Size,     // how many samples are folded onto each value
  rows: List<Row>,  // those that are folded together are next to each other

  // These are kept from one transform to the next.
  values: List<Complex>,
  turns: List<(F64, F64)>,  // the cosines and sines of the first quarter of a turn in `teeth` steps
}

// Returns `sample_count` samples of silence.
pub fn Signal.new(sample_count: Size, size: Size) -> Signal {
  require size.is_power_of_two(), size >= smallest_size, sample_count <= size

  var teeth: Size = smallest_size
  while teeth < most_teeth and 256 * teeth <= size { teeth *= 4 }
  layers = sample_count.ceil_div(teeth)
  Signal {
    size,
    teeth,
    layers,
    rows: List.filled(layers * teeth / row_size, zeros),
    values: List.filled(teeth, Complex {}),
    turns: List.filled_by(teeth / 4, i => {
      angle = -tau * F64(i) / F64(teeth)
      (angle.cos(), angle.sin())
    }),
  }
}

// Sets the samples from `start` on, which is a multiple of the row's size.
pub inline fn Signal.set_row(edit self, start: Size, samples: Row) {
  (layer, place) = (start >> u64(@teeth).trailing_zeros(), start & (@teeth - 1))
  @rows[place / row_size * @layers + layer] = samples
}

// The power at so many cycles in the padded signal, and at one cycle fewer and one more.
pub data Bin { cycles: Size, below: F64, power: F64, above: F64 }

// Visits each bin from zero to half the sample rate that has at least `share` of the greatest power
// so far, in no useful order. Returns the greatest power of all.
pub fn Signal.for_each_strong_bin(edit self, share: F64, visit: fn(Bin)) -> F64 {
  spacing = @size / @teeth

  // The outer two lanes are only there as neighbors. The spectrum of a real signal is symmetrical,
  // so the upper half of each comb stands for the lower half of one that's left out.
  var greatest = 0.0
  for first_comb in -1..spacing / 2 by row_size - 2 {
    @transform(first_comb)

    var at: Size = 0
    while find_strong(@values, at, share * greatest) is some((found, powers)) {
      at = found + 1
      tooth = reverse_digits(found, @teeth)
      for lane in 1..min(row_size - 1, spacing / 2 - first_comb + 1) {
        comb = first_comb + lane
        cycles = tooth * spacing + comb
        (below, power, above) = (powers[lane - 1], powers[lane], powers[lane + 1])
        var bin = Bin { cycles, below, power, above }
        if cycles > @size / 2 {
          if comb == 0 or 2 * comb == spacing { continue }  // These combs are their own mirrors.
          bin = Bin { cycles: @size - cycles, below: above, power, above: below }
        }

        greatest = max(greatest, power)
        if power >= share * greatest { visit(bin) }
      }
    }
  }

  greatest
}

// Leaves the teeth of eight combs in `values`, in the order of their reversed digits.
fn Signal.transform(edit self, first_comb: Int) {
  fold(@rows, List.filled_by(@layers, i => @phases(first_comb, i * @teeth)), edit @values)

  depth = u64(@teeth).trailing_zeros() / 2
  phases = List.filled_by(depth, i => @phases(first_comb, @teeth >> (2 * (i + 1))))
  split_fully(edit @values, 0, phases, @turns)
}

// This many values fit in the processor's nearest cache.
const cached_values = 256

// Splits a block that starts at `start` all the way down to single teeth. `phases` has an item for
// each step down. A large block's quarters are finished in turn, so that each stays in the cache.
fn split_fully(edit block: [Complex], start: Size, phases: [Complex], turns: [(F64, F64)]) {
  if block.size <= cached_values {
    for i, phase in phases {
      split(edit block, start, block.size >> (2 * (i + 1)), phase, turns)
    }

    return
  }

  quarter = block.size / 4
  split(edit block, start, quarter, phases[0], turns)
  for i in 0..4 {
    split_fully(edit block.chunk(i, quarter), start + i * quarter, phases[1..], turns)
  }
}

// How far each of eight bins, from `first_bin` up, turns in this many samples.
fn Signal.phases(self, first_bin: Int, samples: Size) -> Complex {
  angles = row_of(k => -tau * F64((first_bin + k) * samples % @size) / F64(@size))
  Complex { real: row_of(k => angles[k].cos()), imaginary: row_of(k => angles[k].sin()) }
}

// Adds up the signal's layers, each turned by its own phase.
simd fn fold(rows: [Row], phases: [Complex], edit values: [Complex]) {
  for place in 0..values.size / row_size {
    layers = rows.chunk(place, phases.size)
    var real = [zeros; row_size], imaginary = [zeros; row_size]
    for layer, phase in phases {
      for i in 0..row_size {
        sample = layers[layer][i]
        real[i] = row_of(k => sample.mul_add(phase.real[k], real[i][k]))
        imaginary[i] = row_of(k => sample.mul_add(phase.imaginary[k], imaginary[i][k]))
      }
    }

    for i in 0..row_size {
      values[place * row_size + i] = Complex { real: real[i], imaginary: imaginary[i] }
    }
  }
}

// Splits each block of four quarters into four blocks, which each serve every fourth of its teeth.
simd fn split(
  edit values: [Complex],
  start: Size,
  quarter: Size,
  phases: Complex,
  turns: [(F64, F64)],
) {
  (blocks_before, all_blocks) = (start / (4 * quarter), turns.size / quarter)
  for number in 0..values.size / (4 * quarter) {
    (cos, sin) = turns[quarter * reverse_digits(blocks_before + number, all_blocks)]
    once = phases.times(Complex { real: row_of(_ => cos), imaginary: row_of(_ => sin) })
    twice = once.times(once)
    thrice = twice.times(once)

    edit block = values.chunk(number, 4 * quarter)
    for i in 0..quarter {
      (a, b) = (block[i], block[i + quarter].times(once))
      (c, d) = (block[i + 2 * quarter].times(twice), block[i + 3 * quarter].times(thrice))
      (even_sum, even_difference) = (a.plus(c), a.minus(c))
      odd_sum = b.plus(d)
      odd_turned = Complex {  // -i (b - d)
        real: row_of(k => b.imaginary[k] - d.imaginary[k]),
        imaginary: row_of(k => d.real[k] - b.real[k]),
      }

      block[i] = even_sum.plus(odd_sum)
      block[i + quarter] = even_difference.plus(odd_turned)
      block[i + 2 * quarter] = even_sum.minus(odd_sum)
      block[i + 3 * quarter] = even_difference.minus(odd_turned)
    }
  }
}

// Reverses the base-4 digits of a number below `limit`, which is a power of four up to 65,536.
inline fn reverse_digits(number: Size, limit: Size) -> Size {
  pairs = ((number & 0x3333) << 2) | ((number >> 2) & 0x3333)
  fours = ((pairs & 0x0f0f) << 4) | ((pairs >> 4) & 0x0f0f)
  (Int(u16(fours).swap_bytes()) * limit) >> 16
}

// Finds the next value that has at least this much power in some lane, and each lane's power.
simd fn find_strong(values: [Complex], start: Size, least: F64) -> (Size, Row)? {
  for at in start..values.size {
    value = values[at]
    powers = row_of(k => value.real[k] * value.real[k] + value.imaginary[k] * value.imaginary[k])
    var strong: u64 = 0
    for k in 0..row_size {
      strong |= if powers[k] >= least { u64(1) << k } else { 0 }
    }

    if strong != 0 { return (at, powers) }
  }

  none
}
