import math { pi }
import ./drawn { Dozen, PegCount, Percent }
import ./drift
import ./line { Peg, sample_rate }
import ./plain { Simulation }
import ./plain_spectrum { strongest }
import ./spectrum
import ./theory { ideal }
import ./usual

fn Harp.sound(edit self, seconds: F64) -> List<F64> {
  var samples = List.filled((seconds * F64(sample_rate)).to_int() else panic("too long"), 0.0)
  @play(edit samples)
  samples
}

fn sound_of(line: Line, position: Micrometers, ring: RingSeconds, seconds: F64) -> List<F64> {
  var harp = pluck(line, position, ring)
  harp.sound(seconds)
}

fn cents_apart(a: F64, b: F64) -> F64 { (1200.0 * (a / b).log2()).abs() }

type Millimeters = Int where 100 <= it <= 4000
type Tension = Int where 100 <= it <= 2000
type Density = Int where 1 <= it <= 10

// Plucks a bare line, and compares it with Mersenne's law.
fn check_pitch(length: Micrometers, tension: F64, density: F64, at: Percent, ring: RingSeconds) {
  predicted = (tension / (density / 1000.0)).sqrt() / (2.0 * F64(length) / 1e6)
  sound = sound_of(Line(length, tension, density), length * at / 100, ring, 12.0 / predicted)
  expect cents_apart(spectrum.peaks(sound)[0].hertz, predicted) < 0.1
}

test "a bare line sounds its predicted pitch, to a tenth of a cent" (
  length: Millimeters,
  tension: Tension,
  density: Density,
  at: Percent,
) {
  if tension * 1000 > 100 * density * length * length {
    expect Line(1000 * length, F64(tension), F64(density)) fails :pitch_out_of_range(_)
    return
  }

  check_pitch(1000 * length, F64(tension), F64(density), at, ring: 4.0)
}

test "any bare line sounds its predicted pitch, at any ring time" (at: Percent) {
  set_time_limit(120s)

  line = drawn.bare_line()
  trace(line)
  check_pitch(line.length, line.tension, line.density, at, drawn.ring(24.0 / line.bare_pitch()))
}

test "the highest lines are in tune, with the most and the least damping" {
  ring = each(0.1, 1000.0)
  for length in 44_000..55_000 by 500 { check_pitch(length, 484.0, 2.5, 15, ring) }
}

test "a line at 1 Hz is in tune" { check_pitch(220_000_000, 484.0, 2.5, 15, ring: 30.0) }

test "a bare line's overtones are harmonics, as loud as a plucked string's" {
  peaks = strongest(spectrum.peaks(sound_of(usual.bare_line(), 130_000, 1000.0, 0.2)), 10)
  expect peaks.size == 10
  for i, peak in peaks {
    n = F64(i + 1)
    expect cents_apart(peak.hertz, 110.0 * n) < 0.1
    expected = (n * pi * 0.065).sin() / n / (pi * 0.065).sin()
    expect (peak.level - 20.0 * expected.log10()).abs() < 0.1
  }
}

test "a pluck in the middle has no even harmonics" {
  peaks = strongest(spectrum.peaks(sound_of(usual.bare_line(), 1_000_000, 4.0, 0.2)), 4)
  expect peaks.map(peak => peak.hertz.round()) == [110.0, 330.0, 550.0, 770.0]
}

test "the sound is the same however it's divided into buffers" (first: u8, second: u8) {
  var whole = pluck(usual.bare_line(), 300_000, 4.0), parts = copy whole
  var expected = List.filled(Int(first) + second, 0.0), actual = copy expected
  whole.play(edit expected)
  parts.play(edit actual[..first])
  parts.play(edit actual[first..])
  expect actual == expected
}

type Place = Int where 19 <= it <= 1981  // in millimeters
type Weight = F64 where 0.0 <= it <= 10.0

fn peg_at(millimeters: Int, weight: F64) -> Peg { Peg { position: 1000 * millimeters, weight } }

test "one peg lowers the note as theory says" (place: Place, weight: Weight) {
  line = usual.with_pegs([peg_at(place, weight)])
  peaks = spectrum.peaks(sound_of(line, 290_000, 4.0, 0.5))
  expect cents_apart(peaks[0].hertz, ideal(line).mode(1)) < 0.1
}

test "a dozen pegs sound the first twelve modes that theory gives" {
  pegs = List.filled_by(12, i => peg_at(100 + 151 * i + i * i % 7, 1.0 + F64(i % 3) / 4.0))
  line = usual.with_pegs(pegs)
  peaks = spectrum.peaks(sound_of(line, 50_000, 10.0, 2.0))
  for i in 0..12 {
    expect cents_apart(peaks[i].hertz, ideal(line).mode(i + 1)) < 1.0
  }
}

// The tolerance is the window's half-width, within which two modes can blur together, and the
// simulation's own error.
test "every peak is one of the line's modes" (pegs: List<(Place, Weight)>, at: Percent) {
  line = usual.with_pegs_that_fit(pegs.map(((place, weight)) => peg_at(place, weight)))
  for peak in spectrum.peaks(sound_of(line, 20_000 * at, 1.0, 0.5)) {
    tolerance = 8.0 + peak.hertz * drift.share_at(peak.hertz)
    expect ideal(line).has_mode_between(peak.hertz - tolerance, peak.hertz + tolerance)
  }
}

// Half a cent is for the measurement.
test "pegs on any line lower the note as theory says, and every peak is a mode" (
  count: Dozen,
  at: Percent,
) {
  set_time_limit(120s)

  bare = drawn.bare_line()
  heaviest = min(drawn.weight_of(bare), 1e6)
  line = drawn.with_pegs(bare, count, heaviest / 1000.0, heaviest)
  theory = ideal(line)

  // That's long enough to tell the note from the next mode.
  seconds = 8.0 / min(theory.mode(1), theory.mode(2) - theory.mode(1))
  peaks = spectrum.peaks(sound_of(line, line.length * at / 100, drawn.ring(2.0 * seconds), seconds))
  expect cents_apart(peaks[0].hertz, theory.mode(1)) < 0.5 + drift.cents_on(line)
  for peak in peaks {
    tolerance = 4.0 / seconds + peak.hertz * drift.share_at(peak.hertz)
    expect theory.has_mode_between(peak.hertz - tolerance, peak.hertz + tolerance)
  }
}

test "moving a peg by a ninth of a sample always shifts the note" {
  var previous = 110.0
  for place in 500..=520 {
    line = usual.with_pegs([peg_at(place, 3.0)])
    hertz = strongest(spectrum.peaks(sound_of(line, 290_000, 4.0, 0.2)), 9)[0].hertz
    expect hertz < previous
    previous = hertz
  }
}

// No sample can have more than all the energy of the pluck, less 60 dB for each ring time.
fn check_dies_away(line: Line, position: Micrometers, ring: RingSeconds, seconds: F64) {
  left = F64(position) / F64(line.length)
  energy = 2.0 * line.samples_along(line.length) / (left * (1.0 - left))
  sound = sound_of(line, position, ring, seconds)
  expect sound.any(sample => sample != 0.0)
  for i, sample in sound {
    expect sample.abs() <= energy.sqrt() * F64(10).pow(-3.0 * F64(i) / F64(sample_rate) / ring)
  }
}

type Magnitude = Int where -9 <= it <= 6

fn by_magnitude(pegs: [(Place, Magnitude)]) -> List<Peg> {
  pegs.map(((place, magnitude)) => peg_at(place, F64(10).powi(magnitude)))
}

test "every pluck dies away" (pegs: List<(Place, Magnitude)>, position: usual.Position) {
  line = usual.with_pegs_that_fit(by_magnitude(pegs))
  check_dies_away(line, position, ring: 0.1, seconds: 0.5)
}

// A wave goes there and back twice, so that every peg has a say.
fn two_periods_and_more(line: Line) -> Size {
  4000 + 4 * (line.samples_along(line.length).to_int() else panic("the pitch is in range"))
}

// The share of a wave's size that's left after falling by 60 dB in each ring time.
fn share_left(ring: RingSeconds, samples: Size) -> F64 {
  F64(10).pow(-3.0 * F64(samples) / 48_000.0 / ring)
}

// This sets the two simulations side by side, since it's the plain one whose energy can be read.
test "on any line, the energy falls by 60 dB in each ring time, and no sample has more" (
  count: PegCount,
) {
  set_time_limit(120s)

  line = drawn.pegged_line(count)
  (position, ring) = (drawn.position(line), drawn.ring())
  var harp = pluck(line, position, ring), simulation = Simulation(line, position, ring)
  var block = List.filled(two_periods_and_more(line) / 20, 0.0)

  // The first few samples are taken singly, where a gain has no loss to hide behind.
  for size in List.filled(5, 1) + List.filled(20, block.size) {
    before = simulation.energy()
    harp.play(edit block[..size])
    for i, sample in block[..size] {
      expect sample.is_near(simulation.next_sample(), 1e-80)
      expect sample.abs() <= before.sqrt() * share_left(ring, i) * (1.0 + 1e-9) + 1e-80
    }

    expect simulation.energy() <= before * share_left(ring, size).powi(2) * (1.0 + 1e-9) + 1e-160
  }
}

// No sample has more than the energy, so this is why none can be louder than `loudest_possible`.
test "the loudest possible sample allows for nine times the most that the energy could give" (
  count: PegCount,
  after: u32,
) {
  line = drawn.pegged_line(count)
  (position, ring) = (drawn.position(line), drawn.ring())
  harp = pluck(line, position, ring)
  expect harp.loudest_possible(after: 0) >= 9.0 * Simulation(line, position, ring).energy().sqrt()

  // It then falls as the energy does. Any slower would only cost time, but faster would lose sound.
  for samples in [1, 48_000, Int(after)] {
    share = harp.loudest_possible(after: samples) / harp.loudest_possible(after: 0)
    expected = share_left(ring, samples)
    expect (share - expected).abs() <= 1e-6 * expected + 1e-200
  }
}

test "on any line, every sample is under a ninth of the loudest possible, and the pluck dies away" (
  count: PegCount,
) {
  set_time_limit(120s)

  line = drawn.pegged_line(count)
  (position, ring) = (drawn.position(line), drawn.ring())
  seconds = min(F64(two_periods_and_more(line)) / 48_000.0, 10.0 * ring)
  check_dies_away(line, position, ring, seconds)
  var harp = pluck(line, position, ring)
  for i, sample in harp.sound(seconds) {
    expect 9.0 * sample.abs() <= harp.loudest_possible(after: i)
  }
}

test "on any line, a pluck is at rest once it has faded by 2,000 dB, and no sooner" (
  count: PegCount,
) {
  line = drawn.pegged_line(count)
  ring = drawn.ring()
  ring_times = F64(pluck(line, drawn.position(line), ring).samples_to_rest) / 48_000.0 / ring
  expect (60.0 * ring_times - 2000.0).abs() < 0.02
}

// Pegs can keep the motion from the left post at first, and let it through later.
test "what's heard can fall by less than 60 dB in a ring time, though the energy can't" {
  (pegs, position, ring, fall) = each(
    ([(1130, 131.0), (280, 418.0), (150, 67.0)], 1_390_000, 0.1, 52.1),
    ([(190, 41.0), (460, 99.0), (1370, 3.0)], 1_810_000, 4.0, 57.3),
  )
  line = usual.with_pegs(pegs.map(((place, weight)) => peg_at(place, weight)))
  sizes = sound_of(line, position, ring, 2.0 * ring).map(sample => sample.abs())
  (peak, later) = (sizes.max() else 0.0, sizes[sizes.size / 2..].max() else 0.0)
  expect (20.0 * (peak / later).log10() - fall).abs() < 0.2
  check_dies_away(line, position, ring, 2.0 * ring)
}

// The pluck's kink takes a tenth of a second to reach the left post.
test "even a bare line's loudest sample can come after a whole ring time" {
  line = Line(10_000_000, 100.0, 10.0)
  sound = sound_of(line, 9_990_000, ring: 0.1, seconds: 0.2)
  expect sound.find_max_by(sample => sample.abs()) is some(at) and at > sample_rate / 10
  check_dies_away(line, 9_990_000, ring: 0.1, seconds: 0.2)
}

test "a pluck dies away on a line that's packed with pegs" {
  weight = each(0.0, 1e-6, 3.0, 1e6)
  line = usual.with_pegs(List.filled_by(104, i => peg_at(19 * (i + 1), weight)))
  expect line.pegs.size == 104
  check_dies_away(line, 28_000, ring: each(0.1, 1000.0), seconds: 0.5)
}

test "a dead sound never turns into slow subnormal floats" {
  sound = sound_of(usual.with_pegs([peg_at(500, 3.0), peg_at(1200, 50.0)]), 290_000, 0.1, 12.0)
  expect sound.all(sample => sample == 0.0 or sample.abs() >= F64.smallest_normal())
  expect sound.last_items(1000).all(sample => sample.abs() < 1e-100)
}

test "the heaviest damping leaves the overtones in tune" {
  for peak in strongest(
    spectrum.peaks(sound_of(usual.with_length(1_400_000), 14_000, 0.1, 0.06)),
    20,
  ) {
    harmonic = peak.hertz / (440.0 / 2.8)
    expect cents_apart(harmonic, harmonic.round()) < 1.0
  }
}

fn check_same_as_plain(line: Line, position: Micrometers, ring: RingSeconds, count: Size) {
  var harp = pluck(line, position, ring), sound = List.filled(count, 0.0)
  harp.play(edit sound[..count / 3])
  harp.play(edit sound[count / 3..])
  expect sound == plain.sound(line, position, ring, count)
}

test "every sample is exactly the plain simulation's" (
  pegs: List<(Place, Magnitude)>,
  position: usual.Position,
  ring: RingSeconds,
) {
  line = usual.with_pegs_that_fit(by_magnitude(pegs))
  check_same_as_plain(line, position, ring, 1000)
}

test "with any number of pegs and the shortest stretches, every sample is the plain simulation's" {
  for count in 0..=65 {
    for gap in [19, 29] {
      pegs = List.filled_by(count, i => peg_at(gap * (i + 1) + i * i % (gap - 18), F64(i % 6)))
      line = usual.with_pegs(pegs)
      expect line.pegs.size == count
      check_same_as_plain(line, 1_700_000, 4.0, 500)
    }
  }
}

test "on any line, every sample is exactly the plain simulation's" (count: PegCount) {
  line = drawn.pegged_line(count)

  // A wave has time to cross the line, so that every peg is heard.
  crossing = line.samples_along(line.length).to_int() else panic("the pitch is in range")
  check_same_as_plain(line, drawn.position(line), drawn.ring(), crossing + 500)
}
