import math { pi }
import ./line { sample_rate }
import ./spectrum

// Waves run along this line at 440 m/s, so it sounds at 110 Hz.
fn two_meters() -> Line { Line(2_000_000, 484.0, 2.5) }

fn Harp.sound(edit self, seconds: F64) -> List<F64> {
  var samples = List.filled((seconds * F64(sample_rate)).to_int() else panic("too long"), 0.0)
  @play(edit samples)
  samples
}

fn sound_of(line: Line, position: Micrometers, ring: RingSeconds, seconds: F64) -> List<F64> {
  var harp = pluck(line, position, ring)
  harp.sound(seconds)
}

fn cents_apart(a: F64, b: F64) -> F64 { (1200.0 * (a / b).log2()).abs() }

type Millimeters = Int where 100 <= it <= 4000
type Tension = Int where 100 <= it <= 2000
type Density = Int where 1 <= it <= 10
type Percent = Int where 1 <= it <= 99

// Plucks a bare line, and compares it with Mersenne's law.
fn check_pitch(length: Micrometers, tension: F64, density: F64, at: Percent, ring: RingSeconds) {
  predicted = (tension / (density / 1000.0)).sqrt() / (2.0 * F64(length) / 1e6)
  sound = sound_of(Line(length, tension, density), length * at / 100, ring, 12.0 / predicted)
  expect cents_apart(spectrum.strongest(sound, 1000)[0].hertz, predicted) < 0.1
}

test "a bare line sounds its predicted pitch, to a tenth of a cent" (
  length: Millimeters,
  tension: Tension,
  density: Density,
  at: Percent,
) {
  if tension * 1000 > 100 * density * length * length {
    expect Line(1000 * length, F64(tension), F64(density)) fails :pitch_out_of_range(_)
    return
  }

  check_pitch(1000 * length, F64(tension), F64(density), at, ring: 4.0)
}

test "the highest lines are in tune, with the most and the least damping" {
  ring = each(0.1, 1000.0)
  for length in 44_000..55_000 by 500 { check_pitch(length, 484.0, 2.5, 15, ring) }
}

test "a line at 1 Hz is in tune" { check_pitch(220_000_000, 484.0, 2.5, 15, ring: 30.0) }

test "a bare line's overtones are harmonics, as loud as a plucked string's" {
  peaks = spectrum.strongest(sound_of(two_meters(), 130_000, 1000.0, 0.2), 10)
  expect peaks.size == 10
  for i, peak in peaks {
    n = F64(i + 1)
    expect cents_apart(peak.hertz, 110.0 * n) < 0.1
    expected = (n * pi * 0.065).sin() / n / (pi * 0.065).sin()
    expect (peak.level - 20.0 * expected.log10()).abs() < 0.1
  }
}

test "a pluck in the middle has no even harmonics" {
  peaks = spectrum.strongest(sound_of(two_meters(), 1_000_000, 4.0, 0.2), 4)
  expect peaks.map(peak => peak.hertz.round()) == [110.0, 330.0, 550.0, 770.0]
}

test "the sound is the same however it's divided into buffers" (first: u8, second: u8) {
  var whole = pluck(two_meters(), 300_000, 4.0), parts = copy whole
  var expected = List.filled(Int(first) + second, 0.0), actual = copy expected
  whole.play(edit expected)
  parts.play(edit actual[..first])
  parts.play(edit actual[first..])
  expect actual == expected
}
