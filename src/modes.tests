import ./drawn { Dozen }
import ./drift
import ./harp { pluck }
import ./line { Peg }
import ./spectrum
import ./theory { ideal }
import ./usual

test "on any line, the note is the ideal string's, to within the simulation's error" (
  count: Dozen,
) {
  line = drawn.pegged_line(count)
  note = ideal(line).mode(1)
  hertz = Modes(line, drawn.ring()).hertz_with(1.0)

  // That's a tenth of a cent, and the simulation's own error.
  share = 0.000_06 + drift.share_on(line)
  expect (hertz - note).abs() < 1e-5 + note * share
}

// Here the ideal string is up to a semitone out, and only the simulation's own modes will do.
test "a high line's peaks are at its modes, right up to half the sample rate" {
  var line = usual.with_length(133_421)
  line.clip(Peg { position: 21_200, weight: 0.000_438_5 })
  line.clip(Peg { position: 90_100, weight: 2.610_969_3 })
  var harp = pluck(line, 43_637, 0.336), sound = List.filled(3998, 0.0)
  harp.play(edit sound)

  (modes, peaks) = (Modes(line, 0.336), spectrum.peaks(sound))
  expect peaks.any(peak => peak.hertz > 23_990.0)
  for peak in peaks {
    expect modes.has_one_within_a_cent(peak.hertz)
    expect is_within_a_cent(peak.hertz, modes.nearest(peak.hertz).hertz)
  }
}

test "between two modes, the nearer is chosen" {
  modes = Modes(usual.bare_line(), 4.0)
  expect [54.0, 56.0, 164.0, 166.0].map(hertz => modes.nearest(hertz).hertz.round_to(2))
    == [0.0, 110.0, 110.0, 220.0]
  expect modes.has_one_within_a_cent(each(109.94, 110.06))
  expect not modes.has_one_within_a_cent(each(109.93, 110.07))
}

// This halves the ratio of its two ends, so it's as exact for a low mode as for a high one.
pub fn exact_hertz(modes: Modes, number: Int) -> F64 {
  var low = 1e-9, high = highest_hertz
  for _ in 0..50 {
    middle = (low * high).sqrt()
    if modes.half_waves(middle) < F64(number) { low = middle } else { high = middle }
  }

  low
}

type Number = Int where 1 <= it <= 100

test "on any line, a mode is near just the frequencies that are within so many cents of it" (
  count: Dozen,
  number: Number,
) {
  modes = Modes(drawn.pegged_line(count), drawn.ring())
  hertz = exact_hertz(modes, number)
  for cents in [-5.01, -4.99, 0.0, 4.99, 5.01] {
    expect modes.is_near(number, hertz * F64(2).pow(cents / 1200.0), 5.0) == (cents.abs() < 5.0)
  }
}
