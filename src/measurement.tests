// Most of these read the tones from the report, as a user would.
import sim
import ./drawn { Dozen, Percent }
import ./drift
import ./line { Peg }
import ./listening { longest_listen, start_of }
import ./modes { exact_hertz }
import ./report { frequencies }
import ./theory { ideal }
import ./usual

pub fn table_for(line: Line, ring: RingSeconds, take sound: Listener, count: Int) -> Text {
  frequencies(line, measure(line, ring, edit sound), count)
}

type Length = Int where 1_400_000 <= it <= 20_000_000

// These are the worst conditions that get a table: the fewest periods, and the fastest fade.
test "the shortest sound that's measured gives the pitch within a cent, and only harmonics" (
  length: Length,
  at: Percent,
) {
  line = usual.with_length(length)
  ring = 2.0 * fewest_periods / line.bare_pitch()
  var sound = start_of(line, length * at / 100, ring, 1 << 30)
  peaks = sound.peaks()
  expect (1200.0 * (peaks[0].hertz / line.bare_pitch()).log2()).abs() < 1.0
  for i, peak in peaks {
    harmonic = peak.hertz / line.bare_pitch()
    if i > 0 {
      expect harmonic - peaks[i - 1].hertz / line.bare_pitch() > 0.95
    }

    // Above this, first-order filters really do put the overtones a few cents out.
    if peak.hertz < 5000.0 { expect (harmonic - harmonic.round()).abs() < 0.05 }
  }
}

// The first column of a table, which has no rows if no frequency was found.
fn listed_in(text: Str) -> List<F64> {
  text.lines().filter_map(each => each.words().first()?.to_float())
}

// In hertz, a tone may be a cent from a real string's, and the simulation's own error besides.
fn allowance(line: Line, hertz: F64) -> F64 {
  hertz * (0.000_58 + drift.share_on(line) + drift.share_at(hertz))
}

// The lightest pegs are a hundredth of the line's weight.
fn crowded_pluck(count: Dozen) -> (Line, RingSeconds, Listener) {
  line = drawn.crowded_line(count, divisor: 100.0)
  (sample_count, ring) = drawn.short_sound(line)
  (line, ring, start_of(line, drawn.position(line), ring, sample_count))
}

test "on any line, the report lists only modes, each once, and has one for every peak" (
  count: Dozen,
) {
  set_time_limit(120s)

  (line, ring, heard) = crowded_pluck(count)
  var sound = heard
  text = table_for(line, ring, sound, 1_000_000)
  listed = listed_in(text)
  floor = spectrum.lowest_measurable(sound.size)

  for i, hertz in listed {
    tolerance = 0.005 + allowance(line, hertz)  // The table is rounded.
    expect ideal(line).has_mode_between(hertz - tolerance, hertz + tolerance)
    expect hertz >= floor - 0.005 and (i == 0 or hertz > listed[i - 1])
  }

  if listed.first() is some(lowest) {
    expect text.contains("Hz is {lowest.to_fixed(2)} Hz") and text.contains(" 0.0  #")
  }

  // The window spreads a tone over four cycles, so that's as far as a peak can be from its cause.
  reach = 4.0 * F64(sample_rate) / F64(sound.size)
  for peak in sound.peaks() {
    expect peak.hertz < floor + reach or listed.any(hertz => (hertz - peak.hertz).abs() < reach)
  }
}

fn is_well_below(hertz: F64, lowest: F64) -> Bool {
  1200.0 * (lowest / hertz).log2() > 1.0 and lowest - hertz > 0.01
}

// This goes through the modes one by one, and pays no heed to how loud they are.
fn expect_no_mode_denied(line: Line, measured: Measurement) {
  text = frequencies(line, measured, 1)
  var above = 5.0 * F64(sample_rate) / F64(measured.sample_count)
  lowest = measured.lowest() else {
    expect text
      == "No frequency could be picked out, "
        + "and anything under {above.to_fixed(2)} Hz is too low to measure.\n"
    return
  }

  var number = 1
  while is_well_below(exact_hertz(measured.modes, number), lowest) {
    above = max(above, measured.modes.mode(number).hertz)
    number += 1
  }

  expect text.starts_with(
    "The lowest frequency above {above.to_fixed(2)} Hz is {lowest.to_fixed(2)} Hz"
  )

  // Nor has a real string anything between the printed figures. The margin adds 0.01 Hz and their
  // rounding.
  figures = text.words().filter_map(word => word.to_float())
  margin = 0.015 + allowance(line, lowest)
  (low, high) = (figures[0] + margin, figures[1] - margin)
  expect low >= high or not ideal(line).has_mode_between(low, high)
}

test "on any line, the lowest frequency is only said to be so above the mode before it" (
  count: Dozen,
) {
  set_time_limit(120s)

  (line, ring, heard) = crowded_pluck(count)
  var sound = heard
  expect_no_mode_denied(line, measure(line, ring, edit sound) else panic("it's long enough"))
}

// A tonne near the middle puts the modes in pairs, which are drawn to be on both sides of a cent
// and of 0.01 Hz apart.
test "the lowest frequency denies no mode, whichever the sound misses and however close they are" (
  count: Dozen,
) {
  var line = drawn.pegged_line(if Sim.below(2) == 0 { 0 } else { count })
  place = (F64(line.length) * (0.5 + drawn.between(1e-5, 1e-2))).to_int() else panic("it's finite")
  line.clip(Peg { position: place, weight: 1e6 }) catch _ {}

  modes = Modes(line, drawn.ring(22.0))
  for number in 1..=20 {
    hertz = modes.mode(number).hertz * cent.pow(F64(Sim.below(19) - 9) / 10.0)
    if spectrum.lowest_measurable(longest_listen) <= hertz < F64(sample_rate) / 2.0 {
      peaks: List<Peak> = [Peak { hertz, level: 0.0 }]
      expect_no_mode_denied(line, Measurement { peaks, sample_count: longest_listen, modes })
    }
  }
}

type OneToThree = Int where 1 <= it <= 3

// A tenth of a second can't measure anything under 50 Hz, and these pegs put modes on both sides of
// that. Frequencies within its 40 Hz of each other may be reported as one.
test "a longer sound has nothing strong where a short one's report says that there's nothing" (
  count: OneToThree,
  at: Percent,
) {
  line = drawn.with_pegs(usual.bare_line(), count, 5.0, 50.0)
  position = 20_000 * at
  text = table_for(line, 1000.0, start_of(line, position, 1000.0, 4800), 1)
  if text.starts_with("No frequency could be picked out") { return }

  figures = text.words().filter_map(word => word.to_float())
  (floor, lowest) = (figures[0], figures[1])

  var longer = start_of(line, position, 1000.0, 48_000)
  for peak in longer.peaks() {
    expect peak.level < -30.0 or not (floor + 0.1 < peak.hertz < lowest - 40.0)
  }
}

test "a shorter table has the strongest rows of a longer one" {
  var line = Line(10_000_000, 100.0, 10.0)
  line.clip(Peg { position: 3_750_000, weight: 20.0 })
  line.clip(Peg { position: 4_500_000, weight: 500.0 })
  sound = start_of(line, 2_750_000, 4.0, 96_000)
  expect listed_in(table_for(line, 4.0, sound, 1000)).first_items(3) == [9.16, 9.88, 16.59]
  expect listed_in(table_for(line, 4.0, sound, 3)) == [9.88, 27.94, 40.77]
}
