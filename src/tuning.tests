import sim
import ./drawn
import ./theory { IdealString }

fn named(name: Str) -> Note { Note.read(name) else panic("{name} is refused") }

// The peg takes the note down to where x tan x = 1, so the tension is 484 / (0.8603336 / (pi/2))².
test "the tension for a note is what was worked out by hand" {
  expect tension_for(named("A2"), 2_000_000, 2.5, []) == 484.0
  expect tension_for(named("A3"), 2_000_000, 2.5, []) == 1936.0

  central = Peg { position: 1_000_000, weight: 5.0 }
  expect tension_for(named("A2"), 2_000_000, 2.5, [central]) == 1613.43
}

test "a tension of any size is rounded to six figures" {
  expect to_six_figures(0.0) == 0.0
  expect to_six_figures(1.234_564_9e-12) == 1.234_56e-12
  expect to_six_figures(0.1 + 0.2) == 0.3
  expect to_six_figures(99.999_94) == 99.9999 and to_six_figures(99.999_96) == 100.0
  expect to_six_figures(1.234_565_1e25) == 1.234_57e25
}

// These take exactly 1.890625 N and 0.1334025 N.
test "a tension that's halfway between two roundings goes up" {
  expect tension_for(named("A0"), 500_000, 2.5, []) == 1.890_63
  expect tension_for(named("A0"), 700_000, 0.09, []) == 0.133_403
  expect to_six_figures(F64(1.890_625).nextafter(0.0)) == 1.890_63
}

fn refused_tension(name: Str, length: Micrometers, density: GramsPerMeter, pegs: [Peg]) -> F64? {
  _ = tension_for(named(name), length, density, pegs) catch OutOfReach(e) { return e.tension }
  none
}

test "it's the rounded tension that has to be in range" {
  expect tension_for(named("A2"), 2_000_000, 5165.31, []) == 1e6  // 1,000,004 N
  expect refused_tension("A2", 2_000_000, 5165.32, []) == 1_000_010.0

  expect tension_for(named("A0"), 500_000, 0.013_223_14, []) == 0.01  // 0.0099999996 N
  expect refused_tension("A0", 500_000, 0.013_223_13, []) == 0.009_999_99
}

test "a line of no length takes no tension, even with a peg" {
  expect refused_tension("A2", 0, 2.5, [Peg { position: 0, weight: 3.0 }]) == 0.0
}

test "there's no tension for a peg that's off the line" {
  stray = Peg { position: 2_000_001, weight: 1e6 }
  expect tension_for(named("A2"), each(0, 2_000_000), 2.5, [stray]) fails Refusal.off_the_line(
    2_000_001
  )
}

// The theory of a loaded string shares no code with the tuning.
fn cents_from(note: Note, string: IdealString) -> F64 {
  1200.0 * (string.mode(1) / note.hertz()).log2()
}

test "on any line, the tension puts number 1 within a hundredth of a cent of the note" (
  note: Note,
  count: drawn.PegCount,
) {
  line = drawn.pegged_line(count)
  var shuffled = List<Peg>()
  for peg in line.pegs { shuffled.insert(Sim.below(shuffled.size + 1), peg) }

  // A refusal has to give the right tension too.
  tension: F64 = tension_for(note, line.length, line.density, shuffled) catch OutOfReach(refusal) {
    expect refusal.tension < 0.01 or refusal.tension > 1e6
    refusal.tension
  }

  expect cents_from(note, IdealString { ..theory.ideal(line), tension }).abs() <= 0.01

  printed = tension.without_exponent()
  expect printed.to_float() == tension
  expect printed.replace(".", "").trim_chars("0").size <= 6
}
