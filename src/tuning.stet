// Works out the tension that puts a line, with its pegs on, at a note.
import ./line { GramsPerMeter, Micrometers, Newtons, Peg, Refusal, meters, rounding }
import ./note { Note }
import ./real_string { RealString }

pub data OutOfReach { note: Note, tension: F64 }

OutOfReach is Shown {
  fn text(self) -> Text {
    "tuning this line to {@note} takes a tension of {@tension.without_exponent()} N, "
      + "and it must be from 0.01 to 1,000,000"
  }
}

// This takes no Line, since whether a line and its pegs can be modeled depends on the tension.
pub fn tension_for(
  note: Note,
  length: Micrometers,
  density: GramsPerMeter,
  pegs: [Peg],
) -> Newtons {
  if pegs.first_where(peg => peg.position > length) is some(stray) {
    fail Refusal.off_the_line(stray.position)
  }

  // A peg on a post doesn't move, and on a line of no length there's nowhere else for one.
  moving = pegs.filter(peg => 0 < peg.position < length).sorted_by(peg => peg.position)
  bare_pitch = note.hertz() / RealString(length, density, moving).multiple(1)
  wave_speed = 2.0 * meters(length) * bare_pitch
  tension = to_six_figures(wave_speed * wave_speed * density / 1000.0)
  Newtons.of(tension) else fail OutOfReach { note, tension }
}

// Works in decimal, so that the result is just what reading those six figures would give. A half
// goes up, even if binary arithmetic has left it a hair short.
fn to_six_figures(tension: F64) -> F64 {
  (digits, exponent) = (tension * (1.0 + rounding)).decimal_digits() else panic("it's finite")
  F64.from_decimal(round_digits(digits), exponent)
}

// As many as an F64 can print.
type Digits = Int where 0 <= it < 100_000_000_000_000_000

// Rounds to six significant figures, and leaves zeros in place of the rest.
fn round_digits(digits: Digits) -> Int {
  // Five parts in a million of the tension are under half a hundredth of a cent.
  claim 200_000 * (result - digits).abs() <= digits

  var unit = 1
  while digits >= 1_000_000 * unit { unit *= 10 }

  (digits + unit / 2) / unit * unit
}
