// Chooses the line's tension from --tension or --note. All that --note changes in the command is
// here: it can't be given with --tension, it heads the report, and it adds to a refused gap.
import cli
import ./line { GramsPerMeter, Micrometers, Newtons, Peg, Refusal }
import ./note { Note }
import ./tuning

const usual_newtons = 484.0

pub type Tension { pub readonly newtons: Newtons, tuned_to: Note? = none }

pub fn Tension.new(
  given: Newtons?,
  wanted: Note?,
  length: Micrometers,
  density: GramsPerMeter,
  pegs: [Peg],
) -> Tension {
  note = wanted else return Tension { newtons: given else usual_newtons }
  if given is not none { fail Clash {} }
  Tension { newtons: tuning.tension_for(note, length, density, pegs), tuned_to: note }
}

// Both options were given.
pub data Clash {}

Clash is Shown {
  fn text(self) -> Text {
    "--note sets the tension, so it can't be given with --tension"
  }
}

// A bad tension stops the options being read, but --note is to be refused with any tension at all.
pub fn clash_behind(error: cli.Error) -> Clash? {
  if error.name == "--tension" and is_note_given() { Clash {} } else { none }
}

// An option's value can't look like an option, so this word can only be --note itself.
fn is_note_given() -> Bool {
  for word in Env.args() {
    if word == "--" { break }
    if word.cut('=').0 == "--note" { return true }
  }

  false
}

// What the report starts with, which is nothing unless the line was tuned.
pub fn Tension.heading(self) -> Text {
  note = @tuned_to else return ""
  "Tuned to {note} with a tension of {@printed()} N.\n"
}

// A peg that was refused on a line with this tension.
pub data RefusedPeg { refusal: Refusal, tension: Tension }

RefusedPeg is Shown {
  fn text(self) -> Text {
    if @tension.tuned_to is none { return "{@refusal}" }

    @refusal.message(
      after_gap: " at the tuned tension of {@tension.printed()} N, "
        + "and moving a peg can change both, so leave some room to spare"
    )
  }
}

// As it can be given to --tension.
fn Tension.printed(self) -> Text { @newtons.without_exponent() }
