// Turns the name of a note, such as A2 or Bb1, into its frequency, and a frequency into a name.

// A note keeps its spelling, so A#1 and Bb1 are different notes with the same frequency.
pub type Note { letter: Letter, accidental: Accidental, octave: Octave }

// Octaves start at C.
table Letter | symbol: Str | semitones: Int {
  c          | "C"         | 0
  d          | "D"         | 2
  e          | "E"         | 4
  f          | "F"         | 5
  g          | "G"         | 7
  a          | "A"         | 9
  b          | "B"         | 11
}

table Accidental | symbol: Str | semitones: Int {
  flat           | "b"         | -1
  natural        | ""          | 0
  sharp          | "#"         | 1
}

type Octave = Int where 0 <= it <= 8

pub Note is Shown {
  fn text(self) -> Text { "{@letter.symbol}{@accidental.symbol}{@octave}" }
}

pub Note is FromText {
  misfit = "must be a capital from A to G, an optional # or b, and an octave from 0 to 8, as in F#2"

  fn read(text: Str) -> Note? {
    if text.size < 2 { return none }

    (bytes, last) = (text.bytes, text.size - 1)
    Note {
      letter: try Letter.all.first_where(each => each.symbol.bytes == bytes[..1]),
      accidental: try Accidental.all.first_where(each => each.symbol.bytes == bytes[1..last]),
      octave: try Octave.of(try bytes[last].to_digit(10)),
    }
  }
}

// In equal temperament, where A4 is 440 Hz.
pub fn Note.hertz(self) -> F64 {
  above_c4 = 12 * (@octave - 4) + @letter.semitones + @accidental.semitones
  440.0 * (F64(above_c4 - Letter.a.semitones) / 12.0).exp2()
}

const note_names: List<Text> = ["C", "C#", "D", "D#", "E", "F", "F#", "G", "G#", "A", "A#", "B"]

// The nearest note in equal temperament, and how many cents sharp or flat of it the frequency is.
pub fn note_name(hertz: F64) -> Text {
  // A4 is 440 Hz, and 57 semitones above C0, which is about the lowest note that anyone can hear.
  above_c0 = (5700.0 + 1200.0 * (hertz / 440.0).log2()).round().to_int() else panic("no frequency")
  semitones = (above_c0 + 50).floor_div(100)
  if semitones < 0 { return "below hearing" }

  name = "{note_names[semitones % 12]}{semitones / 12}"
  cents = above_c0 - 100 * semitones
  if cents == 0 { name } else if cents > 0 { "{name} +{cents}c" } else { "{name} {cents}c" }
}
