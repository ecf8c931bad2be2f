fn hertz_of(name: Str) -> F64 { (Note.read(name) else panic("{name} is refused")).hertz() }

test "notes have the textbook's frequencies" {
  expect hertz_of("A4") == 440.0 and hertz_of("A0") == 27.5 and hertz_of("A8") == 7040.0
  for (name, hertz) in [("C0", 16.352), ("Bb1", 58.270), ("C4", 261.626), ("B8", 7902.133)] {
    expect hertz_of(name).is_near(hertz, 0.0005)
  }
}

test "any letter can be sharp or flat, even across the end of an octave" {
  for (name, same) in [("Bb1", "A#1"), ("E#2", "F2"), ("Fb2", "E2"), ("Cb4", "B3"), ("B#3", "C4")] {
    expect hertz_of(name) == hertz_of(same)
  }

  expect hertz_of("Cb0").is_near(15.434, 0.0005) and hertz_of("B#8").is_near(8372.018, 0.0005)
}

test "every note keeps its spelling, and is where the report puts its letter" {
  for letter in "ABCDEFG".chars {
    for octave in 0..=8 {
      for (sign, semitones) in [("b", -1.0), ("", 0.0), ("#", 1.0)] {
        name = "{letter}{sign}{octave}"
        expect Note.read(name) is some(note) and "{note}" == name
        expect note_name(hertz_of(name) / (semitones / 12.0).exp2()) == "{letter}{octave}"
      }
    }
  }
}

test "what isn't spelled as a note is refused" {
  for name in ["", "A", "2", "A#", "Ab", "b2", "#2", "H2", "a2", "bb2", "AB2", "A2#", "110"] {
    expect Note.read(name) is none
  }

  for name in [
    "A9", "A10", "A02", "A-1", "A+2", "A##2", "Abb2", "A#b2", " A2", "A2 ", "A♯2", "É2",
  ] {
    expect Note.read(name) is none
  }
}

test "a frequency is named by its nearest note, and how many cents it's off" {
  expect note_name(440.0) == "A4"
  expect note_name(261.63) == "C4"
  expect note_name(246.94) == "B3"
  expect note_name(550.0) == "C#5 -14c"
  expect note_name(330.0) == "E4 +2c"
  expect note_name(16.35) == "C0"
  expect note_name(15.0) == "below hearing"
}
