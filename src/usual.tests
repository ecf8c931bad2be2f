// The line that the command plays by default, which is 2 m long, at 484 N and 2.5 g a meter. Waves
// run along it at 440 m/s, so it sounds 110 Hz, and two samples are 18.3 mm.
import ./line { Line, Micrometers, Peg }

// Anywhere between its posts.
pub type Position = Int where 0 < it < 2_000_000

pub fn bare_line() -> Line { with_length(2_000_000) }

// The same cord at the same tension, between other posts.
pub fn with_length(length: Micrometers) -> Line { Line(length, 484.0, 2.5) }

// Fails if a peg doesn't fit.
pub fn with_pegs(pegs: [Peg]) -> Line {
  var pegged = bare_line()
  for peg in pegs { pegged.clip(peg) }
  pegged
}

pub fn with_pegs_that_fit(pegs: [Peg]) -> Line {
  var pegged = bare_line()
  for peg in pegs {
    pegged.clip(peg) catch _ {}
  }

  pegged
}
