// Draws lines, pegs and plucks from all that the program accepts. Most of those ranges span many
// orders of magnitude, so each order is made as likely as any other, and the two ends more so.
import sim
import ./damping { RingSeconds }
import ./line { Line, Micrometers, Peg, highest_pitch, lowest_pitch, sample_rate }

// This reaches each of the loops that play a line, which take up to 7, 15 and 23 pegs, or more.
pub type PegCount = Int where 0 <= it <= 40

// Fewer pegs, for the tests that cost more.
pub type Dozen = Int where 0 <= it <= 12
pub type FewPegs = Int where 0 <= it <= 8

// How far along a line to pluck it.
pub type Percent = Int where 1 <= it <= 99

pub fn between(low: F64, high: F64) -> F64 {
  match Sim.below(12) {
    0 => low
    1 => high
    else => (low * (high / low).pow(F64(Sim.below(1_000_000)) / 1e6)).clamp(low, high)
  }
}

pub fn ring(shortest: F64 = 0.1) -> RingSeconds { between(max(shortest, 0.1), 1000.0) }

// The pitch is chosen first, and then a length and a density that some tension can give it. Each
// range is narrowed by a hair, so that rounding can't take the line outside what's accepted.
pub fn bare_line() -> Line {
  pitch = between(lowest_pitch * 1.000_001, highest_pitch / 1.000_001)
  meters = between(max(0.001, 0.016 / pitch), min(1000.0, 158_000.0 / pitch))
  length = line.micrometers(meters)
  speed = 2.0 * pitch * F64(length) / 1e6
  density = between(max(0.01, 10.001 / speed.powi(2)), min(1e4, 0.9999e9 / speed.powi(2)))
  Line(length, speed.powi(2) * density / 1000.0, density) catch e { panic("{e}") }
}

// What the line itself weighs, in grams.
pub fn weight_of(bare: Line) -> F64 { bare.density * F64(bare.length) / 1e6 }

// Clips on those of the pegs that fit. A third of them are as near as they can be to the last one.
pub fn with_pegs(take bare: Line, count: Size, lightest: F64, heaviest: F64) -> Line {
  var pegged = bare, position = 0
  for _ in 0..count {
    position = if Sim.below(3) == 0 {
      position + pegged.smallest_gap
    } else {
      Sim.below(pegged.length)
    }

    if position >= pegged.length { continue }
    pegged.clip(Peg { position, weight: between(lightest, heaviest) }) catch _ {}
  }

  trace(pegged)
  pegged
}

// A line with pegs from a nanogram to a tonne.
pub fn pegged_line(count: Size) -> Line { with_pegs(bare_line(), count, 1e-9, 1e6) }

// The range of a peg's grams, from the line's own weight over `divisor` up to a hundred times that
// weight. The heavy ones crowd the line's modes together.
pub fn crowding_weights(bare: Line, divisor: F64) -> (F64, F64) {
  (min(weight_of(bare) / divisor, 1e6), min(100.0 * weight_of(bare), 1e6))
}

pub fn crowded_line(count: Dozen, divisor: F64) -> Line {
  bare = bare_line()
  (lightest, heaviest) = crowding_weights(bare, divisor)
  with_pegs(bare, count, lightest, heaviest)
}

// Enough samples to measure the line, but too few to tell crowded modes apart, and a ring time
// that's long enough for them all to be measured.
pub fn short_sound(pegged: Line) -> (Size, RingSeconds) {
  seconds = min(between(8.1, 40.0) / pegged.bare_pitch(), 10.0)
  sample_count =
    (seconds * F64(sample_rate)).ceil().to_int(0, 1 << 19) else panic("it's ten seconds at most")
  (sample_count, ring(2.0 * seconds))
}

// A pluck is anywhere, or very near a post, or on a peg.
pub fn position(pegged: Line) -> Micrometers {
  near = between(1.0, F64(pegged.length - 1)).to_int() else panic("it's a length")
  chosen = match Sim.below(5) {
    0 => near
    1 => pegged.length - near
    2 if not pegged.pegs.is_empty() => pegged.pegs[Sim.below(pegged.pegs.size)].position
    else => 1 + Sim.below(pegged.length - 1)
  }

  trace(chosen)
  chosen
}
