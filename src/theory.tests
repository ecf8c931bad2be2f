// The exact frequencies of an ideal string with point masses on it. This shares nothing with the
// simulation, and has no samples in it.
import math { pi, tau }
import ./line { Line }

// In newtons, kilograms and meters. Each mass has its position and its weight, from left to right.
pub data IdealString { length: F64, tension: F64, density: F64, masses: List<(F64, F64)> }

pub fn ideal(line: Line) -> IdealString {
  masses = line.pegs.map(peg => (F64(peg.position) / 1e6, peg.weight / 1000.0))
  length = F64(line.length) / 1e6
  IdealString { length, tension: line.tension, density: line.density / 1000.0, masses }
}

// Follows a standing wave from the left post, and returns its phase at the right one. Its height is
// the sine of the phase, so the nth mode is where the result is n times pi.
fn IdealString.phase_at_end(self, hertz: F64) -> F64 {
  wave_number = tau * hertz / (@tension / @density).sqrt()
  var phase = 0.0, reached = 0.0
  for (position, weight) in @masses {
    phase += wave_number * (position - reached)
    reached = position

    // A mass keeps the height, and bends the string by the force that it takes to shake it.
    half_turns = (phase / pi).floor() * pi
    height = (phase - half_turns).sin().abs()
    slope = (phase - half_turns).cos() - weight * wave_number / @density * height
    phase = half_turns + height.atan2(slope)
  }

  phase + wave_number * (@length - reached)
}

// The frequency of the nth mode, where the first is the fundamental.
pub fn IdealString.mode(self, n: Int) -> F64 {
  var low = 0.0, high = 1e6
  for _ in 0..50 {
    middle = (low + high) / 2.0
    if @phase_at_end(middle) < F64(n) * pi { low = middle } else { high = middle }
  }

  low
}

pub fn IdealString.has_mode_between(self, low: F64, high: F64) -> Bool {
  (@phase_at_end(low) / pi).floor() < (@phase_at_end(high) / pi).floor()
}

test "the theory gives the textbook's answers" {
  bare = IdealString { length: 2.0, tension: 484.0, density: 0.0025, masses: [] }
  expect bare.mode(3).is_near(330.0, 1e-6)

  // A central mass as heavy as the string gives x tan x = 1, and leaves the even modes alone.
  loaded = IdealString { ..bare, masses: [(1.0, 0.005)] }
  expect loaded.mode(1).is_near(110.0 * 0.8603335890 / (pi / 2.0), 1e-6)
  expect loaded.mode(2).is_near(220.0, 1e-6)
  expect loaded.has_mode_between(219.0, 221.0) and not loaded.has_mode_between(61.0, 219.0)
}
