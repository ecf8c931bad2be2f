// Works out the frequencies at which the simulated line can ring, which are its modes.
//
// A spectrum's peaks aren't always at them. Two modes that are too close for the measured sound to
// separate beat against each other, and that can make a peak between them or beside both.
import math { pi }
import ./damping { Damping, RingSeconds, radians_per_sample }
import ./line { Line, sample_rate }
import ./stretch { Stretch }

pub type Modes {
  stretches: List<Stretch>,
  weights: List<F64>,  // each peg's, as a multiple of the weight of one sample's length of line
}

pub fn Modes.new(line: Line, ring: RingSeconds) -> Modes {
  damping = Damping(ring, line.bare_pitch())
  Modes {
    stretches: line.stretch_ends().map(((start, end)) => {
      Stretch(line.samples_along(end - start), line.bare_pitch(), damping)
    }),
    weights: line.pegs.map(peg => peg.weight / line.grams_per_sample()),
  }
}

const highest_hertz = F64(sample_rate) / 2.0

// Follows a standing wave from the left post, and counts the half waves up to the right one. That
// rises with the frequency, and is n at the nth mode.
fn Modes.half_waves(self, hertz: F64) -> F64 {
  angle = radians_per_sample(min(hertz, highest_hertz))

  // A junction steps by the trapezoidal rule, so a peg feels this in place of the angle itself.
  shaking = 2.0 * (angle / 2.0).tan()

  var phase = @stretches[0].lag(angle)
  for i, weight in @weights {
    phase = phase_past_peg(phase, weight * shaking) + @stretches[i + 1].lag(angle)
  }

  phase / pi
}

// A standing wave's height is the sine of its phase. A peg keeps the height, and bends the line.
// `inertia` is its weight, as a multiple of the weight of one radian of the wave.
pub fn phase_past_peg(phase: F64, inertia: F64) -> F64 {
  node = (phase / pi).floor() * pi
  (height, slope) = ((phase - node).sin().abs(), (phase - node).cos())
  node + height.atan2(slope - inertia * height)
}

// The frequency that has this many half waves, to a hundred-thousandth of a hertz.
fn Modes.hertz_with(self, half_waves: F64) -> F64 {
  var low = 0.0, high = highest_hertz
  for _ in 0..32 {
    middle = (low + high) / 2.0
    if @half_waves(middle) < half_waves { low = middle } else { high = middle }
  }

  low
}

pub const cent = F64(2).pow(1.0 / 1200.0)

pub fn is_within_a_cent(a: F64, b: F64) -> Bool { b / cent <= a <= b * cent }

// Every stretch has a whole number of half waves at the highest frequency, so that's always a mode.
pub fn Modes.has_one_within_a_cent(self, hertz: F64) -> Bool {
  is_within_a_cent(hertz, highest_hertz)
    or @half_waves(hertz / cent).floor() < @half_waves(hertz * cent).floor()
}

// Whether the mode with this number is within so many cents of the frequency. This counts half
// waves and doesn't look for the mode, since `hertz_with` is too coarse for a fraction of a hertz.
pub fn Modes.is_near(self, number: Int, hertz: F64, cents: F64) -> Bool {
  (low, high) = (hertz / cent.pow(cents), hertz * cent.pow(cents))
  low < highest_hertz
    and @half_waves(low) <= F64(number)
    and (high >= highest_hertz or F64(number) <= @half_waves(high))
}

// Zero counts as a mode here and in `nearest`, since the sound can have a steady pull that fades.
pub fn Modes.highest_below(self, hertz: F64) -> F64 { @hertz_with(@half_waves(hertz).floor()) }

pub data Mode { number: Int, hertz: F64 }

pub fn Modes.mode(self, number: Int) -> Mode { Mode { number, hertz: @hertz_with(F64(number)) } }

pub fn Modes.nearest(self, hertz: F64) -> Mode {
  count = @half_waves(hertz).floor().to_int() else panic("a line has a finite number of modes")
  (below, above) = (@mode(count), @mode(count + 1))
  if hertz - below.hertz <= above.hertz - hertz { below } else { above }
}
