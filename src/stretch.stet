// A stretch of line between two pegs or posts: a pair of circular delay lines that carry waves in
// opposite directions.
//
// A wave spends a whole number of samples in its delay line, and then passes through two filters:
// - The fractional tap, a first-order allpass filter, delays it by a further 0.5 to 1.5 samples.
//   Linear interpolation would dull the sound by an amount that depended on just where a peg sat.
// - A one-pole lowpass filter takes off as much treble as that length of line would.
import ./damping { Damping, Fade, radians_per_sample }

// The sideways velocity that each of the two waves gives the line.
pub data Waves { rightward: F64, leftward: F64 }

pub Waves is vector

const still = Waves { rightward: 0.0, leftward: 0.0 }

// Outside these ranges, a delay line or a filter could make a wave grow.
pub type Share = F64 where 0.0 <= it <= 1.0
pub type Tap = F64 where -0.5 <= it <= 0.5

// A stretch as it is before it moves. A Bank sets it in motion.
pub data Stretch {
  cells: List<Waves>,  // the two delay lines, starting with the waves that leave them first
  delay: F64,          // in samples, including the filters
  fade: Fade,
  cells_fade: Share,  // the fade for the whole trip through the cells, applied as a wave enters
  tap: Tap,
  tap_state: Waves = still,
  lowpass: Share,
  lowpass_state: Waves = still,
}

// Returns a stretch at rest that takes `delay` samples to cross. The filters' delay varies a little
// with frequency, so it's made exact at `pitch`.
pub fn Stretch.new(delay: F64, pitch: F64, damping: Damping) -> Stretch {
  // The tap takes half a sample or more, and the lowpass filter under a quarter of the delay. That
  // leaves a whole cell. The lowpass filter's share is only tested.
  proved require delay >= 2.0 - 1e-9

  claim result.cells.size >= 1

  angle = radians_per_sample(pitch)

  // At a low frequency w, a pole p loses p / (1 - p)^2 * w^2 / 2. This solves that for p.
  loss = 2.0 * damping.treble_loss * delay
  lowpass = 2.0 * loss / (1.0 + 2.0 * loss + (1.0 + 4.0 * loss).sqrt())
  lowpass_delay = pole_lag(lowpass, angle) / angle

  // A fraction near 0 would put the tap's pole near the unit circle, where it rings.
  whole = (delay - lowpass_delay - 0.5).floor()
  fraction = delay - lowpass_delay - whole
  cell_count = whole.to_int(1, 1 << 32) else panic("a stretch is at least two samples long")

  Stretch {
    cells: List.filled(cell_count, still),
    delay,
    fade: damping.fade,
    cells_fade: damping.fade.powi(cell_count),
    tap: ((1.0 - fraction) * angle / 2.0).sin() / ((1.0 + fraction) * angle / 2.0).sin(),
    lowpass,
  }
}

// How far a tone falls behind as it crosses, in radians. `angle` is how far it turns in a sample.
pub fn Stretch.lag(self, angle: F64) -> F64 {
  tap_lag = angle + 2.0 * pole_lag(-@tap, angle)
  F64(@cells.size) * angle + tap_lag + pole_lag(@lowpass, angle)
}

// The same, for a filter with just this one pole.
fn pole_lag(pole: F64, angle: F64) -> F64 { (pole * angle.sin()).atan2(1.0 - pole * angle.cos()) }

// Holds the stretch still in a shape, which gives its height at each distance in samples from its
// left end. A still slope is two equal and opposite waves. Each cell takes the mean slope of the
// part that it covers, so a corner can fall between samples.
pub fn Stretch.hold(edit self, height: fn(F64) -> F64) {
  whole = F64(@cells.size)
  fraction = @delay - whole
  for wait, edit cell in @cells {
    ahead = F64(wait)  // the distance to the filters
    cell = Waves {
      rightward: height(whole - ahead - 1.0) - height(whole - ahead),
      leftward: height(fraction + ahead + 1.0) - height(fraction + ahead),
    } * @fade.powi(wait)
  }

  // The filters cover the last part of each wave's way, and start as if it had always been there.
  in_filters = Waves {
    rightward: height(whole) - height(@delay),
    leftward: height(fraction) - height(0.0),
  } / fraction

  @tap_state = in_filters * (1.0 - @tap)
  @lowpass_state = in_filters * @lowpass
}
