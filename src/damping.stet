// How quickly a pluck dies away.
//
// Everything that holds part of the motion, whether it's a delay line, a filter or a peg, shrinks
// by `fade` with each sample. Nothing adds energy, so no arrangement of pegs can shelter a
// vibration from that loss. The line also loses treble, which makes the sound mellow as it rings.
import math { tau }
import ./line { sample_rate }

// How long the motion of the whole line takes to fall by 60 dB, at most.
pub type RingSeconds = F64 where 0.1 <= it <= 1000.0, "must be from 0.1 to 1,000"

// What's left of a wave after one sample.
pub type Fade = F64 where 0.99 <= it <= 1.0

// An overtone at this frequency dies up to twice as fast as a bass note.
const treble_hertz = 1500.0

pub data Damping {
  fade: Fade,
  treble_loss: F64,  // the further loss in a sample, for each (radian per sample) squared
}

pub fn Damping.new(ring: RingSeconds, pitch: F64) -> Damping {
  loss = F64(1000).ln() / (ring * F64(sample_rate))

  // On a very high line the treble starts higher too, or it would swallow the note itself.
  treble = radians_per_sample(max(treble_hertz, 4.0 * pitch))

  // A filter that takes off much treble also hurries what's left, and so makes the overtones sharp.
  // This limit keeps the delay of all of a line's filters under a sample.
  most_treble_loss = pitch / F64(sample_rate)
  Damping { fade: (-loss).exp(), treble_loss: min(loss / (treble * treble), most_treble_loss) }
}

// How long it takes for the fade to shrink everything to this share of what it was.
pub fn Damping.samples_to_fade_by(self, share: F64) -> Size {
  (share.ln() / @fade.ln()).ceil().to_int(0, 1 << 56) else panic("the share is between 0 and 1")
}

// The claims on energy are for waves up to this size, and allow this much for rounding. Each step
// is linear, so a wave's size is only a choice of unit.
pub spec fn is_in_scale(wave: F64) -> Bool { wave.abs() <= 1.0 }
pub spec fn balances(after: F64, before: F64) -> Bool { (after - before).abs() <= 1e-13 }

pub spec fn is_fade(fade: F64) -> Bool { 0.99 <= fade <= 1.0 }
pub spec fn squared(x: F64) -> F64 { x * x }

pub fn radians_per_sample(hertz: F64) -> F64 { tau * hertz / F64(sample_rate) }

test "the fade comes to 60 dB in the ring time" {
  expect Damping(2.0, 110.0).fade.powi(2 * sample_rate).is_near(0.001, 1e-9)
}
