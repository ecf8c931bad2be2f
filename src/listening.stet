// Chooses how much of a pluck is measured, and listens to that part.
import ./damping { RingSeconds }
import ./harp { Harp }
import ./line { sample_rate }
import ./spectrum { Listener }

// About 11 seconds, which is enough for the lowest line.
pub const longest_listen = 1 << 19

// Listens to the start of the sound, up to where it has fallen by 30 dB. Any more would mostly
// measure which overtones last longest.
pub fn listener(sample_count: Size, ring: RingSeconds) -> Listener {
  half_ring = (ring * F64(sample_rate) / 2.0).ceil().to_int() else panic("RingSeconds is in range")
  Listener(min(min(sample_count, half_ring), longest_listen))
}

pub fn listen(edit sound: Listener, take harp: Harp) {
  var block = [0.0; 1024]
  while not sound.has_heard_enough() {
    harp.play(edit block)
    sound.hear(block)
  }
}
