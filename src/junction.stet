// A peg, as a scattering junction between two stretches.
//
// The peg moves with the line on both sides of it, and the difference in their pull accelerates it.
// Stepping that law by the trapezoidal rule makes the peg a third port, which hands its own wave
// back one sample later (a wave digital filter). Like a real mass, it only stores energy for a
// while, so it's stable at any weight.
import ./damping { Damping, hush }
import ./stretch { Waves }

pub type Junction {
  mobility: F64,  // from 1 for a weightless peg, down toward 0 for one that acts like a post
  fade: F64,
  own_wave: F64 = 0.0,
}

// Returns a peg at rest. `weight` is a multiple of the weight of one sample's length of line.
pub fn Junction.new(weight: F64, damping: Damping) -> Junction {
  Junction { mobility: 1.0 / (1.0 + weight), fade: damping.fade }
}

// Takes the waves that reach the peg, and returns those that leave it.
pub inline fn Junction.scatter(edit self, arriving: Waves) -> Waves {
  velocity =
    @mobility * (arriving.rightward + arriving.leftward) + 2.0 * (1.0 - @mobility) * @own_wave
  @own_wave = (velocity - @own_wave) * @fade + hush - hush
  Waves { rightward: velocity - arriving.leftward, leftward: velocity - arriving.rightward }
}
