// Works out the frequencies at which a real string, with no stiffness, would ring.
import math { pi }
import ./line { GramsPerMeter, Micrometers, Peg, meters }
import ./modes { phase_past_peg }

// Distances are shares of the line's length, and weights are multiples of the line's own.
pub type RealString { loads: List<Load> }

data Load { place: F64, weight: F64 }

// The pegs go from left to right. No tension is needed, since it scales every frequency alike.
pub fn RealString.new(length: Micrometers, density: GramsPerMeter, pegs: [Peg]) -> RealString {
  line_weight = density * meters(length)
  RealString {
    loads: pegs.map(peg => Load {
      place: F64(peg.position) / F64(length),
      weight: peg.weight / line_weight,
    }),
  }
}

// Follows a standing wave from the left post, and counts the half waves up to the right one. That
// rises with the frequency, which is a multiple of the bare pitch, and is n at the nth lowest.
fn RealString.half_waves(self, multiple: F64) -> F64 {
  whole_lag = pi * multiple
  var phase = 0.0, reached = 0.0
  for load in @loads {
    phase = phase_past_peg(phase + whole_lag * (load.place - reached), load.weight * whole_lag)
    reached = load.place
  }

  (phase + whole_lag * (1.0 - reached)) / pi
}

// Heavy pegs can take the note down a hundred thousand times, so this is a share of the frequency.
// It's coarser than rounding, so that a harmonic that no peg moves comes out as exactly n.
const precision = 1e-12

// The nth lowest frequency, as a multiple of the bare pitch. It's found by counting, and not by
// stepping from the one before, so none can be missed however close together they are.
pub fn RealString.multiple(self, number: Int) -> F64 {
  var low = 0.0, high = F64(number)
  while high - low > precision * high {
    middle = (low + high) / 2.0
    if @half_waves(middle) < F64(number) { low = middle } else { high = middle }
  }

  high
}
