// A peg, as a scattering junction between two stretches.
//
// The peg moves with the line on both sides of it, and the difference in their pull accelerates it.
// Stepping that law by the trapezoidal rule makes the peg a third port, which hands its own wave
// back one sample later (a wave digital filter). Like a real mass, it only stores energy for a
// while, so it's stable at any weight.
import ./damping { balances, is_fade, is_in_scale, squared }
import ./row { Row, row_of, row_size, zeros }

// Eight junctions side by side. Each is a post, which can't move, until it's made a peg.
pub type Junctions {
  mobility: Row = zeros,  // from 1 for a weightless peg, down to 0 for a post
  own_share: Row = zeros,
  own_wave: Row = zeros,
}
  claim every lane in 0..row_size { 0.0 <= @mobility[lane] <= 1.0 }

pub spec fn Junctions.is_post(self, lane: Int) -> Bool {
  0 <= lane < row_size and @mobility[lane] == 0.0 and @own_share[lane] == 0.0
}

// `weight` is as for `make_peg`.
pub spec fn Junctions.is_peg(self, lane: Int, weight: F64) -> Bool {
  mobility = 1.0 / (1.0 + weight)
  0 <= lane < row_size
    and identical(@mobility[lane], mobility)
    and identical(@own_share[lane], 2.0 * (1.0 - mobility))
}

pub spec fn Junctions.has_parts_of(self, other: Junctions) -> Bool {
  identical(self, Junctions { ..other, own_wave: @own_wave })
}

pub fn Junctions.new() -> Junctions { Junctions {} }

// `weight` is a multiple of the weight of one sample's length of line.
pub fn Junctions.make_peg(edit self, lane: Size, weight: F64) {
  proved require 0.0 <= weight <= 1e12

  @mobility[lane] = 1.0 / (1.0 + weight)
  @own_share[lane] = 2.0 * (1.0 - @mobility[lane])
}

// Takes the waves that reach each junction from its two sides, and returns those that leave it on
// the same sides. It doesn't matter which side is the left.
pub inline fn Junctions.scatter(edit self, one: Row, other: Row, fade: F64) -> (Row, Row) {
  // A post sends each wave back as strong as it came.
  claim every k in 0..row_size {
    if @is_post(k)
        and is_in_scale(one[k])
        and is_in_scale(other[k])
        and is_in_scale(old @own_wave[k]) {
      result.0[k] == -one[k] and result.1[k] == -other[k]
    }
  }

  // A peg of any weight gives out or keeps just the energy that it had and was given, and what it
  // keeps then fades. Its own wave counts for `own_share / mobility`, which is twice its weight.
  claim every k in 0..row_size {
    (mobility, share, own) = (@mobility[k], @own_share[k], old @own_wave[k])
    if identical(share, 2.0 * (1.0 - mobility))
        and is_fade(fade)
        and is_in_scale(one[k])
        and is_in_scale(other[k])
        and is_in_scale(own) {
      balances(
        squared(fade) * mobility * (squared(result.0[k]) + squared(result.1[k]))
          + share * squared(@own_wave[k]),
        squared(fade) * (mobility * (squared(one[k]) + squared(other[k])) + share * squared(own)),
      )
    }
  }

  velocity = row_of(k => @mobility[k] * (one[k] + other[k]) + @own_share[k] * @own_wave[k])
  @own_wave = row_of(k => (velocity[k] - @own_wave[k]) * fade)
  (row_of(k => velocity[k] - one[k]), row_of(k => velocity[k] - other[k]))
}
