// Describes a washing line and the pegs on it, and refuses any that can't be modeled.

pub const sample_rate = 48_000

// The delay lines grow as the pitch falls, and above this range a period has too few samples.
pub const lowest_pitch = 1.0
pub const highest_pitch = 5000.0

// A stretch needs one whole sample in its delay lines, and the rest for its fractional tap.
const shortest_stretch_in_samples = 2.0

// A decimal tension or density is rarely exact in binary, so what's worked out from them can be a
// hair past a limit that it's really at. This share is allowed for that.
pub const rounding = 1e-13

// Distances are whole numbers, so that a peg at exactly the smallest gap isn't left to rounding.
pub type Micrometers = Int where 0 <= it <= 1_000_000_000

pub type Meters = F64 where 0.0 <= it <= 1000.0, "must be from 0 to 1,000"
pub type Newtons = F64 where 0.01 <= it <= 1e6, "must be from 0.01 to 1,000,000"
pub type GramsPerMeter = F64 where 0.01 <= it <= 1e4, "must be from 0.01 to 10,000"
pub type Grams = F64 where 0.0 <= it <= 1e6

// A position is measured from the left post.
pub data Peg { position: Micrometers, weight: Grams }

const usual_weight = 3.0

Peg is Shown {
  fn text(self) -> Text { "{meters(@position)}:{@weight}" }
}

pub Peg is FromText {
  misfit = "must be METERS or METERS:GRAMS, as in 0.5:3, up to 1000:1000000"

  fn read(text: Str) -> Peg? {
    (place, grams) = text.cut(':')
    weight = if grams is some(number) { try number.to_float() } else { usual_weight }
    distance = try Meters.of(try place.to_float())
    Peg { position: micrometers(distance), weight: try Grams.of(weight) }
  }
}

pub type Refusal =
  | no_length
  | pitch_out_of_range(hertz: F64)
  | too_short(smallest_gap: Int)
  | off_the_line(position: Micrometers)
  | near_post(position: Micrometers, smallest_gap: Int)
  | near_peg(position: Micrometers, other: Micrometers, smallest_gap: Int)

Refusal is Shown {
  fn text(self) -> Text { @message(after_gap: "") }
}

// If the message gives the gap that a peg needs, `after_gap` comes straight after that figure.
pub fn Refusal.message(self, after_gap: Str) -> Text {
  match self {
    :no_length => "this line has no length"
    :pitch_out_of_range(hertz) => "this line would sound at {quoted(hertz)} Hz, and only "
      + "{lowest_pitch} to {highest_pitch} Hz can be modeled"
    :too_short(gap) => "this line is too short to model: it needs to be {meters(gap)} m or more"
    :off_the_line(position) => "the peg at {meters(position)} m is past the end of the line"
    :near_post(position, gap) => "the peg at {meters(position)} m is too close to a post to "
      + "model: on this line it needs a gap of {meters(gap)} m{after_gap}"
    :near_peg(position, other, gap) => "the pegs at {meters(other)} m and {meters(position)} m are "
      + "too close together to model: on this line they need a gap of {meters(gap)} m{after_gap}"
  }
}

// Rounds a pitch that's out of range to four places, but never into the range.
fn quoted(hertz: F64) -> F64 {
  if hertz < lowest_pitch {
    min(hertz, lowest_pitch - 1e-4).round_to(4)
  } else {
    max(hertz, highest_pitch + 1e-4).round_to(4)
  }
}

pub fn meters(distance: Int) -> F64 { F64(distance) / 1e6 }

pub fn micrometers(distance: Meters) -> Micrometers {
  (distance * 1e6).round().to_int(0, 1_000_000_000) else panic("Meters is in range")
}

pub type Line {
  pub readonly length: Micrometers,
  pub readonly tension: Newtons,
  pub readonly density: GramsPerMeter,
  pub readonly smallest_gap: Int,
  pub readonly pegs: List<Peg>,  // from left to right
}
  claim 0 < @smallest_gap <= @length

  // The gap is two samples' travel, rounded up by less than a millimeter. Both sides allow for
  // rounding in the peg's favor, so a gap that's a whole number of millimeters isn't rounded up.
  claim samples_at(wave_speed(@tension, @density), @smallest_gap) >= 2.0 - 1e-12
  claim samples_at(wave_speed(@tension, @density), @smallest_gap - 1000) < 2.0 - 1e-14

  claim every peg in @pegs { @smallest_gap <= peg.position <= @length - @smallest_gap }
  claim every i in 0..@pegs.size {
    every j in i + 1..@pegs.size { @pegs[j].position - @pegs[i].position >= @smallest_gap }
  }

// Returns a bare line.
pub fn Line.new(length: Micrometers, tension: Newtons, density: GramsPerMeter) -> Line
    fails Refusal {
  claim never panics

  // A refusal only ever quotes a pitch that's a number.
  claim if fails :pitch_out_of_range(hertz) { hertz.is_finite() }
  claim (fails :no_length) == (length == 0)

  if length == 0 { fail :no_length }

  speed = wave_speed(tension, density)
  pitch = speed / (2.0 * meters(length))
  if not (lowest_pitch * (1.0 - rounding) <= pitch <= highest_pitch * (1.0 + rounding)) {
    fail :pitch_out_of_range(pitch)
  }

  // The gap is rounded up to a whole millimeter, so that a refusal can quote it exactly.
  exact = 1000.0 * shortest_stretch_in_samples * speed / F64(sample_rate)
  millimeters = (exact * (1.0 - rounding)).ceil()
  smallest_gap = 1000 * (millimeters.to_int(1, 1_000_000) else panic("the speed is in range"))
  if length < smallest_gap { fail :too_short(smallest_gap) }
  Line { length, tension, density, smallest_gap, pegs: [] }
}

// In meters per second.
fn wave_speed(tension: Newtons, density: GramsPerMeter) -> F64 {
  claim 0.03 <= result <= 320_000.0

  (1000.0 * tension / density).sqrt()
}

fn samples_at(speed: F64, distance: Int) -> F64 { meters(distance) * F64(sample_rate) / speed }

// The pitch in hertz that the line should have with no pegs on it.
pub fn Line.bare_pitch(self) -> F64 { wave_speed(@tension, @density) / (2.0 * meters(@length)) }

// How many samples a wave takes to travel this far.
pub fn Line.samples_along(self, distance: Int) -> F64 {
  claim if @smallest_gap <= distance <= @length { result >= 2.0 - 1e-9 }

  samples_at(wave_speed(@tension, @density), distance)
}

// The weight of the piece of line that a wave crosses in one sample.
pub fn Line.grams_per_sample(self) -> F64 {
  @density * wave_speed(@tension, @density) / F64(sample_rate)
}

spec fn Line.has_room_at(self, position: Int) -> Bool {
  position >= @smallest_gap
    and @length - position >= @smallest_gap
    and every peg in @pegs { (peg.position - position).abs() >= @smallest_gap }
}

pub fn Line.clip(edit self, peg: Peg) fails Refusal {
  claim succeeds == (old self).has_room_at(peg.position)
  claim if fails { identical(self, old self) }

  // The new peg is added, and nothing else changes.
  claim if succeeds { is_permutation(@pegs, old @pegs + [peg]) }
  claim identical(self, Line { ..old self, pegs: @pegs })

  position = peg.position
  if position > @length { fail :off_the_line(position) }
  if min(position, @length - position) < @smallest_gap { fail :near_post(position, @smallest_gap) }
  if @pegs.first_where(other => (other.position - position).abs() < @smallest_gap) is some(other) {
    fail :near_peg(position, other.position, @smallest_gap)
  }

  index = @pegs.find_where(other => other.position > position) else @pegs.size
  @pegs.insert(index, peg)
}

// Returns where each stretch of line starts and ends, from left to right.
pub fn Line.stretch_ends(self) -> List<(Micrometers, Micrometers)> {
  // The stretches run from post to post and meet at the pegs, and none is too short to model.
  claim result.size == @pegs.size + 1
  claim result[0].0 == 0 and result[@pegs.size].1 == @length
  claim every i, peg in @pegs {
    result[i].1 == peg.position and result[i + 1].0 == peg.position
  }

  claim every ends in result { ends.1 - ends.0 >= @smallest_gap }

  List.filled_by(@pegs.size + 1, i => {
    start: Micrometers = if i == 0 { 0 } else { @pegs[i - 1].position }
    end: Micrometers = if i == @pegs.size { @length } else { @pegs[i].position }
    (start, end)
  })
}
