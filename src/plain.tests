// The plain simulation and recording, for the tests to compare with.
import ./damping { Damping, RingSeconds }
import ./line { Line, Micrometers }
import ./stretch { Stretch, Waves }

// Adding this and taking it away again rounds what's left of a dead sound to zero.
const hush = 1e-100

// Simulates a pluck, one stretch and one peg at a time.
pub type Simulation { stretches: List<Stretch>, pegs: List<Junction>, time: Size = 0 }

pub fn Simulation.new(line: Line, position: Micrometers, ring: RingSeconds) -> Simulation {
  damping = Damping(ring, line.bare_pitch())
  corner = line.samples_along(position)
  length = line.samples_along(line.length)
  stretches = line.stretch_ends().map(((start, end)) => {
    var stretch = Stretch(line.samples_along(end - start), line.bare_pitch(), damping)
    stretch.hold(distance => {
      along = line.samples_along(start) + distance
      length * min(along / corner, (length - along) / (length - corner))
    })

    stretch
  })

  pegs = line.pegs.map(peg => {
    Junction { mobility: 1.0 / (1.0 + peg.weight / line.grams_per_sample()), fade: damping.fade }
  })

  Simulation { stretches, pegs }
}

pub fn Simulation.next_sample(edit self) -> F64 {
  // Each of these belongs to the stretch on the left of the current peg. A post can't move, so it
  // sends a wave back upside down.
  var arriving = arrivals(edit @stretches[0], @time)
  var rightward = -arriving.leftward
  pull = arriving.leftward

  for i in 0..@pegs.size {
    beyond = arrivals(edit @stretches[i + 1], @time)
    leaving = @pegs[i].scatter(Waves { rightward: arriving.rightward, leftward: beyond.leftward })
    send(edit @stretches[i], @time, Waves { rightward, leftward: leaving.leftward })
    arriving = beyond
    rightward = leaving.rightward
  }

  send(edit @stretches[@pegs.size], @time, Waves { rightward, leftward: -arriving.rightward })
  @time += 1
  pull
}

// All the energy in the delay lines, the filters and the pegs. Each counts for as much as it does
// in the claims on Bank and Junctions.
pub fn Simulation.energy(self) -> F64 {
  var total = 0.0
  for stretch in @stretches {
    // A wave is given all of its fade as it enters, so this undoes the part that's still to come.
    var to_come = 1.0
    for wait in 0..stretch.cells.size {
      total += power(stretch.cells[(@time + wait) % stretch.cells.size] / to_come)
      to_come *= stretch.fade
    }

    total += power(stretch.tap_state) / (1.0 - stretch.tap.powi(2))
    total += power(stretch.lowpass_state) / (stretch.lowpass * (1.0 - stretch.lowpass))
  }

  for peg in @pegs {
    total += 2.0 * (1.0 - peg.mobility) / peg.mobility * peg.own_wave.powi(2)
  }

  total
}

fn power(waves: Waves) -> F64 { waves.rightward.powi(2) + waves.leftward.powi(2) }

pub fn sound(line: Line, position: Micrometers, ring: RingSeconds, count: Size) -> List<F64> {
  var simulation = Simulation(line, position, ring)
  List.filled_by(count, _ => simulation.next_sample())
}

fn arrivals(edit stretch: Stretch, time: Size) -> Waves {
  oldest = stretch.cells[time % stretch.cells.size]
  tapped = oldest * stretch.tap + stretch.tap_state
  stretch.tap_state = (oldest - tapped * stretch.tap) * stretch.fade
  arriving = tapped * (1.0 - stretch.lowpass) + stretch.lowpass_state + hush - hush
  stretch.lowpass_state = arriving * (stretch.lowpass * stretch.fade)
  arriving
}

fn send(edit stretch: Stretch, time: Size, waves: Waves) {
  head = time % stretch.cells.size
  stretch.cells[head] = waves * stretch.cells_fade
}

type Junction { mobility: F64, fade: F64, own_wave: F64 = 0.0 }

fn Junction.scatter(edit self, arriving: Waves) -> Waves {
  velocity =
    @mobility * (arriving.rightward + arriving.leftward) + 2.0 * (1.0 - @mobility) * @own_wave
  @own_wave = (velocity - @own_wave) * @fade + hush - hush
  Waves { rightward: velocity - arriving.leftward, leftward: velocity - arriving.rightward }
}

// Scales a whole sound by its loudest sample, fades out its end and encodes it.
pub fn recording(samples: [F64]) -> List<u8> {
  gain = 0.89 / (samples.map(sample => sample.abs()).max() else panic("there's a sample"))
  var bytes = List<u8>()
  for i, sample in samples {
    remaining = samples.size - 1 - i
    scaled = if remaining < 240 { sample * gain * (F64(remaining) / 240.0) } else { sample * gain }
    level = (32_767.0 * scaled).round_half_even().to_int(-32_767, 32_767) else panic("too loud")
    bytes.put_le16(u16.wrap(level))
  }

  bytes
}
