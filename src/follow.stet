// Works out what the pegs have done to the note and to each overtone, by number.
import ./damping { RingSeconds }
import ./line { Line, Peg }
import ./measurement { Measurement }
import ./modes { Modes }
import ./real_string { RealString }

pub type FollowCount = Int where 1 <= it <= 100

// The table ends where the simulated line is further than this from a real string.
const most_drift_in_cents = 5.0

// It ends early if the sound isn't true to a real string at the number after its last row.
pub data FollowTable { rows: List<FollowRow>, ends_early: Bool }

// The shifts are in cents.
pub data FollowRow {
  number: Int,
  hertz: F64,
  shift_from_bare: F64,
  newest_peg_shift: F64?,
  loudness: Loudness,
}

pub type Loudness = too_low | blurred | level(F64) | faint

// One of a real string's frequencies, which is this multiple of the bare pitch.
data Frequency { multiple: F64, hertz: F64 }

fn Frequency.new(string: RealString, bare_pitch: F64, number: Int) -> Frequency {
  multiple = string.multiple(number)
  Frequency { multiple, hertz: multiple * bare_pitch }
}

// `newest` is the peg that was just clipped on, if they're being added one by one.
pub fn table_for(
  line: Line,
  newest: Peg?,
  ring: RingSeconds,
  measured: Measurement?,
  count: FollowCount,
) -> FollowTable {
  string = RealString(line.length, line.density, line.pegs)
  var frequencies = List.filled_by(count, i => Frequency(string, line.bare_pitch(), i + 1))
  frequencies.truncate(true_count(Modes(line, ring), frequencies))
  if frequencies.is_empty() { return FollowTable { rows: [], ends_early: true } }

  beyond = Frequency(string, line.bare_pitch(), frequencies.size + 1)
  before = newest.map(peg => string_without(line, peg))
  var rows = List<FollowRow>()
  for i, loudness in loudnesses(frequencies, beyond, measured) {
    (number, frequency) = (i + 1, frequencies[i])
    rows.push(FollowRow {
      number,
      hertz: frequency.hertz,
      shift_from_bare: shift(F64(number), frequency.multiple),
      newest_peg_shift: before.map(earlier => shift(earlier.multiple(number), frequency.multiple)),
      loudness,
    })
  }

  FollowTable { rows, ends_early: frequencies.size < count }
}

fn string_without(line: Line, peg: Peg) -> RealString {
  RealString(line.length, line.density, line.pegs.filter(other => other.position != peg.position))
}

fn shift(from: F64, to: F64) -> F64 { 1200.0 * (to / from).log2() }

// How many of a real string's frequencies the simulated line bears out, from the lowest up.
fn true_count(modes: Modes, frequencies: [Frequency]) -> Size {
  claim result <= frequencies.size
  claim every i in 0..result { modes.is_near(i + 1, frequencies[i].hertz, 5.0) }
  claim result == frequencies.size or not modes.is_near(result + 1, frequencies[result].hertz, 5.0)

  for i, frequency in frequencies {
    if not modes.is_near(i + 1, frequency.hertz, most_drift_in_cents) { return i }
  }

  frequencies.size
}

// Says what the sound has of each of these frequencies, which start from the note. `beyond` is the
// one after them, which has no row but can blur the last.
fn loudnesses(
  frequencies: [Frequency],
  beyond: Frequency,
  measurement: Measurement?,
) -> List<Loudness> {
  // A row only has a level if a tone with that level was measured nearest to its own mode.
  claim result.size == frequencies.size
  claim every i, loudness in result {
    if loudness is :level(decibels) {
      measurement is some(measured)
        and measured.tones_by_number(result.size).get(i + 1) is some(tone)
        and identical(tone.level, decibels)
        and measured.is_nearest(i + 1, tone)
    }
  }

  // A row is only faint if the numbers on either side of it are at least five cycles away.
  claim every i, loudness in result {
    if loudness is :faint {
      hertz = frequencies[i].hertz
      next = if i == frequencies.size - 1 { beyond.hertz } else { frequencies[i + 1].hertz }
      measurement is some(measured)
        and not measured.is_under_five_cycles(next - hertz)
        and (i == 0 or not measured.is_under_five_cycles(hertz - frequencies[i - 1].hertz))
    }
  }

  measured = measurement else return List.filled(frequencies.size, Loudness.too_low)

  tones = measured.tones_by_number(frequencies.size)
  List.filled_by(frequencies.size, i => {
    if frequencies[i].hertz < measured.lowest_measurable() { return :too_low }
    if has_neighbor_within(frequencies, beyond, i, measured.smallest_clear_gap()) {
      return :blurred
    }

    if tones.get(i + 1) is some(tone) { return :level(tone.level) }
    if has_neighbor_within(frequencies, beyond, i, measured.hiding_gap()) { return :blurred }
    :faint
  })
}

fn has_neighbor_within(frequencies: [Frequency], beyond: Frequency, i: Size, gap: F64) -> Bool {
  (hertz, next) = (frequencies[i].hertz, frequencies.get(i + 1) else beyond)
  next.hertz - hertz < gap or (i > 0 and hertz - frequencies[i - 1].hertz < gap)
}
