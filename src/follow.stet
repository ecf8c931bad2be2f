// Describes what the pegs have done to the note and to each overtone, by number.
import unicode
import ./damping { RingSeconds }
import ./line { Line, Peg }
import ./measurement { Measurement }
import ./modes { Modes }
import ./note { note_name }
import ./real_string { RealString }
import ./report { tenths }

pub type FollowCount = Int where 1 <= it <= 100

// The table ends where the simulated line is further than this from a real string.
const most_drift_in_cents = 5.0

// `newest` is the peg that was just clipped on, if they're being added one by one.
pub fn overtones(
  line: Line,
  newest: Peg?,
  ring: RingSeconds,
  measured: Measurement?,
  count: FollowCount,
) -> Text {
  // The number after the last row can blur it.
  string = RealString(line.length, line.density, line.pegs)
  multiples = List.filled_by(count + 1, i => string.multiple(i + 1))
  frequencies = multiples.map(multiple => multiple * line.bare_pitch())

  row_count = true_count(Modes(line, ring), frequencies[..count])
  ending = if row_count == count {
    ""
  } else {
    "From number {row_count + 1} on, the sound isn't true to a real line.\n"
  }

  if row_count == 0 { return ending }

  before = newest.map(peg => {
    others = line.pegs.filter(other => other.position != peg.position)
    RealString(line.length, line.density, others)
  })

  var rows: List<List<Text>> = [["#", "Hz", "note", "from bare", "dB"]]
  if before is not none { rows[0].insert(4, "this peg") }
  for i, loudness in loudnesses(frequencies[..row_count + 1], measured) {
    (number, hertz) = (i + 1, frequencies[i])
    var row: List<Text> = ["{number}", hertz.to_fixed(2), note_name(hertz)]
    row.push(shift(F64(number), multiples[i]))
    if before is some(earlier) { row.push(shift(earlier.multiple(number), multiples[i])) }
    row.push("{loudness}")
    rows.push(row)
  }

  "The note and its overtones, with their shifts in cents:\n"
    + unicode.format_table(rows, [:right, :right, :left, :right, :right, :right])
    + ending
}

// How many of a real string's frequencies the simulated line bears out, from the lowest up.
fn true_count(modes: Modes, frequencies: [F64]) -> Size {
  claim result <= frequencies.size
  claim every i in 0..result { modes.is_near(i + 1, frequencies[i], 5.0) }
  claim result == frequencies.size or not modes.is_near(result + 1, frequencies[result], 5.0)

  for i, hertz in frequencies {
    if not modes.is_near(i + 1, hertz, most_drift_in_cents) { return i }
  }

  frequencies.size
}

type Loudness = too_low | blurred | level(F64) | faint

Loudness is Shown {
  fn text(self) -> Text {
    match self {
      :too_low => "too low"
      :blurred => "blurred"
      :level(decibels) => tenths(decibels)
      :faint => "faint"
    }
  }
}

// Says what the sound has of each of these frequencies but the last. They start from the note.
fn loudnesses(frequencies: [F64], measurement: Measurement?) -> List<Loudness> {
  require frequencies.size >= 1

  // A row only has a level if a tone with that level was measured nearest to its own mode.
  claim result.size == frequencies.size - 1
  claim every i, loudness in result {
    if loudness is :level(decibels) {
      measurement is some(measured)
        and measured.tones_by_number(result.size).get(i + 1) is some(tone)
        and identical(tone.level, decibels)
        and measured.is_nearest(i + 1, tone)
    }
  }

  // A row is only faint if the numbers on either side of it are at least five cycles away.
  claim every i, loudness in result {
    if loudness is :faint {
      measurement is some(measured)
        and not measured.is_under_five_cycles(frequencies[i + 1] - frequencies[i])
        and (i == 0 or not measured.is_under_five_cycles(frequencies[i] - frequencies[i - 1]))
    }
  }

  count = frequencies.size - 1
  measured = measurement else return List.filled(count, Loudness.too_low)

  tones = measured.tones_by_number(count)
  List.filled_by(count, i => {
    hertz = frequencies[i]
    if hertz < measured.lowest_measurable() { return :too_low }
    if has_neighbor_within(frequencies, i, measured.smallest_clear_gap()) { return :blurred }
    if tones.get(i + 1) is some(tone) { return :level(tone.level) }
    if has_neighbor_within(frequencies, i, measured.hiding_gap()) { :blurred } else { :faint }
  })
}

fn has_neighbor_within(frequencies: [F64], i: Size, gap: F64) -> Bool {
  frequencies[i + 1] - frequencies[i] < gap or (i > 0 and frequencies[i] - frequencies[i - 1] < gap)
}

fn shift(from: F64, to: F64) -> Text { tenths(1200.0 * (to / from).log2()) }
