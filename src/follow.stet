// Describes what the pegs have done to the note and to each overtone, by number.
import unicode
import ./damping { RingSeconds }
import ./line { Line, Peg }
import ./modes { Modes }
import ./overtones { RealString }
import ./report { note_name, tenths }

pub type FollowCount = Int where 1 <= it <= 100

// The table ends where the simulated line is further than this from a real string.
const most_drift_in_cents = 5.0

// `newest` is the peg that was just clipped on, if they're being added one by one.
pub fn overtones(line: Line, newest: Peg?, ring: RingSeconds, count: FollowCount) -> Text {
  string = RealString(line, line.pegs)
  before = newest.map(peg => {
    RealString(line, line.pegs.filter(other => other.position != peg.position))
  })

  var heading: List<Text> = ["#", "Hz", "note", "from bare"]
  if before is not none { heading.push("this peg") }

  modes = Modes(line, ring)
  var rows: List<List<Text>> = [heading], ending = ""
  for number in 1..=count {
    multiple = string.multiple(number)
    hertz = multiple * line.bare_pitch()
    if not modes.is_near(number, hertz, most_drift_in_cents) {
      ending = "From number {number} on, the sound isn't true to a real line.\n"
      if number == 1 { return ending }
      break
    }

    var row: List<Text> = ["{number}", hertz.to_fixed(2), note_name(hertz)]
    row.push(shift(F64(number), multiple))
    if before is some(earlier) { row.push(shift(earlier.multiple(number), multiple)) }
    rows.push(row)
  }

  "The note and its overtones, with their shifts in cents:\n"
    + unicode.format_table(rows, [:right, :right, :left, :right, :right])
    + ending
}

fn shift(from: F64, to: F64) -> Text { tenths(1200.0 * (to / from).log2()) }
