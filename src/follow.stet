// Describes what the pegs have done to the note and to each overtone, by number.
import unicode
import ./line { Line, Peg }
import ./overtones { RealString }
import ./report { note_name, tenths }

pub type FollowCount = Int where 1 <= it <= 100

// `newest` is the peg that was just clipped on, if they're being added one by one.
pub fn overtones(line: Line, newest: Peg?, count: FollowCount) -> Text {
  string = RealString(line, line.pegs)
  before = newest.map(peg => {
    RealString(line, line.pegs.filter(other => other.position != peg.position))
  })

  var heading: List<Text> = ["#", "Hz", "note", "from bare"]
  if before is not none { heading.push("this peg") }

  var rows: List<List<Text>> = [heading]
  for number in 1..=count {
    multiple = string.multiple(number)
    hertz = multiple * line.bare_pitch()
    var row: List<Text> = [
      "{number}",
      hertz.to_fixed(2),
      note_name(hertz),
      shift(F64(number), multiple),
    ]
    if before is some(earlier) { row.push(shift(earlier.multiple(number), multiple)) }
    rows.push(row)
  }

  "The note and its overtones, with their shifts in cents:\n"
    + unicode.format_table(rows, [:right, :right, :left, :right, :right])
}

fn shift(from: F64, to: F64) -> Text { tenths(1200.0 * (to / from).log2()) }
