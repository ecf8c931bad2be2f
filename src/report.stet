// Words the report on a line and its sound.
import unicode
import ./follow { FollowRow, FollowTable, Loudness }
import ./line { Line, Micrometers, Peg, meters }
import ./measurement { Measurement, seconds_needed }
import ./note { note_name }
import ./spectrum { Peak, faintest_level }

pub fn prediction(line: Line) -> Text {
  "With no pegs, this line should sound {with_note(line.bare_pitch())}.\n"
}

pub fn clipping(peg: Peg) -> Text { "Clip on {peg.weight} g at {meters(peg.position)} m:\n" }

// Draws the line between its posts, with an o for each peg and a v above the pluck.
pub fn picture(line: Line, pluck: Micrometers) -> Text {
  var cord = List.filled(picture_width, "-")
  for peg in line.pegs { cord[column(line, peg.position)] = "o" }
  " {" ".repeat(column(line, pluck))}v\n|{cord.join("")}|\n"
}

const picture_width = 60

fn column(line: Line, position: Micrometers) -> Int { position * picture_width / line.length }

// Gives the lowest frequency and up to `count` of the strongest, or else says why it can't.
pub fn frequencies(line: Line, measurement: Measurement?, count: Int) -> Text {
  measured = measurement else return too_short_advice(line)
  lowest = measured.lowest() else return nothing_found(measured)

  // Pegs often leave the note itself too weak for the table.
  above = measured.sure_above(lowest).to_fixed(2)
  "The lowest frequency above {above} Hz is {with_note(lowest)}. The strongest are:\n"
    + strongest_table(measured.strongest(count), line.bare_pitch())
}

fn too_short_advice(line: Line) -> Text {
  seconds = (100.0 * seconds_needed(line)).ceil() / 100.0
  "The sound is too short to measure so low a line. That takes at least "
    + "--seconds {seconds} and --ring {max(2.0 * seconds, 0.1)}.\n"
}

fn nothing_found(measured: Measurement) -> Text {
  "No frequency could be picked out, "
    + "and anything under {measured.lowest_measurable().to_fixed(2)} Hz is too low to measure.\n"
}

fn strongest_table(tones: [Peak], bare_pitch: F64) -> Text {
  var rows: List<List<Text>> = [["Hz", "x bare", "note", "dB"]]
  for tone in tones { rows.push(strongest_cells(tone, bare_pitch)) }
  unicode.format_table(rows, [:right, :right, :left, :right, :left])
}

fn strongest_cells(peak: Peak, bare_pitch: F64) -> List<Text> {
  bar = ((peak.level - faintest_level) / 2.0).to_int_clamped(1, 30)
  [
    peak.hertz.to_fixed(2),
    (peak.hertz / bare_pitch).to_fixed(3),
    note_name(peak.hertz),
    tenths(peak.level),
    "#".repeat(bar),
  ]
}

// What --follow adds.
pub fn followed(found: FollowTable) -> Text {
  var text = ""
  if found.rows.first() is some(first) {
    var rows: List<List<Text>> = [follow_headings(first)]
    for row in found.rows { rows.push(follow_cells(row)) }
    text.add("The note and its overtones, with their shifts in cents:\n")
    text.add(unicode.format_table(rows, [:right, :right, :left, :right, :right, :right]))
  }

  if found.ends_early {
    text.add("From number {found.rows.size + 1} on, the sound isn't true to a real line.\n")
  }

  text
}

fn follow_headings(row: FollowRow) -> List<Text> {
  var headings: List<Text> = ["#", "Hz", "note", "from bare"]
  if row.newest_peg_shift is not none { headings.push("this peg") }
  headings.push("dB")
  headings
}

fn follow_cells(row: FollowRow) -> List<Text> {
  var cells: List<Text> = [
    "{row.number}",
    row.hertz.to_fixed(2),
    note_name(row.hertz),
    tenths(row.shift_from_bare),
  ]
  if row.newest_peg_shift is some(cents) { cells.push(tenths(cents)) }
  cells.push(loudness_cell(row.loudness))
  cells
}

fn loudness_cell(loudness: Loudness) -> Text {
  match loudness {
    :too_low => "too low"
    :blurred => "blurred"
    :level(decibels) => tenths(decibels)
    :faint => "faint"
  }
}

fn with_note(hertz: F64) -> Text { "{hertz.to_fixed(2)} Hz ({note_name(hertz)})" }

// Adding zero turns -0.0 into 0.0.
fn tenths(number: F64) -> Text { (number.round_to(1) + 0.0).to_fixed(1) }
