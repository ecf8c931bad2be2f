// Describes the line and its strongest frequencies.
import unicode
import ./damping { RingSeconds }
import ./line { Line, Micrometers, Peg, meters, sample_rate }
import ./modes { Modes, cent, is_within_a_cent }
import ./note { Note, note_name }
import ./spectrum { Listener, Peak, faintest_level }

// With fewer periods than this, neighboring harmonics blur into peaks that aren't really there.
const fewest_periods = 8.0

pub fn tuning(note: Note, line: Line) -> Text {
  "Tuned to {note} with a tension of {line.tension.without_exponent()} N.\n"
}

pub fn prediction(line: Line) -> Text {
  "With no pegs, this line should sound {with_note(line.bare_pitch())}.\n"
}

pub fn clipping(peg: Peg) -> Text { "Clip on {peg.weight} g at {meters(peg.position)} m:\n" }

// Draws the line between its posts, with an o for each peg and a v above the pluck.
pub fn picture(line: Line, pluck: Micrometers) -> Text {
  var cord = List.filled(picture_width, "-")
  for peg in line.pegs { cord[column(line, peg.position)] = "o" }
  " {" ".repeat(column(line, pluck))}v\n|{cord.join("")}|\n"
}

const picture_width = 60

fn column(line: Line, position: Micrometers) -> Int { position * picture_width / line.length }

fn seconds_needed(line: Line) -> F64 { fewest_periods / line.bare_pitch() }

// Returns none if the sound is too short to measure so low a line.
pub fn measure(line: Line, ring: RingSeconds, edit sound: Listener) -> Measurement? {
  if F64(sound.size) / F64(sample_rate) < seconds_needed(line) { return none }

  Measurement { peaks: sound.peaks(), sample_count: sound.size, modes: Modes(line, ring) }
}

pub fn frequencies(line: Line, measurement: Measurement?, count: Int) -> Text {
  measured = measurement else {
    seconds = (100.0 * seconds_needed(line)).ceil() / 100.0
    return "The sound is too short to measure so low a line. That takes at least "
      + "--seconds {seconds} and --ring {max(2.0 * seconds, 0.1)}.\n"
  }

  lowest = measured.lowest()
    else return "No frequency could be picked out, "
      + "and anything under {measured.floor().to_fixed(2)} Hz is too low to measure.\n"

  // Any lower mode may be in the sound without a peak, so the report only speaks for what's above
  // them all. One that's within a cent, or the last printed digit, counts as the same frequency.
  mode_before = measured.modes.highest_below(min(lowest / cent, lowest - 0.01))
  above = max(measured.floor(), mode_before).to_fixed(2)

  var rows: List<List<Text>> = [["Hz", "x bare", "note", "dB"]]
  for peak in measured.strongest(count) { rows.push(row(peak, line.bare_pitch())) }

  // Pegs often leave the note itself too weak for the table.
  "The lowest frequency above {above} Hz is {with_note(lowest)}. The strongest are:\n"
    + unicode.format_table(rows, [:right, :right, :left, :right, :left])
}

// A sound's peaks from the lowest to the highest, how much of it was measured, and the modes of the
// line that made it.
pub type Measurement { peaks: List<Peak>, sample_count: Size, modes: Modes }

// The lowest frequency that the sound is long enough to measure.
pub fn Measurement.floor(self) -> F64 { spectrum.lowest_measurable(@sample_count) }

// Frequencies that are closer than this blur together.
pub fn Measurement.blur(self) -> F64 { spectrum.smallest_clear_gap(@sample_count) }

// A frequency that's closer than this to another may have no peak, even if it's loud.
pub fn Measurement.hiding_gap(self) -> F64 { spectrum.hiding_gap(@sample_count) }

pub spec fn Measurement.is_under_five_cycles(self, hertz: F64) -> Bool {
  hertz < 5.0 * F64(sample_rate) / F64(@sample_count)
}

// The frequency that a peak stands for, which is the nearest mode's if it's over a cent from any.
// It stands for none if that mode is too low to measure, or has a peak of its own.
fn Measurement.tone_of(self, peak: Peak) -> F64? {
  if @modes.has_one_within_a_cent(peak.hertz) { return peak.hertz }

  mode = @modes.nearest(peak.hertz).hertz
  if mode < @floor() or @peaks.any(other => is_within_a_cent(other.hertz, mode)) { return none }
  mode
}

fn Measurement.lowest(self) -> F64? {
  for peak in @peaks {
    if @tone_of(peak) is some(hertz) { return hertz }
  }

  none
}

// Up to `count` tones from the lowest to the highest, with levels relative to the strongest. Apart
// from that one, peaks above `highest` are passed over.
fn Measurement.strongest(self, count: Int, highest: F64 = F64.infinity()) -> List<Peak> {
  var tones = List<Peak>()
  for peak in @peaks.sorted_by(each => -each.level) {
    if tones.size == count { break }
    if peak.hertz > highest and not tones.is_empty() { continue }
    if @tone_of(peak) is some(hertz) and not tones.any(tone => tone.hertz == hertz) {
      tones.push(Peak { hertz, level: peak.level })
    }
  }

  tones
    .map(tone => Peak { ..tone, level: tone.level - tones[0].level })
    .sorted_by(tone => tone.hertz)
}

// Of all the simulated line's modes, the one with this number is the nearest to the tone.
pub spec fn Measurement.is_nearest(self, number: Int, tone: Peak) -> Bool {
  @modes.nearest(tone.hertz).number == number
}

// The tone that a table with no limit would have for each mode up to number `last`, if it has one.
// A tone only counts for its nearest mode, since a silent one can also be within a cent of it.
pub fn Measurement.tones_by_number(self, last: Int) -> Map<Int, Peak> {
  claim every number, tone in result { @is_nearest(number, tone) }

  var found = Map<Int, Peak>()
  for tone in @strongest(@peaks.size, highest: @modes.mode(last + 1).hertz) {
    mode = @modes.nearest(tone.hertz)
    edit best = found.get_or_insert(mode.number, tone)
    if (tone.hertz - mode.hertz).abs() < (best.hertz - mode.hertz).abs() { best = tone }
  }

  found
}

fn with_note(hertz: F64) -> Text { "{hertz.to_fixed(2)} Hz ({note_name(hertz)})" }

fn row(peak: Peak, bare_pitch: F64) -> List<Text> {
  bar = ((peak.level - faintest_level) / 2.0).to_int_clamped(1, 30)
  [
    peak.hertz.to_fixed(2),
    (peak.hertz / bare_pitch).to_fixed(3),
    note_name(peak.hertz),
    tenths(peak.level),
    "#".repeat(bar),
  ]
}

// Adding zero turns -0.0 into 0.0.
pub fn tenths(number: F64) -> Text { (number.round_to(1) + 0.0).to_fixed(1) }
