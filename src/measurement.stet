// Decides which of the peaks in a pluck's spectrum are real tones.
import ./damping { RingSeconds }
import ./line { Line, sample_rate }
import ./modes { Modes, cent, is_within_a_cent }
import ./spectrum { Listener, Peak }

// A sound's peaks from the lowest to the highest, how much of it was measured, and the modes of the
// line that made it.
pub type Measurement { peaks: List<Peak>, sample_count: Size, modes: Modes }

// With fewer periods than this, neighboring harmonics blur into peaks that aren't really there.
const fewest_periods = 8.0

pub fn seconds_needed(line: Line) -> F64 { fewest_periods / line.bare_pitch() }

// Returns none if the sound is too short to measure so low a line.
pub fn measure(line: Line, ring: RingSeconds, edit sound: Listener) -> Measurement? {
  if F64(sound.size) / F64(sample_rate) < seconds_needed(line) { return none }

  Measurement { peaks: sound.peaks(), sample_count: sound.size, modes: Modes(line, ring) }
}

// The lowest frequency that the sound is long enough to measure.
pub fn Measurement.lowest_measurable(self) -> F64 { spectrum.lowest_measurable(@sample_count) }

// Frequencies that are closer than this blur together.
pub fn Measurement.smallest_clear_gap(self) -> F64 { spectrum.smallest_clear_gap(@sample_count) }

// A frequency that's closer than this to another may have no peak, even if it's loud.
pub fn Measurement.hiding_gap(self) -> F64 { spectrum.hiding_gap(@sample_count) }

pub spec fn Measurement.is_under_five_cycles(self, hertz: F64) -> Bool {
  hertz < 5.0 * F64(sample_rate) / F64(@sample_count)
}

// The frequency that a peak stands for, which is the nearest mode's if it's over a cent from any.
// It stands for none if that mode is too low to measure, or has a peak of its own.
fn Measurement.tone_of(self, peak: Peak) -> F64? {
  if @modes.has_one_within_a_cent(peak.hertz) { return peak.hertz }

  mode = @modes.nearest(peak.hertz).hertz
  if mode < @lowest_measurable() or @peaks.any(other => is_within_a_cent(other.hertz, mode)) {
    return none
  }

  mode
}

// The lowest tone that was found.
pub fn Measurement.lowest(self) -> F64? {
  for peak in @peaks {
    if @tone_of(peak) is some(hertz) { return hertz }
  }

  none
}

// The frequency above which `lowest` is sure to be the lowest. Any lower mode may be in the sound
// without a peak, so this is no lower than any of them. One that's within a cent of `lowest`, or
// within the last printed digit, counts as the same frequency.
pub fn Measurement.sure_above(self, lowest: F64) -> F64 {
  max(@lowest_measurable(), @modes.highest_below(min(lowest / cent, lowest - 0.01)))
}

// Up to `count` tones from the lowest to the highest, with levels relative to the strongest.
//
// Checking a peak against the modes is slow, and a sound can have thousands. So a caller that only
// needs the low tones can have the peaks above `highest` passed over. The strongest tone is kept
// wherever it is, since the levels count from it.
pub fn Measurement.strongest(self, count: Int, highest: F64 = F64.infinity()) -> List<Peak> {
  var tones = List<Peak>()
  for peak in @peaks.sorted_by(each => -each.level) {
    if tones.size == count { break }
    if peak.hertz > highest and not tones.is_empty() { continue }
    if @tone_of(peak) is some(hertz) and not tones.any(tone => tone.hertz == hertz) {
      tones.push(Peak { hertz, level: peak.level })
    }
  }

  tones
    .map(tone => Peak { ..tone, level: tone.level - tones[0].level })
    .sorted_by(tone => tone.hertz)
}

// Of all the simulated line's modes, the one with this number is the nearest to the tone.
pub spec fn Measurement.is_nearest(self, number: Int, tone: Peak) -> Bool {
  @modes.nearest(tone.hertz).number == number
}

// The tone that a table with no limit would have for each mode up to number `last`, if it has one.
// A tone only counts for its nearest mode, since a silent one can also be within a cent of it.
pub fn Measurement.tones_by_number(self, last: Int) -> Map<Int, Peak> {
  claim every number, tone in result { @is_nearest(number, tone) }

  var found = Map<Int, Peak>()
  for tone in @strongest(@peaks.size, highest: @modes.mode(last + 1).hertz) {
    mode = @modes.nearest(tone.hertz)
    edit best = found.get_or_insert(mode.number, tone)
    if (tone.hertz - mode.hertz).abs() < (best.hertz - mode.hertz).abs() { best = tone }
  }

  found
}
