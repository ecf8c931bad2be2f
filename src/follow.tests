import sim
import ./drawn { Dozen }
import ./line { Micrometers, sample_rate }
import ./listening { start_of }
import ./report
import ./theory { ideal }
import ./spectrum
import ./usual

// These tests read the table from the report, as a user would.
fn printed(
  line: Line,
  newest: Peg?,
  ring: RingSeconds,
  measured: Measurement?,
  count: FollowCount,
) -> Text {
  report.followed(table_for(line, newest, ring, measured, count))
}

// A table's cells are two spaces or more apart.
fn cells_in(row: Str) -> List<Text> {
  row.split_text("  ").map(cell => "{cell.trim()}").filter(cell => cell != "")
}

fn rows_in(text: Str) -> List<List<Text>> {
  text.lines().map(each => cells_in(each)).filter(cells => cells[0].to_int() is not none)
}

test "the newest peg's shifts are from the line that has all the others" {
  newest = Peg { position: 400_000, weight: 1.5 }
  line = usual.with_pegs([Peg { position: 1_000_000, weight: 3.0 }, newest])
  expect rows_in(printed(line, newest, 4.0, none, 2)).map(row => row[..5].join("|"))
    == ["1|68.93|C#2 -9c|-809.1|-63.5", "2|157.20|D#3 +18c|-581.9|-581.9"]
  expect not printed(line, none, 4.0, none, 2).contains("this peg")
}

test "a fall that's too small to show doesn't read -0.0" {
  newest = Peg { position: 700_000, weight: 0.000_1 }
  expect rows_in(printed(usual.with_pegs([newest]), newest, 4.0, none, 3))
      .map(row => row[3..5].join(" "))
    == ["0.0 0.0", "0.0 0.0", "0.0 0.0"]
}

// The second harmonic is exactly 34.375 Hz, so the least error would round it the other way.
test "a harmonic that a peg leaves alone reads the same before and after" {
  var line = usual.with_length(12_800_000)
  expect rows_in(printed(line, none, 4.0, none, 2))[1][1] == "34.38"
  line.clip(Peg { position: 6_400_000, weight: each(0.1, 3.0, 500.0) })
  expect rows_in(printed(line, none, 4.0, none, 2))[1][1] == "34.38"
}

test "the table ends before the first number that's out, if that's within the count" {
  line = usual.with_length(44_000)
  expect not printed(line, none, 4.0, none, 1).contains("From number")

  text = printed(line, none, 4.0, none, each(2, 100))
  expect rows_in(text).size == 1
  expect text.ends_with("\nFrom number 2 on, the sound isn't true to a real line.\n")
}

// A wave crosses this line in just 24 samples, so its taps are exact at every frequency.
test "a line that's true all the way up ends at half the sample rate" {
  text = printed(usual.with_length(220_000), none, 1000.0, none, 100)
  expect rows_in(text).last()?.get(1) == "24000.00" and text.contains("From number 25 on")
}

test "a note that's a tiny fraction of a hertz is still true" {
  var line = Line(15_000_000, 0.01, 0.01)
  for i in 1..=12 { line.clip(Peg { position: 1_100_000 * i, weight: 1e6 }) }
  expect rows_in(printed(line, none, 4.0, none, 12)).map(row => row[1]) == List.filled(12, "0.00")
}

fn measure_pluck(line: Line, position: Micrometers, ring: RingSeconds, size: Size) -> Measurement? {
  var sound = start_of(line, position, ring, size)
  measurement.measure(line, ring, edit sound)
}

fn last_cells(text: Str) -> List<Text> { rows_in(text).map(row => row[row.size - 1]) }

// The tonne keeps the pluck from the right stretch, whose fourth harmonic is number 8. The left
// one's is number 9, and 1.4 Hz higher.
test "a silent overtone doesn't get the level of one that's under a cent away" {
  var line = usual.with_length(500_000)
  line.clip(Peg { position: 249_950, weight: 1e6 })
  text = printed(line, none, 1000.0, measure_pluck(line, 20_000, 1000.0, 192_000), 9)
  expect rows_in(text)[7..].map(row => row[1]) == ["3519.30", "3520.70"]
  expect last_cells(text)[7] == "faint" and last_cells(text)[8].to_float() is not none
}

test "if nothing stands out, what could be measured is faint" {
  line = usual.with_pegs([Peg { position: 1_000_000, weight: 50.0 }])
  var silence = spectrum.silence(4800)
  expect last_cells(printed(line, none, 4.0, measurement.measure(line, 4.0, edit silence), 3))
    == ["too low", "blurred", "blurred"]

  bare = usual.bare_line()
  silence = spectrum.silence(4800)
  expect last_cells(printed(bare, none, 4.0, measurement.measure(bare, 4.0, edit silence), 2))
    == ["faint", "faint"]
}

// The lightest pegs that are drawn here are a thousandth of the line's weight.
const weight_divisor = 1000.0

// This applies README.md's rules for dB, with the slow theory and the whole table of the strongest.
test "on any line, each row has the real string's frequency, and the first dB that applies" (
  peg_count: Dozen,
  count: FollowCount,
) {
  set_time_limit(120s)

  line = drawn.crowded_line(peg_count, weight_divisor)
  (size, ring) = drawn.short_sound(line)
  seconds = F64(size) / F64(sample_rate)
  measured = measure_pluck(line, drawn.position(line), ring, size)
  strongest = report.frequencies(line, measured, 1_000_000)
    .lines()
    .map(each => cells_in(each))
    .filter(cells => cells[0].to_float() is not none)

  real = List.filled_by(count + 1, i => ideal(line).mode(i + 1))
  modes = Modes(line, ring)
  simulated = List.filled_by(count + 2, number => modes.mode(number).hertz)
  rows = rows_in(printed(line, none, ring, measured, count))
  for i, row in rows {
    hertz = real[i]
    expect row[0] == "{i + 1}" and (figure(row[1]) - hertz).abs() < 0.005_001
    expect (figure(row[3]) - cents(F64(i + 1) * line.bare_pitch(), hertz)).abs() < 0.051

    own = simulated[i + 1]
    (low, high) = ((simulated[i] + own) / 2.0, (own + simulated[i + 2]) / 2.0)
    listed = strongest.filter(cells => low < figure(cells[0]) <= high)
    expect row[4]
      == if hertz * seconds < 5.0 {
        "too low"
      } else if real.count(other => (other - hertz).abs() * seconds < 4.0) > 1 {
        "blurred"
      } else {
        is_crowded = real.count(other => (other - hertz).abs() * seconds < 5.0) > 1
        listed.min_by(cells => (figure(cells[0]) - own).abs())?.get(3)
          else if is_crowded { "blurred" } else { "faint" }
      }
  }

  // The simulated modes are only found to a hundred-thousandth of a hertz.
  for i in 0..min(rows.size + 1, count) {
    drift = cents(real[i], simulated[i + 1]).abs()
    expect (drift <= 5.0) == (i < rows.size) or (drift - 5.0).abs() < 0.02 / real[i]
  }
}

// No row has a level in silence, so every one that could be called faint is.
test "on any line, a row is only faint if every other number is five cycles away or more" (
  peg_count: Dozen,
  count: FollowCount,
) {
  set_time_limit(120s)

  line = drawn.crowded_line(peg_count, weight_divisor)
  (size, _) = drawn.short_sound(line)
  seconds = F64(size) / F64(sample_rate)
  var silence = spectrum.silence(size)
  measured = measurement.measure(line, 1000.0, edit silence)

  real = List.filled_by(count + 1, i => ideal(line).mode(i + 1))
  for i, cell in last_cells(printed(line, none, 1000.0, measured, count)) {
    is_alone = real.count(other => (other - real[i]).abs() * seconds < 5.0) == 1
    expect (cell == "faint") == (is_alone and real[i] * seconds >= 5.0)
  }
}

fn figure(cell: Str) -> F64 { cell.to_float() else panic("{cell} isn't a number") }

fn cents(from: F64, to: F64) -> F64 { 1200.0 * (to / from).ln() / F64(2).ln() }

type Pairs = Int where 0 <= it <= 6

// The even numbers of a symmetrical line don't move its middle, so a pluck there can't sound them.
test "on any symmetrical line that's plucked in the middle, no even number has a level" (
  pairs: Pairs,
) {
  set_time_limit(120s)

  var line = drawn.bare_line()
  while line.length % 2 != 0 { line = drawn.bare_line() }

  middle = line.length / 2
  (lightest, heaviest) = drawn.crowding_weights(line, weight_divisor)
  for _ in 0..pairs {
    position = Sim.below(middle)
    grams = drawn.between(lightest, heaviest)
    if middle - position < line.smallest_gap { continue }
    line.clip(Peg { position, weight: grams }) catch _ { continue }
    line.clip(Peg { position: line.length - position, weight: grams })
  }

  (size, ring) = drawn.short_sound(line)
  cells = last_cells(printed(line, none, ring, measure_pluck(line, middle, ring, size), 100))
  for i in 1..cells.size by 2 { expect cells[i].to_float() is none }
}
