import sim
import ./drawn
import ./line { Line }
import ./usual

fn multiples(line: Line, count: Size) -> List<F64> {
  string = RealString(line.length, line.density, line.pegs)
  List.filled_by(count, i => string.multiple(i + 1))
}

test "a bare line has exactly its harmonics, and so has one with weightless pegs" {
  harmonics = List.filled_by(100, i => F64(i + 1))
  expect multiples(usual.bare_line(), 100) == harmonics

  weightless = [123_456, 1_000_000].map(position => Peg { position, weight: 0.0 })
  expect multiples(usual.with_pegs(weightless), 100) == harmonics
}

// The odd ones are where x tan x = 1.
test "a central peg as heavy as the line gives the textbook's answers" {
  found = multiples(usual.with_pegs([Peg { position: 1_000_000, weight: 5.0 }]), 100)
  expect found[0].is_near(0.860_333_589_0 / (pi / 2.0), 1e-9)
  expect found[2].is_near(3.425_618_459_5 / (pi / 2.0), 1e-9)
  for number in 2..=100 by 2 { expect found[number - 1] == F64(number) }
}

test "three equal stretches between tonne pegs each count, though they ring almost alike" {
  var line = Line(3_000_000, 484.0, 0.01)
  for position in [1_000_000, 2_000_000] { line.clip(Peg { position, weight: 1e6 }) }
  expect multiples(line, 9).map(each => each.round_to(2))
    == [0.0, 0.0, 3.0, 3.0, 3.0, 6.0, 6.0, 6.0, 9.0]
}

// Counts the string's frequencies below this one, by Wittrick and Williams's method, which follows
// no phase. Each stretch has its own with the pegs held still. There's one more for each negative
// pivot in the matrix of the forces that it takes to shake the pegs.
fn count_below(line: Line, hertz: F64) -> Int {
  wave_number = 2.0 * pi * hertz / (1000.0 * line.tension / line.density).sqrt()
  lags = line.stretch_ends().map(((start, end)) => wave_number * F64(end - start) / 1e6)
  var count = lags.sum(lag => (lag / pi).floor().to_int() else panic("it's finite"))
  var pivot = F64.infinity()
  for i, peg in line.pegs {
    force = 1.0 / lags[i].tan() + 1.0 / lags[i + 1].tan() - peg.weight * wave_number / line.density
    pivot = force - 1.0 / (lags[i].sin().powi(2) * pivot)
    if pivot < 0.0 { count += 1 }
  }

  count
}

// A shift is given to a tenth of a cent, and this is a six-hundredth of one.
const tolerance = 1e-6

test "on any line, no overtone is skipped or counted twice" (count: drawn.PegCount) {
  line = drawn.pegged_line(count)
  for lower_count, multiple in multiples(line, 101) {
    hertz = multiple * line.bare_pitch()
    expect count_below(line, hertz * (1.0 - tolerance)) <= lower_count
    expect count_below(line, hertz * (1.0 + tolerance)) > lower_count
  }
}

type OneToTwelve = Int where 1 <= it <= 12

test "on any line, a peg never raises a number, nor takes it below where the one before it was" (
  count: OneToTwelve,
) {
  line = drawn.pegged_line(count)
  if line.pegs.is_empty() { return }

  var others = copy line.pegs
  others.remove(Sim.below(others.size))
  before = RealString(line.length, line.density, others)
  var lower = 0.0
  for i, after in multiples(line, 100) {
    upper = before.multiple(i + 1)
    expect lower * (1.0 - 1e-9) <= after <= upper * (1.0 + 1e-9)
    lower = upper
  }
}
