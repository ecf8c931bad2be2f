import ./usual

fn peg_at(position: Micrometers) -> Peg { Peg { position, weight: 3.0 } }

test "a line's pitch and scale, worked by hand" {
  line = usual.bare_line()
  expect line.bare_pitch() == 110.0
  expect line.samples_along(440_000).is_near(48.0, 1e-9)
  expect line.grams_per_sample().is_near(1100.0 / 48_000.0, 1e-12)
  expect line.smallest_gap == 19_000
}

test "a line that can't be modeled is refused" {
  expect Line(220_000_000, 484.0, 2.5).bare_pitch() == 1.0
  expect Line(220_000_001, 484.0, 2.5) fails :pitch_out_of_range(_)
  expect Line(44_000, 484.0, 2.5).bare_pitch() == 5000.0
  expect Line(43_999, 484.0, 2.5) fails :pitch_out_of_range(_)
  expect Line(0, 484.0, 2.5) fails :no_length
  expect Line(1, 484.0, 2.5) fails :pitch_out_of_range(_)
  expect Line(500, 0.01, 10.0) fails :too_short(1000)
}

test "the smallest gap is at least two samples, and under a millimeter more" (
  length: Micrometers,
  tension: Newtons,
  density: GramsPerMeter,
) {
  line = Line(length, tension, density) catch _ { return }
  expect line.samples_along(line.smallest_gap) >= 2.0 - 1e-12
  expect line.samples_along(line.smallest_gap - 1000) < 2.0 - 1e-14
}

type Millimeters = Int where 1 <= it <= 83
type Decigrams = Int where 1 <= it <= 2000

// At 24 m/s, two samples are a millimeter. The tension is what a person would type for the speed.
test "a figure that's exactly at a limit is accepted, and a micrometer more is refused" (
  gap: Millimeters,
  decigrams: Decigrams,
) {
  speed = 24 * gap
  (tension, density) = (F64(speed * speed * decigrams) / 10_000.0, F64(decigrams) / 10.0)
  (at_5000_hertz, at_1_hertz) = (100 * speed, 500_000 * speed)
  for length in [at_5000_hertz, at_1_hertz] {
    expect Line(length, tension, density).smallest_gap == 1000 * gap
  }

  for length in [at_5000_hertz - 1, at_1_hertz + 1] {
    message = { "{Line(length, tension, density).length} is accepted" } catch e { "{e}" }
    hertz = message.words().get(5)?.to_float() else panic("no pitch in {message}")
    expect hertz < 1.0 or hertz > 5000.0
  }
}

test "a peg needs the smallest gap on both sides, and no more" {
  var line = usual.bare_line()
  line.clip(peg_at(1_000_000))
  expect line.clip(peg_at(1_000_000)) fails :near_peg(1_000_000, 1_000_000, 19_000)
  expect line.clip(peg_at(1_018_999)) fails :near_peg(1_018_999, 1_000_000, 19_000)
  expect line.clip(peg_at(981_001)) fails :near_peg(981_001, 1_000_000, 19_000)
  expect line.clip(peg_at(18_999)) fails :near_post(18_999, 19_000)
  expect line.clip(peg_at(1_981_001)) fails :near_post(1_981_001, 19_000)
  expect line.clip(peg_at(2_000_001)) fails :off_the_line(2_000_001)

  for position in [1_981_000, 19_000, 1_019_000, 981_000] { line.clip(peg_at(position)) }
  expect line.pegs.map(peg => peg.position) == [19_000, 981_000, 1_000_000, 1_019_000, 1_981_000]
}

test "pegs divide the line into stretches" {
  var line = usual.bare_line()
  expect line.stretch_ends() == [(0, 2_000_000)]
  line.clip(peg_at(500_000))
  expect line.stretch_ends() == [(0, 500_000), (500_000, 2_000_000)]
}

test "a peg is read from its position and weight" {
  expect Peg.read("0.5:4.5") == Peg { position: 500_000, weight: 4.5 }
  expect Peg.read("1.019") == Peg { position: 1_019_000, weight: 3.0 }
  expect Peg.read(each("", ":", "1:", ":3", "1:2:3", "-1", "1:-2", "nan", "1:inf", "1001")) is none
}

test "a peg reads back as it was written" (peg: Peg) { expect Peg.read("{peg}") == peg }
