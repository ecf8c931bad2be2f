fn usual_line(pegs: [Peg]) -> Line {
  var line = Line(2_000_000, 484.0, 2.5)
  for peg in pegs { line.clip(peg) }
  line
}

// The cells of a table's rows, which are two spaces or more apart.
fn rows_in(text: Str) -> List<List<Text>> {
  text.lines()
    .map(each => each.split_text("  ").map(cell => "{cell.trim()}").filter(cell => cell != ""))
    .filter(cells => cells[0].to_int() is not none)
}

test "the newest peg's shifts are from the line that has all the others" {
  newest = Peg { position: 400_000, weight: 1.5 }
  line = usual_line([Peg { position: 1_000_000, weight: 3.0 }, newest])
  expect rows_in(overtones(line, newest, 4.0, none, 2)).map(row => row[..5].join("|"))
    == ["1|68.93|C#2 -9c|-809.1|-63.5", "2|157.20|D#3 +18c|-581.9|-581.9"]
  expect not overtones(line, none, 4.0, none, 2).contains("this peg")
}

test "a fall that's too small to show doesn't read -0.0" {
  newest = Peg { position: 700_000, weight: 0.000_1 }
  expect rows_in(overtones(usual_line([newest]), newest, 4.0, none, 3))
      .map(row => row[3..5].join(" "))
    == ["0.0 0.0", "0.0 0.0", "0.0 0.0"]
}

// The second harmonic is exactly 34.375 Hz, so the least error would round it the other way.
test "a harmonic that a peg leaves alone reads the same before and after" {
  var line = Line(12_800_000, 484.0, 2.5)
  expect rows_in(overtones(line, none, 4.0, none, 2))[1][1] == "34.38"
  line.clip(Peg { position: 6_400_000, weight: each(0.1, 3.0, 500.0) })
  expect rows_in(overtones(line, none, 4.0, none, 2))[1][1] == "34.38"
}

test "the table ends before the first number that's out, if that's within the count" {
  line = Line(44_000, 484.0, 2.5)
  expect not overtones(line, none, 4.0, none, 1).contains("From number")

  text = overtones(line, none, 4.0, none, each(2, 100))
  expect rows_in(text).size == 1
  expect text.ends_with("\nFrom number 2 on, the sound isn't true to a real line.\n")
}

// A wave crosses this line in just 24 samples, so its taps are exact at every frequency.
test "a line that's true all the way up ends at half the sample rate" {
  text = overtones(Line(220_000, 484.0, 2.5), none, 1000.0, none, 100)
  expect rows_in(text).last()?.get(1) == "24000.00" and text.contains("From number 25 on")
}

test "a note that's a tiny fraction of a hertz is still true" {
  var line = Line(15_000_000, 0.01, 0.01)
  for i in 1..=12 { line.clip(Peg { position: 1_100_000 * i, weight: 1e6 }) }
  expect rows_in(overtones(line, none, 4.0, none, 12)).map(row => row[1]) == List.filled(12, "0.00")
}
