import io
import system { FakeDisk }
import ./line { Line, Peg }
import ./plain
import ./usual

with Fs, Disk, FileInfo, FileControl = FakeDisk.new()

// Adds two light pegs one by one, with the workers running in any order.
fn check_same_as_plain(take line: Line, settings: Settings, core_count: Size) {
  pegs = [
    Peg { position: line.length / 3, weight: 0.01 },
    Peg { position: line.length / 20, weight: 0.02 },
  ]
  plan = Session(line, pegs, one_by_one: true, core_count)
  simulate(only: [], () => _ = play_all(plan, settings, "sound"))

  var expected = wav.header(3 * settings.sample_count)
  for number in 0..3 {
    if number > 0 { line.clip(pegs[number - 1]) }
    sound = plain.sound(line, settings.position, settings.ring, settings.sample_count)
    expected.extend(plain.recording(sound))
  }

  expect io.read("sound") == expected
}

test "however the workers take turns, the file is the header and then each plain recording" {
  settings = Settings { position: 300_000, ring: 4.0, sample_count: 9, top: 1 }
  check_same_as_plain(usual.bare_line(), settings, core_count: each(1, 2, 3, 6))
}

test "the file is the plain one when a pluck's first block is put twice and its last is short" {
  line = usual.with_length(200_000_000)
  settings = Settings { position: 190_000_000, ring: 1000.0, sample_count: 23_001, top: 1 }
  sound = plain.sound(line, settings.position, settings.ring, settings.sample_count)
  expect sound.find_max_by(sample => sample.abs()) is some(at) and at > 1 << 14
  check_same_as_plain(line, settings, core_count: each(2, 6))
}
