import ./harp { pluck }
import ./line { Line, Peg }

const block_size = 100

fn recorded(harp: Harp, sample_count: Size) -> List<Int> {
  var bytes = List<u8>()
  record(harp, sample_count, block_size, piece => bytes.extend(piece))
  expect bytes.size == 2 * sample_count
  List.filled_by(sample_count, i => Int(i16.wrap(bytes.load_le16(2 * i))))
}

type Position = Int where 0 < it < 2_000_000

test "a recording is the harp's sound, scaled to just under full level" (
  pegs: List<Peg>,
  position: Position,
) {
  var line = Line(2_000_000, 484.0, 2.5)
  for peg in pegs {
    line.clip(Peg { ..peg, position: peg.position % 2_000_000 }) catch _ {}
  }

  var harp = pluck(line, position, 4.0)
  count = each(1, 4096, 8193)
  levels = recorded(harp, count)

  var sound = List.filled(count, 0.0)
  harp.play(edit sound)
  peak = sound.map(sample => sample.abs()).max() else panic("there's a sample")
  for i in 0..count - fade_out_samples {
    expect (F64(levels[i]) - 29_162.63 * sound[i] / peak).abs() < 0.501
  }
}

test "a recording that's cut short fades to silence" {
  levels = recorded(pluck(Line(2_000_000, 484.0, 2.5), 1_000_000, 1000.0), 4196)
  for remaining, level in levels.last_items(240).reversed() {
    expect level.abs() <= 122 * remaining
  }

  expect levels.last_items(10).any(level => level != 0)
}

test "the size of the blocks makes no difference" {
  harp = pluck(Line(2_000_000, 484.0, 2.5), 1_900_000, 4.0)
  count = each(99, 100, 101, 3000)
  var whole = List<u8>(), pieces = List<u8>()
  record(harp, count, add: piece => whole.extend(piece))
  record(harp, count, block_size, piece => pieces.extend(piece))
  expect pieces == whole
}
