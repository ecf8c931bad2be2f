import ./harp { pluck }
import ./line { Line, Peg }

fn recorded(harp: Harp, sample_count: Size) -> List<Int> {
  var bytes = List<u8>()
  record(harp, sample_count, piece => bytes.extend(piece))
  expect bytes.size == 2 * sample_count
  List.filled_by(sample_count, i => Int(i16.wrap(bytes.load_le16(2 * i))))
}

type Position = Int where 0 < it < 2_000_000

test "a recording is the harp's sound, scaled to just under full level" (
  pegs: List<Peg>,
  position: Position,
) {
  var line = Line(2_000_000, 484.0, 2.5)
  for peg in pegs {
    line.clip(Peg { ..peg, position: peg.position % 2_000_000 }) catch _ {}
  }

  var harp = pluck(line, position, 4.0)
  count = each(1, block_size, 2 * block_size + 1)
  levels = recorded(harp, count)

  var sound = List.filled(count, 0.0)
  harp.play(edit sound)
  loudest = sound.map(sample => sample.abs()).max() else panic("there's a sample")
  for i in 0..count - fade_out_samples {
    expect (F64(levels[i]) - 29_162.63 * sound[i] / loudest).abs() < 0.501
  }
}

test "a recording that's cut short fades to silence" {
  levels = recorded(pluck(Line(2_000_000, 484.0, 2.5), 1_000_000, 1000.0), block_size + 100)
  for remaining, level in levels.last_items(240).reversed() {
    expect level.abs() <= 122 * remaining
  }

  expect levels.last_items(10).any(level => level != 0)
}
