import queue { Queue, Request, Response }
import ./drawn
import ./harp { pluck }
import ./line { Line, Peg }
import ./output { Message, Pieces }
import ./plain
import ./usual

const block_size = 100

fn pieces(take request: Request<Message>) -> Response<Message> { Pieces.handle(request) }

// Nothing saves the pieces meanwhile, so the queue has room for them all.
fn bytes_of(harp: Harp, sample_count: Size, size_of_blocks: Size) -> List<u8> {
  var bytes = List<u8>()
  with Pieces = Queue<Message>.new(1000) {
    record(harp, 0, sample_count, size_of_blocks, _ => {})
    output.finish()
    while queue.pop(pieces) is :ok(:piece(offset, piece)) {
      if offset == bytes.size {
        bytes.extend(piece)
      } else {
        bytes[offset..offset + piece.size].copy_from(piece)
      }
    }
  }

  bytes
}

fn recorded(harp: Harp, sample_count: Size) -> List<Int> {
  bytes = bytes_of(harp, sample_count, block_size)
  expect bytes.size == 2 * sample_count
  List.filled_by(sample_count, i => Int(i16.wrap(bytes.load_le16(2 * i))))
}

// A generated peg can be up to a kilometer along, so this wraps it around the usual line.
fn wrapped(peg: Peg) -> Peg { Peg { ..peg, position: peg.position % 2_000_000 } }

test "a recording is the harp's sound, scaled to just under full level" (
  pegs: List<Peg>,
  position: usual.Position,
) {
  line = usual.with_pegs_that_fit(pegs.map(wrapped))
  var harp = pluck(line, position, 4.0)
  count = each(1, 4096, 8193)
  levels = recorded(harp, count)

  var sound = List.filled(count, 0.0)
  harp.play(edit sound)
  peak = sound.map(sample => sample.abs()).max() else panic("there's a sample")
  for i in 0..count - fade_out_samples {
    expect (F64(levels[i]) - 29_162.63 * sound[i] / peak).abs() < 0.501
  }
}

test "a recording that's cut short fades to silence" {
  levels = recorded(pluck(usual.bare_line(), 1_000_000, 1000.0), 4196)
  for remaining, level in levels.last_items(240).reversed() {
    expect level.abs() <= 122 * remaining
  }

  expect levels.last_items(10).any(level => level != 0)
}

test "the size of the blocks makes no difference to a recording" {
  harp = pluck(usual.bare_line(), 1_900_000, 4.0)
  count = each(99, 100, 101, 3000)
  expect bytes_of(harp, count, block_size) == bytes_of(harp, count, usual_block_size)
}

// This is five ring times, so it goes on well past where the recording stops simulating.
fn check_same_as_plain(line: Line, position: Int) {
  expect bytes_of(pluck(line, position, 0.1), 24_000, block_size)
    == plain.recording(plain.sound(line, position, 0.1, 24_000))
}

test "every byte is the plain recording's" (pegs: List<Peg>, position: usual.Position) {
  line = usual.with_pegs_that_fit(pegs.first_items(4).map(wrapped))
  check_same_as_plain(line, position)
}

test "on any line, every byte is the plain recording's" (count: drawn.FewPegs) {
  line = drawn.pegged_line(count)
  check_same_as_plain(line, drawn.position(line))
}

test "every byte is the plain recording's at both extremes of length, even plucked by a post" {
  length = each(44_000, 220_000_000)
  check_same_as_plain(usual.with_length(length), each(1, length / 2, length - 1))
}

test "a sound that's loudest long after the pluck is scaled alike from its start" {
  line = usual.with_length(20_000_000)
  sound = plain.sound(line, 19_000_000, 1000.0, 3000)
  expect sound.find_max_by(sample => sample.abs()) is some(at) and at > 20 * block_size
  expect bytes_of(pluck(line, 19_000_000, 1000.0), 3000, block_size) == plain.recording(sound)
}
