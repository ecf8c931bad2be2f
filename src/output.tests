import system { FakeDisk }
import tasks

with Fs, Disk, FileInfo, FileControl = FakeDisk.new()

type Offset = Int where 0 <= it <= 10_000

test "a later piece replaces an earlier one, and a gap is zeros" (puts: List<(Offset, List<u8>)>) {
  var expected = List<u8>()
  for (offset, bytes) in puts {
    expected.grow_to(offset + bytes.size, 0)
    expected[offset..offset + bytes.size].copy_from(bytes)
  }

  with Pieces = new_queue() {
    _ = tasks.all(
      () => save("sound", 1),
      () => {
        for (offset, bytes) in puts { put(offset, bytes) }
        finish()
      },
    )
  }

  expect io.read("sound") == expected
}

fn put_every_other_byte(first: Size) {
  for offset in first..250 by 2 { put(offset, [u8(offset)]) }
  finish()
}

test "the save waits for every worker, while they fill the queue together" {
  with Pieces = new_queue() {
    _ = tasks.all(
      () => save("sound", 2),
      () => put_every_other_byte(0),
      () => put_every_other_byte(1),
    )
  }

  expect io.read("sound") == List.filled_by(250, offset => u8(offset))
}
