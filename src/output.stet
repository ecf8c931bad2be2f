// Saves a file whose pieces come in any order.
import file_changes { Writer }
import io

// Calls `fill` with a function that puts bytes at an offset. As with `io.save_with`, a failure or a
// crash leaves either the old file or the whole new one.
pub fn save<E>(path: Path, fill: fn(fn(Size, take List<u8>) fails io.Error) fails E | io.Error) {
  if is_device(path) {
    // A Writer can't write to /dev/null. This accepts that, and refuses every other device.
    io.save_with(path, _ => fill((_, _) => {}))
    return
  }

  file_changes.save_by_writer(path, (edit writer) => {
    fill((offset, bytes) => {
      if offset == writer.position() { writer.add(bytes) } else { writer.rewrite(offset, bytes) }
    })
  })
}

// If the path can't be looked at, saving to it will say why.
fn is_device(path: Path) -> Bool {
  (io.stat(path) catch _ { none })?.kind == :char_device
}
