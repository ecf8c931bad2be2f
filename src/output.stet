// Saves a file while workers on other cores make its pieces, in any order.
import file_changes { Writer }
import io
import queue { Queue, Request, Response }

pub type Message = piece(offset: Size, bytes: List<u8>) | finished

pub locked port Pieces = Queue<Message> { handle }

// This is enough for the workers to carry on during a sync.
const most_queued_pieces = 128

// Syncing now and then keeps the disk busy while the workers are, and leaves little for the end.
// The gaps grow with the file, so that even the largest takes only about a hundred syncs.
fn bytes_between_syncs(file_size: Size) -> Size { max(2 << 20, file_size / 16) }

pub fn new_queue() -> Queue<Message> { Queue<Message>.new(most_queued_pieces) }

fn pieces(take request: Request<Message>) -> Response<Message> { Pieces.handle(request) }

// The save has failed, so a worker needn't go on.
pub type Abandoned {}

// Puts bytes in the file, in place of any that were put there before.
pub fn put(offset: Size, take bytes: List<u8>) { send(:piece(offset, bytes)) }

// Every byte from `start` up to `end` has been in some piece that was put.
pub spec fn has_put(start: Int, end: Int) -> Bool {
  every at in start..end {
    any put(offset, bytes) returned _ { offset <= at < offset + bytes.size }
  }
}

// Says that a worker has put all of its pieces.
pub fn finish() { send(:finished) }

fn send(take message: Message) {
  if not queue.put(pieces, message) { fail Abandoned {} }
}

// Saves what's put until this many workers have finished. As with `io.save`, a failure or a crash
// leaves either the old file or the whole new one.
pub fn save(path: Path, worker_count: Size) {
  if is_device(path) {
    // A Writer can't write to /dev/null. This accepts that, and refuses every other device.
    io.save_with(path, _ => for_each_piece(path, worker_count, (_, _) => {}))
    return
  }

  file_changes.save_by_writer(path, (edit writer) => {
    var unsynced = 0
    for_each_piece(path, worker_count, (offset, bytes) => {
      write_at(edit writer, offset, bytes)
      unsynced += bytes.size
      if unsynced >= bytes_between_syncs(writer.position()) {
        writer.sync()
        unsynced = 0
      }
    })
  })
}

fn for_each_piece(path: Path, worker_count: Size, write: fn(Size, [u8]) fails io.Error) {
  var working = worker_count
  while working > 0 {
    match queue.pop(pieces) {
      :ok(:piece(offset, bytes)) => write(offset, bytes)
      :ok(:finished) => working -= 1
      else => fail io.error(path, :canceled)
    }
  }
}

// A Writer can't skip ahead, so a gap is filled with zeros until its pieces come.
fn write_at(edit writer: Writer, offset: Size, bytes: [u8]) {
  for at in writer.position()..offset by filler.size { writer.add(filler.first_items(offset - at)) }

  overlap = bytes.first_items(writer.position() - offset)
  if not overlap.is_empty() { writer.rewrite(offset, overlap) }
  writer.add(bytes[overlap.size..])
}

const filler = [u8(0); 4096]

// If the path can't be looked at, saving to it will say why.
fn is_device(path: Path) -> Bool {
  (io.stat(path) catch _ { none })?.kind == :char_device
}
