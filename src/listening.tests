import ./harp { pluck }
import ./line { Line, Micrometers }

// Plucks the line, and listens to as much of the recording as the program would.
pub fn start_of(
  line: Line,
  position: Micrometers,
  ring: RingSeconds,
  sample_count: Size,
) -> Listener {
  var heard = listener(sample_count, ring)
  listen(edit heard, pluck(line, position, ring))
  heard
}
