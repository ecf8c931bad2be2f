// The whole line in motion: stretches that are joined by pegs and tied to a post at each end.
import ./damping { Damping, RingSeconds }
import ./junction { Junction }
import ./line { Line, Micrometers }
import ./stretch { Stretch, Waves }

// Peg i joins stretch i to stretch i + 1.
pub type Harp { stretches: List<Stretch>, pegs: List<Junction> }
  claim @stretches.size == @pegs.size + 1

// Pulls the line aside at one point, which makes it a triangle, and lets it go.
pub fn pluck(line: Line, position: Micrometers, ring: RingSeconds) -> Harp {
  require 0 < position < line.length

  claim result.pegs.size == line.pegs.size

  damping = Damping(ring, line.bare_pitch())
  corner = line.samples_along(position)
  length = line.samples_along(line.length)
  stretches = line.stretch_ends().map(((start, end)) => {
    var stretch = Stretch(line.samples_along(end - start), line.bare_pitch(), damping)
    stretch.hold(distance => triangle(line.samples_along(start) + distance, corner, length))
    stretch
  })

  pegs = line.pegs.map(peg => Junction(peg.weight / line.grams_per_sample(), damping))
  Harp { stretches, pegs }
}

// The height is the length, so that the waves are of a similar size on any line.
fn triangle(distance: F64, corner: F64, length: F64) -> F64 {
  length * min(distance / corner, (length - distance) / (length - corner))
}

// Fills the buffer with the next part of the sound.
pub fn Harp.play(edit self, edit samples: [F64]) {
  for edit sample in samples { sample = @next_sample() }
}

// Moves every wave on by one sample. The sound is the sideways pull on the left post, which is in
// proportion to the wave that reaches it. The work depends only on the number of pegs.
inline fn Harp.next_sample(edit self) -> F64 {
  claim never allocates

  // Each of these belongs to the stretch on the left of the current peg. A post can't move, so it
  // sends a wave back upside down.
  var arriving = @stretches[0].arrivals()
  var rightward = -arriving.leftward
  pull = arriving.leftward

  for i in 0..@pegs.size {
    beyond = @stretches[i + 1].arrivals()
    leaving = @pegs[i].scatter(Waves { rightward: arriving.rightward, leftward: beyond.leftward })
    @stretches[i].send(Waves { rightward, leftward: leaving.leftward })
    arriving = beyond
    rightward = leaving.rightward
  }

  @stretches[@pegs.size].send(Waves { rightward, leftward: -arriving.rightward })
  pull
}
