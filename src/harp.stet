// The whole line in motion: stretches that are joined by pegs and tied to a post at each end.
import ./bank { Bank, Circle }
import ./damping { Damping, Fade, RingSeconds }
import ./junction { Junctions }
import ./line { Line, Micrometers }
import ./row { Row, row_of, row_size, zeros }
import ./stretch { Stretch }

// Eight stretches, and the junction at the left end of each. Every junction is between an even
// stretch and an odd one. The even ones' ends are in the same lanes as their junctions, and the odd
// ones' are a lane out, so that the last of them meets the next section's first junction.
//
//     junction  0       1       2       3       4       5       6       7       0
//     even      0 ----- 1       2 ----- 3       4 ----- 5       6 ----- 7
//     odd               0 ----- 1       2 ----- 3       4 ----- 5       6 ----- 7
type Section { even: Bank, odd: Bank, junctions: Junctions }

spec fn Section.lies_in(self, circle: Circle) -> Bool {
  @even.lies_in(circle) and @odd.lies_in(circle)
}

// As the section with this number, it has a peg of the right weight wherever the line has one.
spec fn Section.has_pegs(self, line: Line, number: Int) -> Bool {
  every lane in 0..row_size { has_junction(@junctions, lane, line, number * row_size) }
}

spec fn has_junction(junctions: Junctions, lane: Int, line: Line, first: Int) -> Bool {
  if line.pegs.get(first + lane - 1) is some(peg) {
    junctions.is_peg(lane, peg.weight / line.grams_per_sample())
  } else {
    junctions.is_post(lane)
  }
}

// As the section with this number, it has its eight of the stretches, or as many as are left.
spec fn Section.has_stretches(self, stretches: [Stretch], number: Int, cells: [F64]) -> Bool {
  has_every_other(@even, stretches, number * row_size, cells)
    and has_every_other(@odd, stretches, number * row_size + 1, cells)
}

spec fn has_every_other(bank: Bank, stretches: [Stretch], first: Int, cells: [F64]) -> Bool {
  every k in 0..4 {
    if stretches.get(first + 2 * k) is some(stretch) {
      bank.has_stretch(k, stretch) and bank.has_waves(k, stretch, cells)
    } else {
      bank.is_spare(k)
    }
  }
}

// Adds the section's delay lines to the end of `cells`. It's given all of the line's stretches.
fn Section.new(line: Line, stretches: [Stretch], number: Size, edit cells: List<F64>) -> Section {
  proved require cells.size % row_size == 0, every stretch in stretches { stretch.cells.size >= 1 }

  claim result.has_pegs(line, number) and result.has_stretches(stretches, number, cells)
  claim result.even.is_beyond(old cells.size) and result.odd.is_beyond(result.even.end())
  claim result.odd.end() == cells.size
  claim every i in 0..old cells.size { identical(cells[i], (old cells)[i]) }

  first = number * row_size
  var junctions = Junctions()
  for lane in 0..row_size {
    invariant every done in 0..lane { has_junction(junctions, done, line, first) }
    invariant every later in lane..row_size { junctions.is_post(later) }

    if line.pegs.get(first + lane - 1) is some(peg) {
      junctions.make_peg(lane, peg.weight / line.grams_per_sample())
    }
  }

  even = Bank(every_other(stretches, first), edit cells)
  odd = Bank(every_other(stretches, first + 1), edit cells)
  Section { even, odd, junctions }
}

// Returns up to four stretches.
fn every_other(stretches: [Stretch], first: Size) -> List<Stretch> {
  List.filled_by(((stretches.size - first + 1) / 2).clamp(0, 4), k => stretches[first + 2 * k])
}

type SectionWaves { even: Row = zeros, odd: Row = zeros }

inline fn Section.oldest(self, cells: [F64], circle: Circle) -> SectionWaves {
  SectionWaves { even: @even.oldest(cells, circle), odd: @odd.oldest(cells, circle) }
}

inline fn Section.arrivals(edit self, oldest: SectionWaves, fade: F64) -> SectionWaves {
  SectionWaves { even: @even.arrivals(oldest.even, fade), odd: @odd.arrivals(oldest.odd, fade) }
}

// Scatters the waves that have arrived, and sends the even stretches theirs. Returns those for the
// odd stretches, by junction. `before` is what arrived in the previous section's odd stretches.
inline fn Section.scatter(
  edit self,
  before: Row,
  arriving: SectionWaves,
  fade: F64,
  edit cells: [F64],
  circle: Circle,
) -> Row {
  from_odd = row_of(k => if k == 0 { before[row_size - 1] } else { arriving.odd[k - 1] })
  (to_even, to_odd) = @junctions.scatter(arriving.even, from_odd, fade)
  @even.send(edit cells, circle, k => to_even[k])
  to_odd
}

// Takes what `scatter` returned for this section and for the next.
inline fn Section.send_odd(self, own: Row, next: Row, edit cells: [F64], circle: Circle) {
  @odd.send(edit cells, circle, k => if k == row_size - 1 { next[0] } else { own[k + 1] })
}

// Junction 0 is the left post, junction i + 1 is peg i, and any after the last peg are posts.
pub type Harp {
  sections: List<Section>,
  cells: List<F64>,
  circle: Circle,
  fade: Fade,
  energy: F64,  // the sum of the squares of all the waves, as the line was let go
  samples_to_rest: Size,
}
  claim @circle.fits(@cells) and every section in @sections { section.lies_in(@circle) }
  claim are_apart(@sections)

// Each bank's cells come after those of all the banks before it.
spec fn are_apart(sections: [Section]) -> Bool {
  every j, later in sections {
    later.odd.is_beyond(later.even.end())
      and every i in 0..j { later.even.is_beyond(sections[i].odd.end()) }
  }
}

// A line that has faded by this much is at rest. Otherwise it would decay into subnormal floats,
// which many processors handle far more slowly.
const fade_at_rest = 1e-100

// Pulls the line aside at one point, which makes it a triangle, and lets it go.
pub fn pluck(line: Line, position: Micrometers, ring: RingSeconds) -> Harp {
  require 0 < position < line.length

  // There's a junction for the left post and for every peg, and no section to spare.
  claim result.sections.size == line.pegs.size / row_size + 1

  // Every peg and every stretch is in its own lane, in order, and the other lanes do nothing.
  claim result.circle.is_at_start()
  claim every number, section in result.sections { section.has_pegs(line, number) }
  claim every number, section in result.sections {
    section.has_stretches(
      pulled_aside(line, position, Damping(ring, line.bare_pitch())),
      number,
      result.cells,
    )
  }

  damping = Damping(ring, line.bare_pitch())
  stretches = pulled_aside(line, position, damping)
  var sections = List<Section>(), cells = List<F64>()
  for number in 0..stretches.size.ceil_div(row_size) {
    invariant sections.size == number and cells.size % row_size == 0 and are_apart(sections)
    invariant every section in sections {
      section.even.is_beyond(0) and section.odd.end() <= cells.size
    }

    sections.push(Section(line, stretches, number, edit cells))
  }

  circle = Circle(edit cells)
  samples_to_rest = damping.samples_to_fade_by(fade_at_rest)
  energy = triangle_energy(line.samples_along(position), line.samples_along(line.length))
  Harp { sections, cells, circle, fade: damping.fade, energy, samples_to_rest }
}

// Returns the line's stretches from left to right, held in the shape of the pluck.
fn pulled_aside(line: Line, position: Micrometers, damping: Damping) -> List<Stretch> {
  // There's one more stretch than pegs, and each is as long as the line between its two ends.
  claim result.size == line.pegs.size + 1
  claim every i, (start, end) in line.stretch_ends() {
    identical(result[i].delay, line.samples_along(end - start))
  }

  claim every stretch in result { stretch.cells.size >= 1 }

  corner = line.samples_along(position)
  length = line.samples_along(line.length)
  line.stretch_ends().map(((start, end)) => {
    var stretch = Stretch(line.samples_along(end - start), line.bare_pitch(), damping)
    stretch.hold(distance => triangle(line.samples_along(start) + distance, corner, length))
    stretch
  })
}

// The height is the length, so that the waves are of a similar size on any line.
fn triangle(distance: F64, corner: F64, length: F64) -> F64 {
  length * min(distance / corner, (length - distance) / (length - corner))
}

// Each sample's length of still line holds two waves, each as large as the slope there. That's
// `length / corner` for `corner` samples, and `length / (length - corner)` for the rest. So the
// squares of the waves add up to 2 * length² * (1 / corner + 1 / (length - corner)).
fn triangle_energy(corner: F64, length: F64) -> F64 {
  2.0 * length.powi(3) / (corner * (length - corner))
}

// A bound on every sample from this many after the pluck. Nothing adds energy and all of it fades,
// so no wave can have more than what's left. The factor of ten is a margin for the filters, which
// start with only roughly the energy of the parts that they cover.
pub fn Harp.loudest_possible(self, after: Size) -> F64 {
  10.0 * @energy.sqrt() * @fade.pow(F64(after))
}

// Fills the buffer with the next part of the sound. That's the sideways pull on the left post,
// which is in proportion to the wave that reaches it. The work for each sample depends only on the
// number of pegs.
pub fn Harp.play(edit self, edit samples: [F64]) {
  claim never allocates

  // A wave in a delay line moves on by one place in each sample, and nothing overwrites it.
  claim if samples.size <= old @samples_to_rest {
    every section in old @sections {
      every offset in 0..=@circle.last_cell {
        earlier = offset + row_size * samples.size
        if section.even.delays(offset, earlier) or section.odd.delays(offset, earlier) {
          identical(@circle.wave_at(@cells, offset), (old @circle).wave_at(old @cells, earlier))
        }
      }
    }
  }

  // The line comes to rest after the number of samples that was set as it was plucked.
  claim @samples_to_rest == max(old @samples_to_rest - samples.size, 0)
  claim every i in old @samples_to_rest..samples.size { samples[i] == 0.0 }

  // The stretches and the pegs stay as they were set up.
  claim have_same_parts(@sections, old @sections) and @fade == old @fade

  count = min(samples.size, @samples_to_rest)
  @samples_to_rest -= count
  samples[count..].fill(0.0)

  edit moving = samples[..count]
  @circle = match @sections.size {
    1 => play_few<1>(edit @sections, edit @cells, @circle, @fade, edit moving)
    2 => play_few<2>(edit @sections, edit @cells, @circle, @fade, edit moving)
    3 => play_few<3>(edit @sections, edit @cells, @circle, @fade, edit moving)
    else => play_many(edit @sections, edit @cells, @circle, @fade, edit moving)
  }
}

spec fn have_same_parts(now: [Section], before: [Section]) -> Bool {
  now.size == before.size and every i in 0..now.size {
    now[i].even.has_parts_of(before[i].even)
      and now[i].odd.has_parts_of(before[i].odd)
      and now[i].junctions.has_parts_of(before[i].junctions)
  }
}

// No bank writes at any offset from `low` to `high`.
spec fn is_unwritten(sections: [Section], low: Int, high: Int) -> Bool {
  every section in sections {
    not section.even.writes_between(low, high) and not section.odd.writes_between(low, high)
  }
}

// The circle and its cells at some moment.
spec data Snapshot { circle: Circle, cells: [F64] }

// Every wave has come this many rows nearer the head, unless it has passed where a bank writes.
spec fn has_turned(sections: [Section], before: Snapshot, now: Snapshot, rows: Int) -> Bool {
  now.circle.last_cell == before.circle.last_cell
    and now.cells.size == before.cells.size
    and every offset in 0..=now.circle.last_cell {
      earlier = offset + row_size * rows
      if earlier <= now.circle.last_cell and is_unwritten(sections, offset, earlier) {
        identical(
          now.circle.wave_at(now.cells, offset),
          before.circle.wave_at(before.cells, earlier),
        )
      }
    }
}

// Plays a line that's short enough to be kept in registers, and returns where the circle stopped.
// It's treated as a loop, in which the left post is also the junction after the last stretch.
simd fn play_few<n>(
  edit stored: [Section],
  edit cells: [F64],
  start: Circle,
  fade: F64,
  edit samples: [F64],
) -> Circle {
  require stored.size == n, cells.size > Int(start.last_cell) + row_size
  proved require every section in stored { section.lies_in(start) }

  spec at_first = Snapshot { circle: start, cells: old cells }
  claim have_same_parts(stored, old stored)
  claim has_turned(old stored, at_first, Snapshot { circle: result, cells }, samples.size)

  var circle = start, sections = [stored[0]; n]
  for i in 0..n { sections[i] = stored[i] }

  for done, edit sample in samples {
    // Each sample turns the circle by a row, and only the banks' newest rows are written.
    invariant has_turned(stored, at_first, Snapshot { circle, cells }, done)

    var even = [zeros; n], odd = [zeros; n], leaving = [zeros; n]
    for i in 0..n {
      invariant have_same_parts(sections, stored)

      arriving = sections[i].arrivals(sections[i].oldest(cells, circle), fade)
      (even[i], odd[i]) = (arriving.even, arriving.odd)
    }

    for i in 0..n {
      invariant has_turned(stored, at_first, Snapshot { circle, cells }, done)

      arriving = SectionWaves { even: even[i], odd: odd[i] }
      leaving[i] = sections[i].scatter(odd[(i + n - 1) % n], arriving, fade, edit cells, circle)
    }

    for i in 0..n {
      invariant has_turned(stored, at_first, Snapshot { circle, cells }, done)

      sections[i].send_odd(leaving[i], leaving[(i + 1) % n], edit cells, circle)
    }

    sample = even[0][0]
    circle.advance()
  }

  for i in 0..n { stored[i] = sections[i] }
  circle
}

// Plays a longer line. Each step waits a long time for the one before, so to keep the processor
// busy, one section is read while the one before it is filtered and the one before that scatters.
simd fn play_many(
  edit sections: [Section],
  edit cells: [F64],
  start: Circle,
  fade: F64,
  edit samples: [F64],
) -> Circle {
  require sections.size >= 3, cells.size > Int(start.last_cell) + row_size
  proved require every section in sections { section.lies_in(start) }

  spec at_first = Snapshot { circle: start, cells: old cells }
  claim have_same_parts(sections, old sections)
  claim has_turned(old sections, at_first, Snapshot { circle: result, cells }, samples.size)

  var circle = start
  last = sections.size - 1
  for done, edit sample in samples {
    invariant has_turned(old sections, at_first, Snapshot { circle, cells }, done)

    first = sections[0].arrivals(sections[0].oldest(cells, circle), fade)
    var arriving = sections[1].arrivals(sections[1].oldest(cells, circle), fade)
    var oldest = sections[2].oldest(cells, circle)
    var seam = Seam {
      arrived: first.odd,
      leaving: sections[0].scatter(zeros, first, fade, edit cells, circle),
    }

    sample = first.even[0]
    for i in 1..last - 1 {
      invariant have_same_parts(sections, old sections)
      invariant has_turned(old sections, at_first, Snapshot { circle, cells }, done)

      next_oldest = sections[i + 2].oldest(cells, circle)
      next_arriving = sections[i + 1].arrivals(oldest, fade)
      seam.cross(edit sections, i, arriving, fade, edit cells, circle)
      (oldest, arriving) = (next_oldest, next_arriving)
    }

    final = sections[last].arrivals(oldest, fade)
    seam.cross(edit sections, last - 1, arriving, fade, edit cells, circle)
    seam.cross(edit sections, last, final, fade, edit cells, circle)

    // If the last section is full, the right post comes after it, and sends a wave back upside
    // down.
    sections[last].send_odd(
      seam.leaving,
      row_of(k => -final.odd[row_size - 1 - k]),
      edit cells,
      circle,
    )
    circle.advance()
  }

  circle
}

// The waves of the odd stretches in the section that scattered last, which the next one needs.
type Seam { arrived: Row, leaving: Row }

// Scatters in section i, which lets the section before it finish.
inline fn Seam.cross(
  edit self,
  edit sections: [Section],
  i: Size,
  arriving: SectionWaves,
  fade: F64,
  edit cells: [F64],
  circle: Circle,
) {
  leaving = sections[i].scatter(@arrived, arriving, fade, edit cells, circle)
  sections[i - 1].send_odd(@leaving, leaving, edit cells, circle)
  self = Seam { arrived: arriving.odd, leaving }
}
