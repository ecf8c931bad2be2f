import ./bank { Bank, Circle }
import ./damping { RingSeconds }
import ./line { sample_rate }

// Sets the stretch moving, sends it `first` and then nothing, and returns what arrives.
fn arrivals_after(stretch: Stretch, first: Waves, count: Size) -> List<Waves> {
  var cells = List<F64>(), moving = Bank([stretch], edit cells)
  var circle = Circle(edit cells)
  List.filled_by(count, i => {
    arriving = moving.arrivals(moving.oldest(cells, circle), stretch.fade)
    sent = if i == 0 { first } else { still }
    moving.send(edit cells, circle, end => if end % 2 == 0 {
      sent.rightward
    } else {
      sent.leftward
    })

    circle.advance()
    Waves { rightward: arriving[1], leftward: arriving[0] }
  })
}

// Sends one click each way, and returns what arrives.
fn clicks_through(stretch: Stretch, count: Size) -> List<Waves> {
  arrivals_after(stretch, Waves { rightward: 1.0, leftward: -2.0 }, count)
}

// How much of a tone gets through, and how far its phase is from having been delayed by `delay`.
fn response(arrivals: [Waves], hertz: F64, delay: F64) -> (F64, F64) {
  var real = 0.0, imaginary = 0.0
  for i, waves in arrivals {
    phase = radians_per_sample(hertz) * (F64(i) - delay)
    real += waves.rightward * phase.cos()
    imaginary += waves.rightward * phase.sin()
  }

  (real.hypot(imaginary), imaginary.atan2(real))
}

type Delay = F64 where 2.0 <= it <= 300.0
type Pitch = F64 where 1.0 <= it <= 5000.0

test "a wave takes exactly the delay to cross, even between samples" (delay: Delay, pitch: Pitch) {
  // With a fade, the phase would only be exact for a tone that fades too.
  damping = Damping { ..Damping(1.0, pitch), fade: 1.0 }
  (_, phase_error) = response(clicks_through(Stretch(delay, pitch, damping), 400), pitch, delay)
  expect (phase_error / radians_per_sample(pitch)).abs() < 1e-6
}

test "a stretch's two directions act alike, and don't mix" (delay: Delay) {
  for waves in clicks_through(Stretch(delay, 110.0, Damping(1.0, 110.0)), 400) {
    expect (waves.leftward + 2.0 * waves.rightward).abs() < 1e-90
  }
}

test "a stretch's loss depends on its length, and not on where the tap falls" {
  delay = 20.0 + F64(each(0..10)) / 10.0
  arrivals = clicks_through(Stretch(delay, 220.0, Damping(1.0, 220.0)), 200)

  // The square law would give 120 and 300. A one-pole filter falls 0.6% and 2.4% short of its
  // treble part, at this length.
  for (hertz, expected) in [(0.0, 60.0), (1500.0, 119.6), (3000.0, 294.3)] {
    decibels_per_second =
      -20.0 * response(arrivals, hertz, delay).0.log10() * F64(sample_rate) / delay
    expect (decibels_per_second / expected - 1.0).abs() < 0.005
  }
}

test "the shortest stretch has a cell, even with the heaviest damping" {
  pitch = each(1.0, 375.0, 5000.0)
  expect Stretch(2.0 - 1e-9, pitch, Damping(0.1, pitch)).cells.size == 1
}

test "every stretch of every line has a cell, and filters that are stable" (
  pitch: Pitch,
  ring: RingSeconds,
  share: Share,
) {
  whole_line = F64(sample_rate) / (2.0 * pitch)
  for delay in [2.0 - 1e-9, 2.0 * (whole_line / 2.0).pow(share), whole_line] {
    stretch = Stretch(delay, pitch, Damping(ring, pitch))
    expect stretch.cells.size >= 1
    expect stretch.tap.abs() < 0.35
    expect 0.0 < stretch.lowpass < 0.39

    // This is the filter's delay at zero hertz, where it's longest.
    expect stretch.lowpass / (1.0 - stretch.lowpass) < delay / 4.0
  }
}

test "a straight slope is two steady waves, which only fade" (delay: Delay) {
  damping = Damping(1.0, 110.0)
  var stretch = Stretch(delay, 110.0, damping)
  stretch.hold(distance => 5.0 + 0.25 * distance)
  for i, waves in arrivals_after(stretch, still, stretch.cells.size) {
    arriving = waves / damping.fade.powi(i)
    expect arriving.rightward.is_near(-0.25, 1e-9) and arriving.leftward.is_near(0.25, 1e-9)
  }
}
