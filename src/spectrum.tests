import ./line { Peg }
import ./plain
import ./plain_spectrum { strongest }
import ./usual

fn listener_of(sound: [F64]) -> Listener {
  var listener = Listener(sound.size)
  listener.hear(sound)
  listener
}

pub fn silence(sample_count: Size) -> Listener { listener_of(List.filled(sample_count, 0.0)) }

pub fn peaks(sound: [F64]) -> List<Peak> {
  var listener = listener_of(sound)
  listener.peaks()
}

// A tenth of a second of sine waves, each with a frequency and an amplitude, that fall by `fall`
// dB.
fn tones(parts: [(F64, F64)], fall: F64 = 0.0) -> List<F64> {
  List.filled_by(4800, i => {
    var sample = 0.0
    for (hertz, amplitude) in parts {
      sample += amplitude * (1.0 + tau * hertz * F64(i) / F64(sample_rate)).sin()
    }

    sample * F64(10).pow(-fall / 20.0 * F64(i) / 4800.0)
  })
}

type Hertz = F64 where 60.0 <= it <= 20_000.0
type Fall = F64 where 0.0 <= it <= 100.0

test "a fading tone gives one peak, within a hundredth of a bin" (hertz: Hertz, fall: Fall) {
  found = peaks(tones([(hertz, 0.3)], fall))
  expect found.size == 1
  expect (found[0].hertz - hertz).abs() < 0.1
  expect found[0].level == 0.0
}

test "the strongest tones are kept, in order of frequency" {
  sound = tones([(233.0, 0.1), (1000.5, 0.01), (3111.0, 1.0), (7000.0, 0.0001)])
  rounded = peaks(sound).map(peak => (peak.hertz.round_to(1), peak.level.round_to(1)))
  expect rounded == [(233.0, -20.0), (1000.5, -40.0), (3111.0, 0.0)]
  expect strongest(peaks(sound), 2).map(peak => peak.hertz.round()) == [233.0, 3111.0]
}

test "nothing is found in silence, a steady offset or a tone that's too slow to measure" {
  expect peaks([]) == []
  expect peaks([1.0]) == []
  expect peaks(tones([])) == []
  expect peaks(tones([(each(0.0, 12.0, 45.0), 1.0)])) == []
}

// The report rounds to 0.01 Hz and 0.1 dB.
fn check_same_as_plain(sound: [F64]) {
  var listener = Listener(sound.size)
  listener.hear(List.filled(sound.size, 1e9))
  listener.restart()
  for block in sound.chunks(2000) { listener.hear(block) }

  (found, expected) = (listener.peaks(), plain_spectrum.peaks(sound))
  expect found.size == expected.size
  for i, peak in found {
    expect (peak.hertz - expected[i].hertz).abs() < 1e-8
    expect (peak.level - expected[i].level).abs() < 1e-8
  }
}

type SampleCount = Int where 0 <= it <= 10_000

test "a pluck has the peaks that the plain transform finds" (
  pegs: List<usual.Position>,
  position: usual.Position,
  count: SampleCount,
) {
  line = usual.with_pegs_that_fit(pegs.map(at => Peg { position: at, weight: F64(at % 6) }))
  check_same_as_plain(plain.sound(line, position, 4.0, count))
}

test "the longest sound that's measured has the peaks that the plain transform finds" {
  check_same_as_plain(plain.sound(usual.bare_line(), 130_000, 1000.0, 1 << 19))
}
