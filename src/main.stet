// harp [OPTIONS] [PEG...]
import cli
import io
import system
import ./damping { RingSeconds }
import ./harp
import ./line { GramsPerMeter, Line, Meters, Newtons, Peg, meters, micrometers, sample_rate }
import ./recording
import ./report
import ./wav
import ./output

// The upper limit is about all that a WAV file can hold.
type Seconds = F64 where 0.01 <= it <= 44_000.0, "must be from 0.01 to 44,000"
type Count = Int where 1 <= it

// Plucks a washing line with pegs on it, saves the sound and lists its strongest frequencies.
data Options {
  pegs: List<Peg>,               // METERS from the left post, or METERS:GRAMS if it isn't 3 g
  length: Meters = 2.0,          // the distance between the posts
  tension: Newtons = 484.0,      // how hard the line is pulled
  density: GramsPerMeter = 2.5,  // what a meter of the line weighs
  pluck: Meters?,                // where to pluck it, by default a tenth of the way along
  ring: RingSeconds = 4.0,       // how long a pluck takes to fall by 60 dB
  seconds: Seconds?,             // how long to record a pluck, by default as long as it rings
  one_by_one: Bool,              // pluck the bare line, and again as each peg is clipped on
  top: Count = 8,                // how many frequencies to list
  out: cli.File?,                // where to save the sound, by default harp.wav
}

Options is cli.Cli {
  pegs as "PEG",
  length as "-l --length METERS",
  tension as "-t --tension NEWTONS",
  density as "-d --density GRAMS",
  pluck as "-p --pluck METERS",
  ring as "-r --ring SECONDS",
  seconds as "-s --seconds SECONDS",
  top as "-n --top COUNT",
  out as "-o --out FILE"
}

type Mistake = pluck_off_the_line(length: Int) | too_long

Mistake is Shown {
  fn text(self) -> Text {
    match self {
      :pluck_off_the_line(length) =>
        "--pluck must be between the posts, which are at 0 and {meters(length)} m"
      :too_long => "the sound would be longer than the 12 hours that a WAV file can hold"
    }
  }
}

// Visits the line as it is for each pluck, with the peg that was just clipped on if they're being
// added one by one.
fn for_each_pluck<E>(options: Options, take line: Line, visit: fn(Line, Peg?) fails E) {
  if options.one_by_one { visit(line, none) }
  for peg in options.pegs {
    line.clip(peg)
    if options.one_by_one { visit(line, peg) }
  }

  if not options.one_by_one { visit(line, none) }
}

// Saves the sound, and returns the report.
fn run(options: Options, out: Path) -> Text {
  bare = Line(micrometers(options.length), options.tension, options.density)
  position = if options.pluck is some(distance) { micrometers(distance) } else { bare.length / 10 }
  if not (0 < position < bare.length) { fail Mistake.pluck_off_the_line(bare.length) }

  // This also tries every peg, so that a bad one is refused before any sound is made.
  var plucks = 0
  for_each_pluck(options, bare, (_, _) => plucks += 1)

  seconds = options.seconds else options.ring
  sample_count = (seconds * F64(sample_rate)).round().to_int() else panic("Seconds is in range")
  total = wav.SampleCount.of(plucks * sample_count) else fail Mistake.too_long

  var text = report.prediction(bare)
  output.save(out, put => {
    header = wav.header(total)
    var start = header.size
    put(0, header)
    for_each_pluck(options, bare, (line, newest) => {
      var sound = report.listener(sample_count, options.ring)
      recording.record(
        harp.pluck(line, position, options.ring),
        sample_count,
        hear: block => if not sound.has_heard_enough() { sound.hear(block) },
        put: (offset, take bytes) => put(start + offset, bytes),
      )
      start += 2 * sample_count

      text.add("\n")
      if newest is some(peg) { text.add(report.clipping(peg)) }
      text.add(report.picture(line, position))
      text.add(report.frequencies(line, sound, options.top))
    })
  })

  text
}

fn main() -> u8 {
  options = cli.read<Options>("harp") catch e { return cli.report(e) }
  out: Path = if options.out is some(file) { file.path() } else { "harp.wav" }
  text = run(options, out) catch e {
    return match e {
      io.Error(reason) => io.report(1, "harp: {reason}")
      else => io.report(2, "harp: {system.unquoted_line("{e}")}")
    }
  }

  Console.print(text)
  Console.print("Saved the sound in {out}.")
  0
}
