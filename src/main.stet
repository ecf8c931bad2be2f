// harp [OPTIONS] [PEG...]
import cli
import cores
import io
import system
import ./damping { RingSeconds }
import ./follow { FollowCount }
import ./line {
  GramsPerMeter, Line, Meters, Micrometers, Newtons, Peg, meters, micrometers, sample_rate,
}
import ./note { Note }
import ./report
import ./session { Session }
import ./tension { RefusedPeg, Tension }
import ./tuning
import ./wav
import ./worker { Settings }

// The upper limit is about all that a WAV file can hold.
type Seconds = F64 where 0.01 <= it <= 44_000.0, "must be from 0.01 to 44,000"
type Count = Int where 1 <= it

// Plucks a washing line with pegs on it, saves the sound and lists its strongest frequencies.
data Options {
  pegs: List<Peg>,               // METERS from the left post, or METERS:GRAMS if it isn't 3 g
  length: Meters = 2.0,          // the distance between the posts
  tension: Newtons?,             // how hard the line is pulled (484 by default)
  note: Note?,                   // set the tension to sound this with the pegs on, as in A2 or Bb1
  density: GramsPerMeter = 2.5,  // what a meter of the line weighs
  pluck: Meters?,                // where to pluck it, by default a tenth of the way along
  ring: RingSeconds = 4.0,       // how long the line's energy takes to fall by 60 dB
  seconds: Seconds?,             // how long to record a pluck, by default as long as it rings
  one_by_one: Bool,              // pluck the bare line, and again as each peg is clipped on
  top: Count = 8,                // how many frequencies to list
  follow: FollowCount?,          // how many to follow as the pegs shift them, from the note up
  out: cli.File?,                // where to save the sound, by default harp.wav
}

Options is cli.Cli {
  pegs as "PEG",
  length as "-l --length METERS",
  tension as "-t --tension NEWTONS",
  note as "--note NOTE",
  density as "-d --density GRAMS",
  pluck as "-p --pluck METERS",
  ring as "-r --ring SECONDS",
  seconds as "-s --seconds SECONDS",
  top as "-n --top COUNT",
  follow as "--follow COUNT",
  out as "-o --out FILE"
}

type Mistake = pluck_off_the_line(length: Int) | too_long

Mistake is Shown {
  fn text(self) -> Text {
    match self {
      :pluck_off_the_line(length) =>
        "--pluck must be between the posts, which are at 0 and {meters(length)} m"
      :too_long => "the sound would be longer than the 12 hours that a WAV file can hold"
    }
  }
}

fn Options.pluck_position(self, length: Micrometers) -> Micrometers {
  position = if @pluck is some(distance) { micrometers(distance) } else { length / 10 }
  if not (0 < position < length) { fail Mistake.pluck_off_the_line(length) }
  position
}

// The length of each pluck, if the file has room for so many.
fn Options.sample_count(self, pluck_count: Size) -> Size {
  seconds = @seconds else @ring
  count = (seconds * F64(sample_rate)).round().to_int() else panic("Seconds is in range")
  if pluck_count * count > wav.max_samples { fail Mistake.too_long }
  count
}

// Saves the sound, and returns the report.
fn run(options: Options, out: Path) -> Text {
  claim if options.note is not none and options.tension is not none {
    fails and worker.play_all never called
  }

  // The line has the tension that was found for the note, or else the one that it always had.
  claim before Line.new(_, tension, _) {
    if options.note is some(note) {
      last tuning.tension_for(note: note) returned found and tension == found
    } else {
      tension == (options.tension else 484.0)
    }
  }

  length = micrometers(options.length)
  chosen = Tension(options.tension, options.note, length, options.density, options.pegs)
  bare = Line(length, chosen.newtons, options.density)
  position = options.pluck_position(length)

  core_count = min(cores.count(), cores.most_threads)
  plan = Session(bare, options.pegs, options.one_by_one, core_count) catch refusal {
    fail RefusedPeg { refusal, tension: chosen }
  }

  settings = Settings {
    position,
    ring: options.ring,
    sample_count: options.sample_count(plan.pluck_count()),
    top: options.top,
    follow: options.follow,
  }

  chosen.heading() + report.prediction(bare) + worker.play_all(plan, settings, out)
}

fn refuse(message: Str) -> u8 { io.report(2, "harp: {system.unquoted_line(message)}") }

fn main() -> u8 {
  options = cli.read<Options>("harp") catch e {
    if tension.clash_behind(e) is some(clash) { return refuse("{clash}") }
    return cli.report(e)
  }

  out: Path = if options.out is some(file) { file.path() } else { "harp.wav" }
  text = run(options, out) catch e {
    return match e {
      io.Error(reason) => io.report(1, "harp: {reason}")
      else => refuse("{e}")
    }
  }

  Console.print(text)
  Console.print("Saved the sound in {out}.")
  0
}
