// harp [OPTIONS] [PEG...]
import cli
import cores
import io
import system
import ./damping { RingSeconds }
import ./follow { FollowCount }
import ./line {
  GramsPerMeter, Line, Meters, Newtons, Peg, Refusal, meters, micrometers, sample_rate,
}
import ./note { Note }
import ./report
import ./session { Session }
import ./tuning
import ./wav
import ./worker { Settings }

// The upper limit is about all that a WAV file can hold.
type Seconds = F64 where 0.01 <= it <= 44_000.0, "must be from 0.01 to 44,000"
type Count = Int where 1 <= it

const usual_tension = 484.0

// Plucks a washing line with pegs on it, saves the sound and lists its strongest frequencies.
data Options {
  pegs: List<Peg>,               // METERS from the left post, or METERS:GRAMS if it isn't 3 g
  length: Meters = 2.0,          // the distance between the posts
  tension: Newtons?,             // how hard the line is pulled (484 by default)
  note: Note?,                   // set the tension to sound this with the pegs on, as in A2 or Bb1
  density: GramsPerMeter = 2.5,  // what a meter of the line weighs
  pluck: Meters?,                // where to pluck it, by default a tenth of the way along
  ring: RingSeconds = 4.0,       // how long the line's energy takes to fall by 60 dB
  seconds: Seconds?,             // how long to record a pluck, by default as long as it rings
  one_by_one: Bool,              // pluck the bare line, and again as each peg is clipped on
  top: Count = 8,                // how many frequencies to list
  follow: FollowCount?,          // how many to follow as the pegs shift them, from the note up
  out: cli.File?,                // where to save the sound, by default harp.wav
}

Options is cli.Cli {
  pegs as "PEG",
  length as "-l --length METERS",
  tension as "-t --tension NEWTONS",
  note as "--note NOTE",
  density as "-d --density GRAMS",
  pluck as "-p --pluck METERS",
  ring as "-r --ring SECONDS",
  seconds as "-s --seconds SECONDS",
  top as "-n --top COUNT",
  follow as "--follow COUNT",
  out as "-o --out FILE"
}

type Mistake =
  | pluck_off_the_line(length: Int)
  | too_long
  | note_with_tension
  | too_close_when_tuned(refusal: Refusal, tension: Newtons)

Mistake is Shown {
  fn text(self) -> Text {
    match self {
      :pluck_off_the_line(length) =>
        "--pluck must be between the posts, which are at 0 and {meters(length)} m"
      :too_long => "the sound would be longer than the 12 hours that a WAV file can hold"
      :note_with_tension => "--note sets the tension, so it can't be given with --tension"
      :too_close_when_tuned(refusal, tension) =>
        "{refusal} at the tuned tension of {tension.without_exponent()} N, "
          + "and moving a peg can change both, so leave some room to spare"
    }
  }
}

fn Options.chosen_tension(self) -> Newtons {
  note = @note else return @tension else usual_tension
  if @tension is not none { fail Mistake.note_with_tension }
  tuning.tension_for(note, micrometers(@length), @density, @pegs)
}

// Saves the sound, and returns the report.
fn run(options: Options, out: Path) -> Text {
  claim if options.note is not none and options.tension is not none {
    fails and worker.play_all never called
  }

  // The line has the tension that was found for the note, or else the one that it always had.
  claim before Line.new(_, tension, _) {
    if options.note is some(note) {
      last tuning.tension_for(note: note) returned found and tension == found
    } else {
      tension == (options.tension else 484.0)
    }
  }

  bare = Line(micrometers(options.length), options.chosen_tension(), options.density)
  position = if options.pluck is some(distance) { micrometers(distance) } else { bare.length / 10 }
  if not (0 < position < bare.length) { fail Mistake.pluck_off_the_line(bare.length) }

  core_count = min(cores.count(), cores.most_threads)
  plan = Session(bare, options.pegs, options.one_by_one, core_count) catch refusal {
    if options.note is not none and refusal is :near_post(_, _) | :near_peg(_, _, _) {
      fail Mistake.too_close_when_tuned(refusal, bare.tension)
    }

    fail refusal
  }

  seconds = options.seconds else options.ring
  sample_count = (seconds * F64(sample_rate)).round().to_int() else panic("Seconds is in range")
  if plan.pluck_count() * sample_count > wav.max_samples { fail Mistake.too_long }

  settings = Settings {
    position,
    ring: options.ring,
    sample_count,
    top: options.top,
    follow: options.follow,
  }

  heading = if options.note is some(note) { report.tuning(note, bare) } else { "" }
  heading + report.prediction(bare) + worker.play_all(plan, settings, out)
}

// A bad tension stops the options being read, but --note is to be refused with any tension at all.
// An option's value can't look like an option, so this word can only be --note itself.
fn is_note_given() -> Bool {
  for word in Env.args() {
    if word == "--" { break }
    if word.cut('=').0 == "--note" { return true }
  }

  false
}

fn refuse(message: Str) -> u8 { io.report(2, "harp: {system.unquoted_line(message)}") }

fn main() -> u8 {
  options = cli.read<Options>("harp") catch e {
    if e.name == "--tension" and is_note_given() { return refuse("{Mistake.note_with_tension}") }
    return cli.report(e)
  }

  out: Path = if options.out is some(file) { file.path() } else { "harp.wav" }
  text = run(options, out) catch e {
    return match e {
      io.Error(reason) => io.report(1, "harp: {reason}")
      else => refuse("{e}")
    }
  }

  Console.print(text)
  Console.print("Saved the sound in {out}.")
  0
}
