// Plays a session's plucks on several cores, while one more saves them.
import cores
import ./damping { RingSeconds }
import ./follow { FollowCount }
import ./harp { Harp }
import ./line { Micrometers }
import ./listening
import ./measurement
import ./output { Abandoned, Pieces }
import ./recording
import ./report
import ./session { Pluck, Session }
import ./spectrum { Listener }
import ./wav

// What's the same for every pluck.
pub data Settings {
  position: Micrometers,
  ring: RingSeconds,
  sample_count: Size,
  top: Int,
  follow: FollowCount? = none,
}

locked port Plucks = Session { next, finish, reports }

// Saves the sound, and returns each pluck's report.
pub fn play_all(take plan: Session, settings: Settings, out: Path) -> Text {
  header = wav.header(plan.pluck_count() * settings.sample_count)
  worker_count = plan.worker_count()
  with Plucks = take plan, Pieces = output.new_queue() {
    cores.each(worker_count + 1, core => {
      if core == 0 { return output.save(out, worker_count) }

      {
        if core == 1 { output.put(0, header) }
        work(settings)
      } catch Abandoned {} {}  // The save reports its own failure.
    })

    Plucks.reports()
  }
}

// Where a pluck's sound starts in the file, which is also where the one before it ends.
spec fn start_of(number: Int, settings: Settings) -> Int { 44 + 2 * settings.sample_count * number }

// Each pluck that this worker was told to save has been put, to its last byte.
spec fn has_saved_its_plucks(settings: Settings) -> Bool {
  every Plucks.next() returned job {
    if job is some((pluck, duty)) and duty.saves {
      output.has_put(start_of(pluck.number, settings), start_of(pluck.number + 1, settings))
    }
  }
}

fn work(settings: Settings) {
  // A piece stays inside the pluck that the worker was just told to save.
  claim before output.put(offset, bytes) {
    last Plucks.next returned some((pluck, duty))
      and duty.saves
      and start_of(pluck.number, settings) <= offset
      and offset + bytes.size <= start_of(pluck.number + 1, settings)
  }

  // It doesn't finish until there are no plucks left, and its own have no gaps.
  claim before output.finish() {
    last Plucks.next returned none and has_saved_its_plucks(settings)
  }

  // A listener is large, so it's only made when there's a report to write, and then reused.
  var spare: Listener? = none
  while Plucks.next() is some((pluck, duty)) {
    plucked = harp.pluck(pluck.line, settings.position, settings.ring)
    if not duty.reports {
      save(plucked, pluck.number, settings, hear: _ => {})
      continue
    }

    var listener = spare.take() else listening.listener(settings.sample_count, settings.ring)
    listener.restart()
    if duty.saves {
      save(plucked, pluck.number, settings, hear: block => listener.hear(block))
    } else {
      listening.listen(edit listener, plucked)
    }

    Plucks.finish(pluck.number, describe(pluck, edit listener, settings))
    spare = listener
  }

  output.finish()
}

fn save(plucked: Harp, number: Size, settings: Settings, hear: fn([F64])) {
  first_byte = wav.header_size + 2 * settings.sample_count * number
  recording.record(plucked, first_byte, settings.sample_count, hear: hear)
}

fn describe(pluck: Pluck, edit sound: Listener, settings: Settings) -> Text {
  measured = measurement.measure(pluck.line, settings.ring, edit sound)
  var text = "\n"
  if pluck.newest is some(peg) { text.add(report.clipping(peg)) }
  text.add(report.picture(pluck.line, settings.position))
  text.add(report.frequencies(pluck.line, measured, settings.top))
  if settings.follow is some(count) {
    found = follow.table_for(pluck.line, pluck.newest, settings.ring, measured, count)
    text.add(report.followed(found))
  }

  text
}
