// Plays a session's plucks on several cores, while one more saves them.
import cores
import ./damping { RingSeconds }
import ./harp
import ./line { Micrometers }
import ./output { Abandoned, Pieces }
import ./recording
import ./report
import ./session { Pluck, Session }
import ./spectrum { Listener }
import ./wav

// What's the same for every pluck.
pub data Settings { position: Micrometers, ring: RingSeconds, sample_count: Size, top: Int }

locked port Plucks = Session { next, finish, reports }

// Saves the sound, and returns each pluck's report.
pub fn play_all(take plan: Session, settings: Settings, out: Path) -> Text {
  header = wav.header(plan.pluck_count() * settings.sample_count)
  worker_count = min(min(plan.pluck_count(), cores.count()), cores.most_threads)
  with Plucks = take plan, Pieces = output.new_queue() {
    cores.each(worker_count + 1, core => {
      if core == 0 { return output.save(out, worker_count) }

      {
        if core == 1 { output.put(0, header) }
        var listener = report.listener(settings.sample_count, settings.ring)
        while Plucks.next() is some(pluck) { play(pluck, edit listener, settings) }
        output.finish()
      } catch Abandoned {} {}  // The save reports its own failure.
    })

    Plucks.reports()
  }
}

fn play(pluck: Pluck, edit listener: Listener, settings: Settings) {
  start = wav.header_size + 2 * settings.sample_count * pluck.number
  listener.restart()
  recording.record(
    harp.pluck(pluck.line, settings.position, settings.ring),
    settings.sample_count,
    hear: block => listener.hear(block),
    put: (offset, take bytes) => output.put(start + offset, bytes),
  )

  Plucks.finish(pluck.number, describe(pluck, edit listener, settings))
}

fn describe(pluck: Pluck, edit sound: Listener, settings: Settings) -> Text {
  var text = "\n"
  if pluck.newest is some(peg) { text.add(report.clipping(peg)) }
  text.add(report.picture(pluck.line, settings.position))
  text.add(report.frequencies(pluck.line, edit sound, settings.top))
  text
}
