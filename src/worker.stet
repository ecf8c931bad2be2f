// Plays a session's plucks on several cores, while one more saves them.
import cores
import ./damping { RingSeconds }
import ./harp
import ./line { Micrometers }
import ./output { Abandoned, Pieces }
import ./recording
import ./report
import ./session { Pluck, Session }
import ./spectrum { Listener }
import ./wav

// What's the same for every pluck.
pub data Settings { position: Micrometers, ring: RingSeconds, sample_count: Size, top: Int }

locked port Plucks = Session { next, finish, reports }

// Saves the sound, and returns each pluck's report.
pub fn play_all(take plan: Session, settings: Settings, out: Path) -> Text {
  header = wav.header(plan.pluck_count() * settings.sample_count)
  worker_count = plan.worker_count()
  with Plucks = take plan, Pieces = output.new_queue() {
    cores.each(worker_count + 1, core => {
      if core == 0 { return output.save(out, worker_count) }

      {
        if core == 1 { output.put(0, header) }
        work(settings)
      } catch Abandoned {} {}  // The save reports its own failure.
    })

    Plucks.reports()
  }
}

fn work(settings: Settings) {
  // A listener is large, so it's only made when there's a report to write, and then reused.
  var listener = Listener(0)
  while Plucks.next() is some((pluck, duty)) {
    if duty.reports {
      if listener.size == 0 {
        listener = report.listener(settings.sample_count, settings.ring)
      }

      listener.restart()
    }

    plucked = harp.pluck(pluck.line, settings.position, settings.ring)
    if duty.saves {
      start = wav.header_size + 2 * settings.sample_count * pluck.number
      recording.record(
        plucked,
        settings.sample_count,
        hear: block => listener.hear(block),  // It ignores these unless it was restarted.
        put: (offset, take bytes) => output.put(start + offset, bytes),
      )
    } else {
      report.listen(edit listener, plucked)
    }

    if duty.reports {
      Plucks.finish(pluck.number, describe(pluck, edit listener, settings))
    }
  }

  output.finish()
}

fn describe(pluck: Pluck, edit sound: Listener, settings: Settings) -> Text {
  var text = "\n"
  if pluck.newest is some(peg) { text.add(report.clipping(peg)) }
  text.add(report.picture(pluck.line, settings.position))
  text.add(report.frequencies(pluck.line, edit sound, settings.top))
  text
}
