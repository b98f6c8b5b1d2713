// The loop that runs a build and saves what it writes.
import tasks
import ./build { Build }
import ./log_file { Writer }
import ./log_format { End, Outcome, Start }
import ./readings

// How long to keep reading after the build has ended, if a process that it started still has a
// stream open. That may be a `tee` that's about to finish, or a server that never will.
const linger = 2s

pub fn record(path: Path, start: Start) -> Outcome {
  var log = Writer.create(path)
  log.add(:start(start))
  end = match take build.start(start.command[0], start.command[1..]) {
    :running(running) => follow(running, edit log)
    :refused(outcome) => End { outcome, at: 0 }
  }

  log.add(:end(end))
  end.outcome
}

fn follow(take running: Build, edit log: Writer) -> End {
  var deadline: MonotonicTime? = none
  loop {
    if running.outcome is not none and deadline is none { deadline = Clock.monotonic() + linger }

    // The time is tested before the sweep, so that the last sweep begins after the deadline.
    time_left = if deadline is some(time) { time - Clock.monotonic() } else { forever }
    log.add(:readings(readings.sweep(stream => running.read(stream))))
    if running.outcome is some(outcome) and (time_left <= 0s or not running.is_open()) {
      return End { outcome, at: running.now(), was_still_open: running.is_open() }
    }

    tasks.limit_waits(time_left, () => running.wait())
  }
}
