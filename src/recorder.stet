// The loop that runs a build and saves what it writes.
import io
import tasks
import ./build { Build }
import ./log_file { Writer }
import ./log_format { End, Outcome, Record, Start }
import ./merged_view { MergedView }
import ./readings
import ./replay { View }

// How long to keep reading after the build has ended, if a process that it started still has a
// stream open. That may be a `tee` that's about to finish, or a server that never will.
const linger = 2s

// How often to read the streams while the live view is waiting for time to pass.
const tick = 25ms

type Recorder { log: Writer, live: MergedView? }

pub fn record(path: Path, start: Start, take live: MergedView?) -> Outcome {
  var recorder = Recorder { log: Writer.create(path), live }
  recorder.add(:start(start))
  end = match take build.start(start.command[0], start.command[1..]) {
    :running(running) => recorder.follow(running)
    :refused(outcome) => End { outcome, at: 0 }
  }

  recorder.add(:end(end))
  end.outcome
}

fn Recorder.add(edit self, record: Record) {
  @log.add(record)
  edit view = @live else return
  text = view.add(record)
  if text.is_empty() { return }

  // A build isn't spoiled because its watcher went away.
  io.write_stdout(text) catch e {
    Log.line("apart: the live view has stopped, but the log goes on: {e}")
    @live = none
  }
}

fn Recorder.follow(edit self, take running: Build) -> End {
  var deadline: MonotonicTime? = none
  loop {
    if running.outcome is not none and deadline is none { deadline = Clock.monotonic() + linger }

    // The time is tested before the sweep, so that the last sweep begins after the deadline.
    time_left = if deadline is some(time) { time - Clock.monotonic() } else { forever }
    @add(:readings(readings.sweep(stream => running.read(stream))))
    if running.outcome is some(outcome) and (time_left <= 0s or not running.is_open()) {
      return End { outcome, at: running.now(), was_still_open: running.is_open() }
    }

    is_holding_back = @live is some(view) and view.is_holding_back()
    tasks.limit_waits(
      if is_holding_back { min(time_left, tick) } else { time_left },
      () => running.wait(),
    )
  }
}
