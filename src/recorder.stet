// The loop that runs a build and saves what it writes.
import io
import sockets { SignalQueue }
import tasks
import unix { SignalKind }
import ./build { Build }
import ./layout
import ./log_file { Writer }
import ./log_format { End, Record, Start, TimeLimit }
import ./merged_view { MergedView }
import ./notices
import ./readings { Stream }
import ./replay { View }
import ./time_limit { Alarm }

// How long to keep reading after the build has ended, if a process that it started still has a
// stream open. That may be a `tee` that's about to finish, or a server that never will.
const linger = 2s

// How often to read the streams while the live view is waiting for time to pass.
const tick = 25ms

// How long a reader that has stopped reading can delay the end of a build that's being stopped.
const reader_grace = 1s

// How long a slow one can, in all, once the build has ended and the runner has been asked to stop.
const slow_reader_grace = 2s

type Recorder {
  log: Writer,
  has_limit: Bool,
  live: MergedView?,
  stop_requests: List<SignalKind> = [],
  requests_passed_on: Size = 0,
  held_up_for: Duration = 0s,  // The time spent waiting for the reader, before any timeout.
}

// Signals that ask this program to stop are passed on to the build, whose last words are recorded.
pub fn record(path: Path, start: Start, limit: TimeLimit?, take live: MergedView?) -> End {
  var recorder = Recorder { log: Writer.create(path), has_limit: limit is not none, live }
  ending = sockets.receive_signals([:int, :term, :hup, :quit], signals => {
    recorder.add(:start(start), signals)
    end = match take build.start(start.command) {
      :running(running) => recorder.follow(running, limit, signals)
      :refused(outcome) => End { outcome, at: 0 }
    }

    recorder.add(:end(end), signals)
    if end.exceeded_limit is some(exceeded) { notices.print("apart: {layout.timed_out(exceeded)}") }

    end
  })

  // A shell only abandons a script at Ctrl-C if the command that it was running died of that
  // signal.
  for signal in recorder.stop_requests {
    if ending.outcome is :killed(number) and number == signal.number {
      Signals.exit_with_signal(signal)
    }
  }

  ending
}

fn Recorder.follow(edit self, take running: Build, limit: TimeLimit?, signals: SignalQueue) -> End {
  processes = running.processes()
  end = time_limit.enforce_during(
    limit,
    processes,
    () => @read_to_end(edit running, signals),
  ) catch e {
    running.abandon()
    fail e
  }

  End { ..end, exceeded_limit: if Alarm.has_rung() { limit } else { none } }
}

fn Recorder.read_to_end(edit self, edit running: Build, signals: SignalQueue) -> End {
  var deadline: MonotonicTime? = none, max_hold_up: Duration? = none
  loop {
    if running.outcome is not none and deadline is none { deadline = @reading_clock() + linger }

    // The time is tested before the sweep, so that the last sweep begins after the deadline.
    time_left = if deadline is some(time) { time - @reading_clock() } else { forever }
    @add_sweep(edit running, signals)

    if running.outcome is some(outcome) and (time_left <= 0s or not running.is_open()) {
      return End { outcome, at: running.now(), was_still_open: running.is_open() }
    }

    // It's the view that gives way, since the log has to get what the build left to be written.
    if running.outcome is not none and not @stop_requests.is_empty() and max_hold_up is none {
      max_hold_up = @held_up_for + slow_reader_grace
    }

    if max_hold_up is some(most) and @held_up_for > most { @stop_view("its reader is too slow") }

    for signal in @stop_requests[@requests_passed_on..] { running.signal_group(signal) }
    @requests_passed_on = @stop_requests.size

    is_holding_back = @live is some(view) and view.is_holding_back()
    longest_wait = if is_holding_back { min(time_left, tick) } else { time_left }
    (may_have_ended, received) = tasks.race(() => running.wait(), () => signals.next(longest_wait))
    if received is some(signal) { @stop_requests.push(signal) }
    if may_have_ended { running.collect_outcome() }
  }
}

// This stands still while the reader holds the runner up, since the writers are then held up too.
fn Recorder.reading_clock(self) -> MonotonicTime { Clock.monotonic() - @held_up_for }

fn Recorder.add_sweep(edit self, edit running: Build, signals: SignalQueue) {
  batch = readings.sweep(stream => running.read(stream))

  // The modes are read last, so that a change is seen if it came before any of these bytes.
  for stream in Stream.all {
    if running.changed_mode(stream) is some(mode) { @add(:output_mode(stream, mode), signals) }
  }

  @add(:readings(batch), signals)
}

fn Recorder.add(edit self, record: Record, signals: SignalQueue) {
  @log.add(record)
  edit view = @live else return
  text = view.add(record)
  if not text.is_empty() { @print(text, signals) }
}

// A slow reader holds the build up, as it would without this runner. But a build isn't spoiled
// because its reader went away, and a reader that's stuck can't keep it from being stopped.
fn Recorder.print(edit self, text: Str, signals: SignalQueue) {
  has_timed_out = Alarm.has_rung()
  is_stopping = has_timed_out or not @stop_requests.is_empty()
  began = Clock.monotonic()
  (failure, received) = tasks.race(
    () => try_to_print(text),
    () => {
      signal = if is_stopping { none } else { time_limit.until_alarm(() => signals.next()) }
      _ = tasks.sleep(reader_grace)
      signal
    },
  )

  if not has_timed_out { @held_up_for += Clock.monotonic() - began }
  if received is some(signal) { @stop_requests.push(signal) }
  if failure is some(error) { @stop_view("{error}") }
}

fn Recorder.stop_view(edit self, reason: LogLine) {
  if @live.take() is none { return }
  notice: LogLine = "apart: the live view has stopped, but the log goes on: {reason}"
  if @has_limit { notices.print("{notice}") } else { Log.line(notice) }
}

fn try_to_print(text: Str) -> io.Error? {
  io.write_stdout(text) catch e { return e }
  none
}
