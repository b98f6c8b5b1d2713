// The loop that runs a build and saves what it writes.
import sockets
import system
import tasks
import ./build { Build }
import ./layout
import ./linger { Linger }
import ./live_view { LiveView }
import ./log_file { Writer }
import ./log_format { End, Record, Start, TimeLimit }
import ./merged_view { MergedView }
import ./notices { Notices }
import ./readings { Stream }
import ./stop_requests { StopRequests }
import ./time_limit { Alarm }

// How often to read the streams while the live view is waiting for time to pass.
const tick = 25ms

type Recorder { log: Writer, live: LiveView }

pub fn record(path: Path, start: Start, limit: TimeLimit?, take view: MergedView?) -> End {
  messages = Notices.under(limit)
  var recorder = Recorder { log: Writer.create(path), live: LiveView(view, messages) }
  (ending, fatal_request) = sockets.receive_signals(stop_requests.kinds, signals => {
    var requests = StopRequests(signals)
    recorder.add(:start(start), edit requests)
    end = match take build.start(start.command) {
      :running(running) => recorder.follow(running, limit, edit requests)
      :refused(outcome) => End { outcome, at: 0 }
    }

    recorder.add(:end(end), edit requests)
    if end.exceeded_limit is some(exceeded) {
      messages.print("apart: {system.unquoted_line(layout.timed_out(exceeded))}")
    }

    (end, requests.cause_of(end.outcome))
  })

  // A shell only abandons a script at Ctrl-C if the command that it was running died of that
  // signal.
  if fatal_request is some(signal) { Signals.exit_with_signal(signal) }
  ending
}

fn Recorder.follow(
  edit self,
  take running: Build,
  limit: TimeLimit?,
  edit requests: StopRequests,
) -> End {
  processes = running.processes()
  end = time_limit.enforce_during(
    limit,
    processes,
    () => @read_to_end(edit running, edit requests),
  ) catch e {
    running.abandon()
    fail e
  }

  End { ..end, exceeded_limit: if Alarm.has_rung() { limit } else { none } }
}

fn Recorder.read_to_end(edit self, edit running: Build, edit requests: StopRequests) -> End {
  var leftovers = Linger.new()
  loop {
    // The time is tested before the sweep, so that the last sweep begins after the deadline.
    time_left = if running.outcome is none {
      forever
    } else {
      leftovers.time_left(@live.held_up_for)
    }

    @add_sweep(edit running, edit requests)

    if running.outcome is some(outcome) {
      if time_left <= 0s or not running.is_open() {
        return End { outcome, at: running.now(), was_still_open: running.is_open() }
      }

      // It's the view that gives way, since the log has to get what the build left to be written.
      if requests.has_any() { @live.hurry() }
    }

    requests.pass_on(running)
    longest_wait = if @live.is_holding_back() { min(time_left, tick) } else { time_left }
    wait_for_news(edit running, edit requests, longest_wait)
  }
}

// Waits until the build writes or ends, or a signal comes.
fn wait_for_news(edit running: Build, edit requests: StopRequests, longest_wait: Duration) {
  (may_have_ended, received) = tasks.race(() => running.wait(), () => requests.next(longest_wait))
  if received is some(signal) { requests.add(signal) }
  if may_have_ended { running.collect_outcome() }
}

fn Recorder.add_sweep(edit self, edit running: Build, edit requests: StopRequests) {
  batch = readings.sweep(stream => running.read(stream))

  // The modes are read last, so that a change is seen if it came before any of these bytes.
  for stream in Stream.all {
    if running.changed_mode(stream) is some(mode) {
      @add(:output_mode(stream, mode), edit requests)
    }
  }

  @add(:readings(batch), edit requests)
}

fn Recorder.add(edit self, record: Record, edit requests: StopRequests) {
  @log.add(record)
  @live.add(record, edit requests)
}
