// Prints the merged log while the build runs, and decides when to give up on whoever reads it.
//
// A slow reader holds the build up, as it would without this runner. But a build isn't spoiled
// because its reader went away, and a reader can't keep it from being stopped. In those cases the
// view stops, and the log goes on.
import io
import tasks
import unix { SignalKind }
import ./log_format { Record }
import ./merged_view { MergedView }
import ./notices { Notices }
import ./stop_requests { StopRequests }
import ./time_limit { Alarm }

// How long one write may wait for the reader, once the build is being stopped.
const stuck_reader_grace = 1s

// How long all the writes together may, once the view has been told to hurry.
const slow_reader_grace = 2s

pub type LiveView {
  view: MergedView?,  // There's none with --quiet, or once it has stopped.
  notices: Notices,
  // The time spent waiting for the reader, before any timeout.
  pub readonly held_up_for: Duration = 0s,
  max_hold_up: Duration? = none,
}

pub fn LiveView.new(take view: MergedView?, notices: Notices) -> LiveView {
  LiveView { view, notices }
}

// Whether there's text that only more readings, even empty ones, can release.
pub fn LiveView.is_holding_back(self) -> Bool { @view is some(view) and view.is_holding_back() }

// Any request to stop that comes while this waits for the reader is added to `requests`.
pub fn LiveView.add(edit self, record: Record, edit requests: StopRequests) {
  edit view = @view else return
  text = view.add(record)
  if text.is_empty() { return }

  has_timed_out = Alarm.has_rung()
  began = Clock.monotonic()
  (failure, received) = tasks.race(() => try_to_print(text), () => wait_until_stuck(requests))
  if not has_timed_out { @held_up_for += Clock.monotonic() - began }
  if received is some(signal) { requests.add(signal) }
  if failure is some(error) { @stop("{error}") }
}

fn try_to_print(text: Str) -> io.Error? {
  io.write_stdout(text) catch e { return e }
  none
}

// A reader only counts as stuck once a signal or the limit is stopping the build, and its grace has
// passed. Returns any signal that came.
fn wait_until_stuck(requests: StopRequests) -> SignalKind? {
  is_stopping = Alarm.has_rung() or requests.has_any()
  signal = if is_stopping { none } else { time_limit.until_alarm(() => requests.next()) }
  _ = tasks.sleep(stuck_reader_grace)
  signal
}

// Stops the view if its reader has used up its grace, which counts from the first call.
pub fn LiveView.hurry(edit self) {
  most = @max_hold_up else @held_up_for + slow_reader_grace
  @max_hold_up = most
  if @held_up_for > most { @stop("its reader is too slow") }
}

fn LiveView.stop(edit self, reason: LogLine) {
  if @view.take() is none { return }
  @notices.print("apart: the live view has stopped, but the log goes on: {reason}")
}
