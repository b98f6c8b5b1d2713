// The commands that read a log.
import io
import ./layout
import ./log_file { Flaw }
import ./log_format { Record }
import ./raw_stream { RawStream }
import ./readings { Stream }
import ./steps { Margin }
import ./summary { Summary }
import ./summary_json
import ./summary_text

pub trait View {
  // Returns whatever can be printed now that this record is known.
  add(edit self, record: Record) -> Text

  // Returns whatever was held back. It's called in place of the `end` of a log that has none.
  finish(edit self) -> Text
}

// The reader's rules for steps, which replace those that the build was run with.
pub data Overrides { patterns: List<Text>, margin: Margin? }

fn Overrides.apply(self, take record: Record) -> Record {
  if edit record is :start(start) {
    if not @patterns.is_empty() { start.step_rules.patterns = @patterns }
    if @margin is some(margin) { start.step_rules.margin = margin }
  }

  record
}

pub fn print_view<V: View>(log: Path, overrides: Overrides, take view: V) {
  io.with_stdout(print => {
    log_file.each_record(log, record => print(view.add(overrides.apply(record)))) catch Flaw(flaw) {
      print(view.finish())
      fail flaw
    }
  })
}

pub type Form = text | json

// A log that's unfinished or damaged is summed up as far as it's good, and then the call fails.
pub fn print_summary(log: Path, overrides: Overrides, edit summary: Summary, form: Form) {
  claim if succeeds {
    last log_file.next_record returned record and record is :end(end) and summary.end == end
  }

  log_file.each_record(log, record => summary.add(overrides.apply(record))) catch Flaw(flaw) {
    summary.finish()
    if flaw is not :not_a_log { write_summary(summary, form) }
    fail flaw
  }

  write_summary(summary, form)
}

fn write_summary(summary: Summary, form: Form) {
  io.with_stdout(print => match form {
    :text => summary_text.write(summary, print)
    :json => summary_json.write(summary, print)
  })
}

pub fn print_raw(log: Path, stream: Stream, warn: fn(Str)) {
  var raw = RawStream(stream), was_still_open = false
  io.with_stdout(print => {
    log_file.each_record(log, record => {
      print(raw.add(record))
      if record is :end(end) { was_still_open = end.was_still_open }
    })

    print(raw.rest())
  })

  // This isn't a failure, since many good builds start a compile server.
  if was_still_open { warn(layout.left_running) }
  if raw.is_in_doubt { fail Flaw.in_doubt }
}
