// The commands that read a log.
import io
import ./log_file { Flaw }
import ./log_format { Record }
import ./raw_stream { RawStream }
import ./readings { Stream }
import ./steps { Margin }

pub trait View {
  // Returns whatever can be printed now that this record is known.
  add(edit self, record: Record) -> Text

  // Returns whatever was held back. It's called in place of the `end` of a log that has none.
  finish(edit self) -> Text
}

// The reader's rules for steps, which replace those that the build was run with.
pub data Overrides { patterns: List<Text>, margin: Margin? }

fn Overrides.apply(self, take record: Record) -> Record {
  if edit record is :start(start) {
    if not @patterns.is_empty() { start.step_rules.patterns = @patterns }
    if @margin is some(margin) { start.step_rules.margin = margin }
  }

  record
}

pub fn print_view<V: View>(log: Path, overrides: Overrides, take view: V) {
  io.with_stdout(print => {
    log_file.each_record(log, record => print(view.add(overrides.apply(record)))) catch Flaw(flaw) {
      print(view.finish())
      fail flaw
    }
  })
}

pub fn print_raw(log: Path, stream: Stream) {
  var raw = RawStream(stream)
  io.with_stdout(print => {
    log_file.each_record(log, record => print(raw.add(record)))
    print(raw.rest())
  })

  if raw.is_in_doubt { fail Flaw.in_doubt }
}
