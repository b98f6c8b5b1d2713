// How the views print a line. Every line that's printed begins with its source: out, err, or ---
// for the runner's own words. A build can't forge that, since its text only ever follows one.
import shlex
import unix
import ./diagnostics { Part }
import ./log_format { End, Start }
import ./readings { Micros }
import ./style { Span, Style }
import ./timeline { Entry }

pub data Layout { uses_color: Bool = false, shows_times: Bool = false }

// The columns before a line's text, if times aren't shown.
pub const margin_width = 12

const faint = Style { foreground: :bright(0) }
const red = Style { foreground: :basic(1) }
const yellow = Style { foreground: :basic(3) }
const time_width = 11

fn Layout.add(self, edit output: Text, style: Style, text: Str) {
  Span(style, text).paint(edit output, @uses_color)
}

fn seconds(time: Micros) -> Text { "{time / 1_000_000}.{(time % 1_000_000).zero_pad(6)}" }

fn tag(entry: Entry, part: Part?) -> Text {
  if entry.role is :step(number) { return "{number}>" }
  if part?.is_first == true { "*" } else { "|" }
}

// Prints one of the build's lines.
pub fn Layout.add_line(self, edit output: Text, entry: Entry, part: Part?) {
  merged = entry.merged
  began = merged.line.began
  @add(edit output, if began.stream is :err { red } else { faint }, began.stream.name)
  if merged.is_uncertain { @add(edit output, yellow, " ?") } else { output.add("  ") }
  if @shows_times {
    @add(edit output, faint, seconds(began.at).pad_start(time_width))
  }

  @add(edit output, faint, "{tag(entry, part).pad_start(6)} ")
  for span in merged.line.spans { span.paint(edit output, @uses_color) }
  if merged.line.ending is :unfinished { @add(edit output, faint, " [unfinished]") }
  if merged.line.was_previewed { @add(edit output, faint, " [begun above]") }
  output.add("\n")
}

// Prints a line of the runner's own, lined up with the build's text.
pub fn Layout.add_note(self, edit output: Text, note: Str) {
  margin = "---".pad_end(if @shows_times { margin_width + time_width } else { margin_width })
  @add(edit output, faint, margin + note)
  output.add("\n")
}

pub fn Layout.add_legend(self, edit output: Text) {
  @add_note(edit output, "? marks a line whose order with the other stream wasn't observed")
}

pub fn Layout.add_start(self, edit output: Text, start: Start) {
  @add_note(edit output, "{start.time}: {shlex.join(start.command.map(word => word[..]))}")
}

pub fn Layout.add_end(self, edit output: Text, end: End) {
  if end.was_still_open {
    @add_note(edit output, "a process was left running, and any more that it writes isn't logged")
  }

  took = "after {(end.at * 1us).float_seconds().to_fixed(3)}s"
  @add_note(edit output, match end.outcome {
    :exited(code) => "exited with {code} {took}"
    :killed(number) => "killed by {signal_name(number)} {took}"
    :not_found => "the program wasn't found"
    :not_runnable => "the program couldn't be run"
  })
}

fn signal_name(number: Int) -> Text {
  signal = unix.SignalKind.of_number(number) else return "signal {number}"
  "SIG{signal.name.upper_ascii()}"
}
