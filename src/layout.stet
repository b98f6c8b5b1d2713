// How the views print a line. Every line that's printed begins with its source: out, err, or ---
// for the runner's own words. A build can't forge that, since its text only ever follows one.
import shlex
import unix
import ./diagnostics { Part }
import ./lines { Line }
import ./log_format { End, Start }
import ./merging { Merged }
import ./readings { Micros }
import ./style { Span, Style, is_plain, painted }
import ./timeline { TimelineEntry }

pub data Layout { uses_color: Bool = false, shows_times: Bool = false }

// The columns before a line's text, if times aren't shown.
pub const margin_width = 12

pub const left_running = "a process was left running, and any more that it writes isn't logged"

const faint = Style { foreground: :bright(0) }
const red = Style { foreground: :basic(1) }
const yellow = Style { foreground: :basic(3) }
const time_width = 11

fn Layout.add(self, edit output: Text, style: Style, text: Str) {
  claim (old output).bytes.is_prefix_of(output.bytes)
  claim if is_plain(text) {
    output.bytes == (old output).bytes + painted(style, text, @uses_color)
  }

  Span(style, text).paint(edit output, @uses_color)
}

fn seconds(time: Micros) -> Text { "{time / 1_000_000}.{(time % 1_000_000).zero_pad(6)}" }

fn tag(entry: TimelineEntry, part: Part?) -> Text {
  if entry.role is :step(number) { return "{number}>" }
  if part?.is_first == true { "*" } else { "|" }
}

// Whether the row begins with the line's stream and any mark, and ends with its text.
pub spec fn Layout.is_row_of(self, row: [u8], merged: Merged) -> Bool {
  opaque

  front = @label(merged)
  back = @body(merged.line)
  front.size + back.size <= row.size
    and front.is_prefix_of(row)
    and row[row.size - back.size..] == back
}

spec fn Layout.label(self, merged: Merged) -> [u8] {
  mark = if merged.is_uncertain { painted(yellow, " ?", @uses_color) } else { "  ".bytes }
  match merged.line.began.stream {
    :out => painted(faint, "out", @uses_color) + mark
    :err => painted(red, "err", @uses_color) + mark
  }
}

// Each run of text is in its own style, which ends with it.
spec fn Layout.body(self, line: Line) -> [u8] {
  line.spans.flat_map(span => painted(span.style, span.text, @uses_color))
    + (if line.ending is :unfinished { painted(faint, " [unfinished]", @uses_color) } else { [] })
    + (if line.was_previewed { painted(faint, " [begun above]", @uses_color) } else { [] })
    + ['\n']
}

// Prints one of the build's lines.
pub fn Layout.add_line(self, edit output: Text, entry: TimelineEntry, part: Part?) {
  claim (old output).bytes.is_prefix_of(output.bytes)
    and @is_row_of(output.bytes[old output.size..], entry.merged)

  @add_margin(edit output, entry, part)
  @add_body(edit output, entry.merged.line)
}

fn Layout.add_margin(self, edit output: Text, entry: TimelineEntry, part: Part?) {
  claim ((old output).bytes + @label(entry.merged)).is_prefix_of(output.bytes)

  began = entry.merged.line.began
  @add(edit output, if began.stream is :err { red } else { faint }, began.stream.name)
  if entry.merged.is_uncertain { @add(edit output, yellow, " ?") } else { output.add("  ") }
  if @shows_times {
    @add(edit output, faint, seconds(began.at).pad_start(time_width))
  }

  @add(edit output, faint, "{tag(entry, part).pad_start(6)} ")
}

fn Layout.add_body(self, edit output: Text, line: Line) {
  claim output.bytes == (old output).bytes + @body(line)

  for at, span in line.spans {
    invariant output.bytes
      == (old output).bytes
        + line.spans[..at].flat_map(each => painted(each.style, each.text, @uses_color))

    span.paint(edit output, @uses_color)
  }

  if line.ending is :unfinished { @add(edit output, faint, " [unfinished]") }
  if line.was_previewed { @add(edit output, faint, " [begun above]") }
  output.add("\n")
}

// Whether `printed` is a line of the runner's own for each note. This says nothing of notes that
// have more than printable ASCII and tabs.
pub spec fn Layout.are_notes(self, printed: [u8], notes: [Text]) -> Bool {
  opaque

  if every note in notes { is_plain(note) } { printed == notes.flat_map(note => @note_row(note)) }
}

spec fn Layout.note_row(self, note: [u8]) -> [u8] {
  gap = repeated_byte(' ', margin_width - 3 + if @shows_times { time_width } else { 0 })
  painted(faint, "---".bytes + gap + note, @uses_color) + ['\n']
}

pub fn Layout.add_notes(self, edit output: Text, notes: [Text]) {
  claim (old output).bytes.is_prefix_of(output.bytes)
    and @are_notes(output.bytes[old output.size..], notes)

  for note in notes { @add_note(edit output, note) }
}

// Prints a line of the runner's own, lined up with the build's text.
fn Layout.add_note(self, edit output: Text, note: Str) {
  claim (old output).bytes.is_prefix_of(output.bytes)
  claim if is_plain(note) { output.bytes == (old output).bytes + @note_row(note) }

  margin = "---".pad_end(if @shows_times { margin_width + time_width } else { margin_width })
  @add(edit output, faint, margin + note)
  output.add("\n")
}

pub fn Layout.add_legend(self, edit output: Text) {
  @add_note(edit output, "? marks a line whose order with the other stream wasn't observed")
}

pub fn Layout.add_start(self, edit output: Text, start: Start) {
  @add_note(edit output, "{start.time}: {shlex.join(start.command.map(word => word[..]))}")
}

pub fn Layout.add_end(self, edit output: Text, end: End) {
  if end.was_still_open { @add_note(edit output, left_running) }
  if end.exceeded_limit is some(limit) { @add_note(edit output, timed_out(limit)) }

  took = "after {rounded_seconds(end.at * 1us)}"
  @add_note(edit output, match end.outcome {
    :exited(code) => "exited with {code} {took}"
    :killed(number) => "killed by {signal_name(number)} {took}"
    :not_found => "the program wasn't found"
    :not_runnable => "the program couldn't be run"
  })
}

pub fn timed_out(limit: Duration) -> Text { "timed out: the limit was {rounded_seconds(limit)}" }

fn rounded_seconds(time: Duration) -> Text { "{time.float_seconds().to_fixed(3)}s" }

fn signal_name(number: Int) -> Text {
  signal = unix.SignalKind.of_number(number) else return "signal {number}"
  "SIG{signal.name.upper_ascii()}"
}
