// Sums up a log: its diagnostics, and how the build began and ended.
import ./diagnostics { Grouper }
import ./layout { Layout }
import ./log_format { End, Record, Start }
import ./severities { SeverityRules }
import ./steps { StepRules }
import ./tally { Diagnostic, Tally }
import ./timeline { Timeline }

pub type Summary {
  pub readonly layout: Layout,
  pub readonly start: Start? = none,
  pub readonly end: End? = none,  // Only a whole log has one.
  pub readonly tally: Tally,
  pub readonly timeline: Timeline = Timeline(StepRules {}),
  grouper: Grouper = Grouper.new(),
  // A diagnostic's blame can widen with each line, so it's only counted once the next one begins.
  open: Diagnostic? = none,
}

pub fn Summary.new(layout: Layout, rules: SeverityRules) -> Summary {
  Summary { layout, tally: Tally(rules) }
}

// Whether the log is whole, and the build exited with 0 within its limit.
pub fn Summary.is_success(self) -> Bool {
  @end is some(end) and end.outcome is :exited(0) and end.exceeded_limit is none
}

pub fn Summary.add(edit self, record: Record) {
  claim @end == if record is :end(end) { end } else { old @end }

  match record {
    :start(start) => {
      @timeline = Timeline(start.step_rules)
      @start = start
    }
    :readings(batch) => {
      @timeline.add(batch)
      @collect_ready_lines()
    }
    :output_mode(_, _) => {}
    :end(end) => {
      @finish()
      @end = end
    }
  }
}

// Counts whatever was held back. It's called in place of the `end` of a log that has none.
pub fn Summary.finish(edit self) {
  @timeline.finish()
  @collect_ready_lines()
  @count_open_diagnostic()
}

fn Summary.collect_ready_lines(edit self) {
  while @timeline.next() is some(entry) {
    part = @grouper.add(entry, @timeline.steps) else continue
    if part.is_first { @count_open_diagnostic() }
    var diagnostic = @open.take() else Diagnostic { blame: part.blame }
    diagnostic.blame = part.blame
    diagnostic.lines.push(entry.merged.line.text())
    @layout.add_line(edit diagnostic.printed, entry, part)
    if entry.merged.is_uncertain { diagnostic.has_mark = true }
    @open = diagnostic
  }
}

fn Summary.count_open_diagnostic(edit self) {
  if @open.take() is some(diagnostic) { @tally.add(diagnostic) }
}
