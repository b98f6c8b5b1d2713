// Gathers a log's diagnostics, each in one piece, for `--by-step` and `summary`.
import ./diagnostics { Blame, Grouper, Part }
import ./layout { Layout }
import ./log_format { Record }
import ./steps { StepRules, Steps }
import ./timeline { Timeline, TimelineEntry }

// `lines` are its plain text, if the gatherer keeps that, and `printed` is how a view shows them.
pub data Diagnostic {
  blame: Blame,
  lines: List<Text> = [],
  printed: Text = "",
  has_mark: Bool = false,
}

pub type Gatherer {
  layout: Layout,
  keeps_lines: Bool,  // Only a summary compares them, and they cost time and memory.
  timeline: Timeline = Timeline(StepRules {}),
  grouper: Grouper = Grouper.new(),
  // A diagnostic's blame can widen with each line, so it's held until the next one begins.
  open: Diagnostic? = none,
}

pub fn Gatherer.new(layout: Layout, keeps_lines: Bool) -> Gatherer {
  Gatherer { layout, keeps_lines }
}

pub fn Gatherer.steps(self) -> read Steps { @timeline.steps }

pub fn Gatherer.add(edit self, record: Record) {
  match record {
    :start(start) => @timeline = Timeline(start.step_rules)
    :readings(batch) => @timeline.add(batch)
    :output_mode(_, _) => {}
    :end(_) => @finish()
  }
}

// Says that there are no more records, so that `next` holds nothing back.
pub fn Gatherer.finish(edit self) { @timeline.finish() }

// Returns the next diagnostic, or none if no more are known to be whole.
pub fn Gatherer.next(edit self) -> Diagnostic? {
  while @timeline.next() is some(entry) {
    part = @grouper.add(entry, @timeline.steps) else continue
    whole = if part.is_first { @open.take() } else { none }
    @add_line(entry, part)
    if whole is not none { return whole }
  }

  if @timeline.merger.is_finished() { @open.take() } else { none }
}

fn Gatherer.add_line(edit self, entry: TimelineEntry, take part: Part) {
  var diagnostic = @open.take() else Diagnostic { blame: Blame { sources: part.blame.sources } }
  @layout.add_line(edit diagnostic.printed, entry, part)
  if @keeps_lines { diagnostic.lines.push(entry.merged.line.text()) }
  if entry.merged.is_uncertain { diagnostic.has_mark = true }
  diagnostic.blame = take part.blame
  @open = diagnostic
}
