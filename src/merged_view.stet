// Turns a log's records into the merged log that people read.
import ./blame_notes
import ./diagnostics { Blame, Grouper }
import ./layout { Layout }
import ./log_format { Record }
import ./readings { Stream }
import ./replay { View }
import ./steps { StepRules }
import ./timeline { Timeline }

pub type MergedView {
  layout: Layout,
  only: Stream?,
  patience: Duration? = none,
  timeline: Timeline = Timeline(StepRules {}),
  grouper: Grouper = Grouper.new(),
  // What the last note said, if nothing but error lines have been printed since.
  blame_above: Blame? = none,
  has_shown_mark: Bool = false,
}

pub fn MergedView.new(layout: Layout, only: Stream? = none) -> MergedView {
  MergedView { layout, only }
}

// A view of a build that's still running. It doesn't wait long for a line to be finished.
pub fn MergedView.live(layout: Layout) -> MergedView {
  MergedView { layout, only: none, patience: 500ms }
}

// Whether there's text that only more readings, even empty ones, can release.
pub fn MergedView.is_holding_back(self) -> Bool { @timeline.is_holding_back() }

pub MergedView is View {
  fn add(edit self, record: Record) -> Text {
    var output = ""
    match record {
      :start(start) => {
        @timeline = Timeline(start.step_rules, @patience)
        @layout.add_start(edit output, start)
      }
      :readings(batch) => {
        @timeline.add(batch)
        @add_ready_lines(edit output)
      }
      :output_mode(_, _) => {}
      :end(end) => {
        output = @finish()
        @layout.add_end(edit output, end)
      }
    }

    output
  }

  fn finish(edit self) -> Text {
    var output = ""
    @timeline.finish()
    @add_ready_lines(edit output)
    if @has_shown_mark { @layout.add_legend(edit output) }
    output
  }
}

fn MergedView.add_ready_lines(edit self, edit output: Text) {
  while @timeline.next() is some(entry) {
    part = @grouper.add(entry, @timeline.steps)
    if @only is some(stream) and entry.merged.line.began.stream != stream { continue }
    if entry.role is not :error(_) { @blame_above = none }
    if part is some(shown) { @add_blame(edit output, shown.blame) }
    @layout.add_line(edit output, entry, part)
    if entry.merged.is_uncertain { @has_shown_mark = true }
  }
}

fn MergedView.add_blame(edit self, edit output: Text, blame: Blame) {
  // Until the first step there's nothing to say, and some builds never announce one.
  if blame == @blame_above or blame.sources.last == 0 { return }
  for note in blame_notes.describe(blame, @timeline.steps) { @layout.add_note(edit output, note) }
  @blame_above = blame
}
