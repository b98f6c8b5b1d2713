// Lists a log's diagnostics, each in one piece, under the steps that they may be from.
import ./blame_notes
import ./diagnostics { Blame, Grouper }
import ./layout { Layout }
import ./log_format { Record }
import ./replay { View }
import ./steps { StepRules }
import ./timeline { Timeline }

pub type ErrorsView {
  layout: Layout,
  timeline: Timeline = Timeline(StepRules {}),
  grouper: Grouper = Grouper.new(),
  // A diagnostic's blame can widen with each line, so it's only filed once the next one begins.
  open: Diagnostic? = none,
  groups: Map<List<Text>, Group> = Map(),  // By their headings.
  has_mark: Bool = false,
}

type Diagnostic { blame: Blame, lines: Text }
type Group { likeliest_step: Size, lines: Text = "" }

pub fn ErrorsView.new(layout: Layout) -> ErrorsView { ErrorsView { layout } }

// The list is only printed at the end, since in a parallel build any step may have more to say.
pub ErrorsView is View {
  fn add(edit self, record: Record) -> Text {
    var output = ""
    match record {
      :start(start) => {
        @timeline = Timeline(start.step_rules)
        @layout.add_start(edit output, start)
      }
      :readings(batch) => {
        @timeline.add(batch)
        @collect_ready_lines()
      }
      :output_mode(_, _) => {}
      :end(end) => {
        output = @finish()
        @layout.add_end(edit output, end)
      }
    }

    output
  }

  fn finish(edit self) -> Text {
    @timeline.finish()
    @collect_ready_lines()
    @file_open_diagnostic()

    var output = ""
    for group in @groups.entry_list().sorted_by(each => each.value.likeliest_step) {
      @layout.add_notes(edit output, group.key)
      output.add(group.value.lines)
    }

    if @has_mark { @layout.add_legend(edit output) }
    output
  }
}

fn ErrorsView.collect_ready_lines(edit self) {
  while @timeline.next() is some(entry) {
    part = @grouper.add(entry, @timeline.steps) else continue
    if part.is_first { @file_open_diagnostic() }
    var diagnostic = @open.take() else Diagnostic { blame: part.blame, lines: "" }
    diagnostic.blame = part.blame
    @layout.add_line(edit diagnostic.lines, entry, part)
    @open = diagnostic
    if entry.merged.is_uncertain { @has_mark = true }
  }
}

fn ErrorsView.file_open_diagnostic(edit self) {
  Diagnostic { blame, lines } = @open.take() else return
  heading = blame_notes.describe(blame, @timeline.steps)
  likeliest_step = blame.suspect?.step else blame.sources.first
  @groups.get_or_insert(heading, Group { likeliest_step }).lines.add(lines)
}
