// Lists a log's diagnostics, each in one piece, under the steps that they may be from.
import ./blame_notes
import ./gathering { Gatherer }
import ./layout { Layout }
import ./log_format { Record }
import ./replay { View }

pub type ErrorsView {
  layout: Layout,
  gatherer: Gatherer,
  sections: Map<List<Text>, Section> = Map(),  // By their headings.
  has_mark: Bool = false,
}

type Section { likeliest_step: Size, lines: Text = "" }

pub fn ErrorsView.new(layout: Layout) -> ErrorsView {
  ErrorsView { layout, gatherer: Gatherer(layout, keeps_lines: false) }
}

// The list is only printed at the end, since in a parallel build any step may have more to say.
pub ErrorsView is View {
  fn add(edit self, record: Record) -> Text {
    @gatherer.add(record)
    @file_diagnostics()

    var output = ""
    if record is :start(start) { @layout.add_start(edit output, start) }
    if record is :end(end) {
      output = @listing()
      @layout.add_end(edit output, end)
    }

    output
  }

  fn finish(edit self) -> Text {
    @gatherer.finish()
    @file_diagnostics()
    @listing()
  }
}

fn ErrorsView.file_diagnostics(edit self) {
  while @gatherer.next() is some(diagnostic) {
    blame = diagnostic.blame
    heading = blame_notes.describe(blame, @gatherer.steps())
    likeliest_step = blame.suspect?.step else blame.sources.first
    @sections.get_or_insert(heading, Section { likeliest_step }).lines.add(diagnostic.printed)
    if diagnostic.has_mark { @has_mark = true }
  }
}

fn ErrorsView.listing(self) -> Text {
  var output = ""
  for section in @sections.entry_list().sorted_by(each => each.value.likeliest_step) {
    @layout.add_notes(edit output, section.key)
    output.add(section.value.lines)
  }

  if @has_mark { @layout.add_legend(edit output) }
  output
}
