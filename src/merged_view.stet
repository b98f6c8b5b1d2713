// Turns a log's records into the merged log that people read.
import ./layout { Layout }
import ./log_format { Record }
import ./merging { Merger }
import ./readings { Stream }

pub type MergedView {
  layout: Layout,
  only: Stream?,
  merger: Merger = Merger.new(),
  has_shown_mark: Bool = false,
}

pub fn MergedView.new(layout: Layout, only: Stream? = none) -> MergedView {
  MergedView { layout, only }
}

// Returns whatever can be printed now that this record is known.
pub fn MergedView.add(edit self, record: Record) -> Text {
  var output = ""
  match record {
    :start(start) => @layout.add_start(edit output, start)
    :readings(batch) => {
      for reading in batch { @merger.add(reading) }
      @add_ready_lines(edit output)
    }
    :end(end) => {
      output = @finish()
      @layout.add_end(edit output, end)
    }
  }

  output
}

// Returns the lines that were held back. Call it if the log has no `end`.
pub fn MergedView.finish(edit self) -> Text {
  var output = ""
  @merger.finish()
  @add_ready_lines(edit output)
  if @has_shown_mark {
    @layout.add_note(
      edit output,
      "? marks a line whose order with the other stream wasn't observed",
    )
  }

  output
}

fn MergedView.add_ready_lines(edit self, edit output: Text) {
  while @merger.next() is some(merged) {
    if @only is some(stream) and merged.line.began.stream != stream { continue }
    @layout.add_line(edit output, merged, "|")
    if merged.is_uncertain { @has_shown_mark = true }
  }
}
