// Turns a log's records into the merged log that people read.
import ./blame_notes
import ./diagnostics { Blame, Grouper, Part }
import ./layout { Layout }
import ./log_format { Record }
import ./readings { Stream }
import ./replay { View }
import ./steps { StepRules }
import ./timeline { TimelineEntry, Timeline }

pub type MergedView {
  layout: Layout,
  only: Stream?,
  patience: Duration? = none,
  timeline: Timeline = Timeline(StepRules {}),
  grouper: Grouper = Grouper.new(),
  // What the last note said, if nothing but error lines have been printed since.
  blame_above: Blame? = none,
  has_shown_mark: Bool = false,
  rows: ProofOnly<List<Row>> = proof_only([]),
}
  // Every row so far is right, and the notes that aren't repeated are the ones that were printed.
  claim every i in 0..@rows.size {
    is_right(@rows[i], latest_notes(@rows[..i + 1]), @layout, @only)
  }
  claim if @blame_above is some(blame) { blame_notes.name_all(latest_notes(@rows), blame) }

// What was printed for one entry: a heading with any notes, and then the line.
spec data Row {
  entry: TimelineEntry,
  blame: Blame? = none,
  notes: List<Text> = [],
  heading: List<u8> = [],
  line: List<u8> = [],
}

spec fn latest_notes(rows: [Row]) -> [Text] {
  last = rows.last() else return []
  if last.notes.size > 0 { last.notes } else { latest_notes(rows[..rows.size - 1]) }
}

// A line is printed unless the reader left its stream out. If it's an error with any text, the
// latest notes name every step that it may be from, unless it's clearly before the first.
spec fn is_right(row: Row, notes_above: [Text], layout: Layout, only: Stream?) -> Bool {
  merged = row.entry.merged
  if only == merged.line.began.stream.other() {
    return row.heading + row.line == [] and row.notes == []
  }

  layout.is_row_of(row.line, merged)
    and layout.are_notes(row.heading, row.notes)
    and if row.entry.role is :error(sources)
        and sources.last > 0
        and not merged.line.text().is_blank() {
          row.blame is some(blame)
            and blame.sources.covers(sources)
            and blame_notes.name_all(notes_above, blame)
        }
}

pub fn MergedView.new(layout: Layout, only: Stream? = none) -> MergedView {
  claim result.patience is none

  MergedView { layout, only }
}

// A view of a build that's still running. It doesn't wait long for a line to be finished.
pub fn MergedView.live(layout: Layout) -> MergedView {
  MergedView { layout, only: none, patience: 500ms }
}

// Whether there's text that only more readings, even empty ones, can release.
pub fn MergedView.is_holding_back(self) -> Bool { @timeline.is_holding_back() }

pub MergedView is View {
  fn add(edit self, record: Record) -> Text {
    claim if record is :start(start) {
      @timeline.merger.is_replay() == (@patience is none)
        and @timeline.margin == start.step_rules.margin
    }

    claim if record is :end(_) { @has_printed_the_rest(old self, result) }
    claim if record is :readings(batch) {
      @timeline.merger.history() == (old @timeline).merger.history() + batch
        and @has_rows_since(old self)
        and result.bytes == @text_since(old self)
    }

    var output = ""
    match record {
      :start(start) => {
        @timeline = Timeline(start.step_rules, @patience)
        @layout.add_start(edit output, start)
      }
      :readings(batch) => {
        @timeline.add(batch)
        output = @print_ready_lines()
      }
      :output_mode(_, _) => {}
      :end(end) => {
        output = @finish()
        @layout.add_end(edit output, end)
      }
    }

    output
  }

  fn finish(edit self) -> Text {
    claim @has_printed_the_rest(old self, result)

    @timeline.finish()
    var output = @print_ready_lines()
    if @has_shown_mark { @layout.add_legend(edit output) }
    output
  }
}

fn MergedView.print_ready_lines(edit self) -> Text {
  claim @has_rows_since(old self) and result.bytes == @text_since(old self)
  claim @timeline.merger.history() == (old @timeline).merger.history()
  claim if (old @timeline).merger.is_finished() { @timeline.has_given_all() }

  var output = ""
  while @timeline.next() is some(entry) {
    invariant @has_rows_since(old self) and output.bytes == @text_since(old self)
    invariant @timeline.merger.history() == (old @timeline).merger.history()
    invariant @timeline.merger.is_finished() == (old @timeline).merger.is_finished()

    @add_entry(edit output, entry)
  }

  output
}

// There's a new row for each line that the timeline has given, in order.
spec fn MergedView.has_rows_since(self, earlier: MergedView) -> Bool {
  earlier.rows.is_prefix_of(@rows)
    and @timeline.given == earlier.timeline.given + @rows[earlier.rows.size..].map(row => row.entry)
}

spec fn MergedView.has_printed_the_rest(self, earlier: MergedView, output: [u8]) -> Bool {
  @timeline.has_given_all()
    and @has_rows_since(earlier)
    and @text_since(earlier).is_prefix_of(output)
}

spec fn MergedView.text_since(self, earlier: MergedView) -> [u8] {
  @rows[min(earlier.rows.size, @rows.size)..].flat_map(row => row.heading + row.line)
}

fn MergedView.add_entry(edit self, edit output: Text, entry: TimelineEntry) {
  claim @rows.last() is some(row)
    and @rows == old @rows + [row]
    and row.entry == entry
    and output.bytes == (old output).bytes + row.heading + row.line

  part = @grouper.add(entry, @timeline.steps)
  if @only is some(stream) and entry.merged.line.began.stream != stream {
    @rows = proof_only(@rows + [Row { entry }])
    return
  }

  if entry.role is not :error(_) { @blame_above = none }
  var notes = List<Text>()

  // Until the first step there's nothing to say, and some builds never announce one.
  if part is some(Part { blame, .. }) and blame != @blame_above and blame.sources.last > 0 {
    notes = blame_notes.describe(blame, @timeline.steps)
    @blame_above = blame
  }

  @layout.add_notes(edit output, notes)
  spec heading = output.bytes[old output.size..]
  @layout.add_line(edit output, entry, part)
  spec line = output.bytes[old output.size + heading.size..]
  @rows = proof_only(@rows + [Row { entry, blame: part?.blame, notes, heading, line }])
  if entry.merged.is_uncertain { @has_shown_mark = true }
}
