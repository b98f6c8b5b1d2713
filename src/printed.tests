// Reads back what a view prints, for the tests that check views against models.
import ./layout
import ./log_format { Record }
import ./replay { View }

const time_width = 11

// A line of the runner's own is a note, and has the source "---". `heading` has the latest notes
// that belong together, such as an "either from" and the "or from" after it.
pub data Row { margin: Text, text: Text, heading: List<Text> }

pub fn Row.source(self) -> Str { @margin[..3] }

pub fn Row.whole(self) -> Text { @margin + @text }

// Leaves out the first and the last row, which say how the build began and ended.
pub fn rows_in(output: Str, shows_times: Bool = false) -> List<Row> {
  width = layout.margin_width + if shows_times { time_width } else { 0 }
  lines = output.lines()
  var rows = List<Row>(), heading = List<Text>()
  for line in lines[1..lines.size - 1] {
    text = line[width..]
    if line.starts_with("---") {
      if not text.starts_with("or from ") { heading.clear() }
      heading.push(text)
    }

    rows.push(Row { margin: line[..width], text, heading })
  }

  rows
}

// The rows that a view prints for a whole log.
pub fn rows_of<V: View>(take view: V, log: [Record], shows_times: Bool = false) -> List<Row> {
  rows_in(log.map(record => view.add(record)).join(""), shows_times)
}

// The steps that a note names, as in "or from any of steps 2 to 4" or "also from steps 2, 5 to 9".
pub fn steps_in(note: Str) -> List<Int> {
  if note.ends_with("from before any step") { return [0] }
  var steps = List<Int>(), is_range = false
  for word in note.cut(':').0.words() {
    if word.trim_suffix(",").to_int() is some(step) {
      for each in (if is_range { steps[steps.size - 1] + 1 } else { step })..=step {
        steps.push(each)
      }
    }

    is_range = word == "to"
  }

  steps
}

// The merged log may name more steps as a diagnostic goes on, so `heading` is its last row's.
pub data ShownDiagnostic { heading: List<Text>, rows: List<Row> }

pub fn diagnostics_in(rows: [Row]) -> List<ShownDiagnostic> {
  var found = List<ShownDiagnostic>()
  for row in rows {
    if row.source() != "err" { continue }
    if row.margin.has('*') { found.push(ShownDiagnostic { heading: [], rows: [] }) }
    edit diagnostic = found.last() else panic("an error line is outside any diagnostic")
    diagnostic.heading = row.heading
    diagnostic.rows.push(row)
  }

  found
}

pub fn ShownDiagnostic.lines(self) -> List<Text> { @rows.map(row => copy row.text) }

pub fn ShownDiagnostic.steps(self) -> List<Int> { @heading.flat_map(note => steps_in(note)) }

pub fn ShownDiagnostic.likely_step(self) -> Int? {
  if @heading.first()?.starts_with("probably from ") == true { @steps()[0] } else { none }
}
