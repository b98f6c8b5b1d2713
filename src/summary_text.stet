// Prints a summary for people to read.
import ./blame_notes
import ./severities { Severity }
import ./steps { StepRange }
import ./summary { Summary }
import ./tally { SummaryEntry }

pub fn write<E>(summary: Summary, print: fn([u8]) fails E) {
  layout = summary.layout
  var opening = ""
  if summary.start is some(start) { layout.add_start(edit opening, start) }
  totals = Severity.all.map(severity => counted(summary.tally.total(severity), severity.name))
  layout.add_notes(edit opening, [totals.join(", ")])
  print(opening)

  var has_shown_mark = false
  summary.tally.each_entry(entry => {
    // If the build failed, the cause may be among the others.
    if entry.severity is :other and summary.is_success() { return }
    print(text_of(entry, summary))
    if entry.first.has_mark { has_shown_mark = true }
  })

  var closing = ""
  if has_shown_mark { layout.add_legend(edit closing) }
  if summary.end is some(end) { layout.add_end(edit closing, end) }
  print(closing)
}

fn text_of(entry: SummaryEntry, summary: Summary) -> Text {
  layout = summary.layout
  times = if entry.count == 1 { "once" } else { "{entry.count} times" }
  var text = ""
  layout.add_notes(edit text, ["{entry.severity.name}, {times}"])
  layout.add_notes(edit text, blame_notes.describe(entry.first.blame, summary.steps()))
  text.add(entry.first.printed)
  further = entry.further_steps()
  if not further.is_empty() { layout.add_notes(edit text, [also_from(further)]) }
  text
}

fn also_from(ranges: [StepRange]) -> Text {
  noun = if ranges is [only] and only.first == only.last { "step" } else { "steps" }
  "also from {noun} {ranges.map(range => numbers_of(range)).join(", ")}"
}

fn numbers_of(range: StepRange) -> Text {
  match range.last - range.first {
    0 => "{range.first}"
    1 => "{range.first}, {range.last}"
    else => "{range.first} to {range.last}"
  }
}

// `with_noun` would put commas in the number, and those part the totals.
fn counted(count: Int, noun: Str) -> Text { "{count} {noun}{if count == 1 { "" } else { "s" }}" }
