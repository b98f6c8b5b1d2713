// Prints a summary for people to read.
import ./severities { Severity }
import ./summary { Summary }

pub fn write<E>(summary: Summary, print: fn([u8]) fails E) {
  layout = summary.layout
  var opening = ""
  if summary.start is some(start) { layout.add_start(edit opening, start) }
  totals = Severity.all.map(severity => counted(summary.tally.total(severity), severity.name))
  layout.add_notes(edit opening, [totals.join(", ")])
  print(opening)

  var closing = ""
  if summary.end is some(end) { layout.add_end(edit closing, end) }
  print(closing)
}

// `with_noun` would put commas in the number, and those part the totals.
fn counted(count: Int, noun: Str) -> Text { "{count} {noun}{if count == 1 { "" } else { "s" }}" }
