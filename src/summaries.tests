// Checks `--by-step` and both forms of a summary against the merged log of a generated build, which
// doesn't gather diagnostics as they do. A plain model does the folding.
import json
import ./errors_view { ErrorsView }
import ./layout { Layout }
import ./log_format { Record }
import ./merged_view { MergedView }
import ./printed { ShownDiagnostic }
import ./readings { Reading }
import ./samples { err, out }
import ./severities { Severity, SeverityRules }
import ./summary { Summary }
import ./summary_json
import ./summary_text

table Words | text: Str               | severity: Severity = :other {
  step_a    | "cc -c a.c"
  step_b    | "cc -c b.c"
  error     | "a.c:1:1: error: no"    | :error
  warning   | "h.h:1:1: warning: old" | :warning
  remark    | "cache: 3 hits"
  scope     | "b.c: In function 'f':"
  chain     | "In file included from b.c:1:"
  link      | "                 from a.c:1:"
  excerpt   | "  1 | x"
  note      | "note: here"
  blank     | ""
}

// No two lines have the same time, so that gives the diagnostics' order.
table Pause | micros: Int {
  instant   | 1
  short     | 2000
  silence   | 1_000_000
}

data Act { pause: Pause, words: Words, is_red: Bool, is_observed: Bool }

fn records_of(acts: [Act]) -> List<Record> {
  var records: List<Record> = [samples.start()], at = 0
  for act in acts {
    at += act.pause.micros
    text = "{if act.is_red { "\x1b[31m" } else { "\x1b[m" }}{act.words.text}\n"
    piece = if act.words is :step_a | :step_b { out(at, text) } else { err(at, text) }
    batch: List<Reading> = if act.is_observed { samples.observed([piece]) } else { [piece] }
    records.push(:readings(batch))
  }

  records + [samples.end(:exited(2))]
}

const with_times = Layout { shows_times: true }

// The merged log differs from the lists in having blank lines, and no heading before the first
// step.
fn diagnostics_of(records: [Record]) -> List<ShownDiagnostic> {
  rows = printed.rows_of(MergedView(with_times), records, shows_times: true)
  var all = printed.diagnostics_in(rows.filter(row => not row.text.is_blank()))
  for edit shown in all {
    if shown.heading.is_empty() { shown.heading = ["probably from before any step"] }
  }

  all
}

fn text_of(shown: ShownDiagnostic) -> List<Text> {
  shown.heading + shown.rows.map(row => row.whole())
}

test "the list by step has the merged log's diagnostics, under the same headings" (
  acts: List<Act>,
) {
  records = records_of(acts)
  rows = printed.rows_of(ErrorsView(with_times), records, shows_times: true)
  by_time = printed.diagnostics_in(rows).sorted_by(shown => copy shown.rows[0].margin[5..])
  expect by_time.map(shown => text_of(shown))
    == diagnostics_of(records).map(shown => text_of(shown))
}

// The message, and the lines after it that aren't in a chain.
fn compared(shown: ShownDiagnostic) -> List<Words> {
  all = shown.lines().filter_map(line => Words.all.first_where(words => words.text == line))
  message = all.find_where(words => words is :error | :warning | :remark) else 0
  var kept: List<Words> = [all[message]]
  for at in message + 1..all.size {
    is_in_chain = all[..=at].last_where(words => words is not :link) == Words.chain
    if not is_in_chain { kept.push(all[at]) }
  }

  kept
}

fn entries_of(all: [ShownDiagnostic]) -> List<List<ShownDiagnostic>> {
  all.group_by(shown => compared(shown)).values().sorted_by(repeats => Int(severity_of(repeats)))
}

fn severity_of(repeats: [ShownDiagnostic]) -> Severity { compared(repeats[0])[0].severity }

fn ascending(steps: [Int]) -> List<Int> { Set.of(steps).keys().sorted() }

fn summary_of(records: [Record]) -> Summary {
  var summed = Summary(with_times, SeverityRules {})
  for record in records { summed.add(record) }
  summed
}

test "the JSON counts each diagnostic once, in an entry that has all its steps" (acts: List<Act>) {
  records = records_of(acts)
  summed = json_of(records)

  entries = entries_of(diagnostics_of(records))
  for severity in Severity.all {
    expect summed.at("{severity.name}s").int()
      == entries.filter(repeats => severity_of(repeats) == severity).sum(repeats => repeats.size)
  }

  expect summed.at("entries").items().count() == entries.size
  for index, repeats in entries {
    entry = summed.at("entries").item(index)
    likely = ascending(repeats.filter_map(shown => shown.likely_step()))
    steps = ascending(repeats.flat_map(shown => shown.steps()))
    expect entry.at("severity").text() == severity_of(repeats).name
    expect entry.at("count").int() == repeats.size
    expect entry.at("message").text() == compared(repeats[0])[0].text
    expect entry.at("lines").decode<List<Text>>() == repeats[0].lines()
    expect entry.at("likely").decode<List<Int>>() == likely
    expect entry.at("possible").decode<List<Int>>() == steps.filter(step => not likely.has(step))
  }
}

test "the text has each entry's first diagnostic, and then its other steps" (acts: List<Act>) {
  records = records_of(acts)
  var output = ""
  summary_text.write(summary_of(records), piece => output.add(piece.utf8_lossy()))

  var rows = printed.rows_in(output, shows_times: true)[1..]
  for repeats in entries_of(diagnostics_of(records)) {
    times = if repeats.size == 1 { "once" } else { "{repeats.size} times" }
    notes = ["{severity_of(repeats).name}, {times}"] + repeats[0].heading
    first = notes.map(note => "---".pad_end(rows[0].margin.size) + note)
      + repeats[0].rows.map(row => row.whole())
    expect rows[..first.size].map(row => row.whole()) == first
    rows = rows[first.size..]

    steps = ascending(repeats.flat_map(shown => shown.steps()))
    further = steps.filter(step => not repeats[0].steps().has(step))
    if further.is_empty() { continue }
    expect rows[0].text.starts_with("also from ") and printed.steps_in(rows[0].text) == further
    rows = rows[1..]
  }

  has_mark = output.contains("\nerr ?")
  expect rows.size == if has_mark { 1 } else { 0 }
}

// What makes a note or a lead-in of a line that has no severity.
table Phrase  | text: Str {
  word        | " x"
  colon       | ":"
  comma       | ","
  note        | " note:"
  help        | " help:"
  scope       | " In function 'f'"
  top_level   | " At top level"
  linker      | " in function `f'"
  chain       | " In file included from a.c:1"
  template    | " In instantiation of 'f'"
  origin      | "   required from here"
  backtrace   | "   in 'constexpr' expansion"
  other_label | " error:"
}

table Label | text: Str               | severity: Severity {
  warning   | "a.c:1:1: warning:"     | :warning
  bare      | "WARNING:"              | :warning
  error     | "a.c:1:1: fatal error:" | :error
  coded     | "error[E01]:"           | :error
  exception | "java.io.IOException:"  | :error
  unspaced  | "a.c:1:1:error:"        | :error
}

fn json_for_errors(text: Str) -> json.Doc {
  json_of([samples.start(), :readings([err(0, text)]), samples.end()])
}

fn json_of(records: [Record]) -> json.Doc {
  var output = ""
  summary_json.write(summary_of(records), piece => output.add(piece.utf8_lossy()))
  json.parse(output)
}

test "each labeled line is counted, whatever comes after its label" (
  messages: List<(Label, List<Phrase>, Bool)>,
) {
  lines = messages.map(((label, phrases, ends_in_colon)) => {
    rest = phrases.map(phrase => phrase.text).join("")
    "{label.text} {rest.strip_prefix(" ") else rest}{if ends_in_colon { ":" } else { "" }}\n"
  })

  summed = json_for_errors(lines.join(""))
  for severity in Severity.all {
    expect summed.at("{severity.name}s").int()
      == messages.count(message => message.0.severity == severity)
  }
}

test "a label doesn't count after the words that make a note or a lead-in" (label: Label) {
  (above, below): (Text, Text) = each(
    ("", "a.c:1:1: note: {label.text} y\n"),
    ("", "note:{label.text} y\n"),
    ("a.c: In function '{label.text} f':\n", ""),
    ("In file included from {label.text}\n", ""),
    ("a.c:4:2:   required from '{label.text} f'\n", ""),
  )
  entries = json_for_errors("{above}a.c:1:1: warning: z\n{below}").at("entries")
  expect entries.items().map(entry => entry.at("message").text()) == ["a.c:1:1: warning: z"]
}
