// Checks both forms of a summary against a plain model, which folds what `--by-step` prints for a
// generated build.
import json
import ./errors_view { ErrorsView }
import ./layout { Layout }
import ./log_format { Record }
import ./readings { Reading }
import ./samples { err, out }
import ./severities { Severity, SeverityRules }
import ./summary { Summary }
import ./summary_json
import ./summary_text

table Words | text: Str               | severity: Severity = :other {
  step_a    | "cc -c a.c"
  step_b    | "cc -c b.c"
  error     | "a.c:1:1: error: no"    | :error
  warning   | "h.h:1:1: warning: old" | :warning
  remark    | "cache: 3 hits"
  scope     | "b.c: In function 'f':"
  chain     | "In file included from b.c:1:"
  link      | "                 from a.c:1:"
  excerpt   | "  1 | x"
  note      | "note: here"
  blank     | ""
}

// No two lines have the same time, so that gives the diagnostics' order.
table Pause | micros: Int {
  instant   | 1
  short     | 2000
  silence   | 1_000_000
}

data Act { pause: Pause, words: Words, is_red: Bool, is_observed: Bool }

fn records_of(acts: [Act]) -> List<Record> {
  var records: List<Record> = [samples.start()], at = 0
  for act in acts {
    at += act.pause.micros
    text = "{if act.is_red { "\x1b[31m" } else { "\x1b[m" }}{act.words.text}\n"
    piece = if act.words is :step_a | :step_b { out(at, text) } else { err(at, text) }
    batch: List<Reading> = if act.is_observed { samples.observed([piece]) } else { [piece] }
    records.push(:readings(batch))
  }

  records + [samples.end(:exited(2))]
}

// The steps that a note names, as in "or from any of steps 2 to 4" or "also from steps 2, 5 to 9".
fn steps_in(note: Str) -> List<Int> {
  if note.ends_with("from before any step") { return [0] }
  var steps = List<Int>(), is_range = false
  for word in note.cut(':').0.words() {
    if word.trim_suffix(",").to_int() is some(step) {
      for each in (if is_range { steps[steps.size - 1] + 1 } else { step })..=step {
        steps.push(each)
      }
    }

    is_range = word == "to"
  }

  steps
}

const text_column = 23  // With times.

data Shown { heading: List<Text>, rows: List<Text> }

fn diagnostics_by_step(records: [Record]) -> List<Shown> {
  var view = ErrorsView(Layout { shows_times: true }), output = ""
  for record in records { output.add(view.add(record)) }

  var found = List<Shown>(), heading = List<Text>()
  for row in output.lines() {
    if row.starts_with("---") {
      if not row.contains(" or from ") { heading.clear() }
      heading.push(row)
    } else if row[..text_column].has('*') {
      found.push(Shown { heading, rows: [row] })
    } else {
      found[found.size - 1].rows.push(row)
    }
  }

  found.sorted_by(shown => copy shown.rows[0][5..text_column])
}

fn Shown.lines(self) -> List<Text> { @rows.map(row => copy row[text_column..]) }

fn Shown.steps(self) -> List<Int> { @heading.flat_map(note => steps_in(note)) }

fn Shown.likely(self) -> Int? {
  if @heading[0].contains(" probably from ") { @steps()[0] } else { none }
}

// The message, and the lines after it that aren't in a chain.
fn Shown.compared(self) -> List<Words> {
  all = @lines().filter_map(line => Words.all.first_where(words => words.text == line))
  message = all.find_where(words => words is :error | :warning | :remark) else 0
  var kept: List<Words> = [all[message]]
  for at in message + 1..all.size {
    is_in_chain = all[..=at].last_where(words => words is not :link) == Words.chain
    if not is_in_chain { kept.push(all[at]) }
  }

  kept
}

fn entries_of(all: [Shown]) -> List<List<Shown>> {
  all.group_by(shown => shown.compared()).values().sorted_by(repeats => Int(severity_of(repeats)))
}

fn severity_of(repeats: [Shown]) -> Severity { repeats[0].compared()[0].severity }

fn ascending(steps: [Int]) -> List<Int> { Set.of(steps).keys().sorted() }

fn summary_of(records: [Record]) -> Summary {
  var summed = Summary(Layout { shows_times: true }, SeverityRules {})
  for record in records { summed.add(record) }
  summed
}

test "the JSON counts each diagnostic once, in an entry that has all its steps" (acts: List<Act>) {
  records = records_of(acts)
  summed = json_of(records)

  entries = entries_of(diagnostics_by_step(records))
  for severity in Severity.all {
    expect summed.at("{severity.name}s").int()
      == entries.filter(repeats => severity_of(repeats) == severity).sum(repeats => repeats.size)
  }

  expect summed.at("entries").items().count() == entries.size
  for index, repeats in entries {
    entry = summed.at("entries").item(index)
    likely = ascending(repeats.filter_map(shown => shown.likely()))
    steps = ascending(repeats.flat_map(shown => shown.steps()))
    expect entry.at("severity").text() == severity_of(repeats).name
    expect entry.at("count").int() == repeats.size
    expect entry.at("message").text() == repeats[0].compared()[0].text
    expect entry.at("lines").decode<List<Text>>() == repeats[0].lines()
    expect entry.at("likely").decode<List<Int>>() == likely
    expect entry.at("possible").decode<List<Int>>() == steps.filter(step => not likely.has(step))
  }
}

test "the text has each entry's first diagnostic, and then its other steps" (acts: List<Act>) {
  records = records_of(acts)
  var output = ""
  summary_text.write(summary_of(records), piece => output.add(piece.utf8_lossy()))

  var rows = output.lines()[2..]
  for repeats in entries_of(diagnostics_by_step(records)) {
    times = if repeats.size == 1 { "once" } else { "{repeats.size} times" }
    first = repeats[0].heading + repeats[0].rows
    expect rows[0][text_column..] == "{severity_of(repeats).name}, {times}"
    expect rows[1..][..first.size].join("\n") == first.join("\n")
    rows = rows[1 + first.size..]

    steps = ascending(repeats.flat_map(shown => shown.steps()))
    further = steps.filter(step => not repeats[0].steps().has(step))
    if further.is_empty() { continue }
    expect rows[0].contains(" also from ") and steps_in(rows[0]) == further
    rows = rows[1..]
  }

  has_mark = output.contains("\nerr ?")
  expect rows.size == if has_mark { 2 } else { 1 }
}

// What makes a note or a lead-in of a line that has no severity.
table Phrase  | text: Str {
  word        | " x"
  colon       | ":"
  comma       | ","
  note        | " note:"
  help        | " help:"
  scope       | " In function 'f'"
  top_level   | " At top level"
  linker      | " in function `f'"
  chain       | " In file included from a.c:1"
  template    | " In instantiation of 'f'"
  origin      | "   required from here"
  backtrace   | "   in 'constexpr' expansion"
  other_label | " error:"
}

table Label | text: Str               | severity: Severity {
  warning   | "a.c:1:1: warning:"     | :warning
  bare      | "WARNING:"              | :warning
  error     | "a.c:1:1: fatal error:" | :error
  coded     | "error[E01]:"           | :error
  exception | "java.io.IOException:"  | :error
  unspaced  | "a.c:1:1:error:"        | :error
}

fn json_for_errors(text: Str) -> json.Doc {
  json_of([samples.start(), :readings([err(0, text)]), samples.end()])
}

fn json_of(records: [Record]) -> json.Doc {
  var output = ""
  summary_json.write(summary_of(records), piece => output.add(piece.utf8_lossy()))
  json.parse(output)
}

test "each labeled line is counted, whatever comes after its label" (
  messages: List<(Label, List<Phrase>, Bool)>,
) {
  lines = messages.map(((label, phrases, ends_in_colon)) => {
    rest = phrases.map(phrase => phrase.text).join("")
    "{label.text} {rest.strip_prefix(" ") else rest}{if ends_in_colon { ":" } else { "" }}\n"
  })

  summed = json_for_errors(lines.join(""))
  for severity in Severity.all {
    expect summed.at("{severity.name}s").int()
      == messages.count(message => message.0.severity == severity)
  }
}

test "a label doesn't count after the words that make a note or a lead-in" (label: Label) {
  (above, below): (Text, Text) = each(
    ("", "a.c:1:1: note: {label.text} y\n"),
    ("", "note:{label.text} y\n"),
    ("a.c: In function '{label.text} f':\n", ""),
    ("In file included from {label.text}\n", ""),
    ("a.c:4:2:   required from '{label.text} f'\n", ""),
  )
  entries = json_for_errors("{above}a.c:1:1: warning: z\n{below}").at("entries")
  expect entries.items().map(entry => entry.at("message").text()) == ["a.c:1:1: warning: z"]
}
