// Checks what each view prints against what a generated build wrote. This covers what the proofs
// leave out: the list by step, the live view's boundaries, the steps' titles and text beyond ASCII.
import ./errors_view { ErrorsView }
import ./layout { Layout }
import ./merged_view { MergedView }
import ./printed { Row }
import ./readings { Reading, Stream }
import ./replay { View }
import ./samples { out }

table Words | text: Str {
  step      | "==> étape"
  error     | "a.c:1:1: error: ‘x’"
  detail    | "  1 | x"
  chain     | "In file included from a.h:1,"
  link      | " from a.c:1:"
  note      | "note: here"
}

table Pause | micros: Int {
  nothing   | 0
  margin    | 1000
  more      | 1001
  long      | 600_000
}

const first_part = 7

// A line that `is_slow` stops after `first_part` bytes, for longer than a live view waits.
data Act { pause: Pause, stream: Stream, words: Words, is_slow: Bool }

// Each line's text ends with its position, so no two are alike.
data Written { act: Act, text: Text, at: Int }

fn play(acts: [Act]) -> (List<Written>, List<Reading>) {
  var written = List<Written>(), pieces = List<Reading>(), at = 0
  for position, act in acts {
    at += act.pause.micros
    text = "{act.words.text} #{position}"
    written.push(Written { act, text, at })
    pieces.push(Reading { stream: act.stream, at, bytes: text.bytes[..first_part] })
    if act.is_slow { at += 600_000 }
    pieces.push(out(at))
    pieces.push(Reading { stream: act.stream, at, bytes: concat([text.bytes[first_part..], "\n"]) })
  }

  (written, samples.observed(pieces))
}

// The whole lines of standard error that a view prints.
fn errors_in<V: View>(take view: V, all: [Reading]) -> List<Row> {
  printed.rows_of(view, samples.records_of(all, batch_size: 3))
    .filter(row => row.source() == "err" and not row.text.ends_with(" [unfinished]"))
    .map(row => Row { ..row, text: row.text.trim_suffix(" [begun above]") })
}

fn position_of(row: Row) -> Int {
  row.text.cut_last('#').1?.to_int() else panic("it has no position")
}

test "every view shows each error line once, and in its order" (acts: List<Act>) {
  (written, all) = play(acts)
  errors = written.filter(line => line.act.stream is :err)
  for view in [
    MergedView(Layout {}),
    MergedView(Layout {}, only: :err),
    MergedView.live(Layout {}),
  ] {
    expect errors_in(view, all).map(line => line.text) == errors.map(line => line.text)
  }

  // The list by step leaves out the steps' own lines, and keeps the order under each heading.
  listed = errors_in(ErrorsView(Layout {}), all)
  expect listed.sorted_by(line => position_of(line)).map(line => line.text)
    == errors.filter(line => line.act.words is not :step).map(line => line.text)
  for _, group in listed.group_by(line => line.heading) {
    expect group.map(line => position_of(line)).is_sorted()
  }
}

fn is_under(row: Row, step: Int, titles: [Text]) -> Bool {
  place = if step == 0 { "before any step" } else { "step {step}: {titles[step - 1]}" }
  row.heading.any(note => {
    is_range = note.starts_with("or from any of steps ")
    if is_range { printed.steps_in(note).has(step) } else { note.ends_with(" from {place}") }
  })
}

test "every view names both steps above an error that's at their boundary" (acts: List<Act>) {
  (written, all) = play(acts)
  steps = written.filter(line => line.act.words is :step)
  titles = steps.map(step => copy step.text)

  // A live view has to name a slow step before the rest of its line has been written.
  live_titles =
    steps.map(step => if step.act.is_slow { copy step.text[..first_part] } else { copy step.text })
  for (shown, known) in [
    (errors_in(MergedView(Layout {}), all), titles),
    (errors_in(MergedView(Layout {}, only: :err), all), titles),
    (errors_in(MergedView.live(Layout {}), all), live_titles),
    (errors_in(ErrorsView(Layout {}), all), titles),
  ] {
    for line in shown {
      error = written[position_of(line)]
      for before, step in steps {
        if error.act.words is not :step and (step.at - error.at).abs() <= 1000 {
          expect is_under(line, before, known) and is_under(line, before + 1, known)
        }
      }
    }
  }
}
