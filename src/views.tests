// Checks what each view prints against what a generated build wrote. This covers what the proofs
// leave out: the list by step, the live view's boundaries, the steps' titles and text beyond ASCII.
import ./errors_view { ErrorsView }
import ./layout { Layout }
import ./merged_view { MergedView }
import ./readings { Reading, Stream }
import ./replay { View }
import ./samples { out }

table Words | text: Str {
  step      | "==> étape"
  error     | "a.c:1:1: error: ‘x’"
  detail    | "  1 | x"
  chain     | "In file included from a.h:1,"
  link      | " from a.c:1:"
  note      | "note: here"
}

table Pause | micros: Int {
  nothing   | 0
  margin    | 1000
  more      | 1001
  long      | 600_000
}

const first_part = 7

// A line that `is_slow` stops after `first_part` bytes, for longer than a live view waits.
data Act { pause: Pause, stream: Stream, words: Words, is_slow: Bool }

// Each line's text ends with its position, so no two are alike.
data Written { act: Act, text: Text, at: Int }

fn play(acts: [Act]) -> (List<Written>, List<Reading>) {
  var written = List<Written>(), pieces = List<Reading>(), at = 0
  for position, act in acts {
    at += act.pause.micros
    text = "{act.words.text} #{position}"
    written.push(Written { act, text, at })
    pieces.push(Reading { stream: act.stream, at, bytes: text.bytes[..first_part] })
    if act.is_slow { at += 600_000 }
    pieces.push(out(at))
    pieces.push(Reading { stream: act.stream, at, bytes: concat([text.bytes[first_part..], "\n"]) })
  }

  (written, samples.observed(pieces))
}

// A whole line of standard error, with the latest notes above it.
data Shown { text: Text, notes: List<Text> }

fn errors_in<V: View>(take view: V, all: [Reading]) -> List<Shown> {
  var output = view.add(samples.start())
  for batch in all.chunks(3) { output.add(view.add(:readings(batch))) }
  output.add(view.add(samples.end()))

  var found = List<Shown>(), notes = List<Text>(), is_in_notes = false
  for line in output.lines()[1..] {
    text = line[layout.margin_width..].trim_suffix(" [begun above]")
    if line.starts_with("---") and not is_in_notes { notes.clear() }
    is_in_notes = line.starts_with("---")
    if is_in_notes { notes.push(text) }
    if line.starts_with("err") and not text.ends_with(" [unfinished]") {
      found.push(Shown { text, notes })
    }
  }

  found
}

fn Shown.position(self) -> Int {
  @text.cut_last('#').1?.to_int() else panic("it has no position")
}

test "every view shows each error line once, and in its order" (acts: List<Act>) {
  (written, all) = play(acts)
  errors = written.filter(line => line.act.stream is :err)
  for view in [
    MergedView(Layout {}),
    MergedView(Layout {}, only: :err),
    MergedView.live(Layout {}),
  ] {
    expect errors_in(view, all).map(line => line.text) == errors.map(line => line.text)
  }

  // The list by step leaves out the steps' own lines, and keeps the order under each heading.
  listed = errors_in(ErrorsView(Layout {}), all)
  expect listed.sorted_by(line => line.position()).map(line => line.text)
    == errors.filter(line => line.act.words is not :step).map(line => line.text)
  for _, group in listed.group_by(line => line.notes) {
    expect group.map(line => line.position()).is_sorted()
  }
}

fn Shown.names(self, step: Int, titles: [Text]) -> Bool {
  place = if step == 0 { "before any step" } else { "step {step}: {titles[step - 1]}" }
  @notes.any(note => {
    range = note.strip_prefix("or from any of steps ") else return note.ends_with(" from {place}")
    ends = range.words().filter_map(word => word.to_int())
    ends[0] <= step <= ends[1]
  })
}

test "every view names both steps above an error that's at their boundary" (acts: List<Act>) {
  (written, all) = play(acts)
  steps = written.filter(line => line.act.words is :step)
  titles = steps.map(step => copy step.text)

  // A live view has to name a slow step before the rest of its line has been written.
  live_titles =
    steps.map(step => if step.act.is_slow { copy step.text[..first_part] } else { copy step.text })
  for (shown, known) in [
    (errors_in(MergedView(Layout {}), all), titles),
    (errors_in(MergedView(Layout {}, only: :err), all), titles),
    (errors_in(MergedView.live(Layout {}), all), live_titles),
    (errors_in(ErrorsView(Layout {}), all), titles),
  ] {
    for line in shown {
      error = written[line.position()]
      for before, step in steps {
        if error.act.words is not :step and (step.at - error.at).abs() <= 1000 {
          expect line.names(before, known) and line.names(before + 1, known)
        }
      }
    }
  }
}
