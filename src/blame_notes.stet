// Words the steps that a diagnostic may be from.
import ./diagnostics { Blame }
import ./steps { StepRange, Steps }

// A compiler's command can be thousands of bytes long, and its files are usually at the end.
const kept_at_each_end = 60

// Returns a line for each step, with the likeliest first. Only the middle of a long run of steps is
// summed up, so the two steps at a boundary are always named.
pub fn describe(blame: Blame, steps: Steps) -> List<Text> {
  claim result.size > 0 and name_all(result, blame)

  var notes = places(blame, steps)
  spec listed = notes
  opening = if blame.suspect is not none or notes.size == 1 {
    "probably from "
  } else {
    "either from "
  }

  for index, edit text in notes {
    text = "{if index == 0 { opening } else { "or from " }}{text}"
  }

  prove notes.size == listed.size
  prove every i in 0..notes.size { place_in(notes[i]) == listed[i].bytes }
  notes
}

// Whether the notes name each step that a diagnostic may be from, and call its suspect the
// likeliest.
pub spec fn name_all(notes: [Text], blame: Blame) -> Bool {
  opaque

  (every step in blame.sources.first..=blame.sources.last {
    any note in notes { covers(place_in(note), step, blame.sources) }
  })
    and if blame.suspect is some(suspect) {
      notes.first() is some(note)
        and "probably from ".bytes.is_prefix_of(note.bytes)
        and names(place_in(note), suspect.step)
    }
}

// What follows "probably from ", "either from " or "or from ".
spec fn place_in(note: [u8]) -> [u8] {
  if "probably from ".bytes.is_prefix_of(note) { return note[14..] }
  if "either from ".bytes.is_prefix_of(note) { return note[12..] }
  if "or from ".bytes.is_prefix_of(note) { note[8..] } else { [] }
}

spec fn names(place: [u8], step: Size) -> Bool {
  if step == 0 { return place == "before any step".bytes }
  "step {step}:".bytes.is_prefix_of(place) or "step {step},".bytes.is_prefix_of(place)
}

spec fn covers(place: [u8], step: Size, sources: StepRange) -> Bool {
  StepRange { first, last } = sources
  names(place, step)
    or (first < step < last and place == "any of steps {first + 1} to {last - 1}".bytes)
}

fn places(blame: Blame, steps: Steps) -> List<Text> {
  claim every step in blame.sources.first..=blame.sources.last {
    any each in result { covers(each, step, blame.sources) }
  }

  claim if blame.suspect is some(suspect) { result.size > 0 and names(result[0], suspect.step) }

  first = blame.sources.first
  last = blame.sources.last
  var all = List<Text>(), listed: Size? = none
  if blame.suspect is some(suspect) and not (first == last == suspect.step) {
    all.push(place(suspect.step, steps, suspect.file))
    listed = suspect.step
  }

  if listed != first { all.push(place(first, steps)) }
  if last - first == 2 and listed != first + 1 { all.push(place(first + 1, steps)) }
  if last - first > 2 { all.push("any of steps {first + 1} to {last - 1}") }
  if last > first and listed != last { all.push(place(last, steps)) }
  all
}

fn place(step: Size, steps: Steps, file: Str? = none) -> Text {
  claim names(result, step)

  if step == 0 { return "before any step" }
  reason = if file is some(name) { ", which names {name}" } else { "" }
  title = steps.title(step)
  if title.size <= 2 * kept_at_each_end { return "step {step}{reason}: {title}" }
  "step {step}{reason}: {title.first_bytes(kept_at_each_end)}...{title.last_bytes(kept_at_each_end)}"
}
