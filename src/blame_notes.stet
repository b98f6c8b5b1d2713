// Words the steps that a diagnostic may be from.
import ./diagnostics { Blame }
import ./steps { Steps }

// A compiler's command can be thousands of bytes long, and its files are usually at the end.
const kept_at_each_end = 60

// Returns a line for each step, with the likeliest first. Only the middle of a long run of steps is
// summed up, so the two steps at a boundary are always named.
pub fn describe(blame: Blame, steps: Steps) -> List<Text> {
  first = blame.sources.first
  last = blame.sources.last
  var places = List<Text>()
  if blame.suspect is some(suspect) and not (first == last == suspect.step) {
    places.push(place(suspect.step, steps, ", which names {suspect.file}"))
  }

  is_suspect_listed = not places.is_empty()
  is_long_run = last - first > 2
  for step in first..=last by (if is_long_run { last - first } else { 1 }) {
    if is_long_run and step == last { places.push("any of steps {first + 1} to {last - 1}") }
    if not is_suspect_listed or blame.suspect?.step != step { places.push(place(step, steps)) }
  }

  opening = if is_suspect_listed or places.size == 1 { "probably" } else { "either" }
  for index, edit text in places {
    text = "{if index == 0 { opening } else { "or" }} from {text}"
  }

  places
}

fn place(step: Size, steps: Steps, reason: Str = "") -> Text {
  if step == 0 { return "before any step" }
  title = steps.title(step)
  if title.size <= 2 * kept_at_each_end { return "step {step}{reason}: {title}" }
  "step {step}{reason}: {title.first_bytes(kept_at_each_end)}...{title.last_bytes(kept_at_each_end)}"
}
