import ./readings { Micros, Stream }
import ./samples { err, out }

fn entries(all: [Reading], margin: Margin = 1ms, batch_size: Size = 1) -> List<TimelineEntry> {
  var timeline = Timeline(StepRules { margin }), found = List<TimelineEntry>()
  for batch in all.chunks(batch_size) {
    timeline.add(batch)
    while timeline.next() is some(entry) { found.push(entry) }
  }

  timeline.finish()
  while timeline.next() is some(entry) { found.push(entry) }
  found
}

// The first and last possible step of each error line.
fn sources(all: [Reading], margin: Margin = 1ms) -> List<(Size, Size)> {
  entries(all, margin).filter_map(entry => {
    :error(found) = entry.role else return none
    (found.first, found.last)
  })
}

fn error_at(time: Micros) -> List<Reading> {
  pieces = [out(0, "cc a.c\n"), err(time, "oops\n"), out(50_000, "cc b.c\n")]
  samples.observed(pieces.sorted_by(piece => piece.at))
}

test "an error in the middle of a step names only that step" {
  expect sources(error_at(each(1_001, 48_999))) == [(1, 1)]
  expect sources(error_at(51_001)) == [(2, 2)]
}

test "an error within the margin of a boundary names the steps on both sides" {
  expect sources(error_at(each(49_000, 50_000, 51_000))) == [(1, 2)]
  expect sources(error_at(1_000)) == [(0, 1)]
  expect sources(error_at(40_000), margin: 10ms) == [(1, 2)]
}

test "so does one whose order wasn't observed, however far apart the reads were" {
  first = samples.observed([out(0, "cc a.c\n")])
  expect sources(first + [out(10_000, "cc b.c\n"), err(9_000_000, "oops\n")]) == [(1, 2)]
  expect sources(first + [err(10_000, "oops\n"), out(9_000_000, "cc b.c\n")]) == [(1, 2)]
}

test "a step counts from its first character, and even if its line is then redrawn" {
  all = samples.observed([
    out(0, "[1/2] a"),
    err(10_000, "one\n"),
    out(20_000, "\r[2/2] b"),
    err(30_000, "two\n"),
    out(40_000, " failed\n"),
  ])
  expect entries(all).map(entry => entry.merged.line.text()).join(", ")
    == "[1/2] a, one, [2/2] b failed, two"
  expect sources(all) == [(1, 1), (2, 2)]
}

table Piece | text: Str {
  nothing   | ""
  step      | "==> step\n"
  open_step | "==> step"
  line      | "text\n"
}

table ChainLine | text: Str {
  chain         | "In file included from a.h:1,"
  link          | " from a.c:1:"
  note          | "note: here"
  step          | "==> step"
  blank         | ""
  other         | "oops"
}

test "waiting for a chain loses no line, and moves none" (written: List<(Stream, ChainLine, u8)>) {
  var pieces = List<Reading>(), time = 0
  for (stream, line, delay) in written {
    time += 500_000 * Int(delay % 3)
    pieces.push(Reading { stream, at: time, bytes: "{line.text}\n".bytes })
  }

  found = entries(samples.observed(pieces))
  expect found.map(entry => "{entry.merged.line.began.stream} {entry.merged.line.text()}")
    == written.map(((stream, line, _)) => "{stream} {line.text}")
}

// Whether this line and the one just before it both say "In file included from".
fn is_in_run(errors: [(ChainLine, Int)], index: Int) -> Bool {
  index > 0
    and errors[index - 1] is (:chain, before)
    and errors[index] is (:chain, at)
    and at - before < 1_000_000
}

// What the chain that these error lines begin with leads to.
fn destination(errors: [(ChainLine, Int)]) -> Destination {
  for index in 1..errors.size {
    if is_in_run(errors, index) { continue }
    (line, at) = errors[index]
    if at - errors[index - 1].1 >= 1_000_000 or line is not :link | :note { break }
    if line is :note {
      return :note(errors[..index + 1].map(each => copy each.0.text))
    }
  }

  :other
}

test "each chain gets its own destination, however the readings are batched" (
  written: List<(ChainLine, u8)>,
  batch_size: u8,
  is_output_unfinished: Bool,
) {
  var pieces: List<Reading> = [out(0, if is_output_unfinished { "..." } else { "" })]
  var errors = List<(ChainLine, Int)>(), time = 0
  for (line, choice) in written {
    time += 500_000 * Int(choice % 3)
    errors.push((line, time))
    bytes = concat([line.text, "\n"])
    for piece in bytes.chunks(1 + Int(choice)) { pieces.push(err(time, piece)) }
  }

  found = entries(samples.observed(pieces), batch_size: 1 + Int(batch_size))
  expect found.filter_map(entry => entry.leads_to)
    == List
      .filled_by(errors.size, at => at)
      .filter(at => errors[at].0 is :chain and not is_in_run(errors, at))
      .map(at => destination(errors[at..]))
}

test "a flood behind a chain isn't held as lines" {
  var timeline = Timeline(StepRules {})
  timeline.add(samples.observed([err(0, "In file included from x.h:1:\n")]))
  for time in 2..100 {
    timeline.add(samples.observed([out(1000 * time, "1\n2\n3\n")]))
    expect timeline.next() is none
  }

  expect timeline.held.size == 1
}

test "matches a model that compares each error with every step" (reads: List<(Stream, Piece, u8)>) {
  var all = List<Reading>(), time = 0
  for (stream, piece, delay) in reads {
    time += 500 * Int(delay % 4)
    all.push(Reading { stream, at: time, bytes: piece.text.bytes })
  }

  found = entries(all)
  announced = found.filter(entry => entry.role is :step(_)).map(entry => entry.merged.line.began)
  var current = 0
  for entry in found {
    line = entry.merged.line.began
    if entry.role is :step(_) { current += 1 }
    :error(named) = entry.role else continue

    var possible: List<Int> = [current]
    for index, step in announced {
      is_ordered = step.is_known_before(line) or line.is_known_before(step)
      if not is_ordered or (step.at - line.at).abs() <= 1000 { possible.extend([index, index + 1]) }
    }

    expect possible.min() == named.first and possible.max() == named.last
  }
}
