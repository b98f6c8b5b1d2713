import ./samples { err, out }

fn merge(all: [Reading]) -> List<Merged> {
  var merger = Merger.new(), merged = List<Merged>()
  for reading in all {
    merger.add([reading])
    while merger.next() is some(line) { merged.push(line) }
  }

  merger.finish()
  while merger.next() is some(line) { merged.push(line) }
  merged
}

fn summary(all: [Reading]) -> Text {
  merge(all).map(each => each.line.text() + if each.is_uncertain { "?" } else { "" }).join(" ")
}

test "an interrupted line is whole, and stays where it began" {
  expect summary([out(1, "ab"), err(1), err(2, "X\n"), out(2), out(3, "c\nd\n")]) == "abc X d"
}

test "both lines are marked if their order wasn't observed" {
  expect summary([out(1, "a\n"), err(1), out(2, "b\n"), err(2, "X\n"), out(2), err(2, "Y\n")])
    == "a b? X? Y?"
}

test "a progress bar that's erased leaves no line, and no mark" {
  expect summary([out(1, "a\n"), err(1, "50%"), out(1), err(2, "\r\x1b[K")]) == "a"
}

test "a line is released as soon as the other stream is found empty" {
  var merger = Merger.new()
  merger.add([out(1, "a\n")])
  expect merger.next() is none
  merger.add([err(1)])
  expect merger.next()?.line.text() == "a"
}

// A build and a runner, taking turns in any order. A read may take only some of what's waiting.
type Move =
  | write(Stream, ends_line: Bool)
  | scribble(Stream, Scribble)
  | rub_out(Stream)
  | read(Stream, most: Few)

type Few = Int where 1 <= it <= 9

// Text that the stream will erase before it writes more, whether or not it has a line open.
table Scribble | text: Str            | eraser: Str {
  letter       | "x"                  | "\x08"
  spinner      | "|\x08/"             | "\x08 \x08"
  colored      | "\x1b[31m€\x1b[m..." | "\x08\x08\x08\x08"
}

// Each line's text starts with its true position among all the lines, and then has its stream.
type World {
  buffers: PerStream<List<u8>> = PerStream { out: [], err: [] },
  open_lines: PerStream<Int?> = PerStream { out: none, err: none },
  erasers: PerStream<Text> = PerStream { out: "", err: "" },
  written: List<Text> = [],
  readings: List<Reading> = [],
}

fn World.play(edit self, move: Move) {
  match move {
    :write(stream, ends_line) => {
      @play(:rub_out(stream))
      position = @open_lines.of(stream) else @written.size
      text = if position == @written.size { "{position} {stream}" } else { "+" }
      if position == @written.size { @written.push("") }
      @written[position].add(text)
      @buffers.of(stream).extend(if ends_line { "{text}\n" } else { text })
      @open_lines.of(stream) = if ends_line { none } else { position }
    }
    :scribble(stream, scribble) => {
      @buffers.of(stream).extend(scribble.text)
      @erasers.of(stream).add(scribble.eraser)
    }
    :rub_out(stream) => @buffers.of(stream).extend(replace(edit @erasers.of(stream), ""))
    :read(stream, most) => {
      bytes = copy @buffers.of(stream).first_items(most * most)
      @buffers.of(stream).remove_range(0, bytes.size)
      @readings.push(Reading { stream, at: 0, bytes })
    }
  }
}

fn position(merged: Merged) -> Int {
  merged.line.text().cut(' ').0.to_int() else panic("no number")
}

test "whatever the timing, every line is whole, and one with no mark is in its true place" (
  moves: List<Move>,
) {
  var world = World {}
  for move in moves { world.play(move) }
  for stream in Stream.all {
    world.play(:rub_out(stream))
    while not world.buffers.of(stream).is_empty() { world.play(:read(stream, 9)) }
  }

  merged = merge(world.readings)
  expect merged.sorted_by(position).map(each => each.line.text()) == world.written
  for index, each in merged {
    began = each.line.began
    expect each.line.text().contains("{began.stream}")
    if not each.is_uncertain { expect position(each) == index }

    // No line is marked without cause.
    expect each.is_uncertain == merged.any(other => {
      not began.is_known_before(other.line.began) and not other.line.began.is_known_before(began)
    })
  }
}

test "a runner that keeps up marks nothing" (writes: List<(Stream, Bool)>) {
  var world = World {}
  for (stream, ends_line) in writes {
    world.play(:write(stream, ends_line))
    _ = readings.sweep(next => {
      world.play(:read(next, 9))
      world.readings.last() else panic("it has just been read")
    })
  }

  expect merge(world.readings).all(each => not each.is_uncertain)
}
