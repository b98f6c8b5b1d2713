import ./log_format { End }
import ./readings { PerStream, Reading }
import ./samples { err, out }

fn show(all: [Reading], layout: Layout = Layout {}, only: Stream? = none) -> Text {
  var view = MergedView(layout, only)
  view.add(:readings(all)) + view.finish()
}

fn mixed() -> List<Reading> {
  [out(1, "che"), err(1), err(2, "oops\n"), out(2), out(3, "ck\na\n"), err(1_500_000, "b")]
}

test "each line says where it came from, and whether its place is certain" {
  expect show(mixed()) == """
    out       | check
    err       * oops
    out ?     | a
    err ?     * b
    ---         ? marks a line whose order with the other stream wasn't observed

    """
}

test "one stream can be shown alone, with times" {
  expect show(mixed(), Layout { shows_times: true }, :err) == """
    err     0.000002     * oops
    err ?   1.500000     * b
    ---                    ? marks a line whose order with the other stream wasn't observed

    """
}

test "a diagnostic's steps are named above it, and again if other output interrupts it" {
  all = samples.observed([
    out(0, "cc a.c\n"),
    err(10_000, "first\n more\nsecond\n"),
    out(20_000, "chatter\n"),
    err(30_000, " the rest\n"),
    err(40_000, "late\n"),
    out(40_500, "cc b.c\n"),
  ])
  expect show(all) == """
    out      1> cc a.c
    ---         probably from step 1: cc a.c
    err       * first
    err       |  more
    err       * second
    out       | chatter
    ---         probably from step 1: cc a.c
    err       |  the rest
    ---         either from step 1: cc a.c
    ---         or from step 2: cc b.c
    err       * late
    out      2> cc b.c

    """
}

fn ending(end: End) -> Text {
  var view = MergedView(Layout {})
  view.add(:end(end)).replace("---         ", "")
}

test "the last line says how the build ended" {
  expect ending(End { outcome: :exited(2), at: 61_250_000 }) == "exited with 2 after 61.250s\n"
  expect ending(End { outcome: :killed(11), at: 0 }) == "killed by SIGSEGV after 0.000s\n"
  expect ending(End { outcome: :not_found, at: 0 }) == "the program wasn't found\n"
  expect ending(End { outcome: :exited(0), at: 0, was_still_open: true }).contains("left running")
}

test "a timeout is given just above that, even if a process was left running" {
  end = End { outcome: :exited(7), at: 260_000, was_still_open: true, exceeded_limit: 250ms }
  expect ending(end)
    == "{layout.left_running}\ntimed out: the limit was 0.250s\nexited with 7 after 0.260s\n"
}

// Each stream writes a letter that nothing else prints, and has colors of its own.
type Act = letter | line_feed | color(u8) | reset

// Returns each character that a terminal would show, with the parameters of the last SGR sequence.
fn on_screen(output: Str) -> List<(u8, Text)> {
  var cells = List<(u8, Text)>()
  for index, part in output.split('\x1b').list() {
    (parameters, text) = if index == 0 { ("[0", some(part)) } else { part.cut('m') }
    for byte in (text else panic("not an SGR sequence")).bytes { cells.push((byte, parameters)) }
  }

  cells
}

test "a stream's color is on its own text, and on nothing else" (
  acts: List<(Stream, Act)>,
  turns: List<Stream>,
) {
  letters = PerStream<u8> { out: 'O', err: 'E' }
  codes = PerStream<Int> { out: 38, err: 48 }
  var unread = PerStream<List<u8>> { out: [], err: [] }
  var colors = PerStream<Text> { out: "[0", err: "[0" }
  var expected = PerStream<List<(u8, Text)>> { out: [], err: [] }
  for (stream, act) in acts {
    edit bytes = unread.of(stream)
    match act {
      :letter => {
        bytes.push(letters.of(stream))
        expected.of(stream).push((letters.of(stream), colors.of(stream)))
      }
      :line_feed => bytes.push('\n')
      :color(index) => {
        bytes.extend("\x1b[{codes.of(stream)};5;{index}m")
        colors.of(stream) = "[0;{codes.of(stream)};5;{index}"
      }
      :reset => {
        bytes.extend("\x1b[m")
        colors.of(stream) = "[0"
      }
    }
  }

  // Reads of three bytes cut the sequences apart, and put the other stream's in between.
  var all = List<Reading>()
  for stream in turns {
    bytes = copy unread.of(stream).first_items(3)
    unread.of(stream).remove_range(0, bytes.size)
    all.push(Reading { stream, at: 0, bytes })
  }

  cells =
    on_screen(show(all + [out(0, unread.out), err(0, unread.err)], Layout { uses_color: true }))
  for stream in Stream.all {
    expect cells.filter(cell => cell.0 == letters.of(stream)) == expected.of(stream)
  }

  for (byte, color) in cells {
    if byte != 'O' and byte != 'E' { expect not color.contains(";5;") }
    if byte == '\n' { expect color == "[0" }
  }
}

// What a live view has printed after these readings, without its first line.
fn show_live(all: [Reading]) -> Text {
  var view = MergedView.live(Layout {})
  _ = view.add(samples.start())
  all.map(reading => view.add(:readings([reading]))).join("")
}

test "a live view doesn't wait long for a line, and prints it whole when it's finished" {
  begun = samples.observed([out(0, "==> testing..."), err(10_000, "oops\n")])
  expect show_live(begun + [out(499_999)]) == ""
  expect show_live(begun + [out(500_000)] + samples.observed([out(900_000, " failed\n")])) == """
    out      1> ==> testing... [unfinished]
    ---         probably from step 1: ==> testing...
    err       * oops
    out      1> ==> testing... failed [begun above]

    """
}

test "a runner that was held up doesn't preview a line whose end it has now read" {
  var view = MergedView.live(Layout {})
  _ = view.add(samples.start())
  _ = view.add(:readings(samples.observed([err(0, "oo")])))
  late = [out(9_000_000), err(9_000_000, "ps\n"), out(9_000_000), err(9_000_000)]
  expect view.add(:readings(late)) == "err       * oops\n"
}

test "a preview of a line's indentation isn't a blank line, which would end its diagnostic" {
  all = samples.observed([err(0, "oops\n  "), out(600_000), err(700_000, "a\n  b\n"), out(800_000)])
  expect show_live(all).ends_with("err       |   a [begun above]\nerr       |   b\n")
}

test "a status line that has had a preview isn't printed again when it's redrawn" {
  all = samples.observed([out(0, "[1/2] a"), out(600_000), out(700_000, "\r[2/2] b\n")])
  expect show_live(all) == "out      1> [1/2] a [unfinished]\nout      2> [2/2] b\n"
}

test "a line that backspaces erase after its preview begins anew, in either stream" {
  stream = each(Stream.all)
  first = Reading { stream, at: 0, bytes: "|".bytes }
  rest = Reading { stream, at: 700_000, bytes: "\x08 \x08done\n".bytes }
  all = samples.observed([first, out(600_000), rest, out(800_000)])
  expect show_live(all).ends_with(" done\n") and show_live(all).contains(" | [unfinished]\n")
}

test "a live view shows a carriage return whose colon comes after a preview, in either stream" {
  stream = each(Stream.all)
  first = Reading { stream, at: 0, bytes: "mkae\r".bytes }
  rest = Reading { stream, at: 700_000, bytes: ": not found\n".bytes }
  all = samples.observed([first, out(600_000), rest, out(800_000)])
  expect show_live(all).ends_with("| mkae^M: not found [begun above]\n")
}

test "a stream that never pauses doesn't keep the other's lines from being seen" {
  expect show_live([err(0, "oops\n"), out(1, "\x1b[m"), out(501_000, "\x1b[m")])
    == "err ?     * oops\n"
}

table Piece | text: Str {
  nothing   | ""
  step      | "==> step"
  word      | "word"
  detail    | " detail\n"
  line_feed | "\n"
  back      | "\r"
  chain     | "In file included from a.h:1,"
  link      | " from a.c:1:\n"
  note      | "note: here\n"
}

fn readings_of(reads: [(Stream, Piece, u8)], unit: Int) -> List<Reading> {
  var all = List<Reading>(), time = 0
  for (stream, piece, delay) in reads {
    time += unit * Int(delay % 4)
    all.push(Reading { stream, at: time, bytes: piece.text.bytes })
  }

  all
}

test "a live view matches the replay if nothing is overdue" (reads: List<(Stream, Piece, u8)>) {
  all = readings_of(reads, 500)
  if all.last() is some(last) and last.at >= 500_000 { return }
  expect show(all).starts_with(show_live(all))
}

test "a live view has shown all its text soon after a build goes quiet" (
  reads: List<(Stream, Piece, u8)>,
) {
  var view = MergedView.live(Layout {})
  all = readings_of(reads, 200_000)
  later = (all.last()?.at else 0) + 501_000
  _ = view.add(samples.start())
  for reading in all + [out(later), err(later)] { _ = view.add(:readings([reading])) }
  expect not view.is_holding_back()
}

fn error_and_chain() -> List<Reading> {
  samples.observed([err(0, "oops\nIn file included from a.h:1:\n"), out(10_000, "chatter\n")])
}

fn with_note(chain_tag: Str) -> Text {
  """
    err       * oops
    err       {chain_tag} In file included from a.h:1:
    out       | chatter
    err       | note: here

    """
}

test "a live view waits half a second for a chain's note, and a replay for the whole gap" {
  expect show_live(error_and_chain() + [out(499_999)]) == "err       * oops\n"
  expect show_live(error_and_chain() + [out(500_000)]).ends_with("chatter\n")

  (at, live_tag) = each((499_999, "|"), (700_000, "*"))
  all = error_and_chain() + samples.observed([out(at), err(at, "note: here\n"), out(800_000)])
  expect show_live(all) == with_note(live_tag)
  expect show(all) == with_note("|")
}

test "a live view finds a chain's note behind the other stream's unfinished line" {
  rest = [out(100_000, "..."), err(200_000, "note: here\n"), out(500_000)]
  expect show_live(error_and_chain() + samples.observed(rest)).contains("| In file included")
}

test "a replay only holds lines behind a chain while a note could still follow" {
  var view = MergedView(Layout {})
  _ = view.add(:readings(error_and_chain() + [out(999_999)]))
  expect view.is_holding_back()
  _ = view.add(:readings([out(1_000_000)]))
  expect not view.is_holding_back()
}

test "a replay waits for a chain's note that was begun in time" {
  var view = MergedView(Layout {})
  rest = samples.observed([err(999_999, "no"), out(2_000_000), err(3_000_000, "te: here\n")])
  output = (error_and_chain() + rest).map(reading => view.add(:readings([reading]))).join("")
  expect output + view.finish() == with_note("|")
}
