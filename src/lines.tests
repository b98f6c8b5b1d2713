fn stamp(turn: Size) -> Stamp { Stamp { stream: :out, turn, since: 0, at: 0 } }

fn assemble(pieces: [[u8]]) -> List<Line> {
  var assembler = Assembler.new(), all = List<Line>()
  for turn, piece in pieces { all.append(assembler.add(piece, stamp(turn))) }
  if assembler.finish(stamp(pieces.size)) is some(last) { all.push(last) }
  all
}

// The finished lines, in color, with ESC written as ^.
fn shown(input: [u8]) -> Text {
  var output = ""
  for line in assemble([input]) {
    if line.ending is :redrawn { continue }
    for span in line.spans { span.paint(edit output, true) }
    output.add("\n")
  }

  output.replace("\x1b", "^")
}

test "lines end at a line feed, or with the stream" {
  expect shown("a\r\n\n\tb") == "a\n\n\tb\n"
  expect shown("a\n\x1b[0m") == "a\n"
}

test "a color lasts into the stream's next line" {
  expect shown("a\x1b[31mb\nc\x1b[m\x1b[Kd\n") == "a^[0;31mb^[0m\n^[0;31mc^[0md\n"
  expect shown("\x1b[31m\x1bca") == "a\n"
}

test "a line that's redrawn ends up as it was last drawn" {
  expect shown("10%{each("\r", "\r\x1b[K", "\x1b[2K", "\x1b[1G")}20%\r\n") == "20%\n"
  expect shown("10%\r\x1b[K") == ""
  expect shown("wait \x1b[1mé\x1b[m\x08\x08.\n\x08") == "wait.\n"
  expect assemble(["one\rtwo\n"]).map(line => (line.text(), line.ending))
    == [("one", :redrawn), ("two", :finished)]
}

test "a carriage return is only shown if the line has text, and the very next byte calls for it" {
  expect shown("{each("", "\x1b[m", "a\x08", "a\r\x1b[K")}\r: b") == ": b\n"
  expect shown("a\r{each("\x1b[m", "\x00", "\x08")}: b") == ": b\n"
  expect shown("a\x1b[G: b") == ": b\n"
  expect shown("a\r’ b") == "’ b\n"
  expect shown("a\r\n: b") == "a\n: b\n"
  expect shown("a\x1b]0;title\r:\x07: b") == "a: b\n"
}

test "a carriage return that's shown keeps the line so far, until a later one redraws it" {
  expect shown("a\r\r: 'b\r'") == "a^M: 'b^M'\n"
  expect shown("a\r: b\rc") == "c\n"
}

test "other sequences and control characters are dropped" {
  other = each(
    "\x1b[2J\x1b[3A",
    "\x1b[?25l",
    "\x1b[>4;2m",
    "\x1b(0\x0e\x07\x00",
    "\x1b]0;title\x07",
    "\x1b]8;;https://gcc.example/é\x1b\\",
  )
  expect shown("a{other}b\n") == "ab\n"
}

test "a sequence that's cut short doesn't hide the next line" {
  expect shown("a{each("\x1b", "\x1b[3", "\x1b]0;title", "\x1b(")}\nerror\n") == "a\nerror\n"
}

test "a line begins with its first character" {
  lines = assemble(["\x1b[1m", "a", "b\n", "\n", "c", "\rd"])
  expect lines.map(line => line.began.turn) == [1, 3, 4, 5]
}

table Token | text: Str {
  letter    | "a"
  colon     | ":"
  wide      | "€"
  line_feed | "\n"
  back      | "\r"
  rub_out   | "\x08"
  red       | "\x1b[1;31m"
  plain     | "\x1b[m"
  erase     | "\x1b[K"
  title     | "\x1b]0;t\x1b\\"
  stray     | "\x1b"
}

test "where the pieces end makes no difference" (tokens: List<Token>, noise: List<u8>, size: u8) {
  input = concat([tokens.map(token => token.text).join(""), noise])
  whole = assemble([input]).map(line => (line.spans, line.ending))
  pieces = input.chunks(1 + size % 4).list()
  expect assemble(pieces).map(line => (line.spans, line.ending)) == whole
}

test "a carriage return before a colon or a quote hides nothing, whatever came before" (
  tokens: List<Token>,
) {
  before = tokens.map(token => token.text).join("") + "word"
  for next in [":", "'", "\""] {
    expect shown("{before}\r{next}") == shown("{before}^M{next}")
  }
}
