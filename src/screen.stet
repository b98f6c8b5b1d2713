// What one stream's bytes mean, taken one at a time. It's only for claims, which say that the real
// lines are these. Nothing here knows of the other stream, or of where the reads ended.
import ./lines { Line, Mode }
import ./style { Style, escape }

// Some of a line's text, in one style.
pub spec data Stretch { style: Style, bytes: List<u8> }

pub spec data Screen {
  style: Style = Style {},
  mode: Mode = :text,
  parameters: List<u8> = [],
  line: List<Stretch>? = none,
  is_at_left_edge: Bool = false,
  is_after_return: Bool = false,  // The last byte was a carriage return.
}

// A whole stream's lines. The last needs no line feed.
pub spec fn all_lines(bytes: [u8]) -> [[Stretch]] {
  Screen {}.lines_of(bytes) + if (Screen {}).after(bytes).line is some(last) { [last] } else { [] }
}

// There's a line for each line feed, with what was on the screen just before it.
pub spec fn Screen.lines_of(self, bytes: [u8]) -> [[Stretch]] {
  last = bytes.last() else return []
  before = bytes[..bytes.size - 1]
  if last == '\n' { @lines_of(before) + [@after(before).line else []] } else { @lines_of(before) }
}

// Whether the screen had just this line on it, at some point in these bytes.
pub spec fn Screen.ever_has(self, line: Line, bytes: [u8]) -> Bool {
  line.shows(@after(bytes).line else [])
    or (bytes.size > 0 and @ever_has(line, bytes[..bytes.size - 1]))
}

pub spec fn Screen.after(self, bytes: [u8]) -> Screen {
  last = bytes.last() else return self
  @after(bytes[..bytes.size - 1]).after_byte(last)
}

pub spec fn Screen.after_byte(self, byte: u8) -> Screen {
  @in_sequence(byte) else Screen { ..self, mode: :text }.in_text(byte)
}

// Returns none if the byte isn't part of an escape sequence.
pub spec fn Screen.in_sequence(self, byte: u8) -> Screen? {
  match (@mode, byte) {
    (:string, '\x07' | '\x1b' | '\n') => none
    (:string, _) => self
    (:escape, '[') => Screen { ..self, mode: :control_sequence, parameters: [] }
    (:escape, ']' | 'P' | 'X' | '^' | '_') => Screen { ..self, mode: :string }
    (:escape, 'c') => Screen { ..self, mode: :text, style: Style {} }
    (:escape | :intermediate, ' '..='/') => Screen { ..self, mode: :intermediate }
    (:escape | :intermediate, '0'..='~') => Screen { ..self, mode: :text }
    (:control_sequence, ' '..='?') => Screen { ..self, parameters: @parameters + [byte] }
    (:control_sequence, '@'..='~') => Screen { ..@after_command(byte), mode: :text }
    else => none
  }
}

pub spec fn Screen.after_command(self, command: u8) -> Screen {
  // No real list is longer than this.
  if @parameters.size > 1 << 48 or not @parameters.all(byte => byte is '0'..=';') { return self }
  number = if @parameters.is_empty() { 0 } else { @parameters.parse_digits(10) }
  if command == 'm' {
    return Screen { ..self, style: @style.changed_by(@parameters) else @style }
  }

  if command == 'G' and number is some(0 | 1) { return Screen { ..self, is_at_left_edge: true } }
  erases = command == 'K' and (number == 2 or (number == 0 and @is_at_left_edge))
  if erases { Screen { ..self, line: none } } else { self }
}

pub spec fn is_text(byte: u8) -> Bool { byte == '\t' or (byte >= ' ' and byte != 0x7f) }

pub spec fn Screen.in_text(self, byte: u8) -> Screen {
  if is_text(byte) { return @with_text([byte]) }
  Screen { ..self, is_after_return: byte == '\r' }.after_control(byte)
}

spec fn Screen.after_control(self, byte: u8) -> Screen {
  if byte == '\n' { return Screen { ..self, line: none } }
  if byte == '\r' { return Screen { ..self, is_at_left_edge: true } }
  if byte == escape { return Screen { ..self, mode: :escape } }
  if byte == '\x08' and not @is_at_left_edge and @line is some(line) {
    rest = rubbed_out(line)
    return Screen { ..self, line: if rest.size == 0 { none } else { rest } }
  }

  self
}

pub spec fn Screen.with_text(self, text: [u8]) -> Screen {
  before = @line else []
  line = if @is_after_return and before.size > 0 and text.first() is some(':' | '\'' | '"') {
    extended(before, @style, ['^', 'M'] + text)
  } else {
    extended(if @is_at_left_edge { [] } else { before }, @style, text)
  }

  Screen { ..self, line, is_at_left_edge: false, is_after_return: false }
}

pub spec fn extended(line: [Stretch], style: Style, text: [u8]) -> [Stretch] {
  if line.last() is some(last) and last.style == style {
    line[..line.size - 1] + [Stretch { style, bytes: last.bytes + text }]
  } else {
    line + [Stretch { style, bytes: text }]
  }
}

pub spec fn rubbed_out(line: [Stretch]) -> [Stretch] {
  last = line.last() else return line
  bytes = without_last_character(last.bytes)
  line[..line.size - 1] + if bytes.size == 0 { [] } else { [Stretch { ..last, bytes }] }
}

pub spec fn without_last_character(bytes: [u8]) -> [u8] {
  last = bytes.last() else return []
  rest = bytes[..bytes.size - 1]
  if last is 0x80..=0xbf { without_last_character(rest) } else { rest }
}

// It makes no difference where the bytes are cut in two.
pub proof fn cut_anywhere(screen: Screen, front: [u8], back: [u8]) {
  claim screen.after(front + back) == screen.after(front).after(back)
  claim screen.lines_of(front + back) == screen.lines_of(front) + screen.after(front).lines_of(back)
  claim every line: Line {
    if screen.ever_has(line, front) or screen.after(front).ever_has(line, back) {
      screen.ever_has(line, front + back)
    }
  }

  if back.size > 0 { cut_anywhere(screen, front, back[..back.size - 1]) }
}

// A carriage return just before a colon or a straight quote never hides the text before it.
pub proof fn quoted_return_hides_nothing(screen: Screen, next: u8) {
  require next is ':' | '\'' | '"'
  require screen.mode is not :string  // Both bytes would be part of a title or a link's address.

  claim if screen.line is some(line) and line.size > 0 {
    screen.after_byte('\r').after_byte(next).line == extended(line, screen.style, ['^', 'M', next])
  }
}

// Text is all added to the line, in the stream's style.
pub proof fn text_is_kept(screen: Screen, text: [u8]) {
  require text.size > 0 and screen.in_sequence(text[0]) is none
  require every byte in text { is_text(byte) }

  claim screen.after(text) == Screen { ..screen, mode: :text }.with_text(text)
  claim screen.lines_of(text) == []

  if text.size > 1 { text_is_kept(screen, text[..text.size - 1]) }
}
