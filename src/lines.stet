// Rebuilds one stream's lines from its pieces, which may end anywhere, even inside an escape
// sequence or a character. Each stream has an Assembler of its own, and so a color state of its
// own.
import ./order { Stamp }
import ./style { Span, Style, escape }

// A `redrawn` line was erased or written over, as a progress bar is. An `unfinished` one is a
// preview of a line that's still being written.
pub type Ending = finished | redrawn | unfinished

// `began` is the stamp of the piece that had the line's first character. But a preview takes that
// place, so a line that has had one is stamped with the piece that ended it.
pub data Line {
  began: Stamp,
  spans: List<Span>,
  ending: Ending = :finished,
  was_previewed: Bool = false,
}

pub fn Line.text(self) -> Text {
  var text = ""
  for span in @spans { text.add(span.text) }
  text
}

pub type Assembler {
  style: Style = Style {},
  mode: Mode = :text,
  parameters: List<u8> = [],  // Those of the control sequence that's being read.
  draft: Draft? = none,
  is_at_left_edge: Bool = false,  // The cursor went back, so more text would replace the draft.
}

// Which part of an escape sequence comes next. A `string` is a title or a link's address.
type Mode = text | escape | intermediate | control_sequence | string

type Draft { began: Stamp, runs: List<Run> = [], was_previewed: Bool = false }
type Run { style: Style, bytes: List<u8> }

const bell: u8 = 0x07
const backspace: u8 = 0x08
const controls = ascii_set_where(c => (c < ' ' and c != '\t') or c == 0x7f)

pub fn Assembler.new() -> Assembler { Assembler {} }

// When the line that's still being written began, unless there's none or it has had a preview.
pub fn Assembler.open_since(self) -> Stamp? {
  if @draft is some(draft) and not draft.was_previewed { draft.began } else { none }
}

pub spec fn Assembler.is_empty(self) -> Bool { @draft is none }

// Returns what there is so far of the line that `open_since` speaks of.
pub fn Assembler.preview(edit self) -> Line? {
  began = try @open_since()
  edit draft = @draft else panic("a line is open")
  line = draft.line(:unfinished, began)
  draft.was_previewed = true
  line
}

// Returns the lines that this piece ends.
pub fn Assembler.add(edit self, piece: [u8], stamp: Stamp) -> List<Line> {
  claim are_placed(result, @open_since(), (old self).open_since(), stamp)

  var ended = List<Line>(), at = 0
  while at < piece.size {
    invariant are_placed(ended, @open_since(), (old self).open_since(), stamp)

    if @mode is not :text and @continue_sequence(piece[at], stamp, edit ended) {
      at += 1
      continue
    }

    @mode = :text
    size = piece[at..].find_in(controls) else (piece.size - at)
    if size > 0 {
      @write(piece[at..at + size], stamp, edit ended)
    } else {
      @obey(piece[at], stamp, edit ended)
    }

    at += max(size, 1)
  }

  ended
}

// The line that `was_open` keeps its stamp, whether it has ended or is still `open`, and every
// other line gets the new piece's.
spec fn are_placed(ended: [Line], open: Stamp?, was_open: Stamp?, piece: Stamp) -> Bool {
  (every i in 0..ended.size {
    ended[i].began == if i == 0 { was_open else piece } else { piece }
  })
    and if ended.size == 0 and was_open is not none {
      open == was_open
    } else {
      open is none or open == piece
    }
}

// Returns the stream's last line, if that had no line feed.
pub fn Assembler.finish(edit self, now: Stamp) -> Line? { (try @draft.take()).line(:finished, now) }

fn Draft.line(self, ending: Ending, now: Stamp) -> Line {
  Line {
    began: if @was_previewed { now } else { @began },
    spans: @runs.map(run => Span(run.style, run.bytes)),
    ending,
    was_previewed: @was_previewed,
  }
}

fn Assembler.write(edit self, text: [u8], stamp: Stamp, edit ended: List<Line>) {
  if @is_at_left_edge { @erase(stamp, edit ended) }
  @is_at_left_edge = false
  if @draft is none { @draft = Draft { began: stamp } }
  edit draft = @draft else panic("it was just made")
  if edit draft.runs.last() is some(run) and run.style == @style {
    run.bytes.extend(text)
  } else {
    draft.runs.push(Run { style: @style, bytes: text })
  }
}

fn Assembler.erase(edit self, stamp: Stamp, edit ended: List<Line>) {
  if @draft.take() is some(draft) { ended.push(draft.line(:redrawn, stamp)) }
}

fn Assembler.obey(edit self, control: u8, stamp: Stamp, edit ended: List<Line>) {
  if control == '\n' {
    ended.push(@finish(stamp) else Line { began: stamp, spans: [] })
  } else if control == '\r' {
    @is_at_left_edge = true
  } else if control == escape {
    @mode = :escape
  } else if control == backspace and not @is_at_left_edge {
    if edit @draft is some(draft) { draft.drop_last_character() }
  }
}

fn Draft.drop_last_character(edit self) {
  edit run = @runs.last() else return
  while run.bytes.pop() is some(0x80..=0xbf) {}  // These bytes continue a UTF-8 character.
  if run.bytes.is_empty() { _ = @runs.pop() }
}

// Returns false if the byte can't be part of the sequence, which is then dropped. A line feed never
// is, so a sequence that's cut short can't hide the lines after it.
fn Assembler.continue_sequence(edit self, byte: u8, stamp: Stamp, edit ended: List<Line>) -> Bool {
  match (@mode, byte) {
    (:string, _) => return byte != bell and byte != escape and byte != '\n'
    (:escape, '[') => {
      @parameters.clear()
      @mode = :control_sequence
    }
    (:escape, ']' | 'P' | 'X' | '^' | '_') => @mode = :string
    (:escape, 'c') => {
      @style = Style {}
      @mode = :text
    }
    (:escape | :intermediate, ' '..='/') => @mode = :intermediate
    (:escape | :intermediate, '0'..='~') => @mode = :text
    (:control_sequence, ' '..='?') => @parameters.push(byte)
    (:control_sequence, '@'..='~') => {
      @run_control_sequence(byte, stamp, edit ended)
      @mode = :text
    }
    else => return false
  }

  true
}

// Sequences that reach beyond the line, such as those that move the cursor up, are dropped.
fn Assembler.run_control_sequence(edit self, command: u8, stamp: Stamp, edit ended: List<Line>) {
  if not @parameters.all(byte => byte is '0'..=';') { return }
  number = if @parameters.is_empty() { 0 } else { @parameters.parse_digits(10) }
  match (command, number) {
    ('m', _) => @style.apply(@parameters)
    ('G', some(0 | 1)) => @is_at_left_edge = true
    ('K', some(0)) if @is_at_left_edge => @erase(stamp, edit ended)
    ('K', some(2)) => @erase(stamp, edit ended)
    else => {}
  }
}
