// Rebuilds one stream's lines from its pieces, which may end anywhere, even inside an escape
// sequence or a character. Each stream has an Assembler of its own, and so a color state of its
// own.
import ./order { Stamp }
import ./screen { Screen, Stretch }
import ./style { Span, Style, escape }

// A `redrawn` line was erased or written over, as a progress bar is. An `unfinished` one is a
// preview of a line that's still being written.
pub type Ending = finished | redrawn | unfinished

// `began` is the stamp of the piece that had the line's first character. But a preview takes that
// place, so a line that has had one is stamped with the piece that ended it.
pub data Line {
  began: Stamp,
  spans: List<Span>,
  ending: Ending = :finished,
  was_previewed: Bool = false,
}

pub fn Line.text(self) -> Text {
  var text = ""
  for span in @spans { text.add(span.text) }
  text
}

pub spec fn Line.shows(self, stretches: [Stretch]) -> Bool {
  @spans.size == stretches.size
    and every i in 0..@spans.size { @spans[i].shows(stretches[i].style, stretches[i].bytes) }
}

// Leaves out previews, and lines that were redrawn.
pub spec fn finished(lines: [Line]) -> [Line] { lines.filter(line => line.ending is :finished) }

pub spec fn all_show(lines: [Line], expected: [[Stretch]]) -> Bool {
  lines.size == expected.size and every i in 0..lines.size { lines[i].shows(expected[i]) }
}

pub type Assembler {
  style: Style = Style {},
  mode: Mode = :text,
  parameters: List<u8> = [],  // Those of the control sequence that's being read.
  draft: Draft? = none,
  is_at_left_edge: Bool = false,  // The cursor went back, so more text would replace the draft.
  is_after_return: Bool = false,  // The last byte was a carriage return.
}
  // A line only holds a place among the others while it has text.
  claim if @draft is some(draft) { not draft.runs.is_empty() }

// Which part of an escape sequence comes next. A `string` is a title or a link's address.
pub type Mode = text | escape | intermediate | control_sequence | string

type Draft { began: Stamp, runs: List<RawSpan> = [], was_previewed: Bool = false }

// A run of text in one style. It becomes a Span once its bytes are made safe to print.
type RawSpan { style: Style, bytes: List<u8> }

const bell: u8 = 0x07
const backspace: u8 = 0x08
const controls = ascii_set_where(c => (c < ' ' and c != '\t') or c == 0x7f)

pub fn Assembler.new() -> Assembler { Assembler {} }

pub spec fn Assembler.screen(self) -> Screen {
  Screen {
    style: @style,
    mode: @mode,
    parameters: @parameters,
    line: if @draft is some(draft) { draft.stretches() } else { none },
    is_at_left_edge: @is_at_left_edge,
    is_after_return: @is_after_return,
  }
}

spec fn Draft.stretches(self) -> [Stretch] {
  @runs.map(run => Stretch { style: run.style, bytes: run.bytes })
}

// When the line that's still being written began, unless there's none or it has had a preview.
pub fn Assembler.open_since(self) -> Stamp? {
  if @draft is some(draft) and not draft.was_previewed { draft.began } else { none }
}

pub spec fn Assembler.has_previewed(self) -> Bool { @draft is some(draft) and draft.was_previewed }

pub spec fn Assembler.is_empty(self) -> Bool { @draft is none }

// Returns what there is so far of the line that `open_since` speaks of.
pub fn Assembler.preview(edit self) -> Line? {
  began = try @open_since()
  edit draft = @draft else panic("a line is open")
  line = draft.line(:unfinished, began)
  draft.was_previewed = true
  line
}

// Returns the lines that this piece ends.
pub fn Assembler.add(edit self, piece: [u8], stamp: Stamp) -> List<Line> {
  // The lines and their styles are what the bytes say, taken one at a time.
  claim @screen() == (old self).screen().after(piece)
  claim all_show(finished(result), (old self).screen().lines_of(piece))
  claim every line in result { (old self).screen().ever_has(line, piece) }
  claim (old self).has_previewed()
    or not (@has_previewed() or result.any(line => line.was_previewed))
  claim are_placed(result, @open_since(), (old self).open_since(), stamp)

  spec start = @screen()
  var ended = List<Line>(), at = 0
  while at < piece.size {
    // The assembler keeps in step with the screen.
    invariant 0 <= at <= piece.size and @screen() == start.after(piece[..at])

    // It has finished the same lines.
    invariant all_show(finished(ended), start.lines_of(piece[..at]))

    // Even those that were redrawn were once on the screen.
    invariant every line in ended { start.ever_has(line, piece[..at]) }
    invariant (old self).has_previewed()
      or not (@has_previewed() or ended.any(line => line.was_previewed))
    invariant are_placed(ended, @open_since(), (old self).open_since(), stamp)

    size = @advance(piece[at..], stamp, edit ended)
    proof screen.cut_anywhere(start, piece[..at], piece[at..][..size])
    at += size
  }

  ended
}

// Takes a run of text, or else one byte, and returns how many bytes that was.
fn Assembler.advance(edit self, bytes: [u8], stamp: Stamp, edit ended: List<Line>) -> Size {
  require not bytes.is_empty()

  spec start = (old self).screen()
  claim 0 < result <= bytes.size and @screen() == start.after(bytes[..result])
  claim ended == old ended
    or (ended.last() is some(line)
      and ended == old ended + [line]
      and start.ever_has(line, bytes[..result]))
  claim if bytes[0] == '\n' {
    ended.last() is some(line)
      and finished(ended) == finished(old ended) + [line]
      and line.shows(start.line else [])
      and start.lines_of(bytes[..result]) == [start.line else []]
  } else {
    finished(ended) == finished(old ended) and start.lines_of(bytes[..result]) == []
  }

  if @mode is not :text and @continue_sequence(bytes[0], stamp, edit ended) { return 1 }

  @mode = :text
  size = bytes.find_in(controls) else bytes.size
  if size == 0 {
    @obey(bytes[0], stamp, edit ended)
    return 1
  }

  proof screen.text_is_kept(start, bytes[..size])
  @write(bytes[..size], stamp, edit ended)
  size
}

// The line that `was_open` keeps its stamp, whether it has ended or is still `open`, and every
// other line gets the new piece's.
spec fn are_placed(ended: [Line], open: Stamp?, was_open: Stamp?, piece: Stamp) -> Bool {
  (every i in 0..ended.size {
    ended[i].began == if i == 0 { was_open else piece } else { piece }
  })
    and if ended.size == 0 and was_open is not none {
      open == was_open
    } else {
      open is none or open == piece
    }
}

// Returns the stream's last line, if that had no line feed.
pub fn Assembler.finish(edit self, now: Stamp) -> Line? { (try @draft.take()).line(:finished, now) }

fn Draft.line(self, ending: Ending, now: Stamp) -> Line {
  claim result.shows(@stretches())

  Line {
    began: if @was_previewed { now } else { @began },
    spans: @runs.map(run => Span(run.style, run.bytes)),
    ending,
    was_previewed: @was_previewed,
  }
}

fn Assembler.write(edit self, text: [u8], stamp: Stamp, edit ended: List<Line>) {
  claim @screen() == (old self).screen().with_text(text) and finished(ended) == finished(old ended)

  shows_return = @is_after_return_in_name(text)
  if @is_at_left_edge and not shows_return { @erase(stamp, edit ended) }
  @is_at_left_edge = false
  @is_after_return = false
  if @draft is none { @draft = Draft { began: stamp } }
  edit draft = @draft else panic("it was just made")
  if shows_return { draft.add(@style, "^M") }
  draft.add(@style, text)
}

// A name from a file with CR LF endings keeps its CR, as in sh's "mkae\r: not found". A progress
// bar seldom begins with a colon or a quote.
fn Assembler.is_after_return_in_name(self, text: [u8]) -> Bool {
  @is_after_return and text.first() is some(':' | '\'' | '"') and @draft is not none
}

fn Draft.add(edit self, style: Style, text: [u8]) {
  if edit @runs.last() is some(run) and run.style == style {
    run.bytes.extend(text)
  } else {
    @runs.push(RawSpan { style, bytes: text })
  }
}

fn Assembler.erase(edit self, stamp: Stamp, edit ended: List<Line>) {
  if @draft.take() is some(draft) { ended.push(draft.line(:redrawn, stamp)) }
}

fn Assembler.obey(edit self, control: u8, stamp: Stamp, edit ended: List<Line>) {
  claim if not screen.is_text(control) { @screen() == (old self).screen().in_text(control) }
  claim if control == '\n' {
    ended.last() is some(line)
      and finished(ended) == finished(old ended) + [line]
      and line.shows((old self).screen().line else [])
  } else {
    finished(ended) == finished(old ended)
  }

  @is_after_return = control == '\r'
  if control == '\n' {
    ended.push(@finish(stamp) else Line { began: stamp, spans: [] })
  } else if control == '\r' {
    @is_at_left_edge = true
  } else if control == escape {
    @mode = :escape
  } else if control == backspace and not @is_at_left_edge {
    @rub_out(stamp, edit ended)
  }
}

// Once all of a line's text is gone, the next character begins a new one.
fn Assembler.rub_out(edit self, stamp: Stamp, edit ended: List<Line>) {
  edit draft = @draft else return
  draft.drop_last_character()
  if not draft.runs.is_empty() { return }
  ended.push(draft.line(:redrawn, stamp))
  @draft = none
}

fn Draft.drop_last_character(edit self) {
  claim @stretches() == screen.rubbed_out((old self).stretches())

  edit run = @runs.last() else return
  pop_character(edit run.bytes)
  if run.bytes.is_empty() { _ = @runs.pop() }
}

fn pop_character(edit bytes: List<u8>) {
  claim bytes == screen.without_last_character(old bytes)

  // These bytes continue a UTF-8 character.
  while bytes.pop() is some(0x80..=0xbf) {}
}

// Returns false if the byte can't be part of the sequence, which is then dropped. A line feed never
// is, so a sequence that's cut short can't hide the lines after it.
fn Assembler.continue_sequence(edit self, byte: u8, stamp: Stamp, edit ended: List<Line>) -> Bool {
  claim (old self).screen().in_sequence(byte) == if result { @screen() } else { none }
  claim finished(ended) == finished(old ended)
  claim result or (self == old self and ended == old ended)

  match (@mode, byte) {
    (:string, _) => return byte != bell and byte != escape and byte != '\n'
    (:escape, '[') => {
      @parameters.clear()
      @mode = :control_sequence
    }
    (:escape, ']' | 'P' | 'X' | '^' | '_') => @mode = :string
    (:escape, 'c') => {
      @style = Style {}
      @mode = :text
    }
    (:escape | :intermediate, ' '..='/') => @mode = :intermediate
    (:escape | :intermediate, '0'..='~') => @mode = :text
    (:control_sequence, ' '..='?') => @parameters.push(byte)
    (:control_sequence, '@'..='~') => {
      @run_control_sequence(byte, stamp, edit ended)
      @mode = :text
    }
    else => return false
  }

  true
}

// Sequences that reach beyond the line, such as those that move the cursor up, are dropped.
fn Assembler.run_control_sequence(edit self, command: u8, stamp: Stamp, edit ended: List<Line>) {
  claim @screen() == (old self).screen().after_command(command)
  claim finished(ended) == finished(old ended)

  if not @parameters.all(byte => byte is '0'..=';') { return }
  number = if @parameters.is_empty() { 0 } else { @parameters.parse_digits(10) }
  match (command, number) {
    ('m', _) => @style.apply(@parameters)
    ('G', some(0 | 1)) => @is_at_left_edge = true
    ('K', some(0)) if @is_at_left_edge => @erase(stamp, edit ended)
    ('K', some(2)) => @erase(stamp, edit ended)
    else => {}
  }
}
