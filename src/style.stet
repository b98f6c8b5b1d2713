// Colors and other text styles, as a terminal's SGR sequences (ESC [ ... m) set them.

pub const escape: u8 = 0x1b
pub const reset = "\x1b[0m"

pub type Color = default | basic(Hue) | bright(Hue) | indexed(u8) | rgb(u8, u8, u8)
pub type Hue = u8 where it < 8

pub table Effect | on: Int | off: Int {
  bold           | 1       | 22
  dim            | 2       | 22
  italic         | 3       | 23
  underline      | 4       | 24
  blink          | 5       | 25
  inverse        | 7       | 27
  hidden         | 8       | 28
  struck         | 9       | 29
  overline       | 53      | 55
}

fn Effect.bit(self) -> u16 { u16(1 << Int(self)) }

pub data Style { foreground: Color = :default, background: Color = :default, effects: u16 = 0 }

pub fn Style.has(self, effect: Effect) -> Bool { (@effects & effect.bit()) != 0 }

fn Style.set(edit self, effect: Effect, is_on: Bool) {
  if is_on { @effects |= effect.bit() } else { @effects &= ~effect.bit() }
}

// Applies the parameters of one SGR sequence, such as "01;31". As in a terminal, those that aren't
// understood are ignored.
pub fn Style.apply(edit self, parameters: [u8]) {
  fields = parameters.split(';').list()
  var at = 0
  while at < fields.size {
    (head, options) = fields[at].cut(':')
    at += 1
    code = number(head) else continue
    match code {
      0 => self = Style {}
      4 => @set(:underline, options != "0".bytes)  // 4:3 is a curly underline, and 4:0 is none.
      30..=37 => @foreground = :basic(Hue(code - 30))
      39 => @foreground = :default
      40..=47 => @background = :basic(Hue(code - 40))
      49 => @background = :default
      90..=97 => @foreground = :bright(Hue(code - 90))
      100..=107 => @background = :bright(Hue(code - 100))
      // 58 is an underline's color. It isn't kept, but its arguments aren't codes of their own.
      38 | 48 | 58 => {
        found = if options is some(joined) {
          joined_color(joined)
        } else {
          next_color(fields, edit at)
        }

        color = found else continue
        if code == 38 { @foreground = color }
        if code == 48 { @background = color }
      }
      else => for effect in Effect.all {
        if code == effect.on or code == effect.off { @set(effect, code == effect.on) }
      }
    }
  }
}

// `apply`, in a form that claims can use. They take it to be none if `apply` doesn't return.
pub fn Style.changed_by(self, parameters: [u8]) -> Style? {
  var style = copy self
  style.apply(parameters)
  style
}

fn number(field: [u8]) -> u8? {
  if field.is_empty() { 0 } else { u8.of(try field.parse_digits(10)) }
}

// Reads the arguments in 38;5;N or 38;2;R;G;B, and moves `at` past them.
fn next_color(fields: [[u8]], edit at: Int) -> Color? {
  count = if number(try fields.get(at)) == 2 { 4 } else { 2 }
  arguments = fields[at..].first_items(count)
  at += arguments.size
  color_of(arguments)
}

// Reads the arguments in 38:5:N or 38:2:R:G:B, which may name a color space, as in 38:2::R:G:B.
fn joined_color(options: [u8]) -> Color? {
  var arguments = options.split(':').list()
  if arguments.size == 5 { arguments.remove(1) }
  color_of(arguments)
}

fn color_of(arguments: [[u8]]) -> Color? {
  match arguments {
    [kind, index] if number(kind) == 5 => :indexed(try number(index))
    [kind, red, green, blue] if number(kind) == 2 =>
      :rgb(try number(red), try number(green), try number(blue))
    else => none
  }
}

// The sequence that gives this style to a terminal, whatever style that has now.
pub fn Style.sequence(self) -> Text {
  var text = "\x1b[0"
  for effect in Effect.all {
    if @has(effect) { text.add(";{effect.on}") }
  }

  "{text}{color_codes(@foreground, 30)}{color_codes(@background, 40)}m"
}

fn color_codes(color: Color, base: Int) -> Text {
  match color {
    :default => ""
    :basic(hue) => ";{base + hue}"
    :bright(hue) => ";{base + 60 + hue}"
    :indexed(index) => ";{base + 8};5;{index}"
    :rgb(red, green, blue) => ";{base + 8};2;{red};{green};{blue}"
  }
}

// Text in one style. The text itself can't change a terminal's style, or start another line.
pub type Span { pub readonly style: Style, pub readonly text: Text }
  claim not @text.has(escape) and not @text.has('\n')

// This says nothing of text that has more than printable ASCII and tabs.
pub spec fn Span.shows(self, style: Style, bytes: [u8]) -> Bool {
  @style == style and if is_plain(bytes) { @text.bytes == bytes }
}

pub spec fn is_plain(bytes: [u8]) -> Bool {
  every byte in bytes { byte is ' '..='~' | '\t' }
}

// Text as it's printed: plain, or else between its style's sequence and a reset.
pub spec fn painted(style: Style, text: [u8], uses_color: Bool) -> [u8] {
  if uses_color and style != Style {} { style.sequence().bytes + text + reset.bytes } else { text }
}

// Control characters other than tabs, and bytes that aren't UTF-8, become U+FFFD.
pub fn Span.new(style: Style, bytes: [u8]) -> Span {
  claim result.shows(style, bytes)

  if bytes.all(byte => byte is ' '..='~' | '\t') {
    return Span { style, text: bytes.utf8() else panic("ASCII is UTF-8") }
  }

  var text = ""
  for c in bytes.utf8_lossy().chars {
    text.push_char(if c != '\t' and c.is_unsafe_to_print() { '\u{fffd}' } else { c })
  }

  Span { style, text }
}

// Each span turns its own style on and then off, so no style lasts into what's printed next.
pub fn Span.paint(self, edit output: Text, uses_color: Bool) {
  claim output
    == if uses_color and @style != Style {} {
      old output + @style.sequence() + @text + reset
    } else {
      old output + @text
    }

  is_styled = uses_color and @style != Style {}
  if is_styled { output.add(@style.sequence()) }
  output.add(@text)
  if is_styled { output.add(reset) }
}
