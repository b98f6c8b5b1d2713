// Tells from an error line's text what part it plays in a diagnostic, and which file it's about.
import ./readings { Micros }
import ./severities

pub type Kind = blank | lead_in(LeadIn) | headline | detail | note

pub type LeadIn =
  | inclusion      // "In file included from a.cpp:1:"
  | instantiation  // "lib.h: In instantiation of 'f':"
  | origin         // "a.cpp:4:2:   required from here"
  | backtrace      // "lib.h:9:2:   required from 'g'"
  | other

// The wording that shows both a line's kind and where its file is.
const chain_opening = "In file included from "
const link_opening = "from "
const note_marker = ": note: "
const origin_marker = ":   required from here"
const compiler_scopes: List<Text> = [": In ", ": At "]

// A line that comes after a silence this long begins a new diagnostic, whatever it looks like.
const max_gap = 1s

pub fn is_soon_after(at: Micros, earlier: Micros) -> Bool { at - earlier < max_gap.micros() }

pub fn kind_of(text: Str) -> Kind {
  claim (result is :blank) == text.is_blank()

  if text.is_blank() { return :blank }
  if is_detail(text) { return :detail }
  if is_note(text) { return :note }
  if is_lead_in(text) { :lead_in(lead_in_of(text)) } else { :headline }
}

// An indented line, or one of an excerpt, such as "^~~".
fn is_detail(text: Str) -> Bool {
  text.get(0) is some(' ' | '\t' | '^' | '~' | '|')
    or text.starts_with("...")
    or is_numbered_excerpt(text)
}

const gutter = ascii_set("0123456789 ")

// "12 | let x", or a change that rustc suggests, such as "12 + use std::fs;".
fn is_numbered_excerpt(text: [u8]) -> Bool {
  width = text.skip(0, gutter)
  if width == 0 { return false }
  match text[width..] {
    ['|', ..] => true
    ['+' | '-' | '~'] | ['+' | '-' | '~', ' ', ..] => text[width - 1] == ' '
    else => false
  }
}

const note_openings: List<Text> = [
  "note:",
  "help:",
  "hint:",
  "Caused by:",
  "compilation terminated.",
]

fn is_note(text: Str) -> Bool {
  note_openings.any(opening => text.starts_with(opening)) or has_marker(text, note_marker)
}

// A marker begins with a colon. After a word such as "warning:", it's only part of the message.
fn has_marker(text: Str, marker: Str) -> Bool {
  text.cut_text(marker) is (before, some(_)) and not severities.has_label("{before}:")
}

pub fn begins_chain(text: Str) -> Bool { text.starts_with(chain_opening) }

pub fn is_indented_link(text: Str) -> Bool {
  is_detail(text) and text.trim_start().starts_with(link_opening)
}

pub fn is_inlined_call(text: Str) -> Bool { text.starts_with("    inlined from ") }

const scopes: List<Text> = compiler_scopes + [": in function "]  // The last is the linker's.

fn is_lead_in(text: Str) -> Bool {
  begins_chain(text)
    or text.starts_with("Traceback (most recent call last)")
    or (text.last_bytes(1) is ":" | "," and scopes.any(scope => has_marker(text, scope)))
    or is_inlined_scope(text)
    or is_backtrace(text)
}

// "In function 'f',", which has no file since the calls that it was inlined from come next.
fn is_inlined_scope(text: Str) -> Bool {
  text.starts_with("In ")
    and text.ends_with(",")
    and text.words().any(word => word is "function" | "function," | "constructor" | "destructor")
}

// GCC indents how it came to an error, as in "lib.h:4:2:   required from 'f'".
fn is_backtrace(text: Str) -> Bool {
  (place, some(message)) = text.cut_text(":   ") else return false
  openings: [Str] = ["required ", "recursively required ", "in ", "[ skipping "]
  not place.contains(": ")
    and openings.any(opening => message.starts_with(opening))
    and has_marker(text, ":   ")
}

fn lead_in_of(text: Str) -> LeadIn {
  if begins_chain(text) { return :inclusion }
  if text.contains(origin_marker) { return :origin }
  if is_backtrace(text) { return :backtrace }
  is_template = text.contains(": In instantiation of ") or text.contains(": In substitution of ")
  if is_template { :instantiation } else { :other }
}

// What may follow the place that a compiler's line begins with.
const subject_markers: List<Text> =
  [": error:", ": fatal error:", ": warning:", origin_marker] + compiler_scopes

// The file that a compiler's or make's message is about, which ties it to a step that names it. A
// note may point anywhere, and a failed assertion or a linker's message isn't from the step that
// compiled its file, so those have none.
pub fn subject(line: Str) -> Str? {
  if line.cut_text(": *** [").1 is some(rule) { return rule.cut(']').0.words().list().last() }
  if line.strip_prefix(chain_opening) is some(place) { return file_in(place) }
  if is_inlined_call(line) { return file_in(try line.split_text(" at ").last()) }
  if line.starts_with(" ") { return file_in(try line.trim().strip_prefix(link_opening)) }

  place = line.cut_text(": ").0
  rest = line[place.size..]
  if subject_markers.any(marker => rest.starts_with(marker)) { file_in(place) } else { none }
}

// The same, but a note has the file that it points to. An include chain may lead to that file, and
// g++ then won't print the chain again.
pub fn subject_or_place(line: Str, kind: Kind) -> Str? {
  if kind is not :note { return subject(line) }
  (place, some(_)) = line.cut_text(note_marker) else return none
  file_in(place)
}

// A place is a file, with any line and column after it.
fn file_in(place: Str) -> Str { place.cut(':').0 }
