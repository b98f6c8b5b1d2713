// Reads a whole diagnostic's plain lines, of which there's at least one.
import ./chain_stages { Stage }
import ./error_lines

// The line that says what's wrong.
pub fn message_of(lines: [Text]) -> Str { lines[position_of_message(lines)] }

fn position_of_message(lines: [Text]) -> Size {
  lines.find_where(line => error_lines.kind_of(line) is :headline) else 0
}

// What repeats have in common: the message, and the lines after it apart from include chains.
pub fn gist_of(lines: [Text]) -> Text {
  var gist = "", stage = Stage.outside
  for index, line in lines[position_of_message(lines)..] {
    stage = stage.after(line, error_lines.kind_of(line))
    if index == 0 or not stage.is_link() { gist.add("{line}\n") }
  }

  gist
}

pub data Location { file: Text, line: Int }

// Reads a message's "a.c:4:9: ...", or else the " --> a.rs:4:9" right below it.
pub fn location_of(lines: [Text]) -> Location? {
  at = position_of_message(lines)
  first_word = lines[at].cut(' ').0.cut('\t').0
  if first_word.cut_last(':') is (place, some(_)) and parse_location(place) is some(location) {
    return location
  }

  parse_location(try lines.get(at + 1)?.trim().strip_prefix("--> "))
}

// Reads FILE:LINE, which may have more after another colon.
fn parse_location(place: Str) -> Location? {
  fields = place.split(':').list()
  at = 1 + try fields[1..].find_where(field => is_number(field))
  file = fields[..at].join(":")
  if file.is_empty() { none } else { Location { file, line: try fields[at].parse_digits(10) } }
}

fn is_number(text: Str) -> Bool {
  not text.is_empty() and text.bytes.all(byte => byte.is_digit())
}

test "the message comes after any lead-ins, notes, excerpts and indented lines" {
  above: Text = each("a.c: In function 'f':", "note: error: no", "12 | x", "  File \"t.py\"")
  expect message_of([above, "KeyError: 'a'", "note: here"]) == "KeyError: 'a'"
  expect message_of([above, "    more"]) == above
}

test "lead-ins and include chains aren't part of a gist" {
  chain: List<Text> = each(
    [],
    ["In file included from x.h:1,", "                 from a.c:1:"],
    ["In file included from a.c:1:", "In file included from ./x.h:1:"],
  )
  lines = chain + ["h.h: In function 'f':", "h.h:1: error: no"] + chain + ["note: here", " 1 | x"]
  expect gist_of(lines) == "h.h:1: error: no\nnote: here\n 1 | x\n"
}

test "a line that only looks like a chain's is part of a gist, and so is any message" {
  expect gist_of(["a.py:1: oops", "  from x import y"]) == "a.py:1: oops\n  from x import y\n"
  expect gist_of(["In file included from x.h:1,", " from a.c:1:", "note: here"])
    == "In file included from x.h:1,\nnote: here\n"
}

test "a location comes from the message, or else from an arrow right below it" {
  expect location_of(["x.c: In function 'f':", "a.c:4:9: error: no", " --> b.rs:1"])
    == Location { file: "a.c", line: 4 }
  expect location_of(["./a:b.go:4:"]) == Location { file: "./a:b.go", line: 4 }
  expect location_of(["error: no", each(" --> my app/a.rs:4:9", "   --> my app/a.rs:4")])
    == Location { file: "my app/a.rs", line: 4 }
  expect location_of(["error: no", "  |", " --> a.rs:4:9"]) is none
}

test "other messages have no location" {
  message: Text = each(
    "make: *** [Makefile:3: b.o] Error 1",
    "m.c:(.text+0x5): undefined reference to `nope'",
    "my app/a.c:4: no",
    " a.c:4: no",
    "a.c:4 no: no",
    "a.c:+4: no",
    "a.c:: no",
    ":4: no",
    "a.c:99999999999999999999:1: no",
  )
  expect location_of([message]) is none
}
