// Reads a whole diagnostic's plain lines, of which there's at least one.
import ./error_lines

// The line that says what's wrong.
pub fn message_of(lines: [Text]) -> Str { lines[position_of_message(lines)] }

fn position_of_message(lines: [Text]) -> Size {
  lines.find_where(line => error_lines.kind_of(line) is :headline) else 0
}

// What repeats have in common: the message, and the lines after it apart from include chains.
pub fn gist_of(lines: [Text]) -> Text {
  var gist = "", is_in_chain = false
  for index, line in lines[position_of_message(lines)..] {
    is_in_chain = error_lines.kind_of(line) is :lead_in(:inclusion)
      or (is_in_chain and error_lines.is_indented_link(line))
    if index == 0 or not is_in_chain { gist.add("{line}\n") }
  }

  gist
}

test "the message comes after any lead-ins, notes, excerpts and indented lines" {
  above: Text = each("a.c: In function 'f':", "note: error: no", "12 | x", "  File \"t.py\"")
  expect message_of([above, "KeyError: 'a'", "note: here"]) == "KeyError: 'a'"
  expect message_of([above, "    more"]) == above
}

test "lead-ins and include chains aren't part of a gist" {
  chain: List<Text> = each(
    [],
    ["In file included from x.h:1,", "                 from a.c:1:"],
    ["In file included from a.c:1:", "In file included from ./x.h:1:"],
  )
  lines = chain + ["h.h: In function 'f':", "h.h:1: error: no"] + chain + ["note: here", " 1 | x"]
  expect gist_of(lines) == "h.h:1: error: no\nnote: here\n 1 | x\n"
}

test "a line that only looks like a chain's is part of a gist, and so is any message" {
  expect gist_of(["a.py:1: oops", "  from x import y"]) == "a.py:1: oops\n  from x import y\n"
  expect gist_of(["In file included from x.h:1,", " from a.c:1:", "note: here"])
    == "In file included from x.h:1,\nnote: here\n"
}
