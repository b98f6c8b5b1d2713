// Reads a whole diagnostic's plain lines, of which there's at least one.
import ./error_lines

// The line that says what's wrong.
pub fn message_of(lines: [Text]) -> Str { lines[position_of_message(lines)] }

fn position_of_message(lines: [Text]) -> Size {
  lines.find_where(line => error_lines.kind_of(line) is :headline) else 0
}

test "the message comes after any lead-ins, notes, excerpts and indented lines" {
  above: Text = each("a.c: In function 'f':", "note: error: no", "12 | x", "  File \"t.py\"")
  expect message_of([above, "KeyError: 'a'", "note: here"]) == "KeyError: 'a'"
  expect message_of([above, "    more"]) == above
}
