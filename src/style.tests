// Applies each sequence's parameters in turn, and returns the parameters of the resulting style.
fn after(sequences: [Str]) -> Text {
  var style = Style {}
  for parameters in sequences { style.apply(parameters) }
  style.sequence().trim_prefix("\x1b[").trim_suffix("m")
}

test "styles add up until they're turned off" {
  expect after(["01;31", "4", "102"]) == "0;1;4;31;102"
  expect after(["1;2;3;91;44", "22;39"]) == "0;3;44"
  expect after(["1;31", each("", "0", "00", "4;")]) == "0"
  expect after(["4:3"]) == "0;4" and after(["4", "4:0"]) == "0"
}

test "each way to spell a wide color is read" {
  expect after([each("38;5;9;1", "1;38:5:9")]) == "0;1;38;5;9"
  expect after([each("48;2;1;0;3", "48;2;1;;3", "48:2:1:0:3", "48:2::1:0:3")]) == "0;48;2;1;0;3"
}

test "what isn't understood changes nothing" {
  odd = each("38", "38;5", "38;5;256", "38;2;1;4", "58;5;1", "58;2;1;3;4", "99999999999999999999")
  expect after(["32", odd]) == "0;32"
}

test "a style's sequence restores it from any other" (
  before: Style,
  codes: List<u8>,
  color: Color,
) {
  var wanted = Style { background: color }, terminal = copy before
  for code in codes { wanted.apply("{code}") }
  terminal.apply(wanted.sequence().trim_prefix("\x1b[").trim_suffix("m"))
  expect terminal == wanted
}

test "a span keeps text and tabs, and replaces what could control a terminal" {
  expect Span(Style {}, "a\t‘é’").text == "a\t‘é’"
  expect Span(Style {}, concat(["\x1b\n\u{9b}\u{202e}", [0xff]])).text == "\u{fffd}".repeat(5)
}

test "a span ends its own style" {
  var output = ""
  Span(Style { foreground: :basic(1) }, "red").paint(edit output, true)
  Span(Style {}, " plain").paint(edit output, true)
  Span(Style { foreground: :basic(1) }, " uncolored").paint(edit output, false)
  expect output == "\x1b[0;31mred\x1b[0m plain uncolored"
}
