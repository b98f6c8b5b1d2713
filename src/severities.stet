// Guesses from a diagnostic's message how serious it is.

// `summary` lists them in this order.
pub type Severity = error | warning | other

pub fn severity_of(message: Str) -> Severity {
  for word in message.words() {
    if label_of(word) is some(severity) { return severity }
  }

  is_from_make_or_linker = message.contains(": *** ") or message.contains("undefined reference to")
  if is_from_make_or_linker { :error } else { :other }
}

const error_labels: List<Text> = ["error", "exception", "fatal"]

// Reads a word such as "warning:", "KeyError:" or "error[E0308]:".
fn label_of(word: Str) -> Severity? {
  label = without_code(try word.strip_suffix(":")).lower_ascii()
  if error_labels.any(ending => label.ends_with(ending)) { return :error }
  if label.ends_with("warning") { :warning } else { none }
}

fn without_code(label: Str) -> Str {
  if label.ends_with("]") and label.cut_last('[') is (name, some(_)) { name } else { label }
}

test "a word that ends in a label decides, in any case and with any code" {
  prefix = each("", "a.c:1:1: ", "a.c:1:1:", "java.io.IO", "tool[3]:", "x\t")
  rest = each(":", ": no", "[E0308]: no", "[-Wx]:\tno")
  expect severity_of(prefix + each("error", "Exception", "FATAL") + rest) == :error
  expect severity_of(prefix + each("warning", "Warning") + rest) == :warning
}

test "the first such word decides" {
  expect severity_of("error.c:1:1: warning: #warning error: soon") == :warning
  expect severity_of("a.c:1:1: error: #error warning: soon") == :error
  expect severity_of("make: *** Warning: undefined reference to x") == :warning
}

test "make's and the linker's failures are errors" {
  expect severity_of("make: *** [Makefile:3: b.o] Error 1") == :error
  expect severity_of("m.c:(.text+0x5): undefined reference to `nope'") == :error
}

test "anything else is an other" {
  message = each(
    "make: [Makefile:12: i] Error 1 (ignored)",
    "errors: 0",
    "error:no",
    "app::error::tests",
    "error]: no",
    "[error]: no",
    "*** no",
    ":",
  )
  expect severity_of(message) == :other
}
