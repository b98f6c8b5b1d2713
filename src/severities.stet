// Guesses from a diagnostic's message how serious it is.
import glob

// `summary` lists them in this order.
pub type Severity = error | warning | other

// The reader's wildcards, which outrank the guess.
pub data SeverityRules {
  errors: List<Text> = [],
  warnings: List<Text> = [],
  others: List<Text> = [],
}

pub fn SeverityRules.severity_of(self, message: Str) -> Severity {
  if matches_any(@errors, message) { return :error }
  if matches_any(@warnings, message) { return :warning }
  if matches_any(@others, message) { :other } else { guess(message) }
}

fn matches_any(patterns: [Text], message: Str) -> Bool {
  patterns.any(pattern => glob.matches_wildcard(pattern, message.trim()))
}

fn guess(message: Str) -> Severity {
  for word in message.words() {
    if label_of(word) is some(severity) { return severity }
  }

  is_from_make_or_linker = message.contains(": *** ") or message.contains("undefined reference to")
  if is_from_make_or_linker { :error } else { :other }
}

// Whether any of its words gives a severity.
pub fn has_label(text: Str) -> Bool { text.words().any(word => label_of(word) is not none) }

const error_labels: List<Text> = ["error", "exception", "fatal"]

// Reads a word such as "warning:", "KeyError:" or "error[E0308]:".
fn label_of(word: Str) -> Severity? {
  label = without_code(try word.strip_suffix(":")).lower_ascii()
  if error_labels.any(ending => label.ends_with(ending)) { return :error }
  if label.ends_with("warning") { :warning } else { none }
}

fn without_code(label: Str) -> Str {
  if label.ends_with("]") and label.cut_last('[') is (name, some(_)) { name } else { label }
}

test "a word that ends in a label decides, in any case and with any code" {
  prefix = each("", "a.c:1:1: ", "a.c:1:1:", "java.io.IO", "tool[3]:", "x\t")
  rest = each(":", ": no", "[E0308]: no", "[-Wx]:\tno")
  expect guess(prefix + each("error", "Exception", "FATAL") + rest) == :error
  expect guess(prefix + each("warning", "Warning") + rest) == :warning
}

test "the first such word decides" {
  expect guess("error.c:1:1: warning: #warning error: soon") == :warning
  expect guess("a.c:1:1: error: #error warning: soon") == :error
  expect guess("make: *** Warning: undefined reference to x") == :warning
}

test "make's and the linker's failures are errors" {
  expect guess("make: *** [Makefile:3: b.o] Error 1") == :error
  expect guess("m.c:(.text+0x5): undefined reference to `nope'") == :error
}

test "anything else is an other" {
  message = each(
    "make: [Makefile:12: i] Error 1 (ignored)",
    "errors: 0",
    "error:no",
    "app::error::tests",
    "error]: no",
    "[error]: no",
    "*** no",
    ":",
  )
  expect guess(message) == :other
}

test "wildcards are tried in order, on the whole message without the spaces around it" {
  rules = SeverityRules { errors: ["x", "a?"], warnings: ["a*"], others: ["a*", "error: ?"] }
  expect rules.severity_of(each("x", "ab", "  ab ")) == :error
  expect rules.severity_of("abc") == :warning
  expect rules.severity_of(each("error: 1", "xx", "X")) == :other
  expect rules.severity_of("error: 12") == :error
}
