// Recognizes the lines with which a build announces its steps.
import glob
import ./readings { Stream }

pub fn announces_step(patterns: [Text], stream: Stream, text: Str) -> Bool {
  line = text.trim()
  if line.is_empty() { return false }
  if not patterns.is_empty() {
    return patterns.any(pattern => glob.matches_wildcard(pattern, line))
  }

  (word, some(rest)) = line.cut(' ') else return false
  if word == "==>" or has_counter(line) or is_from_cargo(word, rest) {
    return stream is :out or not has_bare_label(line)
  }

  // An error may quote source code that looks like these, so they only count on standard output.
  stream is :out and (is_compiler(word) or labels.has(word) or line.starts_with("> Task :"))
}

// Some tools begin their errors as they do their steps, as in makepkg's "==> ERROR: ...". This is
// narrower than `severities.has_label`, which also takes a word that only ends in a label. A step's
// title may well have one of those, as in "==> TypeError: x".
fn has_bare_label(line: Str) -> Bool {
  line.words().any(word => {
    label = word.strip_suffix(":") else return false
    label.cut('[').0.lower_ascii() is "error" | "warning" | "fatal"
  })
}

// Ninja's "[3/10]" or CMake's "[ 30%]".
fn has_counter(line: Str) -> Bool {
  (counter, some(_)) = (line.strip_prefix("[") else return false).cut(']') else return false
  match counter.cut('/') {
    (done, some(total)) => is_number(done) and is_number(total)
    (share, none) => share.strip_suffix("%") is some(percent) and is_number(percent)
  }
}

fn is_number(text: Str) -> Bool { text.trim().to_u64() is not none }

// Cargo's "Compiling serde v1.0.0".
fn is_from_cargo(word: Str, rest: Str) -> Bool {
  word is "Compiling" | "Checking" | "Documenting"
    and rest.cut(' ').1?.strip_prefix("v") is some(version)
    and version.get(0) is some('0'..='9')
}

// What Kbuild and Automake print in place of a command.
const labels: List<Text> = ["CC", "CXX", "AS", "AR", "LD", "CCLD", "CXXLD", "HOSTCC", "GEN"]

const compilers: List<Text> = [
  "cc", "c++", "gcc", "g++", "clang", "clang++", "gfortran", "rustc", "javac", "ld", "ar", "ccache",
]

// A compiler's name may have a folder, a target and a version, as /opt/arm-none-eabi-gcc-12 does.
fn is_compiler(word: Str) -> Bool {
  name = word.cut_last('/').1 else word
  name.split('-').filter(part => not is_number(part)).last() is some(tool) and compilers.has(tool)
}

test "the usual tools' steps are recognized" {
  expect announces_step(
    [],
    :out,
    each(
      "cc -c a.c",
      "/opt/arm-none-eabi-gcc-12 -c a.c",
      "  CC      fs/open.o",
      "[ 30%] Building C object a.c.o",
      "[3/10] Linking app",
      "> Task :app:compileJava",
    ),
  )
  expect announces_step([], :err, each("   Compiling serde v1.0.0", "==> Testing"))
}

test "errors and chatter aren't taken for steps" {
  line =
    each("", "cc", "gcc: error: no input", "[INFO] 3/10", "Checking the values", "ld.so failed")
  expect not announces_step([], each(Stream.all), line)
  expect not announces_step([], :err, "    cc = 3;")
}

test "the user's patterns replace the usual ones, on both streams" {
  patterns: List<Text> = ["+ *", "stage ?"]
  expect announces_step(patterns, each(Stream.all), each("+ make", "  stage 2"))
  expect not announces_step(patterns, :out, each("cc -c a.c", "stage 22"))
}

test "no complaint on standard error is taken for a step, however its line begins" {
  opening = each("==>", "==> docker:", "[3/10]", "[ 30%] Building a.o...", "Checking app v1.0:")
  complaint = each("ERROR: no", "Warning: hm", "fatal: no", "a.c:1:1: error: no", "error[E01]: no")
  expect not announces_step([], :err, "{opening} {complaint}")
  expect announces_step([], :out, "{opening} {complaint}")
  expect announces_step([], :err, "{opening} {each("error.c", "-Werror", "app::error::tests")}")
}
