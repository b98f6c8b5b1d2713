import ./readings { Reading }
import ./samples { err, out }

fn list(pieces: [Reading]) -> Text {
  var view = ErrorsView(Layout {})
  view.add(:readings(samples.observed(pieces))) + view.finish()
}

test "a parallel build's diagnostics are gathered under their steps" {
  expect list([
    out(0, "cc a.c\n"),
    out(10_000, "cc b.c\n"),
    err(20_000, "b.c:1: warning: one\n"),
    err(30_000, "a.c:1: error: two\n"),
    out(40_000, "chatter\n"),
    err(50_000, "  1 | x\nb.c:2: warning: three\n"),
  ]) == """
    ---         probably from step 1, which names a.c: cc a.c
    ---         or from step 2: cc b.c
    err       * a.c:1: error: two
    err       |   1 | x
    ---         probably from step 2: cc b.c
    err       * b.c:1: warning: one
    err       * b.c:2: warning: three

    """
}

test "a diagnostic that spans a boundary is whole, under both steps" {
  expect list([out(0, "cc a.c\n"), err(10_000, "x\n"), out(20_000, "cc b.c\n"), err(30_000, " y")])
    == """
      ---         either from step 1: cc a.c
      ---         or from step 2: cc b.c
      err       * x
      err       |  y

      """
}

test "an error whose order with a step wasn't observed is marked, and is under both steps" {
  var view = ErrorsView(Layout {})
  expect view.add(:readings([out(0, "cc a.c\n"), err(9_000_000, "x\n")])) + view.finish() == """
    ---         either from before any step
    ---         or from step 1: cc a.c
    err ?     * x
    ---         ? marks a line whose order with the other stream wasn't observed

    """
}

test "a build with no errors lists nothing" { expect list([out(0, "cc a.c\n")]) == "" }

// The list for a build that announces three steps, and then writes these lines together.
fn list_cxx(lines: [Text]) -> Text {
  list([
    out(0, "g++ -c a.cpp\n"),
    out(100_000, "g++ -c b.cpp\n"),
    out(200_000, "cc -c ok.c\n"),
    err(300_000, lines.join("\n") + "\n"),
  ])
}

const or_step_3 = "---         or from step 3: cc -c ok.c\n"
const step_1 = "---         probably from step 1, which names a.cpp: g++ -c a.cpp\n{or_step_3}"
const step_2 = "---         probably from step 2, which names b.cpp: g++ -c b.cpp\n{or_step_3}"
const step_3 = "---         probably from step 3: cc -c ok.c\n"

fn whole(lines: [Text]) -> Text { "err       * {lines.join("\nerr       | ")}\n" }

fn template_error(required_in: Str, defined_in: Str = "lib.h") -> List<Text> {
  [
    "{defined_in}: In instantiation of 'void f(T) [with T = S]':",
    "{required_in}:4:2:   required from here",
    "{defined_in}:7:3: error: no match",
  ]
}

test "a template's error is listed under the step that required it, wherever it's defined" {
  lines = template_error("a.cpp", defined_in: each("lib.h", "a.cpp", "b.cpp"))
  expect list_cxx(lines) == step_1 + whole(lines)
}

test "so is one that's in a macro, in a header that another step names" {
  header = "pch.{each("h", "hh", "hpp", "hxx", "inl", "ipp", "tcc", "tpp")}"
  lines = template_error("a.cpp")[..2] + ["{header}:1:9: error: no match"]
  commands = "g++ -c a.cpp\ng++ -c {header}\ncc -c ok.c\n"
  expect list([out(0, commands), err(100_000, lines.join("\n"))]) == step_1 + whole(lines)
}

test "so is one in a substitution, or in a template that requires itself" {
  lines: List<Text> = [
    "b.cpp: In substitution of 'template<class T> void f(T) [with T = S]':",
    "b.cpp:2:1:   recursively required from 'struct L<1>'",
    "a.cpp:4:2:   required from here",
    "b.cpp:7:3: error: no match",
  ]
  expect list_cxx(lines) == step_1 + whole(lines)
}

test "a template's error is placed by timing if no step names the file that required it" {
  lines = template_error("other.cpp")
  expect list_cxx(lines) == step_3 + whole(lines)
}

test "another job's line keeps its own step, on either side of a 'required from here'" {
  ours: Text = "a.cpp:4:2:   required from here"
  before: Text = each("b.cpp: In function 'g':", "b.cpp:4:2:   required from here")
  expect list_cxx([before, ours]) == step_1 + whole([ours]) + step_2 + whole([before])

  after: Text = "b.cpp:1:1: error: no"
  expect list_cxx([ours, after]) == step_1 + whole([ours]) + step_2 + whole([after])
}

const error: Text = "a.cpp:4:2: error: no match"
const note: Text = "ops.h:2:5: note: candidate: 'less'"

fn chain_from(file: Str) -> List<Text> { ["In file included from {file}:1:"] }

fn long_chain_from(file: Str) -> List<Text> {
  ["In file included from lib.h:1,", "                 from {file}:1:"]
}

test "an include chain doesn't part an error from its note" {
  lines = [error] + chain_from("lib.h") + [note, "    2 | bool less();"]
  expect list_cxx(lines) == step_1 + whole(lines)
}

test "another job's template error after such a note is a diagnostic of its own" {
  ours = template_error("a.cpp") + long_chain_from("a.cpp") + [note]
  theirs = template_error("b.cpp")
  expect list_cxx(ours + theirs) == step_1 + whole(ours) + step_2 + whole(theirs)
}

test "a chain from another step's file begins a diagnostic, whatever it leads to" {
  theirs =
    each(chain_from("b.cpp"), long_chain_from("b.cpp")) + [each(note, "ops.h:9:1: warning: unused")]
  expect list_cxx([error] + theirs) == step_1 + whole([error]) + step_2 + whole(theirs)
}

test "so does a chain that leads to nothing" {
  chain = chain_from("lib.h")
  expect list_cxx([error] + chain) == step_1 + whole([error]) + step_3 + whole(chain)
}

test "an error is listed even if it begins as a step does" {
  failure: List<Text> = ["==> ERROR: A failure occurred in build().", "    Aborting..."]
  expect list([out(0, "==> Starting build()...\n"), err(10_000, failure.join("\n"))])
    == "---         probably from step 1: ==> Starting build()...\n" + whole(failure)
}

test "a template's second error is listed under the step that required it too" {
  second: List<Text> = ["lib.h:8:3: error: no member"]
  expect list_cxx(template_error("a.cpp") + second)
    == step_1 + whole(template_error("a.cpp")) + whole(second)
}

test "so is one in a source file that defines the template, or after more of its backtrace" {
  file = each("b.cpp", "table.inc")
  first = template_error("a.cpp", defined_in: file)
  second: List<Text> = ["{file}:9:1:   in 'constexpr' expansion of 'g()'", "{file}:8:3: error: no"]
  expect list_cxx(first + second) == step_1 + whole(first) + whole(second)
}

test "an error that can't be the template's isn't" {
  other: List<Text> = each(
    ["lib.h: At global scope:", "lib.h:8:3: error: no"],
    ["In file included from other.cpp:1:", "lib.h:8:3: error: no"],
    ["other.cpp:8:3: error: no"],
    ["collect2: error: ld returned 1 exit status"],
    ["make: *** [Makefile:2: config.h] Error 1"],
    template_error("other.cpp"),
  )
  expect list_cxx(template_error("a.cpp") + other)
    == step_1 + whole(template_error("a.cpp")) + step_3 + whole(other)
}

test "nor is one after a silence" {
  late: List<Text> = ["lib.h:8:3: error: no"]
  expect list([
    out(0, "g++ -c a.cpp\ng++ -c b.cpp\ncc -c ok.c\n"),
    err(100_000, template_error("a.cpp").join("\n") + "\n"),
    err(1_100_000, late[0]),
  ]) == step_1 + whole(template_error("a.cpp")) + step_3 + whole(late)
}

test "Clang's form of chain doesn't part an error from its note" {
  lines: List<Text> = [
    "a.cpp:3:1: error: no match",
    "In file included from a.cpp:1:",
    "In file included from ./x.h:1:",
    "./y.h:2:6: note: candidate",
  ]
  expect list_cxx(lines) == step_1 + whole(lines)
}

test "Clang's form of chain begins a diagnostic if it leads to an error" {
  ours: List<Text> = ["a.cpp:3:1: error: no match"]
  theirs: List<Text> = [
    "In file included from b.cpp:1:",
    "In file included from ./x.h:1:",
    "./y.h:2:6: error: bad",
  ]
  expect list_cxx(ours + theirs) == step_1 + whole(ours) + step_2 + whole(theirs)
}
