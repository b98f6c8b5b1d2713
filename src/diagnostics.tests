import ./readings { Reading }
import ./samples { err, out }
import ./steps { StepRules }
import ./timeline { Timeline }

fn parts(pieces: [Reading]) -> List<Part?> {
  var timeline = Timeline(StepRules {}), grouper = Grouper.new(), found = List<Part?>()
  timeline.add(samples.observed(pieces))
  timeline.finish()
  while timeline.next() is some(entry) { found.push(grouper.add(entry, timeline.steps)) }
  found
}

// A character for each line: * begins a diagnostic, | continues it, and . is outside any.
fn shape(pieces: [Reading]) -> Text {
  parts(pieces)
    .map(part => match part?.is_first {
      some(true) => "*"
      some(false) => "|"
      none => "."
    })
    .join("")
}

test "a C compiler's lead-in, excerpt and notes stay with their error" {
  text = """
    In file included from a.h:1,
                     from a.c:2:
    b.h: In function 'f':
    b.h:3:5: error: too few arguments
        3 |   g();
          |   ^
    b.h:1:6: note: declared here
    12345 | void g(int);
    b.h:4:1: warning: unused
    make: *** [Makefile:2: a.o] Error 1
    """
  expect shape([err(0, text)]) == "*|||||||**"
}

test "a blank line ends a diagnostic, unless a note follows" {
  text = """
    error[E0308]: mismatched types
     --> src/main.rs:2:5
    2 |     1
    ...
    help: remove this

        Finished in 1s
    error: failed to load

    Caused by:
      no such file
    """
  expect shape([err(0, text)]) == "*||||.**.||"
}

test "a traceback ends with its exception" {
  text = "Traceback (most recent call last):\n  File \"a.py\"\n    f()\nValueError: no\nnext\n"
  expect shape([err(0, text)]) == "*|||*"
}

test "normal output doesn't break a diagnostic, but a silence or a step on its own stream does" {
  expect shape([err(0, "a\n"), out(1, "text\n"), err(999_999, " b\n")]) == "*.|"
  expect shape([err(0, "a\n"), err(1_000_000, " b\n")]) == "**"
  expect shape([err(0, "a\n==> next\n b\n")]) == "*.*"
}

test "another job's message isn't taken for the headline after a lead-in" {
  other = each("make: *** [Makefile:2: b.o] Error 1", "b.c:1:1: error: no")
  errors = "a.c: In function 'f':\n{other}\na.c:1:1: error: no\n"
  expect shape([out(0, "cc a.c\ncc b.c -o b.o\n"), err(10_000, errors)]) == "..***"
}

test "a diagnostic that spans a boundary names both steps, and keeps its suspect" {
  found = parts([
    out(0, "cc a.c\n"),
    err(10_000, "a.c:1:1: error: no\n"),
    out(20_000, "cc b.c\n"),
    err(30_000, "b.c:1:1: note: here\n"),
  ])
  suspect = Suspect { step: 1, file: "a.c" }
  expect found[1]?.blame == Blame { sources: StepRange { first: 1, last: 1 }, suspect }
  expect found[3]?.blame == Blame { sources: StepRange { first: 1, last: 2 }, suspect }
}

const error = "a.c:4:2: error: no\n"
const chain = "In file included from a.h:1,\n                 from a.c:1:\n"
const note = "b.h:2:5: note: here\n"

test "a chain only continues a diagnostic if a note comes right after it" {
  expect shape([err(0, "{error}{chain}{note}{chain}{note}")]) == "*||||||"
  expect shape([err(0, "{error}{chain}{error}{note}")]) == "**|||"
  expect shape([err(0, "{error}{chain}b.h: In function 'f':\n{note}")]) == "**|||"
  expect shape([err(0, "{error}{chain}  1 | x\n{note}")]) == "**|||"
  expect shape([err(0, "{error}{chain}{chain}{note}")]) == "**||||"
  expect shape([err(0, "{error}{chain}\n{note}")]) == "**|.|"
  expect shape([err(0, "{error}{chain}==> next: note: x\n{note}")]) == "**|.*"
}

test "a run of 'In file included from' lines is one chain, whichever steps name its files" {
  run = "In file included from a.c:1:\nIn file included from b.c:1:\n"
  steps = out(0, "cc a.c\ncc b.c\n")
  expect shape([steps, err(10_000, "{run}b.h:1:1: error: no\n")]) == "..*||"
  expect shape([steps, err(10_000, "{error}{run}{note}")]) == "..**||"
}

test "a note ends a chain, even if it begins as a link does" {
  link = "In file included from a.h:1:"
  expect shape([err(0, "{error}{link}\n{link} note: here\n")]) == "*||"
}

test "a chain and its note continue a diagnostic just when the note alone would" {
  expect shape([err(0, error), err(999_999, chain + note)]) == "*|||"
  expect shape([err(0, error), err(1_000_000, chain + note)]) == "**||"
  expect shape([err(0, "{error}\n{chain}{note}")]) == "*.|||"
  expect shape([err(0, "{error}==> next\n{chain}{note}")]) == "*.*||"
  expect shape([err(0, chain + note)]) == "*||"
}

test "a chain leads to nothing after a silence, but its note may be slow to end" {
  expect shape([err(0, error + chain), err(1_000_000, note)]) == "**|*"
  expect shape([err(0, error + chain), err(999_999, "b"), err(5_000_000, note)]) == "*|||"
}

test "a chain that spans a boundary adds the next step to its diagnostic" {
  found = parts([
    out(0, "cc a.c\n"),
    err(10_000, error + chain),
    out(20_000, "cc b.c\n"),
    err(30_000, note),
  ])
  blame = Blame {
    sources: StepRange { first: 1, last: 2 },
    suspect: Suspect { step: 1, file: "a.c" },
  }

  expect found.count(part => part?.is_first == true) == 1
  expect found[5]?.blame == blame
}

test "every line of a template's backtrace stays with its error" {
  context = each(
    "in 'constexpr' expansion of 'dv(0)'",
    "in requirements with 'T t' [with T = S]",
    "[ skipping 5 instantiation contexts, use -ftemplate-backtrace-limit=0 to disable ]",
  )
  text = "a.cpp:4:2:   required from here\nlib.h:3:4:   {context}\nlib.h:2:3: error: no\n"
  expect shape([err(0, text)]) == "*||"
}

test "so does the list of the calls that it was inlined from" {
  scope =
    each("function 'f'", "static member function 'S::f'", "constructor 'S'", "lambda function")
  text = "In {scope},\n    inlined from 'g' at a.c:5:4:\nlib.h:2:3: warning: overflow\n"
  pieces = [out(0, "cc a.c\ncc b.c\n"), err(10_000, text)]
  expect shape(pieces) == "..*||"
  expect parts(pieces)[4]?.blame.suspect?.step == 1
}

test "so does a change that rustc suggests" {
  change = each("1 + use std::fs;", "12 - f();", "3 ~ }", "2 +")
  expect shape([err(0, "error: no\nhelp: try this\n  |\n{change}\n  |\n")]) == "*||||"
}

test "lines that only resemble those are messages of their own" {
  line = each("2027-01-07 failed", "3 -x", "In that case,", "a.c:1:1: error:   in call to 'f'")
  expect shape([err(0, "{error}{line}\n{error}")]) == "***"
}
