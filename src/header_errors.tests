// Checks which steps every view names for errors in headers, whose chains g++ only prints once.
import ./errors_view { ErrorsView }
import ./layout { Layout }
import ./merged_view { MergedView }
import ./printed
import ./readings { Reading }
import ./replay { View }
import ./samples { err, out }

// A build that announces three steps, and then writes these pieces. Their times count from then.
fn build_with(pieces: [Reading]) -> List<Reading> {
  var all: List<Reading> = [
    out(0, "g++ -c a.cpp\n"),
    out(100_000, "g++ -c b.cpp\n"),
    out(200_000, "cc -c ok.c\n"),
  ]
  for piece in pieces { all.push(Reading { ..piece, at: 300_000 + piece.at }) }
  samples.observed(all)
}

// For each diagnostic that a view prints, the steps that are named above its last line.
fn steps_named<V: View>(take view: V, all: [Reading]) -> List<List<Int>> {
  rows = printed.rows_of(view, samples.records_of(all)).filter(row => not row.text.is_blank())
  expect rows.all(row => row.source() != "---" or row.text.contains(" from step "))
  printed.diagnostics_in(rows).map(shown => shown.steps())
}

fn expect_steps(pieces: [Reading], expected: List<List<Int>>) {
  all = build_with(pieces)
  expect steps_named(MergedView(Layout {}), all) == expected
  expect steps_named(MergedView(Layout {}, only: :err), all) == expected
  expect steps_named(MergedView.live(Layout {}), all) == expected
  expect steps_named(ErrorsView(Layout {}), all).sorted() == expected.sorted()
}

const from_a = "In file included from a.cpp:2:\n"
const from_b = "In file included from b.cpp:1:\n"
const one = "h.h:1:9: error: one\n"
const two = "h.h:2:9: error: two\n"

test "a header's later error is under the step of the latest chain that led to it" {
  text = "{from_a}{one}{two}{from_b}{one}{two}"
  expect_steps([err(0, text)], [[1, 3], [1, 3], [2, 3], [2, 3]])
}

test "a shortened chain passes its step on to its own files" {
  text = """
    In file included from h.h:1,
                     from a.cpp:2:
    g.h:1:9: error: one
    In file included from h.h:2:
    k.def:1:9: error: two
    k.def:2:9: error: three
    h.h:3:9: error: four
    """
  expect_steps([err(0, text)], [[1, 3], [1, 3], [1, 3], [1, 3]])
}

test "a chain outlasts another job's error, and says nothing of other headers" {
  text = "{from_a}{one}b.cpp:1:1: error: other\n{two}z.h:1:1: error: new\n"
  expect_steps([err(0, text)], [[1, 3], [2, 3], [1, 3], [3]])
}

test "a chain is forgotten after a silence" {
  expect_steps([err(0, from_a + one), err(each(1_000_000, 1_500_000), two)], [[1, 3], [3]])
}

test "any line of standard error keeps a chain in mind, but none of standard output does" {
  line = each("\n", "==> next\n")
  last_step = if line == "\n" { 3 } else { 4 }
  first = err(0, from_a + one)
  expect_steps([first, err(999_999, line), err(1_999_998, two)], [[1, 3], [1, last_step]])
  expect_steps([first, out(999_999, line), err(1_999_998, two)], [[1, 3], [last_step]])
}

test "the path has to be the same" {
  expect_steps([err(0, from_a + one + each("./", "lib/", "h") + two)], [[1, 3], [3]])
}

test "among a diagnostic's files the latest chain wins, even if it has no step" {
  (source, steps) = each(("b.cpp", copy [2, 3][..]), ("other.cpp", copy [3][..]))
  (through, to) = each(("h.h", "g.h"), ("g.h", "h.h"))
  later = "In file included from {source}:1:\ng.h:1:1: error: no\n"
  both = "In file included from {through}:5:\n{to}:9:1: error: no\n"
  expect_steps([err(0, from_a + one + later + both + two)], [[1, 3], steps, steps, steps])
}

test "a whole chain from a file that no step names has no step to pass on" {
  chain = each(
    "In file included from other.cpp:1:\n",
    "In file included from x.h:1,\n from other.cpp:1:\n",
    "In file included from other.cpp:1:\nIn file included from x.h:1:\n",
  )
  text = "{from_a}{one}{chain}{one}{two}other.cpp:2:1: error: no\n"
  expect_steps([err(0, text)], [[1, 3], [1, 3], [3], [3]])
}

test "a note's chain doesn't change whether its error's chain passes a step on" {
  (outermost, steps) = each(("h.h", copy [1, 3][..]), ("other.cpp", copy [3][..]))
  file = each("g.h", "vector")
  error = "{file}:1:9: error: no\n"
  chain = "In file included from h.h:1,\n from {outermost}:1:\n"
  note = "In file included from {file}:1:\nx.h:2:5: note: here\n"
  expect_steps([err(0, from_a + one + chain + error + note + error)], [[1, 3], [1, 3], steps])
}

test "all the files of Clang's form of chain are remembered" {
  text = "{from_a}In file included from x.h:1:\n{one}{two}x.h:2:1: error: no\n"
  expect_steps([err(0, text)], [[1, 3], [1, 3], [1, 3]])
}

test "a chain leads to its error, past any other lead-in" {
  lead_in = each("a.cpp: In function 'f':", "a.cpp:3:2:   in 'constexpr' expansion of 'f()'")
  expect_steps([err(0, "{from_a}{lead_in}\n{one}{two}")], [[1, 3], [1, 3]])
}

test "a note's file only counts if the error's isn't remembered" {
  chains = "{from_a}{one}{from_b}g.h:1:1: error: no\n"
  note = "g.h:2:1: note: here\n"
  text = "{chains}{two}{note}z.h:1:1: error: no\n{note}"
  expect_steps([err(0, text)], [[1, 3], [2, 3], [1, 3], [2, 3]])
}

const required_by_b = "h.h: In instantiation of 'f':\nb.cpp:4:2:   required from here\n"

test "a 'required from here' outranks a chain, for the template's later errors too" {
  expect_steps([err(0, from_a + one + required_by_b + one + two)], [[1, 3], [2, 3], [2, 3]])
}

test "an earlier chain's step isn't named above a lead-in that goes on to give its own" {
  lead_in = each(required_by_b, "In file included from h.h:1,\n from b.cpp:1:\n")
  var view = MergedView(Layout {})
  output = view.add(:readings(build_with([err(0, from_a + one + lead_in + two)]))) + view.finish()
  expect output.contains("{one}---         probably from step 3")
}

const in_ok = "ok.c:3:8: error: no\n"

test "an error after a chain is under the chain's step, though another step names its file" {
  between = each(
    "",
    "ok.c: In function 'f':\n",
    "In function 'f',\n    inlined from 'g' at ok.c:5:4:\n",
    "ok.c: In function 'f':\nok.c:3:2:   in 'constexpr' expansion of 'f()'\n",
  )
  expect_steps([err(0, from_a + between + in_ok)], [[1, 3]])
}

test "that file's later errors, and one that's 1 s after the chain, are under its own step" {
  expect_steps([err(0, from_a + in_ok + in_ok)], [[1, 3], [3]])
  expect_steps([err(0, from_a), err(1_000_000, in_ok)], [[1, 3], [3]])
}

test "such an error keeps a note whose chain passes through its file" {
  note = "In file included from ok.c:1:\nh.h:1:5: note: here\n"
  expect_steps([err(0, from_a + in_ok + note)], [[1, 3]])
  expect_steps([err(0, from_a + in_ok + note.replace("ok.c", "b.cpp"))], [[1, 3], [2, 3]])
}

test "the live view keeps it with its chain wherever its writer pauses" {
  text =
    "In file included from h.h:1,\n from a.cpp:2:\nb.cpp: In function 'f':\nb.cpp:1:1: error: no\n"
  cut = each(0..text.size)
  all = build_with([err(0, text[..cut]), out(550_000), err(600_000, text[cut..])])
  expect steps_named(MergedView.live(Layout {}), all) == [[1, 3]]
}

test "a header's later error at a boundary still names both steps" {
  pieces = [err(0, from_a + one), err(10_000, two), out(10_500, "cc -c next.c\n")]
  expect_steps(pieces, [[1, 3], [1, 3, 4]])
}

test "the live view follows a chain wherever its writer pauses" {
  text = "{from_a}In file included from x.hpp:1:\n{one}{two}x.h:1:1: error: no\n"
  cut = each(0..text.size)
  all = build_with([err(0, text[..cut]), out(550_000), err(600_000, text[cut..])])
  expect steps_named(MergedView.live(Layout {}), all) == [[1, 3], [1, 3], [3]]
}

table Job | step: Int | file: Str {
  a       | 1         | "a.cpp"
  b       | 2         | "b.cpp"
}

// Both jobs include all of these.
table Header | path: Str | includer: Header? {
  outer      | "h.h"     | none
  inner      | "g.h"     | :outer
  list       | "k.def"   | :inner
  namesake   | "lib/h.h" | none
  library    | "vector"  | :namesake
  source     | "part.c"  | :library
}

// What comes before a message. None is a whole second without a line.
table Interlude | micros: Int | text: Str {
  nothing       | 0           | ""
  blank         | 999_999     | "\n"
  other_job     | 600_000     | "ok.c:1:1: warning: unused\n"
}

data Message { after: Interlude, header: Header, is_in_function: Bool, note_in: Header? }

// As g++ does, this stops at the first header whose inclusion it has already reported.
fn chain_to(header: Header, job: Job, edit reported: Set<Header>) -> Text {
  var places = List<Text>(), next: Header? = header
  while next is some(included) and not reported.has(included) {
    reported.add(included)
    next = included.includer
    places.push("{next?.path else job.file}:1")
  }

  if places.is_empty() { "" } else { "In file included from {places.join(",\n      from ")}:\n" }
}

fn Message.text(self, job: Job, edit reported: Set<Header>) -> Text {
  var text = chain_to(@header, job, edit reported)
  if @is_in_function { text.add("{@header.path}: In function 'f':\n") }
  text.add("{@header.path}:1:9: error: no\n    1 | x\n")
  if @note_in is some(header) {
    text.add("{chain_to(header, job, edit reported)}{header.path}:2:5: note: here\n")
  }

  text
}

test "every error in a header is under the job that reported it" (
  runs: List<(Job, List<Message>)>,
) {
  var pieces = List<Reading>(), truth = List<List<Int>>(), time = 0
  for (job, messages) in runs {
    var reported = Set<Header>()
    for message in messages {
      pieces.push(err(time + message.after.micros, message.after.text))
      if message.after is :other_job { truth.push([3]) }
      time += 2 * message.after.micros
      pieces.push(err(time, message.text(job, edit reported)))
      truth.push([job.step, 3])
    }
  }

  expect_steps(pieces, truth)
}
