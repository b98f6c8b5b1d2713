// Generates what g++ writes in a parallel build. Each message's job is known, so every view can be
// checked against the truth.
import ./errors_view { ErrorsView }
import ./layout { Layout }
import ./merged_view { MergedView }
import ./printed
import ./readings { Reading }
import ./replay { View }
import ./samples { err, out }

// The last three steps compile cleanly, and one has a file with the same name as the first's.
const commands = "g++ -c a.cpp\ng++ -c src/b.cpp\ng++ -c pch.h\ncc -c ok.c\ng++ -c ok/a.cpp\n"

table Job | step: Int | file: Str {
  a       | 1         | "a.cpp"
  b       | 2         | "src/b.cpp"
}

table Header  | file: Str {
  plain       | "lib.h"
  precompiled | "pch.h"
}

table Included | file: Str {
  header       | "ops.h"
  made_header  | "pch.h"
  source       | "ok.c"
}

// Where an error is. g++ leaves out the include chain of a header that it has already mentioned.
type Place =
  | source
  | function
  | included(Included, is_in_function: Bool)
  | template(Header, included_by: Header?, error_in: Header)

// How much of an include chain comes before a note.
type Note = no_chain | short_chain | whole_chain

// Where a template's next error is. g++ doesn't say again what required it.
type Sequel = same_file | macro(Header, included_by: Header?)

// How a chain is written. Clang's begins at the source file, and repeats its opening on each line.
type Form = gcc | clang

data Message { job: Job, form: Form, place: Place, notes: List<Note>, sequels: List<Sequel> }

fn Message.lines(self) -> List<Text> {
  file = @job.file
  error: List<Text> = match @place {
    :source => ["{file}:4:2: error: no match"]
    :function => ["{file}: In function 'void g()':", "{file}:4:2: error: no match"]
    :included(inner, is_in_function) => @form.chain(["lib.h", file])
      + (if is_in_function { ["{inner.file}: In function 'void g()':"] } else { [] })
      + ["{inner.file}:9:1: warning: unused"]
    :template(header, included_by, error_in) => (if included_by is some(outer) {
      @form.chain([outer.file, file])
    } else {
      []
    })
      + [
        "{header.file}: In instantiation of 'void f(T) [with T = S]':",
        "{header.file}:20:5:   required from 'void h(T) [with T = S]'",
        "{file}:4:2:   required from here",
        "{error_in.file}:7:3: error: no match",
      ]
  }

  includer = if @place is :included(inner, _) { inner.file } else { "lib.h" }
  error + ["    7 |   a < b;"] + @notes.flat_map(note => note.lines(@job, @form, includer))
}

fn Message.later_errors(self) -> List<List<Text>> {
  :template(header, _, _) = @place else return []
  @sequels.map(sequel => sequel.lines(header, @form))
}

fn Sequel.lines(self, template: Header, form: Form) -> List<Text> {
  match self {
    :same_file => ["{template.file}:8:3: error: no member", "    8 |   a.b;"]
    :macro(header, none) => ["{header.file}:1:9: warning: unused"]
    :macro(header, some(outer)) => form.chain([outer.file]) + ["{header.file}:1:9: warning: unused"]
  }
}

fn Note.lines(self, job: Job, form: Form, includer: Str) -> List<Text> {
  lead_in: List<Text> = match self {
    :no_chain => []
    :short_chain => form.chain([includer])
    :whole_chain => form.chain(["inner.h", includer, job.file])
  }

  lead_in + ["ops.h:2:5: note: candidate: 'less'", "    2 | bool less();"]
}

fn Form.chain(self, files: [Str]) -> List<Text> {
  if self is :clang {
    return files.reversed().map(file => "In file included from {file}:1:")
  }

  places = files.map(file => "{file}:1").join(",\n                 from ")
  "In file included from {places}:".lines().map(line => copy line)
}

// What comes before one of the error lines.
table Interlude | micros: Int | output: Str {
  nothing       | 0           | ""
  pause         | 100_000     | ""
  chatter       | 100         | "chatter\n"
  open_line     | 100_000     | "."
}

fn readings_of(messages: [Message], interludes: [Interlude]) -> List<Reading> {
  var pieces: List<Reading> = [out(0, commands)], time = 100_000
  for index, line in messages.flat_map(
    message => message.lines() + message.later_errors().join([])
  ) {
    interlude = interludes.get(index) else :nothing
    pieces.push(out(time + interlude.micros / 2, interlude.output))
    time += interlude.micros
    pieces.push(err(time, "{line}\n"))
  }

  samples.observed(pieces)
}

data Listing { first_step: Int?, lines: List<Text> }

// Each error is one diagnostic.
fn Message.expected(self) -> List<Listing> {
  ([@lines()] + @later_errors()).map(lines => Listing { first_step: @job.step, lines })
}

// The diagnostics that a view prints, each with the step that's named first by its last line.
fn shown<V: View>(take view: V, all: [Reading]) -> List<Listing> {
  printed.diagnostics_in(printed.rows_of(view, samples.records_of(all)))
    .map(each => Listing { first_step: each.likely_step(), lines: each.lines() })
}

test "every view shows each message whole, and names its own step first" (
  messages: List<Message>,
  interludes: List<Interlude>,
) {
  all = readings_of(messages, interludes)
  truth = messages.flat_map(message => message.expected())
  expect shown(MergedView(Layout {}), all) == truth
  expect shown(MergedView(Layout {}, only: :err), all) == truth
  expect shown(MergedView.live(Layout {}), all) == truth
  expect shown(ErrorsView(Layout {}), all)
    == Job.all.flat_map(job => truth.filter(each => each.first_step == job.step))
}
