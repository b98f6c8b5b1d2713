// Finds the step that names the file that an error is about. In a parallel build that's better
// evidence than timing, since later steps are announced while an earlier one is still running.
import ./steps { Steps }

pub data Suspect { step: Size, file: Text }

pub fn Suspect.is_header(self) -> Bool {
  @file.cut_last('.').1 is some("h" | "hh" | "hpp" | "hxx" | "inl" | "ipp" | "tcc" | "tpp")
}

pub type Suspects {
  // The latest step that names each file. Both are needed, since a.c is a path as well as the name
  // of lib/a.c.
  by_path: Map<Text, Size> = Map(),
  by_name: Map<Text, Size> = Map(),
  steps_indexed: Size = 0,
}

pub fn Suspects.new() -> Suspects { Suspects {} }

// `last_step` is the last one that could have begun before this line.
pub fn Suspects.find(edit self, line: Str, steps: Steps, last_step: Size) -> Suspect? {
  file = try subject(line)
  while @steps_indexed < last_step {
    @steps_indexed += 1
    @index(steps.title(@steps_indexed), @steps_indexed)
  }

  name = base_name(file)
  step = try (@by_path.get(file) else @by_name.get(name) else @step_for_object(name))
  if step <= last_step { Suspect { step, file } } else { none }
}

fn Suspects.index(edit self, title: Str, step: Size) {
  for word in title.words() {
    if word.starts_with("-") or not word.has('.') { continue }
    @by_path[word] = step
    @by_name[base_name(word)] = step
  }
}

// Many builds only print what they're making: a.c.o or a.o, for a.c.
fn Suspects.step_for_object(self, name: Str) -> Size? {
  (stem, some("c" | "cc" | "cpp" | "cxx" | "S")) = name.cut_last('.') else return none
  @by_name.get("{name}.o") else @by_name.get("{stem}.o")
}

fn base_name(path: Str) -> Str { path.cut_last('/').1 else path }

// The file that a compiler's or make's message is about. A failed assertion or a linker's message
// names a source file too, but it isn't from the step that compiled it, so those don't count.
fn subject(line: Str) -> Str? {
  if line.cut_text(": *** [").1 is some(rule) { return rule.cut(']').0.words().list().last() }
  if line.strip_prefix("In file included from ") is some(place) { return place.cut(':').0 }
  if line.starts_with(" ") { return line.trim().strip_prefix("from ")?.cut(':').0 }

  (place, some(message)) = line.cut_text(": ") else return none
  openings: [Str] = ["error:", "fatal error:", "warning:", "In ", "At ", "  required from here"]
  if openings.any(opening => message.starts_with(opening)) { place.cut(':').0 } else { none }
}
