// Finds the step that names the file that an error is about. In a parallel build that's better
// evidence than timing, since later steps are announced while an earlier one is still running.
import ./steps { Steps }

pub data Suspect { step: Size, file: Text }

pub fn Suspect.is_header(self) -> Bool { is_header(@file) }

// Those of the C++ library have no extension.
pub fn is_header(file: Str) -> Bool {
  extension = base_name(file).cut_last('.').1 else return file.contains("/include/")
  extension is "h" | "hh" | "hpp" | "hxx" | "inl" | "ipp" | "tcc" | "tpp"
}

pub type Suspects {
  // The latest step that names each file. Both are needed, since a.c is a path as well as the name
  // of lib/a.c.
  by_path: Map<Text, Size> = Map(),
  by_name: Map<Text, Size> = Map(),
  steps_indexed: Size = 0,
  titles: ProofOnly<List<Text>> = proof_only([]),  // Those of the steps that are indexed.
}
  claim @steps_indexed == @titles.size
  claim every file: Text { (@by_path.get(file) else 0) == latest_to_name(@titles, file) }

// The last step that has just this path among its words, or 0 if none has.
spec fn latest_to_name(titles: [Text], file: Str) -> Int {
  claim 0 <= result <= titles.size

  last = titles.last() else return 0
  is_named = could_be_file(file) and last.word_list().has(file)
  if is_named { titles.size } else { latest_to_name(titles[..titles.size - 1], file) }
}

spec fn could_be_file(word: Str) -> Bool { word.has('.') and not word.starts_with("-") }

pub fn Suspects.new() -> Suspects { Suspects {} }

// `last_step` is the last one that could have begun before this line.
pub fn Suspects.find(edit self, line: Str, steps: Steps, last_step: Size) -> Suspect? {
  claim result == @look_up(line, last_step) and @is_ready_for(line, last_step)
  claim @agrees_with(old self, last_step)

  // If steps name the file by the same path as the line does, the suspect is the latest of them.
  claim if last_step <= steps.count()
      and (old @titles).is_prefix_of(steps.titles[..last_step])
      and subject(line) is some(file) {
    step = latest_to_name(steps.titles[..last_step], file)
    if step > 0 { result is some(suspect) and suspect.step == step }
  }

  file = try subject(line)
  while @steps_indexed < last_step {
    invariant if last_step <= steps.count()
        and (old @titles).is_prefix_of(steps.titles[..last_step]) {
      @titles.is_prefix_of(steps.titles[..last_step])
    }

    @index(steps.title(@steps_indexed + 1))
  }

  @for_file(file, last_step)
}

// What `find` returns, once the steps have been indexed.
pub spec fn Suspects.look_up(self, line: Str, last_step: Size) -> Suspect? {
  opaque

  @for_file(try subject(line), last_step)
}

pub spec fn Suspects.is_ready_for(self, line: Str, last_step: Size) -> Bool {
  opaque

  subject(line) is none or @steps_indexed >= last_step
}

pub spec fn Suspects.agrees_with(self, earlier: Suspects, last_step: Size) -> Bool {
  every line: Text {
    if earlier.is_ready_for(line, last_step) {
      @is_ready_for(line, last_step)
        and @look_up(line, last_step) == earlier.look_up(line, last_step)
    }
  }
}

fn Suspects.for_file(self, file: Str, last_step: Size) -> Suspect? {
  name = base_name(file)
  step = try (@by_path.get(file) else @by_name.get(name) else @step_for_object(name))
  if step <= last_step { Suspect { step, file } } else { none }
}

fn Suspects.index(edit self, title: Str) {
  claim @titles == old @titles + [title]

  @steps_indexed += 1
  words = title.words().list()
  for at, word in words {
    invariant every file: Text {
      @by_path.get(file)
        == if could_be_file(file) and words[..at].has(file) {
          @steps_indexed
        } else {
          (old @by_path).get(file)
        }
    }

    if word.starts_with("-") or not word.has('.') { continue }
    @by_path[word] = @steps_indexed
    @by_name[base_name(word)] = @steps_indexed
  }

  @titles = proof_only(@titles + [title])
}

// Many builds only print what they're making: a.c.o or a.o, for a.c.
fn Suspects.step_for_object(self, name: Str) -> Size? {
  (stem, some("c" | "cc" | "cpp" | "cxx" | "S")) = name.cut_last('.') else return none
  @by_name.get("{name}.o") else @by_name.get("{stem}.o")
}

fn base_name(path: Str) -> Str { path.cut_last('/').1 else path }

// The file that a compiler's or make's message is about. A failed assertion or a linker's message
// names a source file too, but it isn't from the step that compiled it, so those don't count.
pub fn subject(line: Str) -> Str? {
  if line.cut_text(": *** [").1 is some(rule) { return rule.cut(']').0.words().list().last() }
  if line.strip_prefix("In file included from ") is some(place) { return place.cut(':').0 }
  if line.starts_with("    inlined from ") { return line.split_text(" at ").last()?.cut(':').0 }

  if line.starts_with(" ") { return line.trim().strip_prefix("from ")?.cut(':').0 }

  (place, some(message)) = line.cut_text(": ") else return none
  openings: [Str] = ["error:", "fatal error:", "warning:", "In ", "At ", "  required from here"]
  if openings.any(opening => message.starts_with(opening)) { place.cut(':').0 } else { none }
}
