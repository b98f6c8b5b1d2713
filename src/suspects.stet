// Finds the step that names the file that an error is about. In a parallel build that's better
// evidence than timing, since later steps are announced while an earlier one is still running.
import ./error_lines { subject }
import ./steps { Steps }

pub data Suspect { step: Size, file: Text }

pub fn Suspect.is_header(self) -> Bool { is_header(@file) }

// Those of the C++ library have no extension.
pub fn is_header(file: Str) -> Bool {
  extension = base_name(file).cut_last('.').1 else return file.contains("/include/")
  extension is "h" | "hh" | "hpp" | "hxx" | "inl" | "ipp" | "tcc" | "tpp"
}

pub type Suspects {
  // The latest step that names each file. Both are needed, since a.c is a path as well as an ending
  // of lib/a.c.
  by_path: Map<Text, Size> = Map(),
  by_ending: Map<Text, Mention> = Map(),
  steps_indexed: Size = 0,
  titles: ProofOnly<List<Text>> = proof_only([]),  // Those of the steps that are indexed.
}
  claim @steps_indexed == @titles.size
  claim every file: Text { (@by_path.get(file) else 0) == latest_to_name(@titles, file) }

// `is_whole` means that the step gave no more folders than the ending has. That outranks a later
// step that did, since /project/a.c is likelier to be a.c than lib/a.c.
type Mention { step: Size, is_whole: Bool }

// The last step that has just this path among its words, or 0 if none has.
spec fn latest_to_name(titles: [Text], file: Str) -> Int {
  claim 0 <= result <= titles.size

  last = titles.last() else return 0
  is_named = could_be_file(file) and last.word_list().has(file)
  if is_named { titles.size } else { latest_to_name(titles[..titles.size - 1], file) }
}

spec fn could_be_file(word: Str) -> Bool { word.has('.') and not word.starts_with("-") }

pub fn Suspects.new() -> Suspects { Suspects {} }

// `last_step` is the last one that could have begun before this line.
pub fn Suspects.find(edit self, line: Str, steps: Steps, last_step: Size) -> Suspect? {
  claim result == @look_up(line, last_step) and @is_ready_for(line, last_step)
  claim @agrees_with(old self, last_step)

  // If steps name the file by the same path as the line does, the suspect is the latest of them.
  claim if last_step <= steps.count()
      and (old @titles).is_prefix_of(steps.titles[..last_step])
      and subject(line) is some(file) {
    step = latest_to_name(steps.titles[..last_step], file)
    if step > 0 { result is some(suspect) and suspect.step == step }
  }

  file = try subject(line)
  while @steps_indexed < last_step {
    invariant if last_step <= steps.count()
        and (old @titles).is_prefix_of(steps.titles[..last_step]) {
      @titles.is_prefix_of(steps.titles[..last_step])
    }

    @index(steps.title(@steps_indexed + 1))
  }

  @for_file(file, last_step)
}

// What `find` returns, once the steps have been indexed.
pub spec fn Suspects.look_up(self, line: Str, last_step: Size) -> Suspect? {
  opaque

  @for_file(try subject(line), last_step)
}

pub spec fn Suspects.is_ready_for(self, line: Str, last_step: Size) -> Bool {
  opaque

  subject(line) is none or @steps_indexed >= last_step
}

pub spec fn Suspects.agrees_with(self, earlier: Suspects, last_step: Size) -> Bool {
  every line: Text {
    if earlier.is_ready_for(line, last_step) {
      @is_ready_for(line, last_step)
        and @look_up(line, last_step) == earlier.look_up(line, last_step)
    }
  }
}

fn Suspects.for_file(self, file: Str, last_step: Size) -> Suspect? {
  step = try (@by_path.get(file) else @closest_step(file))
  if step <= last_step { Suspect { step, file } } else { none }
}

fn Suspects.index(edit self, title: Str) {
  claim @titles == old @titles + [title]

  @steps_indexed += 1
  words = title.words().list()
  for at, word in words {
    invariant every file: Text {
      @by_path.get(file)
        == if could_be_file(file) and words[..at].has(file) {
          @steps_indexed
        } else {
          (old @by_path).get(file)
        }
    }

    if word.starts_with("-") or not word.has('.') { continue }
    @by_path[word] = @steps_indexed
    add_endings(edit @by_ending, word, @steps_indexed)
  }

  @titles = proof_only(@titles + [title])
}

fn add_endings(edit by_ending: Map<Text, Mention>, path: Str, step: Size) {
  for index, ending in endings(path) {
    mention = Mention { step, is_whole: index == 0 }
    edit best = by_ending.get_or_insert(ending, mention)
    if mention.is_whole or not best.is_whole { best = mention }
  }
}

// The step that names the file, or its object file, with the most of its folders.
fn Suspects.closest_step(self, file: Str) -> Size? {
  for ending in endings(file) {
    if (@by_ending.get(ending) else @object_of(ending)) is some(mention) { return mention.step }
  }

  none
}

// Many builds only print what they're making: a.c.o or a.o, for a.c.
fn Suspects.object_of(self, source: Str) -> Mention? {
  (stem, some("c" | "cc" | "cpp" | "cxx" | "S")) = source.cut_last('.') else return none
  @by_ending.get("{source}.o") else @by_ending.get("{stem}.o")
}

// Each ending is stored, so without a limit a path would cost the square of its length.
const max_ending_parts = 6

// Returns fs/fat/inode.o, fat/inode.o and inode.o for the first of those.
fn endings(path: Str) -> List<Text> {
  all = path.split('/').filter(part => not is_filler(part))
  parts = all.last_items(max_ending_parts)
  List.filled_by(parts.size, first => parts[first..].join("/"))
}

// These say nothing of where a source file is. CMake puts lib/a.c's object in
// CMakeFiles/app.dir/lib, or in lib/CMakeFiles/app.dir.
fn is_filler(part: Str) -> Bool {
  part is "" | "." | ".." | "CMakeFiles" or part.ends_with(".dir")
}

fn base_name(path: Str) -> Str { path.cut_last('/').1 else path }
