// Remembers which step each include chain was from. g++ only prints a header's chain once, so its
// later errors come with a shortened chain or with none.
import ./chain_stages { Stage }
import ./error_lines { Kind, subject_or_place }
import ./lines { Line }
import ./readings { Micros }
import ./suspects { Suspect, is_header }

pub type Inclusions {
  // The latest chain that passed through or led to each file, before the open diagnostic.
  latest: Map<Text, Inclusion> = Map(),
  open: Findings = Findings { number: 0 },
  last_line_at: Micros = 0,
}

// `diagnostic` is the number of the one that the chain was in.
type Inclusion { diagnostic: Int, suspect: Suspect? }

// What the open diagnostic's lines have shown so far.
type Findings {
  number: Int,
  included: Set<Text> = Set(),  // The files that its chains passed through or led to.
  stage: Stage = :outside,
  has_ended_chain: Bool = false,
  is_shortened: Bool = false,  // Its first chain stops before the file that's being compiled.
  earlier: Inclusion? = none,  // The latest that came to one of its files.
  suspect: Suspect? = none,
  is_tied: Bool = false,  // The suspect is its own, and not an earlier chain's.
}

pub fn Inclusions.new() -> Inclusions { Inclusions {} }

pub spec fn Inclusions.remembered_for(self, file: Str) -> Suspect? { @latest.get(file)?.suspect }

// Takes every line of standard error, even one that's in no diagnostic.
pub fn Inclusions.forget_after_silence(edit self, line: Line) {
  if line.was_previewed { return }  // Its preview had the time that it began.
  if not error_lines.is_soon_after(line.began.at, @last_line_at) { self = Inclusions.new() }
  @last_line_at = line.began.at
}

pub fn Inclusions.begin_diagnostic(edit self) {
  for file in @open.included {
    suspect = if @open.is_tied or @open.is_shortened { @open.suspect } else { none }
    @latest[file] = Inclusion { diagnostic: @open.number, suspect }
  }

  @open = Findings { number: @open.number + 1 }
}

// Takes the open diagnostic's next line, and any step that its files tie it to so far. Returns the
// step to name first.
pub fn Inclusions.follow(edit self, line: Line, text: Str, kind: Kind, tie: Suspect?) -> Suspect? {
  claim if tie is not none { result == tie }

  is_link = @open.stage.passes_through(text, kind)
  is_preview = line.ending is :unfinished  // It may stop in the middle of a link's path.
  if tie is none and not (is_preview and is_link) { @look_up(text, kind) }
  if not is_preview and (is_link or @open.stage.is_open()) { @extend_chain(text, kind, is_link) }

  @open.is_tied = tie is not none
  if @open.is_tied or not promises_more_files(text, kind) {
    @open.suspect = tie else @open.earlier?.suspect
  }

  @open.suspect
}

fn Inclusions.look_up(edit self, text: Str, kind: Kind) {
  // Many jobs' notes point into one library, so a note doesn't overrule the error's own file.
  if @latest.is_empty() or (kind is :note and @open.earlier is not none) { return }
  file = subject_or_place(text, kind) else return
  chain = @latest.get(file) else return
  if @open.earlier is some(other) and other.diagnostic >= chain.diagnostic { return }
  @open.earlier = chain
}

fn Inclusions.extend_chain(edit self, text: Str, kind: Kind, is_link: Bool) {
  if subject_or_place(text, kind) is some(file) {
    // GCC's chains end with their outermost file, and Clang's begin with it.
    is_outermost = is_link and (kind is :detail or not @open.stage.is_open())
    if is_outermost and not @open.has_ended_chain {
      @open.is_shortened = is_header(file) or @latest.has(file)
    }

    if is_link or kind is not :detail | :lead_in(:origin) { @open.included.add(file) }
  }

  @open.stage = @open.stage.after(text, kind)
  if not @open.stage.is_open() { @open.has_ended_chain = true }
}

// The next lines may tie the diagnostic to a step, so it's too soon to name an earlier chain's.
fn promises_more_files(text: Str, kind: Kind) -> Bool {
  match kind {
    :lead_in(:instantiation | :backtrace) => true
    :lead_in(_) | :detail => text.ends_with(",")
    else => false
  }
}
