// Groups error lines into diagnostics, such as a compiler's message with its excerpt and its notes.
import ./error_lines { Kind }
import ./inclusions { Inclusions }
import ./instantiations { Instantiation }
import ./lines { Line }
import ./open_diagnostic { Clues, OpenDiagnostic }
import ./steps { StepRange, Steps }
import ./suspects { Suspect, Suspects }
import ./timeline { TimelineEntry }

// The steps that a diagnostic may be from. A suspect adds to `sources`, and never replaces them.
pub data Blame { sources: StepRange, suspect: Suspect? = none }

// A line's place in a diagnostic. `blame` covers the diagnostic's lines so far.
pub data Part { is_first: Bool, blame: Blame }

pub type Grouper {
  suspects: Suspects = Suspects.new(),
  // These two outlast a diagnostic, since a compiler doesn't repeat what it has said of them.
  inclusions: Inclusions = Inclusions.new(),
  instantiation: Instantiation = Instantiation.unknown(),
  open: OpenDiagnostic? = none,
}

pub fn Grouper.new() -> Grouper { Grouper {} }

// Returns none for a line that isn't in any diagnostic.
pub fn Grouper.add(edit self, entry: TimelineEntry, steps: Steps) -> Part? {
  // Every error line that has any text is in a diagnostic.
  claim (result is not none)
    == (entry.role is :error(_) and not entry.merged.line.text().is_blank())

  // A diagnostic is blamed on every step that any of its lines may be from.
  claim if result is some(part) and entry.role is :error(sources) {
    part.blame.sources.covers(sources)
  }

  claim if result is some(part) and not part.is_first {
    old @open is some(before) and part.blame.sources.covers(before.blame.sources)
  }

  // An earlier chain never changes the steps that timing gives, or displaces a suspect.
  claim if result is some(part) {
    @open is some(after)
      and after.blame.sources == part.blame.sources
      and if after.blame.suspect is not none { after.blame == part.blame }
  }

  // An error that has no lead-in and no suspect gets the step that's remembered for its file.
  claim if result is some(part)
      and part.is_first
      and kind_of(entry) is :headline
      and @open?.blame.suspect is none
      and error_lines.subject(entry.merged.line.text()) is some(file) {
    part.blame.suspect == @inclusions.remembered_for(file)
  }

  // A "required from here" in a file that a step names makes that step the suspect.
  claim if result is some(part)
      and kind_of(entry) is :lead_in(:origin)
      and @suspect_of(entry) is some(origin) {
    part.blame.suspect == origin and @open is some(after) and after.expects is :template_error
  }

  // The error comes next, after any excerpt. It's only parted from that line if it's in another
  // step's source file, and that isn't the template's.
  claim if result is some(part)
      and old @open is some(before)
      and before.expects is :template_error
      and is_open_at(before, entry) {
    match kind_of(entry) {
      :detail => not part.is_first and @open?.expects == :template_error
      :headline => not part.is_first
        or (is_another_steps(before, @suspect_of(entry))
          and @suspect_of(entry)?.is_header() == false)
      else => true
    }
  }

  // No other kind of line puts another step first after that, or after a chain that has a step.
  // But a template's later error goes by its "required from here", even after a chain.
  claim if result is some(part)
      and not part.is_first
      and old @open is some(before)
      and kind_of(entry) is not :lead_in(:origin)
      and before.blame.suspect is some(suspect) {
    part.blame.suspect == suspect
      or (before.stage.is_unbroken()
        and (old @instantiation).origin is some(origin)
        and part.blame.suspect == origin)
  }

  claim if result is not none and @instantiation.origin is some(origin) {
    if kind_of(entry) is :lead_in(:origin) {
      @suspect_of(entry) == origin
    } else {
      old @open is not none and (old @instantiation).origin == origin
    }
  }

  // A chain takes any scopes and then the error, whichever steps name their files.
  claim if result is not none and kind_of(entry) is :lead_in(:inclusion) {
    @open is some(after) and awaits_error(after)
  }

  claim if result is some(part)
      and old @open is some(before)
      and awaits_error(before)
      and is_open_at(before, entry) {
    is_link = kind_of(entry) is :detail and error_lines.is_indented_link(entry.merged.line.text())
    if is_link or kind_of(entry) is :lead_in(:instantiation | :other) {
      not part.is_first and @open is some(after) and awaits_error(after)
    } else if kind_of(entry) is :headline {
      not part.is_first
    }
  }

  // While a diagnostic is open, it takes a note, and a chain that leads to one, unless they're
  // about another step's file. It then takes the rest of the chain too, whatever is on standard
  // output.
  claim if result is some(part) and old @open is some(before) and is_open_at(before, entry) {
    is_its_note = kind_of(entry) is :note and not is_another_steps(before, @suspect_of(entry))
    is_its_detail = kind_of(entry) is :detail and before.expects is not :notes
    is_its_link = kind_of(entry) is :lead_in(:inclusion)
      and before.stage is :opening
      and before.expects is :headline
    if is_its_note or is_its_detail or is_its_link or @is_chain_of(before, entry) {
      not part.is_first
    }
  }

  claim if result is not none {
    @open is some(after)
      and (after.expects is not :notes
        or (kind_of(entry) is :detail and (old @open)?.expects == :notes))
      and after.last_line_at == entry.merged.line.began.at
      and (after.stage is :opening) == (kind_of(entry) is :lead_in(:inclusion))
      and if kind_of(entry) is :lead_in(:inclusion) { after.expects is :headline }
  }

  claim if entry.merged.line.began.stream is :out and entry.role is not :error(_) {
    @open == old @open
  }

  line = entry.merged.line
  if line.began.stream is :err { @inclusions.forget_after_silence(line) }
  :error(sources) = entry.role else {
    if line.began.stream is :err { @open = none }  // A step there ends the diagnostic.
    return none
  }

  text = line.text()
  clues = @clues_in(line, text, sources, steps) else {
    if line.ending is not :unfinished and edit @open is some(open) { open.add_blank_line() }
    return none
  }

  is_first = not @joins_open(entry, clues, steps)
  if is_first { @begin_diagnostic(clues) }
  edit open = @open else panic("a diagnostic was open, or has just begun")
  open.add(clues)
  suspect = @inclusions.follow(line, text, clues.kind, open.blame.suspect)
  Part { is_first, blame: Blame { sources: open.blame.sources, suspect } }
}

// Returns none for a blank line.
fn Grouper.clues_in(edit self, line: Line, text: Str, sources: StepRange, steps: Steps) -> Clues? {
  kind = error_lines.kind_of(text)
  if kind is :blank { return none }

  at = line.began.at
  named_by = @suspects.find(text, steps, sources.last)
  if @open?.is_in_time(at) != true { @instantiation = Instantiation.unknown() }
  @instantiation.follow(text, kind, named_by)

  // A template's first error is in the same diagnostic as its "required from here".
  may_be_later_error = kind is :headline and @open?.expects != :template_error
  required_by = if may_be_later_error { @instantiation.origin_of(text) } else { none }
  Clues { text, kind, at, is_preview: line.ending is :unfinished, sources, named_by, required_by }
}

fn Grouper.joins_open(edit self, entry: TimelineEntry, clues: Clues, steps: Steps) -> Bool {
  // A line that has had a preview stays where that was put.
  if entry.merged.line.was_previewed { return @open is not none }
  if @takes_chain(entry, steps, clues.sources.last) { return true }
  @open is some(open) and open.takes(clues.kind, clues.at, clues.suspect())
}

fn Grouper.begin_diagnostic(edit self, first: Clues) {
  @open = OpenDiagnostic(first, above: @open)
  @inclusions.begin_diagnostic()
}

spec fn kind_of(entry: TimelineEntry) -> Kind { error_lines.kind_of(entry.merged.line.text()) }

spec fn Grouper.suspect_of(self, entry: TimelineEntry) -> Suspect? {
  :error(sources) = entry.role else return none
  @suspects.look_up(entry.merged.line.text(), sources.last)
}

// Whether the entry begins a chain that leads to a note, and none of them is about another step's
// file.
spec fn Grouper.is_chain_of(self, diagnostic: OpenDiagnostic, entry: TimelineEntry) -> Bool {
  entry.role is :error(sources) and entry.leads_to is some(:note(lines)) and every line in lines {
    not is_another_steps(diagnostic, @suspects.look_up(line, sources.last))
  }
}

spec fn is_open_at(open: OpenDiagnostic, entry: TimelineEntry) -> Bool {
  entry.merged.line.began.at - open.last_line_at < 1s.micros()
}

spec fn awaits_error(open: OpenDiagnostic) -> Bool {
  open.stage.is_unbroken() and open.expects is :headline
}

// Whether the file is that of a step other than this diagnostic's. Its template's doesn't count,
// nor does the one that its chain led to.
spec fn is_another_steps(open: OpenDiagnostic, file: Suspect?) -> Bool {
  open.blame.suspect is some(ours)
    and file is some(theirs)
    and ours.step != theirs.step
    and file != open.template
    and file != open.included
}

// A chain that leads to a note counts as part of that note, which is then about all of its files.
fn Grouper.takes_chain(edit self, entry: TimelineEntry, steps: Steps, last_step: Size) -> Bool {
  claim @suspects.agrees_with(old @suspects, last_step) and @open == old @open
  claim if @open is some(open)
      and is_open_at(open, entry)
      and entry.role is :error(sources)
      and sources.last == last_step {
    result == @is_chain_of(open, entry)
  }

  some(:note(lines)) = entry.leads_to else return false
  open = @open else return false
  at = entry.merged.line.began.at
  for index, line in lines {
    invariant every done in lines[..index] {
      @suspects.is_ready_for(done, last_step)
        and not is_another_steps(open, @suspects.look_up(done, last_step))
    }

    invariant @suspects.agrees_with(old @suspects, last_step)

    if not open.takes(:note, at, @suspects.find(line, steps, last_step)) { return false }
  }

  true
}
