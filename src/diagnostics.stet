// Groups error lines into diagnostics, such as a compiler's message with its excerpt and its notes.
part grouping_claims

import ./error_lines { Kind }
import ./inclusions { Inclusions }
import ./instantiations { Instantiation }
import ./lines { Line }
import ./open_diagnostic { Clues, OpenDiagnostic }
import ./steps { StepRange, Steps }
import ./suspects { Suspect, Suspects }
import ./timeline { TimelineEntry }

// The steps that a diagnostic may be from. A suspect adds to `sources`, and never replaces them.
pub data Blame { sources: StepRange, suspect: Suspect? = none }

// A line's place in a diagnostic. `blame` covers the diagnostic's lines so far.
pub data Part { is_first: Bool, blame: Blame }

pub type Grouper {
  suspects: Suspects = Suspects.new(),
  // These two outlast a diagnostic, since a compiler doesn't repeat what it has said of them.
  inclusions: Inclusions = Inclusions.new(),
  instantiation: Instantiation = Instantiation.unknown(),
  open: OpenDiagnostic? = none,
}

pub fn Grouper.new() -> Grouper { Grouper {} }

// Returns none for a line that isn't in any diagnostic.
pub fn Grouper.add(edit self, entry: TimelineEntry, steps: Steps) -> Part? {
  // Every error line that has any text is in a diagnostic.
  claim (result is not none)
    == (entry.role is :error(_) and not entry.merged.line.text().is_blank())

  // Nothing on standard output breaks a diagnostic.
  claim if entry.merged.line.began.stream is :out and entry.role is not :error(_) {
    @open == old @open
  }

  // Which steps the line's diagnostic gets. grouping_claims.stet explains each of these.
  claim if result is some(part) { keeps_every_step(old self, entry, part) }
  claim if result is some(part) { keeps_suspect(old self, entry, part) }
  claim if result is some(part) { @blames_origin(entry, part) }
  claim if result is some(part) { @keeps_own_blame(part) }
  claim if result is some(part) { @uses_remembered_step(entry, part) }

  // Which lines join the open diagnostic.
  claim if result is some(part) { @joins_template_error(old self, entry, part) }
  claim if result is some(part) { @joins_chains_error(old self, entry, part) }
  claim if result is some(part) { @joins_notes(old self, entry, part) }

  // What's kept for the next line.
  claim if result is not none { @invents_no_origin(old self, entry) }
  claim if result is not none { @is_ready_for_next_line(old self, entry) }

  line = entry.merged.line
  if line.began.stream is :err { @inclusions.forget_after_silence(line) }
  :error(sources) = entry.role else {
    if line.began.stream is :err { @open = none }  // A step there ends the diagnostic.
    return none
  }

  text = line.text()
  clues = @clues_in(line, text, sources, steps) else {
    if line.ending is not :unfinished and edit @open is some(open) { open.add_blank_line() }
    return none
  }

  is_first = not @joins_open(entry, clues, steps)
  if is_first { @begin_diagnostic(clues) }
  edit open = @open else panic("a diagnostic was open, or has just begun")
  open.add(clues)
  suspect = @inclusions.follow(line, text, clues.kind, open.blame.suspect)
  Part { is_first, blame: Blame { sources: open.blame.sources, suspect } }
}

// Returns none for a blank line.
fn Grouper.clues_in(edit self, line: Line, text: Str, sources: StepRange, steps: Steps) -> Clues? {
  kind = error_lines.kind_of(text)
  if kind is :blank { return none }

  at = line.began.at
  named_by = @suspects.find(text, steps, sources.last)
  if @open?.is_in_time(at) != true { @instantiation = Instantiation.unknown() }
  @instantiation.follow(text, kind, named_by)

  // A template's first error is in the same diagnostic as its "required from here".
  may_be_later_error = kind is :headline and @open?.expects != :template_error
  required_by = if may_be_later_error { @instantiation.origin_of(text) } else { none }
  Clues { text, kind, at, is_preview: line.ending is :unfinished, sources, named_by, required_by }
}

fn Grouper.joins_open(edit self, entry: TimelineEntry, clues: Clues, steps: Steps) -> Bool {
  // A line that has had a preview stays where that was put.
  if entry.merged.line.was_previewed { return @open is not none }
  if @takes_chain(entry, steps, clues.sources.last) { return true }
  @open is some(open) and open.takes(clues.kind, clues.at, clues.suspect())
}

fn Grouper.begin_diagnostic(edit self, first: Clues) {
  @open = OpenDiagnostic(first, above: @open)
  @inclusions.begin_diagnostic()
}

// A chain that leads to a note counts as part of that note, which is then about all of its files.
fn Grouper.takes_chain(edit self, entry: TimelineEntry, steps: Steps, last_step: Size) -> Bool {
  claim @suspects.agrees_with(old @suspects, last_step) and @open == old @open
  claim if @open is some(open)
      and is_open_at(open, entry)
      and entry.role is :error(sources)
      and sources.last == last_step {
    result == @is_chain_of(open, entry)
  }

  some(:note(lines)) = entry.leads_to else return false
  open = @open else return false
  at = entry.merged.line.began.at
  for index, line in lines {
    invariant every done in lines[..index] {
      @suspects.is_ready_for(done, last_step)
        and not is_another_steps(open, @suspects.look_up(done, last_step))
    }

    invariant @suspects.agrees_with(old @suspects, last_step)

    if not open.takes(:note, at, @suspects.find(line, steps, last_step)) { return false }
  }

  true
}
