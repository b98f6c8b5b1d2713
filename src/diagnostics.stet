// Groups error lines into diagnostics, such as a compiler's message with its excerpt and its notes.
import ./chain_stages { Stage }
import ./error_lines { Kind }
import ./inclusions { Inclusions }
import ./instantiations { Instantiation }
import ./readings { Micros }
import ./steps { StepRange, Steps }
import ./suspects { Suspect, Suspects }
import ./timeline { TimelineEntry }

// The steps that a diagnostic may be from. A suspect adds to `sources`, and never replaces them.
pub data Blame { sources: StepRange, suspect: Suspect? = none }

// A line's place in a diagnostic. `blame` covers the diagnostic's lines so far.
pub data Part { is_first: Bool, blame: Blame }

pub type Grouper {
  suspects: Suspects = Suspects.new(),
  inclusions: Inclusions = Inclusions.new(),
  open: OpenDiagnostic? = none,
}

type OpenDiagnostic {
  // This leaves out an earlier chain's step, which is too weak a reason to part lines.
  blame: Blame,
  expects: Expected,
  last_line_at: Micros,
  // False while the suspect only rests on files that another job may have included.
  is_suspect_firm: Bool,
  // The file that defines the template, if a step names it. The error is there, whoever caused it.
  template: Suspect?,
  stage: Stage,
  included: Suspect?,  // The file that its chain led to. Like the template's, any step may name it.
  instantiation: Instantiation,  // The next diagnostic may be about it too.
}

// What could continue a diagnostic. It has a headline, which may come after a lead-in such as
// "In function 'main':", and then details and notes. After a blank line, only a note is part of it.
// A `template_error` is the headline after a "required from here".
type Expected = headline | template_error | details | notes

pub fn Grouper.new() -> Grouper { Grouper {} }

// Returns none for a line that isn't in any diagnostic.
pub fn Grouper.add(edit self, entry: TimelineEntry, steps: Steps) -> Part? {
  // Every error line that has any text is in a diagnostic.
  claim (result is not none)
    == (entry.role is :error(_) and not entry.merged.line.text().is_blank())

  // A diagnostic is blamed on every step that any of its lines may be from.
  claim if result is some(part) and entry.role is :error(sources) {
    part.blame.sources.covers(sources)
  }

  claim if result is some(part) and not part.is_first {
    old @open is some(before) and part.blame.sources.covers(before.blame.sources)
  }

  // An earlier chain never changes the steps that timing gives, or displaces a suspect.
  claim if result is some(part) {
    @open is some(after)
      and after.blame.sources == part.blame.sources
      and if after.blame.suspect is not none { after.blame == part.blame }
  }

  // An error that has no lead-in and no suspect gets the step that's remembered for its file.
  claim if result is some(part)
      and part.is_first
      and kind_of(entry) is :headline
      and @open?.blame.suspect is none
      and error_lines.subject(entry.merged.line.text()) is some(file) {
    part.blame.suspect == @inclusions.remembered_for(file)
  }

  // A "required from here" in a file that a step names makes that step the suspect.
  claim if result is some(part)
      and kind_of(entry) is :lead_in(:origin)
      and @suspect_of(entry) is some(origin) {
    part.blame.suspect == origin and @open is some(after) and after.expects is :template_error
  }

  // The error comes next, after any excerpt. It's only parted from that line if it's in another
  // step's source file, and that isn't the template's.
  claim if result is some(part)
      and old @open is some(before)
      and before.expects is :template_error
      and before.is_open_at(entry) {
    match kind_of(entry) {
      :detail => not part.is_first and @open?.expects == :template_error
      :headline => not part.is_first
        or (before.is_another_steps(@suspect_of(entry))
          and @suspect_of(entry)?.is_header() == false)
      else => true
    }
  }

  // No other kind of line puts another step first after that, or after a chain that has a step.
  // But a template's later error goes by its "required from here", even after a chain.
  claim if result is some(part)
      and not part.is_first
      and old @open is some(before)
      and kind_of(entry) is not :lead_in(:origin)
      and before.blame.suspect is some(suspect) {
    part.blame.suspect == suspect
      or (before.stage.is_unbroken()
        and before.instantiation.origin is some(origin)
        and part.blame.suspect == origin)
  }

  claim if result is not none and @open?.instantiation.origin is some(origin) {
    if kind_of(entry) is :lead_in(:origin) {
      @suspect_of(entry) == origin
    } else {
      (old @open)?.instantiation.origin == origin
    }
  }

  // A chain takes any scopes and then the error, whichever steps name their files.
  claim if result is not none and kind_of(entry) is :lead_in(:inclusion) {
    @open is some(after) and after.awaits_error()
  }

  claim if result is some(part)
      and old @open is some(before)
      and before.awaits_error()
      and before.is_open_at(entry) {
    is_link = kind_of(entry) is :detail and error_lines.is_indented_link(entry.merged.line.text())
    if is_link or kind_of(entry) is :lead_in(:instantiation | :other) {
      not part.is_first and @open is some(after) and after.awaits_error()
    } else if kind_of(entry) is :headline {
      not part.is_first
    }
  }

  // While a diagnostic is open, it takes a note, and a chain that leads to one, unless they're
  // about another step's file. It then takes the rest of the chain too, whatever is on standard
  // output.
  claim if result is some(part) and old @open is some(before) and before.is_open_at(entry) {
    is_its_note = kind_of(entry) is :note and not before.is_another_steps(@suspect_of(entry))
    is_its_detail = kind_of(entry) is :detail and before.expects is not :notes
    is_its_link = kind_of(entry) is :lead_in(:inclusion)
      and before.stage is :opening
      and before.expects is :headline
    if is_its_note or is_its_detail or is_its_link or @is_chain_of(before, entry) {
      not part.is_first
    }
  }

  claim if result is not none {
    @open is some(after)
      and (after.expects is not :notes
        or (kind_of(entry) is :detail and (old @open)?.expects == :notes))
      and after.last_line_at == entry.merged.line.began.at
      and (after.stage is :opening) == (kind_of(entry) is :lead_in(:inclusion))
      and if kind_of(entry) is :lead_in(:inclusion) { after.expects is :headline }
  }

  claim if entry.merged.line.began.stream is :out and entry.role is not :error(_) {
    @open == old @open
  }

  began = entry.merged.line.began
  if began.stream is :err { @inclusions.forget_after_silence(entry.merged.line) }
  :error(sources) = entry.role else {
    if began.stream is :err { @open = none }
    return none
  }

  text = entry.merged.line.text()
  kind = error_lines.kind_of(text)
  is_preview = entry.merged.line.ending is :unfinished
  if kind is :blank {
    if not is_preview and edit @open is some(open) { open.expects = :notes }
    return none
  }

  named_by = @suspects.find(text, steps, sources.last)
  var instantiation = @instantiation_at(began.at)
  instantiation.follow(text, kind, named_by)
  may_be_later_error = kind is :headline and @open?.expects != :template_error
  required_by = if may_be_later_error { instantiation.origin_of(text) } else { none }
  suspect = required_by else named_by

  names_origin = kind is :lead_in(:origin) and suspect is not none
  var part = Part { is_first: true, blame: Blame { sources, suspect } }
  var expects: Expected = :details
  var is_suspect_firm = suspect is not none and kind is :headline | :lead_in(:origin | :other)
  var stage = Stage.outside, included: Suspect? = none
  belongs = entry.merged.line.was_previewed or @takes_chain(entry, steps, sources.last)
  if @open is some(open) and (belongs or open.takes(kind, began.at, suspect)) {
    outranks = names_origin or (open.stage.is_unbroken() and open.is_at_odds_with(required_by))
    blame = Blame {
      sources: open.blame.sources.joined(sources),
      suspect: if outranks { suspect } else { open.blame.suspect else suspect },
    }

    part = Part { is_first: false, blame }
    if kind is :detail { expects = open.expects }
    if open.is_suspect_firm { is_suspect_firm = true }
    included = if open.stage.is_unbroken() and kind is :headline { named_by } else { open.included }
    stage = open.stage
  }

  var template = if kind is :lead_in(:origin) or not part.is_first { @open?.template } else { none }
  if kind is :lead_in(:instantiation) { template = suspect }
  if kind is :lead_in(_) { expects = :headline }
  if names_origin { expects = :template_error }
  @open = OpenDiagnostic {
    blame: part.blame,
    expects,
    last_line_at: began.at,
    is_suspect_firm,
    template,
    stage: if is_preview { stage.after_preview(kind) } else { stage.after(text, kind) },
    included,
    instantiation,
  }

  if part.is_first { @inclusions.begin_diagnostic() }
  part.blame.suspect = @inclusions.follow(entry.merged.line, text, kind, part.blame.suspect)
  part
}

fn Grouper.instantiation_at(self, at: Micros) -> Instantiation {
  if @open is some(open) and error_lines.is_soon_after(at, open.last_line_at) {
    open.instantiation
  } else {
    Instantiation.unknown()
  }
}

spec fn kind_of(entry: TimelineEntry) -> Kind { error_lines.kind_of(entry.merged.line.text()) }

spec fn Grouper.suspect_of(self, entry: TimelineEntry) -> Suspect? {
  :error(sources) = entry.role else return none
  @suspects.look_up(entry.merged.line.text(), sources.last)
}

// Whether the entry begins a chain that leads to a note, and none of them is about another step's
// file.
spec fn Grouper.is_chain_of(self, diagnostic: OpenDiagnostic, entry: TimelineEntry) -> Bool {
  entry.role is :error(sources) and entry.leads_to is some(:note(lines)) and every line in lines {
    not diagnostic.is_another_steps(@suspects.look_up(line, sources.last))
  }
}

spec fn OpenDiagnostic.is_open_at(self, entry: TimelineEntry) -> Bool {
  entry.merged.line.began.at - @last_line_at < 1s.micros()
}

spec fn OpenDiagnostic.awaits_error(self) -> Bool { @stage.is_unbroken() and @expects is :headline }

// Whether the file is that of a step other than this diagnostic's. Its template's doesn't count,
// nor does the one that its chain led to.
spec fn OpenDiagnostic.is_another_steps(self, file: Suspect?) -> Bool {
  @blame.suspect is some(ours)
    and file is some(theirs)
    and ours.step != theirs.step
    and file != @template
    and file != @included
}

// A chain that leads to a note counts as part of that note, which is then about all of its files.
fn Grouper.takes_chain(edit self, entry: TimelineEntry, steps: Steps, last_step: Size) -> Bool {
  claim @suspects.agrees_with(old @suspects, last_step) and @open == old @open
  claim if @open is some(open)
      and open.is_open_at(entry)
      and entry.role is :error(sources)
      and sources.last == last_step {
    result == @is_chain_of(open, entry)
  }

  some(:note(lines)) = entry.leads_to else return false
  open = @open else return false
  at = entry.merged.line.began.at
  for index, line in lines {
    invariant every done in lines[..index] {
      @suspects.is_ready_for(done, last_step)
        and not open.is_another_steps(@suspects.look_up(done, last_step))
    }

    invariant @suspects.agrees_with(old @suspects, last_step)

    if not open.takes(:note, at, @suspects.find(line, steps, last_step)) { return false }
  }

  true
}

fn OpenDiagnostic.takes(self, kind: Kind, at: Micros, suspect: Suspect?) -> Bool {
  // In a parallel build, another job's message may come between a lead-in and its headline.
  is_another_jobs = match kind {
    :detail => false
    :lead_in(:inclusion) if @stage is :opening => false  // They're one chain.
    :headline if @expects is :template_error and suspect?.is_header() == true => false
    :headline | :lead_in(:instantiation | :other) if @stage.is_unbroken() => false
    :lead_in(:origin) => @is_suspect_firm and @is_at_odds_with(suspect)
    else => @is_at_odds_with(suspect) and suspect != @template and suspect != @included
  }

  not is_another_jobs and error_lines.is_soon_after(at, @last_line_at) and continues(@expects, kind)
}

fn OpenDiagnostic.is_at_odds_with(self, suspect: Suspect?) -> Bool {
  @blame.suspect is some(ours) and suspect is some(theirs) and ours.step != theirs.step
}

table continues(expects: Expected, kind: Kind) -> Bool {
  :headline or :template_error | _       => true
  _                            | :note   => true
  :details                     | :detail => true
  _                            | _       => false
}
