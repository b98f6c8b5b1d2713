// The diagnostic that's being read: which lines it takes, and what each one changes.
import ./chain_stages { Stage }
import ./diagnostics { Blame }
import ./error_lines { Kind }
import ./readings { Micros }
import ./steps { StepRange }
import ./suspects { Suspect }

// What's known of one error line that has text.
pub data Clues {
  text: Str,
  kind: Kind,
  at: Micros,
  is_preview: Bool,
  sources: StepRange,
  named_by: Suspect?,     // The step that names its file.
  required_by: Suspect?,  // The step that required the template, if it's a later error of one.
}

pub fn Clues.suspect(self) -> read Suspect? { @required_by else @named_by }

// Whether it's a "required from here" in a file that a step names.
fn Clues.names_origin(self) -> Bool { @kind is :lead_in(:origin) and @named_by is not none }

pub type OpenDiagnostic {
  // This leaves out an earlier chain's step, which is too weak a reason to part lines.
  pub readonly blame: Blame,
  pub readonly last_line_at: Micros,
  pub readonly expects: Expected = :details,
  pub readonly stage: Stage = :outside,
  // False while the suspect only rests on files that another job may have included.
  is_suspect_firm: Bool = false,
  // Any job may use these two files, so a step that names one hasn't caused what's said of it.
  pub readonly template: Suspect? = none,  // The file that defines the template.
  pub readonly included: Suspect? = none,  // The file that the chain led to.
}

// What could continue a diagnostic. It has a headline, which may come after a lead-in such as
// "In function 'main':", and then details and notes. After a blank line, only a note is part of it.
// A `template_error` is the headline after a "required from here".
pub type Expected = headline | template_error | details | notes

table continues(expects: Expected, kind: Kind) -> Bool {
  :headline or :template_error | _       => true
  _                            | :note   => true
  :details                     | :detail => true
  _                            | _       => false
}

fn Expected.after(self, line: Clues) -> Expected {
  match line.kind {
    :lead_in(_) => if line.names_origin() { :template_error } else { :headline }
    :detail => self
    else => :details
  }
}

// Returns an empty diagnostic, to which `first` is then added. A "required from here" is about the
// template above it, even if that line was taken for another job's.
pub fn OpenDiagnostic.new(first: Clues, above: OpenDiagnostic?) -> OpenDiagnostic {
  OpenDiagnostic {
    blame: Blame { sources: first.sources },
    last_line_at: first.at,
    template: if first.kind is :lead_in(:origin) { above?.template } else { none },
  }
}

pub fn OpenDiagnostic.is_in_time(self, at: Micros) -> Bool {
  error_lines.is_soon_after(at, @last_line_at)
}

// Whether a line of this kind, about a file of `suspect`'s, continues the diagnostic.
pub fn OpenDiagnostic.takes(self, kind: Kind, at: Micros, suspect: Suspect?) -> Bool {
  @is_in_time(at) and continues(@expects, kind) and not @is_another_jobs(kind, suspect)
}

// In a parallel build, another job's message may come at any point. It's known by being about
// another step's file, where this diagnostic has no reason to mention one.
fn OpenDiagnostic.is_another_jobs(self, kind: Kind, suspect: Suspect?) -> Bool {
  @is_at_odds_with(suspect) and not @has_reason_to_mention(kind, suspect)
}

fn OpenDiagnostic.is_at_odds_with(self, suspect: Suspect?) -> Bool {
  @blame.suspect is some(ours) and suspect is some(theirs) and ours.step != theirs.step
}

fn OpenDiagnostic.has_reason_to_mention(self, kind: Kind, file: Suspect?) -> Bool {
  match kind {
    :detail => true                            // No message begins with one.
    :lead_in(:origin) => not @is_suspect_firm  // It then corrects the suspect.
    else => @is_led_to_by_chain(kind) or @is_macro_error(kind, file) or @is_shared(file)
  }
}

// A chain takes its own links, any scopes and then the error, whichever steps name their files.
fn OpenDiagnostic.is_led_to_by_chain(self, kind: Kind) -> Bool {
  match kind {
    :lead_in(:inclusion) => @stage.is_same_chain(:opening)
    :lead_in(:instantiation | :other) | :headline => @stage.is_unbroken()
    else => false
  }
}

// A template's error may be in a macro from any header.
fn OpenDiagnostic.is_macro_error(self, kind: Kind, file: Suspect?) -> Bool {
  kind is :headline and @expects is :template_error and file?.is_header() == true
}

fn OpenDiagnostic.is_shared(self, file: Suspect?) -> Bool { file == @template or file == @included }

pub fn OpenDiagnostic.add(edit self, line: Clues) {
  @add_to_blame(line)
  @find_shared_files(line)
  @expects = @expects.after(line)
  @stage = if line.is_preview {
    @stage.after_preview(line.kind)
  } else {
    @stage.after(line.text, line.kind)
  }

  @last_line_at = line.at
}

pub fn OpenDiagnostic.add_blank_line(edit self) { @expects = :notes }

// The diagnostic keeps the steps of all its lines, and its first suspect unless that's outranked.
fn OpenDiagnostic.add_to_blame(edit self, line: Clues) {
  @blame.sources = @blame.sources.joined(line.sources)
  suspect = line.suspect() else return
  if @blame.suspect is none or @is_outranked_by(line) { @blame.suspect = suspect }
  if line.kind is :headline | :lead_in(:origin | :other) { @is_suspect_firm = true }
}

// Only a "required from here" displaces a suspect. It may be this line, or the one that still holds
// for a template's later error, which comes with a chain of its own.
fn OpenDiagnostic.is_outranked_by(self, line: Clues) -> Bool {
  line.names_origin() or (@stage.is_unbroken() and @is_at_odds_with(line.required_by))
}

fn OpenDiagnostic.find_shared_files(edit self, line: Clues) {
  if line.kind is :lead_in(:instantiation) { @template = line.named_by }
  if line.kind is :headline and @stage.is_unbroken() { @included = line.named_by }
}
