// Counts diagnostics, and folds those that repeat into one entry.
import ./diagnostics { Blame }
import ./messages
import ./severities { Severity, SeverityRules }
import ./step_sets { Run, StepSet }

// `lines` are its plain text, and `printed` is how a view shows them.
pub data Diagnostic {
  blame: Blame,
  lines: List<Text> = [],
  printed: Text = "",
  has_mark: Bool = false,
}

pub type Entry {
  pub readonly first: Diagnostic,
  pub readonly severity: Severity,
  pub readonly count: Int = 0,
  likely: StepSet = StepSet.new(),  // The steps that its diagnostics are "probably from".
  timed: StepSet = StepSet.new(),   // The steps that they may be from, by their timing.
}

fn Entry.add(edit self, blame: Blame) {
  @count += 1
  @timed.add(timed_steps(blame))
  if likely_step(blame) is some(step) { @likely.add(Run.of(step)) }
}

fn timed_steps(blame: Blame) -> Run { Run { first: blame.sources.first, last: blame.sources.last } }

fn likely_step(blame: Blame) -> Size? {
  if blame.suspect is some(suspect) { return suspect.step }
  if blame.sources.first == blame.sources.last { blame.sources.first } else { none }
}

pub fn Entry.likely_steps(self) -> List<Size> { @likely.ascending() }

// The steps that its diagnostics may be from, apart from the likely ones.
pub fn Entry.possible_steps(self) -> List<Size> {
  likely = Set.of(@likely_steps())
  @timed.ascending().filter(step => not likely.has(step))
}

// The steps that the repeats may be from, and the first diagnostic can't be.
pub fn Entry.further_steps(self) -> List<Run> {
  var further = @timed.union(@likely).without(timed_steps(@first.blame))
  if @first.blame.suspect is some(suspect) { further = further.without(Run.of(suspect.step)) }
  further.ascending_runs()
}

pub type Tally {
  rules: SeverityRules,
  entries: Map<Text, Entry> = Map(),  // By their gists, in order of first appearance.
}

pub fn Tally.new(rules: SeverityRules) -> Tally { Tally { rules } }

pub fn Tally.add(edit self, diagnostic: Diagnostic) {
  gist = messages.gist_of(diagnostic.lines)
  if not @entries.has(gist) {
    severity = @rules.severity_of(messages.message_of(diagnostic.lines))
    @entries[gist] = Entry { first: diagnostic, severity }
  }

  @entries[gist].add(diagnostic.blame)
}

pub fn Tally.total(self, severity: Severity) -> Int {
  var total = 0
  for _, entry in @entries {
    if entry.severity == severity { total += entry.count }
  }

  total
}

// Passes on the errors, then the warnings and then the others.
pub fn Tally.each_entry<E>(self, handle: fn(Entry) fails E) {
  for severity in Severity.all {
    for _, entry in @entries {
      if entry.severity == severity { handle(entry) }
    }
  }
}
