// Counts diagnostics, and folds those that repeat into one entry.
import ./diagnostics { Blame }
import ./gathering { Diagnostic }
import ./messages
import ./severities { Severity, SeverityRules }
import ./step_sets { StepSet }
import ./steps { StepRange }

pub type SummaryEntry {
  pub readonly first: Diagnostic,
  pub readonly severity: Severity,
  pub readonly count: Int = 0,
  likely: StepSet = StepSet.new(),  // The steps that its diagnostics are "probably from".
  timed: StepSet = StepSet.new(),   // The steps that they may be from, by their timing.
}

spec fn may_be_from(blame: Blame, step: Int) -> Bool {
  blame.sources.first <= step <= blame.sources.last or blame.suspect?.step == step
}

spec fn SummaryEntry.names(self, step: Int) -> Bool { @likely.has(step) or @timed.has(step) }

fn SummaryEntry.add(edit self, blame: Blame) {
  claim every step: Size {
    @names(step) == ((old self).names(step) or may_be_from(blame, step))
  }

  @count += 1
  @timed.add(blame.sources)
  if likely_step(blame) is some(step) { @likely.add(StepRange.of(step)) }
}

fn likely_step(blame: Blame) -> Size? {
  if blame.suspect is some(suspect) { return suspect.step }
  if blame.sources.first == blame.sources.last { blame.sources.first } else { none }
}

pub fn SummaryEntry.likely_steps(self) -> List<Size> {
  claim every step: Size { result.has(step) == @likely.has(step) }

  @likely.ascending()
}

// The steps that its diagnostics may be from, apart from the likely ones.
pub fn SummaryEntry.possible_steps(self) -> List<Size> {
  // The JSON's two lists have all the entry's steps and no other, and none is in both.
  claim every step: Size {
    @names(step) == (result.has(step) or @likely_steps().has(step))
  }

  claim every step in result { not @likely_steps().has(step) }

  likely = Set.of(@likely_steps())
  @timed.ascending().filter(step => not likely.has(step))
}

// The steps that the repeats may be from, and the first diagnostic can't be.
pub fn SummaryEntry.further_steps(self) -> List<StepRange> {
  claim every step: Size {
    step_sets.any_has(result, step) == (@names(step) and not may_be_from(@first.blame, step))
  }

  var further = @timed.union(@likely).without(@first.blame.sources)
  if @first.blame.suspect is some(suspect) { further = further.without(StepRange.of(suspect.step)) }
  further.ascending_ranges()
}

pub type Tally {
  rules: SeverityRules,
  entries: Map<Text, SummaryEntry> = Map(),  // By their gists, in order of first appearance.
  added: ProofOnly<List<Added>> = proof_only([]),
}
  // Each diagnostic is counted once, in the entry for its gist.
  claim @entries.values().sum(entry => entry.count) == @added.size
  claim every gist: Text {
    (@entries.get(gist)?.count else 0) == @added.count(each => each.gist == gist)
  }
  // Folding never loses a step.
  claim every each in @added {
    @entries.get(each.gist) is some(entry) and every step: Size {
      if may_be_from(each.blame, step) { entry.names(step) }
    }
  }

spec data Added { gist: Text, blame: Blame }

pub fn Tally.new(rules: SeverityRules) -> Tally { Tally { rules } }

pub fn Tally.add(edit self, diagnostic: Diagnostic) {
  claim @added
    == old @added + [Added { gist: messages.gist_of(diagnostic.lines), blame: diagnostic.blame }]

  gist = messages.gist_of(diagnostic.lines)
  if not @entries.has(gist) {
    severity = @rules.severity_of(messages.message_of(diagnostic.lines))
    @entries[gist] = SummaryEntry { first: diagnostic, severity }
  }

  @entries[gist].add(diagnostic.blame)
  @added = proof_only(@added + [Added { gist, blame: diagnostic.blame }])
}

pub fn Tally.total(self, severity: Severity) -> Int {
  claim result == @entries.values().sum(entry => entry.count_as(severity))

  var total = 0
  for _, entry in @entries {
    if entry.severity == severity { total += entry.count }
  }

  total
}

spec fn SummaryEntry.count_as(self, severity: Severity) -> Int {
  if @severity == severity { @count } else { 0 }
}

pub proof fn totals_count_each_once(tally: Tally) {
  claim tally.total(:error) + tally.total(:warning) + tally.total(:other) == tally.added.size
}

// Passes on the errors, then the warnings and then the others.
pub fn Tally.each_entry<E>(self, handle: fn(SummaryEntry) fails E) {
  for severity in Severity.all {
    for _, entry in @entries {
      if entry.severity == severity { handle(entry) }
    }
  }
}
