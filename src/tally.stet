// Counts diagnostics, and folds those that repeat into one entry.
import ./diagnostics { Blame }
import ./messages
import ./severities { Severity, SeverityRules }

// `lines` are its plain text, and `printed` is how a view shows them.
pub data Diagnostic {
  blame: Blame,
  lines: List<Text> = [],
  printed: Text = "",
  has_mark: Bool = false,
}

pub data Entry { first: Diagnostic, severity: Severity, count: Int = 0 }

pub type Tally {
  rules: SeverityRules,
  entries: Map<Text, Entry> = Map(),  // By their gists, in order of first appearance.
}

pub fn Tally.new(rules: SeverityRules) -> Tally { Tally { rules } }

pub fn Tally.add(edit self, diagnostic: Diagnostic) {
  gist = messages.gist_of(diagnostic.lines)
  if not @entries.has(gist) {
    severity = @rules.severity_of(messages.message_of(diagnostic.lines))
    @entries[gist] = Entry { first: diagnostic, severity }
  }

  @entries[gist].count += 1
}

pub fn Tally.total(self, severity: Severity) -> Int {
  var total = 0
  for _, entry in @entries {
    if entry.severity == severity { total += entry.count }
  }

  total
}

// Passes on the errors, then the warnings and then the others.
pub fn Tally.each_entry<E>(self, handle: fn(Entry) fails E) {
  for severity in Severity.all {
    for _, entry in @entries {
      if entry.severity == severity { handle(entry) }
    }
  }
}
