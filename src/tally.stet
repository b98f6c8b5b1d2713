// Counts diagnostics by their severity.
import ./messages
import ./severities { Severity, SeverityRules }

pub data Diagnostic { lines: List<Text> }

pub type Tally { rules: SeverityRules, totals: Map<Severity, Int> = Map() }

pub fn Tally.new(rules: SeverityRules) -> Tally { Tally { rules } }

pub fn Tally.add(edit self, diagnostic: Diagnostic) {
  @totals.increment(@rules.severity_of(messages.message_of(diagnostic.lines)))
}

pub fn Tally.total(self, severity: Severity) -> Int { @totals.get(severity) else 0 }
