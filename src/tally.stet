// Counts diagnostics by their severity.
import ./messages
import ./severities { Severity }

pub data Diagnostic { lines: List<Text> }

pub type Tally { totals: Map<Severity, Int> = Map() }

pub fn Tally.new() -> Tally { Tally {} }

pub fn Tally.add(edit self, diagnostic: Diagnostic) {
  @totals.increment(severities.severity_of(messages.message_of(diagnostic.lines)))
}

pub fn Tally.total(self, severity: Severity) -> Int { @totals.get(severity) else 0 }
