// Sums up a log: its diagnostics, and how the build began and ended.
import ./gathering { Gatherer }
import ./layout { Layout }
import ./log_format { End, Record, Start }
import ./severities { SeverityRules }
import ./steps { Steps }
import ./tally { Tally }

pub type Summary {
  pub readonly layout: Layout,
  pub readonly start: Start? = none,
  pub readonly end: End? = none,  // Only a whole log has one.
  pub readonly tally: Tally,
  gatherer: Gatherer,
}

pub fn Summary.new(layout: Layout, rules: SeverityRules) -> Summary {
  Summary { layout, tally: Tally(rules), gatherer: Gatherer(layout, keeps_lines: true) }
}

pub fn Summary.steps(self) -> read Steps { @gatherer.steps() }

// Whether the log is whole, and the build exited with 0 within its limit.
pub fn Summary.is_success(self) -> Bool {
  @end is some(end) and end.outcome is :exited(0) and end.exceeded_limit is none
}

pub fn Summary.add(edit self, record: Record) {
  claim @end == if record is :end(end) { end } else { old @end }

  @gatherer.add(record)
  @count_diagnostics()
  if record is :start(start) { @start = start }
  if record is :end(end) { @end = end }
}

// Counts whatever was held back. It's called in place of the `end` of a log that has none.
pub fn Summary.finish(edit self) {
  @gatherer.finish()
  @count_diagnostics()
}

fn Summary.count_diagnostics(edit self) {
  while @gatherer.next() is some(diagnostic) { @tally.add(diagnostic) }
}
