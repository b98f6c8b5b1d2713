// Prints a summary for scripts to read.
import json { Json }
import system
import ./messages
import ./severities { Severity }
import ./summary { Summary }
import ./tally { SummaryEntry }

data Overview {
  command: List<Text>,
  steps: List<Text>,
  complete: Bool,
  left_running: Bool,
  timed_out: Bool,
  exit: u8?,
  errors: Int,
  warnings: Int,
  others: Int,
}

data Item {
  severity: Severity,
  count: Int,
  message: Text,
  lines: List<Text>,
  file: Text?,
  line: Int?,
  likely: List<Size>,
  possible: List<Size>,
}

Overview is Json { writes_null = true }
Item is Json { writes_null = true }

// The entries are printed one at a time, since each may list thousands of steps.
pub fn write<E>(summary: Summary, print: fn([u8]) fails E) {
  print(json.encode(overview_of(summary)).trim_suffix("}"))
  print(`,"entries":[`)
  var is_first = true
  summary.tally.each_entry(entry => {
    if not is_first { print(",") }
    is_first = false
    print(json.encode(item_of(entry)))
  })

  print("]}\n")
}

fn overview_of(summary: Summary) -> Overview {
  claim (result.exit == 0) == (summary.end is some(end) and end.is_success())
  claim if result.timed_out { result.exit != 0 }

  command = summary.start?.command else []
  Overview {
    command: command.map(word => system.raw_name_bytes(word).utf8_lossy()),
    steps: summary.steps().titles,
    complete: summary.end is not none,
    left_running: summary.end?.was_still_open == true,
    timed_out: summary.end?.exceeded_limit is not none,
    exit: summary.end?.exit_code(),
    errors: summary.tally.total(:error),
    warnings: summary.tally.total(:warning),
    others: summary.tally.total(:other),
  }
}

fn item_of(entry: SummaryEntry) -> Item {
  location = messages.location_of(entry.first.lines)
  Item {
    severity: entry.severity,
    count: entry.count,
    message: messages.message_of(entry.first.lines),
    lines: entry.first.lines,
    file: location?.file,
    line: location?.line,
    likely: entry.likely_steps(),
    possible: entry.possible_steps(),
  }
}
