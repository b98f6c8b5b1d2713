// The command line, and the exit codes.
import cli
import io
import system
import terminal
import ./build
import ./errors_view { ErrorsView }
import ./keeper
import ./layout { Layout }
import ./log_file { Flaw }
import ./log_format { Start, TimeLimit }
import ./merged_view { MergedView }
import ./readings { Stream }
import ./recorder
import ./replay
import ./severities { SeverityRules }
import ./steps { Margin, StepRules }
import ./summary { Summary }

// Runs a build with its output and its errors on separate terminals, and logs both.
type Apart =
  | run(RunOptions)                         // run a build, and log it
  | show(log: cli.File, ShowOptions)        // print the merged log
  | summary(log: cli.File, SummaryOptions)  // count and list the errors and warnings
  | raw(log: cli.File, stream: Stream)      // print the exact bytes of one stream, out or err

data RunOptions {
  log: cli.File,  // where to write the log
  steps: List<Text>,  // a wildcard for the lines that announce steps, such as '==> *'
  margin: Margin = steps.default_margin,  // how near a step's line counts as its boundary
  timeout: TimeLimit?,  // stop the build if it runs for longer than this
  quiet: Bool,  // don't print the merged log while the build runs
  color: When = :on,  // when to use color
  times: Bool,  // show when each line began, in seconds from the start
  program: cli.Setting,
  arguments: cli.Rest,
}

data ShowOptions {
  only: Stream?,        // show just this stream
  by_step: Bool,        // list just the diagnostics, grouped by step
  color: When = :auto,  // when to use color
  times: Bool,          // show when each line began, in seconds from the start
  steps: List<Text>,    // use this wildcard for steps, in place of the run's
  margin: Margin?,      // use this margin in place of the run's
} where not by_step or only != :out, "--by-step only lists errors"

data SummaryOptions {
  json: Bool,            // print one JSON object, for scripts
  max_warnings: Limit?,  // exit with 4 if there are more warnings than this
  errors: List<Text>,    // a wildcard for messages that are errors, such as '*.go:*'
  warnings: List<Text>,  // a wildcard for messages that are warnings
  others: List<Text>,    // a wildcard for messages that are neither
  color: When = :auto,   // when to use color
  times: Bool,           // show when each line began, in seconds from the start
  steps: List<Text>,     // use this wildcard for steps, in place of the run's
  margin: Margin?,       // use this margin in place of the run's
}

type Limit = Int where it >= 0, "can't be negative"
type When = auto | on | off

Apart is cli.Cli

ShowOptions is cli.Cli {
  only as "--only STREAM"
  color as "--color WHEN"
  steps as "--step PATTERN"
}

SummaryOptions is cli.Cli {
  max_warnings as "--max-warnings N"
  errors as "--error PATTERN"
  warnings as "--warning PATTERN"
  others as "--other PATTERN"
  color as "--color WHEN"
  steps as "--step PATTERN"
}

RunOptions is cli.Cli {
  log as "-o --log LOG"
  quiet as "-q --quiet"
  color as "--color WHEN"
  steps as "--step PATTERN"
  program as "PROGRAM"
  arguments as "ARGUMENT"
}

// `run` exits as the build did, so its own failures have a code that builds seldom use, as with
// env.
const runner_failed: u8 = 125

fn run_build(options: RunOptions) -> u8 {
  // It never exits with 0 if it logged that the build failed or timed out.
  claim if result == 0 {
    every log_file.Writer.add(_, record) returned _ {
      if record is :end(logged) { logged.is_success() }
    }
  }

  program = options.program.text()
  start = Start {
    command: [copy program] + options.arguments.texts(),
    time: Clock.now(),
    step_rules: StepRules { patterns: options.steps, margin: options.margin },
  }

  layout = Layout { uses_color: uses_color(options.color), shows_times: options.times }
  live = if options.quiet { none } else { MergedView.live(layout) }
  end = recorder.record(options.log.path(), start, options.timeout, live) catch e {
    return match e {
      Flaw(flaw) => io.report(runner_failed, "apart: won't replace {options.log}: {flaw.message}")
      io.Error(error) => io.report(runner_failed, "apart: can't write the log: {error}")
      build.Error(error) => io.report(runner_failed, "apart: {error.message}")
    }
  }

  code = end.exit_code()
  match end.outcome {
    :not_found => io.report(code, "apart: can't find {program}")
    :not_runnable => io.report(code, "apart: can't run {program}")
    :exited(_) | :killed(_) => code
  }
}

fn uses_color(when: When) -> Bool {
  match when {
    :auto => terminal.palette(:output) is not :plain | :no_color
    :on => true
    :off => false
  }
}

fn print_view(log: Path, options: ShowOptions) {
  layout = Layout { uses_color: uses_color(options.color), shows_times: options.times }
  overrides = replay.Overrides { patterns: options.steps, margin: options.margin }
  if options.by_step {
    replay.print_view(log, overrides, ErrorsView(layout))
  } else {
    replay.print_view(log, overrides, MergedView(layout, options.only))
  }
}

fn print_raw(log: cli.File, stream: Stream) {
  replay.print_raw(log.path(), stream, warning => {
    Log.line("apart: {log}: {system.unquoted_line(warning)}")
  })
}

// Runs a command that reads a log, and returns its exit code.
fn read_log(log: cli.File, command: fn() fails Flaw | io.Error) -> u8 {
  command() catch e {
    return match e {
      Flaw(flaw) =>
        io.report(if flaw is :not_a_log { 2 } else { 1 }, "apart: {log}: {flaw.message}")
      io.Error(error) => io.report(2, "apart: {error}")
    }
  }

  0
}

const build_failed: u8 = 3
const too_many_warnings: u8 = 4

fn sum_up(log: cli.File, options: SummaryOptions) -> u8 {
  // It only exits with 0 if the log was read to its end, and that says that the build exited
  // with 0 and didn't time out.
  claim if result == 0 {
    last log_file.next_record returned record
      and record is :end(end)
      and end.outcome is :exited(0)
      and end.exceeded_limit is none
  }

  layout = Layout { uses_color: uses_color(options.color), shows_times: options.times }
  overrides = replay.Overrides { patterns: options.steps, margin: options.margin }
  rules = SeverityRules {
    errors: options.errors,
    warnings: options.warnings,
    others: options.others,
  }

  var summary = Summary(layout, rules)
  form: replay.Form = if options.json { :json } else { :text }
  code = read_log(log, () => replay.print_summary(log.path(), overrides, edit summary, form))
  if code != 0 { return code }
  if not summary.is_success() { return build_failed }

  warnings = summary.tally.total(:warning)
  limit = options.max_warnings else return 0
  if warnings <= limit { return 0 }
  io.report(too_many_warnings, "apart: too many warnings: {warnings}, and the limit is {limit}")
}

fn main() -> u8 {
  arguments = Env.args()
  if arguments is [flag, out, err, _, ..] and flag == keeper.flag {
    keeper.keep(out, err, arguments[3..].map(word => copy word[..]))
    return 0
  }

  command = cli.read<Apart>("apart") catch e { return cli.report(e) }
  match command {
    :run(options) => run_build(options)
    :show(log, options) => read_log(log, () => print_view(log.path(), options))
    :summary(log, options) => sum_up(log, options)
    :raw(log, stream) => read_log(log, () => print_raw(log, stream))
  }
}
