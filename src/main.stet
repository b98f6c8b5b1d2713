// The command line, and the exit codes.
import cli
import io
import ./build
import ./log_file { Flaw }
import ./log_format { Outcome }
import ./readings { Stream }
import ./recorder

// Runs a build with its output and its errors on separate terminals, and logs both.
type Apart =
  | run(Run)                            // run a build, and log it
  | raw(log: cli.File, stream: Stream)  // print the exact bytes of one stream, out or err

data Run {
  log: cli.File,  // where to write the log
  program: cli.Setting,
  arguments: cli.Rest,
}

Apart is cli.Cli

Run is cli.Cli {
  log as "-o --log LOG", program as "PROGRAM", arguments as "ARGUMENT"
}

// `run` exits as the build did, so its own failures have a code that builds seldom use, as with
// env.
const runner_failed: u8 = 125

fn exit_code(outcome: Outcome) -> u8 {
  claim (result == 0) == (outcome is :exited(0))

  match outcome {
    :exited(code) => code
    :killed(signal) => 128 + signal
    :not_runnable => 126
    :not_found => 127
  }
}

fn run_build(options: Run) -> u8 {
  program = options.program.text()
  outcome = recorder.record(options.log.path(), program, options.arguments.texts()) catch e {
    return match e {
      Flaw(flaw) => io.report(runner_failed, "apart: won't replace {options.log}: {flaw.message}")
      io.Error(error) => io.report(runner_failed, "apart: can't write the log: {error}")
      build.Error(error) => io.report(runner_failed, "apart: {error.message}")
    }
  }

  code = exit_code(outcome)
  match outcome {
    :not_found => io.report(code, "apart: can't find {program}")
    :not_runnable => io.report(code, "apart: can't run {program}")
    :exited(_) | :killed(_) => code
  }
}

fn print_raw(log: Path, stream: Stream) {
  io.with_stdout(print => log_file.each_record(log, record => {
    if record is :readings(batch) {
      for reading in batch {
        if reading.stream == stream { print(reading.bytes) }
      }
    }
  }))
}

// Runs a command that reads a log, and returns its exit code.
fn read_log(log: cli.File, command: fn() fails Flaw | io.Error) -> u8 {
  command() catch e {
    return match e {
      Flaw(flaw) =>
        io.report(if flaw is :not_a_log { 2 } else { 1 }, "apart: {log}: {flaw.message}")
      io.Error(error) => io.report(2, "apart: {error}")
    }
  }

  0
}

fn main() -> u8 {
  command = cli.read<Apart>("apart") catch e { return cli.report(e) }
  match command {
    :run(options) => run_build(options)
    :raw(log, stream) => read_log(log, () => print_raw(log.path(), stream))
  }
}
