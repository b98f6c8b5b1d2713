// The command line, and the exit codes.
import cli
import io
import ./log_file { Flaw }
import ./readings { Stream }

// Runs a build with its output and its errors on separate terminals, and logs both.
type Apart =
  | raw(log: cli.File, stream: Stream)  // print the exact bytes of one stream, out or err

Apart is cli.Cli

fn print_raw(log: Path, stream: Stream) {
  io.with_stdout(print => log_file.each_record(log, record => {
    if record is :readings(batch) {
      for reading in batch {
        if reading.stream == stream { print(reading.bytes) }
      }
    }
  }))
}

// Runs a command that reads a log, and returns its exit code.
fn read_log(log: cli.File, command: fn() fails Flaw | io.Error) -> u8 {
  command() catch e {
    return match e {
      Flaw(flaw) =>
        io.report(if flaw is :not_a_log { 2 } else { 1 }, "apart: {log}: {flaw.message}")
      io.Error(error) => io.report(2, "apart: {error}")
    }
  }

  0
}

fn main() -> u8 {
  command = cli.read<Apart>("apart") catch e { return cli.report(e) }
  match command {
    :raw(log, stream) => read_log(log, () => print_raw(log.path(), stream))
  }
}
