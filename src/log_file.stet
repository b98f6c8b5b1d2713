// Writes a log to a file and reads it back, a record at a time.
import io
import ./log_format { Framer, Record, frame_header_size, signature }
import ./readings { Micros }

pub table Flaw | message: LogLine {
  not_a_log    | "it isn't a log of this program's"
  unfinished   | "the log stops early: the build is still running, or its recording was cut off"
  damaged      | "the log is damaged, and nothing after the damage is shown"
  in_doubt     | "the build changed the modes of this stream's terminal, so it may not be exact"
}

pub type Writer { path: Path, file: io.File, bytes_written: Size, framer: Framer = Framer {} }

// Replaces an earlier log, but no other kind of file, and not a log that's still being written.
pub fn Writer.create(path: Path) -> Writer {
  file = io.open_to_write(path)
  file.lock(0s)
  if file.size() > 0 and file.read_exact(0, signature.size) != copy signature.bytes {
    fail Flaw.not_a_log
  }

  file.resize(0)
  file.add(signature)
  Writer { path, file, bytes_written: signature.size }
}

// The record is written at once, so it outlives this program if that's killed.
pub fn Writer.add(edit self, record: Record) {
  claim if succeeds and record is :end(_) {
    io.File.sync returned _ and Writer.check_is_in_place returned _
  }

  frame = @framer.encode(record)
  @file.add(frame)
  @bytes_written += frame.size
  if record is not :end(_) { return }
  @file.sync()
  @check_is_in_place()
}

// A build that cleans its folder may have removed or replaced the log, and one that keeps a log of
// its own by the same name will have written to it.
fn Writer.check_is_in_place(self) {
  found = io.stat(@path) else fail @file.error(:missing)
  if not found.is_same_file(@file.stat()) or found.size != @bytes_written {
    fail @file.error(:changed)
  }
}

// Passes on each record in turn. A flaw is reported once the records before it have been passed on.
pub fn each_record<E>(path: Path, handle: fn(Record) fails E) {
  // A log that has no end is never taken for a whole one.
  claim if succeeds { last next_record returned record and record is :end(_) }

  var input = io.reader(path), framer = Framer {}
  _ = input.fill(signature.size)
  if not input.buffered().starts_with(signature) { fail Flaw.not_a_log }
  input.skip(signature.size)

  first = next_record(edit input, edit framer)
  if first is not :start(_) { fail Flaw.damaged }
  handle(first)

  var now: Micros = 0
  loop {
    record = next_record(edit input, edit framer)
    match record {
      :start(_) => fail Flaw.damaged
      :readings(readings) => for reading in readings {
        if reading.at < now { fail Flaw.damaged }
        now = reading.at
      }
      :output_mode(_, _) => {}
      :end(_) => if input.fill(1) > 0 { fail Flaw.damaged }
    }

    handle(record)
    if record is :end(_) { return }
  }
}

fn next_record(edit input: io.Reader, edit framer: Framer) -> Record {
  _ = input.fill(frame_header_size)
  size = log_format.frame_size(input.buffered()) else fail Flaw.unfinished
  if input.fill(size) < size { fail Flaw.unfinished }
  record = framer.decode(input.buffered()[..size]) else fail Flaw.damaged
  input.skip(size)
  record
}
