import system { FakeDisk }
import ./samples { out }

with Fs, Disk, FileInfo, FileControl = FakeDisk.new()

// A writer that has all of `whole()` but its end.
fn begun() -> Writer {
  var writer = Writer.create("log")
  writer.add(samples.start())
  writer.add(:readings([out(1, "hi")]))
  writer
}

fn whole() -> List<u8> { samples.log_of([out(1, "hi")]) }

test "a log that's left alone has every record" {
  var writer = begun()
  writer.add(samples.end())
  expect io.read("log") == whole()
}

test "another file in the log's place is noticed, even if it has the right size" {
  var writer = begun()
  io.rename("log", "moved")
  io.save("log", whole())
  expect writer.add(samples.end()) fails io.Error { reason: :changed, .. }
}

test "so is a log that has been cut or added to" {
  var writer = begun()
  other = io.open_to_write("log")
  other.resize(other.size() + each(-1, 1))
  expect writer.add(samples.end()) fails io.Error { reason: :changed, .. }
}
