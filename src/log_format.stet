// The log's bytes: a signature, and then a frame for each record.
//
// A frame is the record's size and a checksum, each as four little-endian bytes, and then the
// record. The checksum covers every record so far, so a frame that's dropped or moved is noticed.
import bytes { Bytes }
import crc
import ./readings { Micros, OutputMode, Reading, Stream }
import ./steps { StepRules }

pub const signature = "apart log 1\n"
pub const frame_header_size = 8

// A whole log is one `start`, any number of `readings`, and one `end`. If the build changes a
// terminal's mode, an `output_mode` comes before the first readings that may have been affected.
pub type Record =
  | start(Start)
  | readings(List<Reading>)
  | end(End)
  | output_mode(Stream, OutputMode)

pub Record is Bytes { is_saved = true }

pub data Start { command: List<Text>, time: Moment, step_rules: StepRules = StepRules {} }

pub data End {
  outcome: Outcome,
  at: Micros,
  was_still_open: Bool = false,  // A process that the build left behind still had a stream open.
  exceeded_limit: TimeLimit? = none,  // Only a build that timed out has one.
}

pub spec fn End.is_success(self) -> Bool { @outcome is :exited(0) and @exceeded_limit is none }

pub type TimeLimit = Duration where it > 0s, "must be more than zero"

pub type Outcome = exited(u8) | killed(Signal) | not_found | not_runnable
pub type Signal = u8 where 1 <= it <= 127

// What `run` exits with.
pub fn End.exit_code(self) -> u8 {
  claim (result == 0) == @is_success()

  match @outcome {
    :exited(0) if @exceeded_limit is not none => 124  // As `timeout` gives.
    :exited(code) => code
    :killed(signal) => 128 + signal
    :not_runnable => 126
    :not_found => 127
  }
}

// Puts records into frames, or takes them out. `checksum` covers those that it has had so far.
pub data Framer { checksum: u32 = 0 }

pub fn Framer.encode(edit self, record: Record) -> List<u8> {
  payload = bytes.encode(record)
  @checksum = crc.crc32(@checksum, payload)

  var frame = List<u8>()
  frame.put_le32(u32(payload.size))
  frame.put_le32(@checksum)
  frame.extend(payload)
  frame
}

// Returns the size of the frame that `input` begins with, or none if that's too short to tell.
pub fn frame_size(input: [u8]) -> Int? { frame_header_size + Int(try input.le32(0)) }

// Returns none if the frame is damaged, or isn't the next one of this log.
pub fn Framer.decode(edit self, frame: [u8]) -> Record? {
  if frame_size(frame) != frame.size { return none }
  payload = frame[frame_header_size..]
  @checksum = crc.crc32(@checksum, payload)
  if frame.le32(4) != @checksum { return none }
  bytes.try_decode<Record>(payload)
}

// The reader gets back each record that the writer wrote, and is then ready for the next.
pub fn reads_back(record: Record, framer: Framer) -> Bool {
  claim result

  var writer = copy framer, reader = copy framer
  reader.decode(writer.encode(record)) == record and reader == writer
}

test "a record reads back as it was written" (record: Record, framer: Framer) {
  expect reads_back(record, framer)
}

test "a frame with a changed byte is refused" (record: Record, position: u16, change: u8) {
  var writer = Framer {}, reader = Framer {}
  var frame = writer.encode(record)
  frame[Int(position) % frame.size] ^= change
  expect (reader.decode(frame) is none) == (change != 0)
}
