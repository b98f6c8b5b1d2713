// Recovers the bytes that the build wrote to one stream.
//
// A build can turn its terminal's output processing back on, as `stty sane` does, and only root
// could forbid that. The usual effect is undone here. But the runner can't see at which byte the
// modes changed, so from then on the stream is in doubt.
import ./log_format { Record }
import ./readings { OutputMode, Stream, bytes_of }

pub type RawStream {
  pub readonly stream: Stream,
  changed_to: OutputMode? = none,
  holds_cr: Bool = false,  // The last byte was a CR, which may be one that the terminal added.
  pub readonly is_in_doubt: Bool = false,
}
  claim if @holds_cr { @is_in_doubt }

pub fn RawStream.new(stream: Stream) -> RawStream { RawStream { stream } }

// Returns the stream's next bytes.
pub fn RawStream.add(edit self, record: Record) -> List<u8> {
  // Unless the stream is in doubt, these are exactly the bytes that were read from it.
  claim if not @is_in_doubt {
    if record is :readings(batch) { result == bytes_of(batch, @stream) } else { result.size == 0 }
  }

  // Doubt is never forgotten, and only comes of a change to this stream's own terminal.
  claim if old @is_in_doubt { @is_in_doubt }
  claim if old @changed_to is none { @is_in_doubt == old @is_in_doubt }
  claim @changed_to == old @changed_to or (record is :output_mode(stream, _) and stream == @stream)

  var bytes = List<u8>()
  match record {
    :output_mode(stream, mode) if stream == @stream => @changed_to = mode
    :readings(batch) => for reading in batch {
      if reading.stream == @stream { @restore(reading.bytes, edit bytes) }
    }
    else => {}
  }

  bytes
}

fn RawStream.restore(edit self, piece: [u8], edit bytes: List<u8>) {
  mode = @changed_to else {
    bytes.extend(piece)
    return
  }

  if not piece.is_empty() { @is_in_doubt = true }
  for byte in piece {
    if @holds_cr and byte != '\n' { bytes.push('\r') }
    @holds_cr = byte == '\r' and mode is :adds_cr
    if not @holds_cr { bytes.push(byte) }
  }
}

// Returns what was held back, once there are no more records.
pub fn RawStream.rest(self) -> Str {
  claim if not @is_in_doubt { result == "" }

  if @holds_cr { "\r" } else { "" }
}
